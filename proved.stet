// The package's rules, stated in terms of the frames that a caller sees. Each function makes the
// real calls on any Transition, and is only here for its proof.

import ./transitions { Layout, Transition }

pub fn a_new_layout_makes_nothing_jump(
  take transition: Transition,
  next: Layout,
  now: Duration,
) -> ProofOnly<Bool> {
  claim result

  var page = transition
  before = page.frame(now)
  page.set_layout(next, now)
  after = page.frame(now)
  proof_only(
    (every was in before {
      any box in after { box.key == was.key }
    })
      and (every was in before {
        every box in after {
          if box.key == was.key {
            identical(box.on_screen, was.on_screen) and identical(box.opacity, was.opacity)
          }
        }
      })
      and every box in after {
        box.opacity == 0.0 or any was in before { was.key == box.key }
      }
  )
}
