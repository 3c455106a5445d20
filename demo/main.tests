import system { FakeLog, FakeStdout }

fn hero(frame: [Placement]) -> Placement {
  frame.first_where(box => box.key == "photo 3") else panic("the photo is in every frame")
}

test "the photo fills the top of the screen, unless it's closed on the way" {
  (opened, closed) = (film(none), film(240ms))
  expect hero(opened[8]).on_screen == Rect(0.0, 0.0, 160.0, 110.0)
  expect hero(closed[3]).on_screen == hero(opened[3]).on_screen
  expect hero(closed[8]).on_screen == hero(closed[0]).on_screen and hero(closed[8]).parent == "list"
}

test "the photo lands on its scrolled place, and then goes on with the list" {
  frames = scrolling_film()
  expect hero(frames[4]).is_lifted and hero(frames[5]).parent == "list"
  expect hero(frames[5]).on_screen == Rect(84.0, 82.0, 60.0, 52.0)
  expect hero(frames[8]).on_screen == Rect(84.0, 52.0, 60.0, 52.0)
}

test "the filmstrip has the photo once in each of its frames" {
  var stdout = FakeStdout.new()
  code = with Console = edit stdout, Log = FakeLog.new() { main() }
  svg = stdout.out.utf8_lossy()
  expect code == 0 and svg.starts_with("<svg") and svg.count("#e0564b") == 27
}
