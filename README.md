# transitions
Matches boxes between two nested layouts, and carries each from its old place to its new one.
