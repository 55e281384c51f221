# survivors

A small mergeable sketch that draws a random surviving key from a stream of additions and removals.
