test "each puzzle's shortest delivery" {
  expect puzzles.map(puzzle => puzzle.par) == [3, 6, 7, 15, 12, 19, 24, 42]
}
