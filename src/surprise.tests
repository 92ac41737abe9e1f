test "a number always gives the same puzzle, and other numbers give others" {
  expect puzzle(7) == puzzle(7)
  expect puzzle(7).guide.atlas != puzzle(8).guide.atlas
}
