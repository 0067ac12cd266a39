import ./samples { line_of, live, new_cell }
import ./site { Site }

// In a line of five, radios 0 and 1 have traded channels, 2 is at home, and 3 has made room for 4.
fn line() -> Site { line_of(4, [live(1), live(2), live(3), live(1), new_cell()]) }

test "a walk gives each group of linked changes once" {
  five = line()
  board = Board.of_plan(five, [2, 1, 3, 2, 1]) else panic("it's a plan")
  var walk = Walk(board), found = List<List<Size>>()
  while walk.next_group(board, cell => board.is_away(cell)) is some(group) { found.push(group) }
  expect found == [[0, 1], [3, 4]]
}

test "a retry is taken back in full, even if it moved a cell outside its group twice" {
  five = line()
  var board = Board.of_plan(five, [2, 1, 3, 2, 1]) else panic("it's a plan")
  var (retry, lifted) = Retry.begin(edit board, [3, 4])
  expect lifted == [4] and board.channels == [2, 1, 3, 1, none]

  retry.set(edit board, 2, 4)
  retry.set(edit board, 2, 2)
  retry.take_back(edit board)
  expect board.channels == [2, 1, 3, 2, 1] and board.retuned == retry.retuned_before
}
