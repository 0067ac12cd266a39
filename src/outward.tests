import ./samples { new_cell, site_of }

test "a new cell takes a clear channel without moving the new cells that were fitted before it" {
  line = site_of(
    40,
    List.filled(500, new_cell()),
    List.filled_by(499, at => (Size(at), Size(at + 1), 1)),
  )
  var board = Board.new(line)
  for cell in 0..500 { expect fit(edit board, [cell], 1_000) == :fitted(0) }
}
