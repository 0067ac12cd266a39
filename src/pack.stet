// The last resort for a hall with bars: its cells are packed in again from the bottom of the band.
//
// That may retune many radios, but it's quick, and in an open hall it only fails if there's no
// room. Without bars, the old module's plan does this job.
import ./board { Board }

// Packs each lifted cell together with its rivals. Returns false if some cells are left lifted.
pub fn fit(edit board: Board) -> Bool {
  for cell in 0..board.channels.size {
    if board.channels[cell] is none and not repack_around(edit board, cell) { return false }
  }

  true
}

fn repack_around(edit board: Board, center: Size) -> Bool {
  rivals = board.site.rivals[center].map(rival => rival.cell)

  // Radios that keep their order in the band don't end up waiting in a ring.
  group = (rivals + [center])
    .filter(cell => not board.site.cells[cell].is_locked)
    .sorted_by(cell => (board.is_new(cell), board.home(cell) else 0))
  for cell in group { board.set(cell, none) }
  if not pack(edit board, group) { return false }

  // That showed which channels to use. A radio that's on one of them already can stay.
  used = Set.of(group.map(cell => board.channels[cell]))
  for cell in group { board.set(cell, none) }
  _ = board.send_home(group.filter(cell => used.has(board.home(cell))))
  pack(edit board, group.filter(cell => board.channels[cell] is none))
}

// Gives each cell in turn the lowest channel that's allowed and clear.
fn pack(edit board: Board, cells: [Size]) -> Bool {
  for cell in cells {
    offers = board.offers(cell, _ => none)
    lowest = offers.first() else return false
    board.set(cell, lowest.channel)
  }

  true
}
