// The last resort for a hall with bars: its cells are packed in again from the bottom of the band.
//
// That may retune many radios, but it's quick, and in an open hall it only fails if there's no
// room. Without bars, the old module's plan does this job.
import ./board { Board }

// Packs each lifted cell together with its rivals. Returns false if some cells are left lifted.
pub fn fit(edit board: Board) -> Bool {
  for cell in 0..board.channels.size {
    if board.channels[cell] is none and not repack_around(edit board, cell) { return false }
  }

  true
}

fn repack_around(edit board: Board, center: Size) -> Bool {
  group = movable_around(board, center)
  for cell in group { board.set(cell, none) }
  if not pack(edit board, group) { return false }

  // That showed which channels to use. A radio that's on one of them already can stay.
  used = Set.of(group.map(cell => board.channels[cell]))
  for at, cell in group {
    invariant every i in 0..at {
      group[i] < board.channels.size and board.channels[group[i]] is none
    }

    board.set(cell, none)
  }

  _ = board.send_home(group.filter(cell => used.has(board.home(cell))))
  pack(edit board, group.filter(cell => board.channels[cell] is none))
}

// The cell and its unlocked rivals, in the order of their homes. Radios that keep their order in
// the band don't end up waiting in a ring.
fn movable_around(board: Board, center: Size) -> List<Size> {
  claim result.all_distinct(cell => cell)

  var cells = Set.of([center])
  for rival in board.site.rivals[center] {
    if not board.site.cells[rival.cell].is_locked { cells.add(rival.cell) }
  }

  cells.keys().sorted_by(cell => (board.is_new(cell), board.home(cell) else 0))
}

// Gives each cell in turn the lowest channel that's allowed and clear.
fn pack(edit board: Board, cells: [Size]) -> Bool {
  for cell in cells {
    offers = board.offers(cell, _ => none)
    lowest = offers.first() else return false
    board.set(cell, lowest.channel)
  }

  true
}
