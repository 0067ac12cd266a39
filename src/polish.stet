// Makes a finished plan gentler, with fewer outages and then fewer second retunings. No stage costs
// a retuning, and some save a few.
import ./board { Board }
import ./disruption
import ./effort { Effort }
import ./order
import ./slide
import ./soften

// `old_board` is the old module's plan, if that's usable.
pub fn polished(take board: Board, old_board: Board?, effort: Effort) -> Board {
  claim result.retuned <= old board.retuned

  slide.untangle(edit board)
  if old_board is some(usable) { board = better_of(board, usable) }

  // In a hall, the searches tend to shuffle radios that only had to slide along.
  slid = with_slides(board, effort.overall)
  board = better_of(board, slid)

  // Searching around an outage often finds a smaller plan too. Drafts are searched first, so that
  // an outage that reordering would save doesn't cost that chance.
  drafted = with_gentler_draft(board, effort.overall)
  board = better_of(drafted, board)

  // That has done most of the work, and it's slower to put each plan in its final order. With a
  // quarter of the effort, this adds about a tenth to the time of a tight floor.
  soften.soften(edit board, effort.overall / 4, :final)
  board
}

// This may have more outages than the board did.
fn with_slides(take board: Board, effort: Int) -> Board {
  slide.redo(edit board, effort)
  slide.untangle(edit board)
  board
}

// A gentler draft may still be worse once it's in its final order.
fn with_gentler_draft(take board: Board, effort: Int) -> Board {
  soften.soften(edit board, effort, :draft)
  board
}

// The first wins a tie.
fn better_of(take first: Board, take second: Board) -> Board {
  if is_better(second, first) { second } else { first }
}

fn is_better(one: Board, other: Board) -> Bool {
  if one.retuned != other.retuned { return one.retuned < other.retuned }
  detour_counts(one) < detour_counts(other)
}

// Worst first.
fn detour_counts(board: Board) -> (Int, Int) {
  counts = disruption.measure(board.site, order.working_order(board.site, board.channels))
  (counts.switched_off, counts.retuned_twice)
}
