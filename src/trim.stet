// Takes needless retunings out of a finished plan, by searching again for a few cells at a time.
import ./board { Board }
import ./groups { Retry, changed_near }
import ./outward

// Small groups come first, since they're quick to search and make the larger ones smaller.
const group_sizes = [1, 3, 6, 12, 24]

pub const round_count = group_sizes.size

// The effort for each search, if all the rounds around this many radios have to share a budget.
pub fn share_of(budget: Int, radio_count: Int) -> Int { budget / (round_count * radio_count + 1) }

// `effort` is for each search.
pub fn trim(edit board: Board, effort: Int) {
  for size in group_sizes {
    for cell in 0..board.channels.size {
      // A radio that left a barred channel can't go home, but it may be in another's group.
      if not board.is_away(cell) or board.has_to_move(cell) { continue }
      refit(edit board, changed_near(board, cell, size), effort)
    }
  }
}

// Undoes the group's changes and searches again, but keeps them unless that finds fewer.
fn refit(edit board: Board, group: [Size], effort: Int) {
  proved require group.all_distinct(cell => cell)

  (retry, lifted) = Retry.begin(edit board, group)
  most = retry.retuned_before - board.retuned - 1
  if outward.fit(edit board, lifted, effort, most) is not :fitted(_) { retry.take_back(edit board) }
}
