// Takes needless retunings out of a finished plan, by searching again for a few cells at a time.
import ./board { Board }
import ./outward

// Small groups come first, since they're quick to search and make the larger ones smaller.
const group_sizes = [1, 3, 6, 12, 24]

pub const round_count = group_sizes.size

// The effort for each search, if all the rounds around this many radios have to share a budget.
pub fn share_of(budget: Int, radio_count: Int) -> Int { budget / (round_count * radio_count + 1) }

// `effort` is for each search.
pub fn trim(edit board: Board, effort: Int) {
  for size in group_sizes {
    for cell in 0..board.channels.size {
      // A radio that left a barred channel can't go home, but it may be in another's group.
      if not board.is_away(cell) or board.has_to_move(cell) { continue }
      refit(edit board, changed_near(board, cell, size), effort)
    }
  }
}

// The nearest new or retuned cells that are linked to `start` through each other, and it too.
pub fn changed_near(board: Board, start: Size, size: Int) -> List<Size> {
  claim result.all_distinct(cell => cell)

  var group = Set.of([start]), queue = Deque<Size>()
  queue.push_back(start)
  while group.size < size and queue.pop_front() is some(cell) {
    for rival in board.site.rivals[cell] {
      is_changed = board.channels[rival.cell] != board.home(rival.cell)
      if is_changed and group.size < size and group.add(rival.cell) { queue.push_back(rival.cell) }
    }
  }

  group.keys()
}

// Undoes the group's changes and searches again, but keeps them unless that finds fewer.
fn refit(edit board: Board, group: [Size], effort: Int) {
  proved require group.all_distinct(cell => cell)

  before = group.map(cell => board.channels[cell])
  retuned_before = board.retuned
  for cell in group { board.set(cell, none) }

  lifted = board.send_home(group)
  if outward.fit(edit board, lifted, effort, most: retuned_before - board.retuned - 1)
      is :fitted(_) {
    return
  }

  for index, cell in group { board.set(cell, before[index]) }
}
