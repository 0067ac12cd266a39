// Groups of linked changes in a finished plan, and new tries at them. The searches that improve a
// plan all lift a group, place it again in their own way, and take that back if it's no better.
import ./board { Board }
import ./site { Channel }

// The nearest new or retuned cells that are linked to `start` through each other, and it too.
pub fn changed_near(board: Board, start: Size, size: Int) -> List<Size> {
  claim result.all_distinct(cell => cell)

  var group = Set.of([start]), queue = Deque<Size>()
  queue.push_back(start)
  while group.size < size and queue.pop_front() is some(cell) {
    for rival in board.site.rivals[cell] {
      is_changed = board.channels[rival.cell] != board.home(rival.cell)
      if is_changed and group.size < size and group.add(rival.cell) { queue.push_back(rival.cell) }
    }
  }

  group.keys()
}

// Goes through a board's whole groups, in the order of the cells. It finds them one at a time,
// since work on one group can change the next.
pub type Walk { is_seen: List<Bool>, passed: Size = 0 }

pub fn Walk.new(board: Board) -> Walk { Walk { is_seen: List.filled(board.channels.size, false) } }

// The group of the next cell that `is_wanted` and that wasn't in an earlier group.
pub fn Walk.next_group(edit self, board: Board, is_wanted: fn(Size) -> Bool) -> List<Size>? {
  claim if result is some(group) { group.all_distinct(cell => cell) }

  for cell in @passed..@is_seen.size {
    if @is_seen[cell] or not is_wanted(cell) { continue }
    group = changed_near(board, cell, board.channels.size)
    for member in group { @is_seen[member] = true }
    @passed = cell
    return group
  }

  none
}

// A new try at a group, which can be taken back.
pub type Retry {
  pub readonly retuned_before: Int,
  pub readonly before: List<(Size, Channel?)>,  // The channel that each cell had, oldest first.
}

// Lifts the group, and sends home those that can go. Also returns the cells that are left lifted.
pub fn Retry.begin(edit board: Board, group: [Size]) -> (Retry, List<Size>) {
  proved require group.all_distinct(cell => cell)
  claim identical(board.site, old board.site) and board.are_lifted(result.1)
  claim result.0.leads_back(board.channels, old board.channels)

  retry = Retry {
    retuned_before: board.retuned,
    before: group.map(cell => (cell, board.channels[cell])),
  }

  for at, cell in group {
    invariant every other, was in old board.channels {
      board.channels[other] == if group[..at].has(other) { none } else { was }
    }

    board.set(cell, none)
  }

  (retry, board.send_home(group))
}

// Moves a cell that may be outside the group, so that `take_back` undoes that too.
pub fn Retry.set(edit self, edit board: Board, cell: Size, channel: Channel) {
  @before.push((cell, board.channels[cell]))
  board.set(cell, channel)
}

// Whether it has the `start` channel of each cell that's on another one `now`, and no other
// channel.
pub spec fn Retry.leads_back(self, now: [Channel?], start: [Channel?]) -> Bool {
  now.size == start.size
    and every each in @before { each.0 < start.size and each.1 == start[each.0] }
    and every cell, was in start {
      now[cell] == was or any each in @before { each.0 == cell }
    }
}

pub fn Retry.take_back(self, edit board: Board) {
  claim identical(board.site, old board.site)
  claim every start: List<Channel?> {
    if @leads_back(old board.channels, start) { board.channels == start }
  }

  for at, (cell, channel) in reverse @before {
    invariant every start: List<Channel?> {
      if @leads_back(old board.channels, start) {
        every other, was in start {
          board.channels[other] == was or any i in 0..at { @before[i].0 == other }
        }
      }
    }

    board.set(cell, channel)
  }
}
