// Makes room for a cell by sliding its rivals away from it, like books on a shelf.
//
// Rivals keep their order in the band, so there's little to choose, however many have to move, and
// none ends up waiting in a ring. That suits a hall where all the cells hear each other, in which
// the other searches get lost among the orders that they could be in.
import ./board { Board }
import ./groups { Retry, Walk }
import ./site { Channel }

// A new channel for each of some cells.
type Moves = Map<Size, Channel>

// Returns the cells that it couldn't fit.
pub fn fit(edit board: Board, cells: [Size], effort: Int) -> List<Size> {
  var left = List<Size>(), effort_left = effort
  for done, cell in cells {
    if cheapest_slide(board, cell, cells.size - done, edit effort_left) is some(moves) {
      for moved, channel in moves { board.set(moved, channel) }
    } else {
      left.push(cell)
    }
  }

  left
}

// Undoes each group of linked changes in a finished plan, and slides its cells in instead, if that
// retunes no more radios.
pub fn redo(edit board: Board, effort: Int) {
  var walk = Walk(board), effort_left = effort
  while walk.next_group(board, cell => board.is_away(cell)) is some(group) {
    redo_group(edit board, group, edit effort_left)
  }
}

fn redo_group(edit board: Board, group: [Size], edit effort: Int) {
  proved require group.all_distinct(cell => cell)

  var (retry, lifted) = Retry.begin(edit board, group)
  while lifted.last() is some(cell) {
    moves = cheapest_slide(board, cell, lifted.size, edit effort) else break
    for moved, channel in moves { retry.set(edit board, moved, channel) }
    _ = lifted.pop()
  }

  if not lifted.is_empty() or board.retuned > retry.retuned_before { retry.take_back(edit board) }
}

// A radio that leaves a barred channel is fitted wherever there's room, as if it were new. But it's
// on the air until its step, so it may be in the way of those that it jumps over. Wherever the
// linked radios can share out their new channels in the order of their homes, none has to jump.
pub fn untangle(edit board: Board) {
  claim identical(board.site, old board.site) and board.retuned <= old board.retuned

  var walk = Walk(board), trial = copy board.channels
  while walk.next_group(board, cell => board.has_to_move(cell)) is some(group) {
    untangle_group(edit board, group.filter(member => board.is_away(member)), edit trial)
  }
}

// `trial` is room to work in, and holds the board's channels before and after.
fn untangle_group(edit board: Board, movers: [Size], edit trial: List<Channel?>) {
  proved require movers.all_distinct(cell => cell)
    and every cell in movers { cell < board.channels.size and board.is_away(cell) }
  claim identical(board.site, old board.site) and board.retuned <= old board.retuned

  channels = movers.filter_map(cell => board.channels[cell]).sorted()
  for at, cell in movers.sorted_by(cell => board.home(cell) else 0) { trial[cell] = channels[at] }

  is_plan = movers.all(cell => {
    trial[cell] is some(channel)
      and board.site.bars.allows(cell, channel)
      and board.site.is_clear(cell, channel, trial)
  })

  for at, cell in movers {
    invariant every i in at..movers.size { board.is_away(movers[i]) }

    if is_plan { board.set(cell, trial[cell]) } else { trial[cell] = board.channels[cell] }
  }
}

// The moves that put the cell on the board with the fewest retunings. Once it has found any, it
// leaves an equal share of the effort to each of the `cell_count` cells that are to be fitted.
fn cheapest_slide(board: Board, cell: Size, cell_count: Int, edit effort: Int) -> Moves? {
  held_back = effort - effort / cell_count
  var best: Moves? = none, fewest = Int.max_value()
  for channel in board.site.bars.lowest_allowed(
    cell,
    board.count_needed(cell),
    board.site.channel_count,
  ) {
    for do_ties_rise in [true, false] {
      if effort <= if best is none { 0 } else { held_back } { return best }

      moves = slide_from(board, cell, channel, do_ties_rise, edit effort) else continue
      retuned = moves.count((moved, to) => board.is_retuning(moved, to))
        - moves.count((moved, _) => board.is_away(moved))
      if retuned < fewest { (best, fewest) = (moves, retuned) }
    }
  }

  best
}

// Puts the cell on this channel. The rivals above it rise just far enough, and so do theirs in
// turn, while those below it sink. Each skips the channels that are barred for it. Returns none if
// that pushes on a lock or the end of the band.
fn slide_from(
  board: Board,
  cell: Size,
  channel: Channel,
  do_ties_rise: Bool,
  edit effort: Int,
) -> Moves? {
  bars = board.site.bars
  var moves = Moves(), pushing = Deque<(Size, Channel)>()
  moves[cell] = channel
  pushing.push_back((cell, channel))
  while pushing.pop_front() is some((pusher, to)) {
    effort -= 50 + 2 * board.site.rivals[pusher].size
    from = board.channels[pusher] else channel
    for rival in board.site.rivals[pusher] {
      was = board.channels[rival.cell] else continue
      rises = was > from or (was == from and do_ties_rise)
      distance = if rises { was - to } else { to - was }
      if distance >= rival.gap { continue }

      if board.site.cells[rival.cell].is_locked { return none }
      wanted = try if rises {
        bars.next_above(rival.cell, try to.checked_add(rival.gap - 1), board.site.channel_count)
      } else {
        bars.next_below(rival.cell, to - rival.gap + 1)
      }

      // Another rival may have pushed it further already.
      if moves.get(rival.cell) is some(now) and (now - was).abs() >= (wanted - was).abs() {
        continue
      }

      moves[rival.cell] = wanted
      pushing.push_back((rival.cell, wanted))
    }
  }

  moves
}
