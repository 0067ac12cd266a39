// Takes outages and second retunings out of a finished plan, without retuning more radios.
//
// Near each radio that has such a detour, it undoes a group of changes, and goes through the other
// ways to make room as the outward search would. Each is put in working order, and kept if it's
// gentler. The last group has all the retunings that are linked to the radio, so with enough effort
// no smallest plan is missed.
import ./board { Board, Offer }
import ./change { Change, Route }
import ./groups { Retry }
import ./order { Stage }
import ./outward { Lifted, displace, max_depth, next_in_line, put_back }
import ./site { Channel, Rival, enough_channels }

// The routes of the radios that don't go directly.
type Detours = Map<Size, Route>

// The gentlest plan so far.
type Best { channels: List<Channel?>, retuned: Int, detours: Detours = Map() }

type Search {
  stage: Stage,       // How far each plan's steps are taken before they're counted.
  offer_count: Size,  // How many of a cell's allowed channels are worth trying.
  homes: List<Channel?>,
  best: Best,
  to_visit: List<Size> = [],  // The radios with a detour that this round has yet to search around.
  effort: Int = 0,
  is_pinned: List<Bool>,     // The cells that this branch has given a channel.
  touched: List<Size> = [],  // Those and the group, which are all that can differ from `best`.
}

spec fn Search.is_for(self, board: Board) -> Bool { @is_pinned.size == board.channels.size }

// How many retunings are undone at once. Small groups come first, since they're quick to search.
const group_sizes = [2, 4, 8, 16, Int.max_value()]

// `effort` is for all of the searches together.
pub fn soften(edit board: Board, effort: Int, stage: Stage) {
  claim identical(board.site, old board.site) and board.retuned <= old board.retuned

  var search = Search.new(board, stage), effort_left = effort
  for round, size in group_sizes {
    invariant search.is_for(board) and search.best.retuned == board.retuned <= old board.retuned

    search.to_visit = search.best.detours.keys()
    while effort_left > 0 and search.to_visit.pop() is some(radio) {
      if not search.best.detours.has(radio) { continue }

      // Each radio gets an equal share, and half is held back if there's another round.
      share = effort_left / (search.to_visit.size + 1) / min(2, group_sizes.size - round)
      search.effort = share
      group = search.group_near(board, radio, size)
      if search.refit(edit board, group) { search.to_visit.push(radio) }
      effort_left -= share - search.effort
    }
  }
}

fn Search.new(board: Board, stage: Stage) -> Search {
  claim result.is_for(board) and result.best.retuned == board.retuned

  most_rivals = board.site.rivals.map(rivals => rivals.size).max() else 0

  // Every radio needs a channel that's clear both before the work and after it. A rival's own bars
  // may leave it just one channel to wait on, so then it has to be clear of that too.
  moments = if board.site.bars.by_cell.any(own => not own.spans.is_empty()) { 3 } else { 2 }
  var search = Search {
    stage,
    offer_count: min(board.site.channel_count, enough_channels(moments * most_rivals)),
    homes: board.site.channels(),
    best: Best { channels: board.channels, retuned: board.retuned },
    is_pinned: List.filled(board.channels.size, false),
  }

  search.best.detours = search.rehearse(board, board.site.cells_where(cell => board.is_away(cell)))
  search
}

// The retuned radios that are nearest to `start`, and the new cells that keep them from going home.
// Nothing is linked through a locked radio, since it never changes.
fn Search.group_near(edit self, board: Board, start: Size, size: Int) -> List<Size> {
  claim result.all_distinct(cell => cell)

  var radios = List<Size>(), seen = Set.of([start]), queue = Deque<Size>()
  queue.push_back(start)
  while radios.size < size and @effort > 0 and queue.pop_front() is some(cell) {
    @effort -= work_of_visit(board, cell)
    if board.is_away(cell) { radios.push(cell) }
    for Rival { cell: rival, .. } in board.site.rivals[cell] {
      if board.site.cells[rival].is_locked or not seen.add(rival) { continue }
      if board.is_away(rival) { queue.push_front(rival) } else { queue.push_back(rival) }
    }
  }

  var group = Set.of(radios)
  for radio in radios {
    home = board.home(radio) else panic("a retuned radio has a home")
    group.extend(board.in_the_way(radio, home).filter(rival => board.is_new(rival)))
  }

  group.keys()
}

// Undoes the group's changes and searches again, but keeps them unless that finds a gentler plan.
fn Search.refit(edit self, edit board: Board, group: [Size]) -> Bool {
  proved require group.all_distinct(cell => cell)
  proved require @is_for(board) and @best.retuned == board.retuned
  claim @is_for(board) and @best.retuned == board.retuned <= old board.retuned
  claim identical(board.site, old board.site)

  (retry, left) = Retry.begin(edit board, group)
  (lifted, paid) = outward.line_up(board, left)
  @touched = copy group
  if @place_all(edit board, lifted, @best.retuned - board.retuned - paid, 0) { return true }

  retry.take_back(edit board)
  false
}

spec fn are_off(board: Board, lifted: [Lifted]) -> Bool {
  lifted.all_distinct(each => each.cell) and every each in lifted {
    each.cell < board.channels.size and board.channels[each.cell] is none
  }
}

// Returns whether it found a gentler plan. If not, the board is left as it was.
fn Search.place_all(
  edit self,
  edit board: Board,
  lifted: [Lifted],
  allowance: Int,
  depth: Int,
) -> Bool {
  proved require @is_for(board) and are_off(board, lifted)
  claim @is_for(board) and identical(board.site, old board.site)
  claim if result {
    @best.retuned == board.retuned <= old @best.retuned
  } else {
    @best.retuned == old @best.retuned and board.channels == old board.channels
  }

  // New cells come on last, wherever they go. So once the radios are settled, the many ways to
  // place the new cells are only searched if that would give a gentler plan.
  if lifted.is_empty() or (allowance == 0 and lifted.all(each => board.is_new(each.cell))) {
    linked = @linked_to_changes(board)
    detours = @rehearse(board, linked.filter(cell => board.is_away(cell)))
    replaced = linked.filter_map(cell => @best.detours.get(cell))
    if harm(board.retuned, detours.values()) >= harm(@best.retuned, replaced) { return false }
    if lifted.is_empty() {
      @keep(board, linked, detours)
      return true
    }
  }

  if depth > max_depth { return false }

  (index, offers) = @hardest_to_place(board, lifted, allowance)
  cell = lifted[index].cell
  for offer in offers {
    invariant @is_for(board) and @best.retuned == old @best.retuned
    invariant identical(board.site, old board.site) and board.channels == old board.channels

    if @effort <= 0 { break }

    moved = displace(edit board, cell, offer.channel)
    rest = next_in_line(lifted, index, moved)
    proof distinct_swapped_out(lifted, index, each => each.cell)
    @is_pinned[cell] = true
    @touched.push(cell)
    is_found = @place_all(edit board, rest, allowance - offer.price, depth + 1)
    _ = @touched.pop()
    @is_pinned[cell] = false
    if is_found { return true }

    put_back(edit board, cell, moved, proof_only(old board.channels))
  }

  false
}

// Returns the lifted cell that can afford the fewest channels, and those from the best down.
fn Search.hardest_to_place(
  edit self,
  board: Board,
  lifted: [Lifted],
  allowance: Int,
) -> (Size, List<Offer>) {
  proved require @is_for(board) and are_off(board, lifted)

  var hardest: Size = 0, fewest = List<Offer>()
  for index, each in lifted {
    @effort -= board.work_of_offers(each.cell)
      + board.site.bars.work_of_listing(each.cell, @offer_count, board.site.channel_count)
    offers = outward.priced_offers(board, @is_pinned, each, count: @offer_count)
      .filter(offer => offer.price <= allowance)
    if index == 0 or offers.size < fewest.size { (hardest, fewest) = (index, offers) }
    if fewest.is_empty() or @effort <= 0 { break }
  }

  // A radio can't be in a ring if its channel is clear from the start.
  fewest.sort_by(offer => {
    has_to_wait = not board.site.is_clear(lifted[hardest].cell, offer.channel, @homes)
    (offer.price, offer.lift_count, has_to_wait)
  })

  (hardest, fewest)
}

// The radios whose steps may not be as in the best plan: those that are on another channel now, and
// the retuned ones that are linked to them through each other.
fn Search.linked_to_changes(edit self, board: Board) -> List<Size> {
  @effort -= @touched.size
  var queue = @touched.filter(cell => {
    not board.is_new(cell) and board.channels[cell] != @best.channels[cell]
  })

  var linked = Set.of(queue)
  while queue.pop() is some(cell) {
    for rival in board.site.rivals[cell] {
      if board.is_away(rival.cell) and linked.add(rival.cell) { queue.push(rival.cell) }
    }
  }

  linked.keys()
}

// Puts these radios in working order, to see which of them have to step aside.
fn Search.rehearse(edit self, board: Board, movers: [Size]) -> Detours {
  @effort -= 50 + movers.sum(cell => 2 * work_of_visit(board, cell))
  change = Change(board.site, board.channels)
  change.detours(order.steps_of(change, movers, edit @homes, @stage))
}

// What tells two plans apart, worst first.
fn harm(retuned: Int, detours: [Route]) -> (Int, Int, Int) {
  (retuned, detours.count(route => route is :off), detours.count(route => route is :waiting(_)))
}

// Makes the board the best plan. `detours` replaces those that the `linked` radios had.
fn Search.keep(edit self, board: Board, linked: [Size], detours: Detours) {
  @to_visit.extend(detours.keys().filter(cell => not @best.detours.has(cell)))
  for cell in linked { _ = @best.detours.swap_remove(cell) }
  for cell, route in detours { @best.detours[cell] = route }
  for cell in @touched { @best.channels[cell] = board.channels[cell] }
  @best.retuned = board.retuned
}

// Roughly the work of going through a cell's rivals, in the unit of `Board.work_of_offers`.
fn work_of_visit(board: Board, cell: Size) -> Int { 20 + 5 * board.site.rivals[cell].size }
