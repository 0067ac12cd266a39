// Searches outward from the lifted cells for the fewest retunings that make room for them.
//
// It gives one cell a channel, lifts the rivals that are in its way, and goes on with those. It
// allows no retunings at first, then one, then two, so the first plan that it finds is the
// smallest. No plan is missed, since choosing each cell's channel from that plan lifts only radios
// that it moves too.
import ./board { Board, Offer }
import ./low_plans { is_in_the_way, is_low_or_home, is_low_plan }
import ./plans { channel_in, has_no_plan, home_of, is_plan, is_retuned, needs_at_least, retunings }
import ./site { Channel, Site }

part proofs/outward

// The board is left as it was, unless the cells were fitted.
pub type Outcome =
  | fitted(Int)  // It ruled out any fewer retunings first.
  | impossible
  | needs_at_least(Int)  // It reached a limit, having ruled out any fewer retunings.

// `is_paid` says that the cell's retuning has been counted already.
pub data Lifted { cell: Size, is_paid: Bool }

type Search {
  effort: Int,
  is_pinned: List<Bool>,      // The cells that this branch has given a channel.
  was_cut_off: Bool = false,  // Whether the allowance ruled out any branch.
}

type Branch = fitted | dead_end | out_of_effort

// This keeps the recursion within the stack. Going deeper counts as running out of effort.
pub const max_depth = 2_000

// Adds at most `most` retunings to those on the board. What it rules out is true of the whole site,
// whatever is on the board, since it may move any radio there that isn't locked.
pub fn fit(edit board: Board, cells: [Size], effort: Int, most: Int = Int.max_value()) -> Outcome {
  proved require board.are_lifted(cells)
  claim if old board.has_locks_at_home() {
    match result {
      :fitted(count) | :needs_at_least(count) => needs_at_least(board.site, count)
      :impossible => has_no_plan(board.site)
    }
  }

  claim if result is not :fitted(_) { board.channels == old board.channels }
  claim identical(board.site, old board.site)
  claim every cell in 0..board.channels.size {
    if is_out_of_reach(old board, cell) and not cells.has(cell) {
      board.channels[cell] == (old board.channels)[cell]
    }
  }

  var search = Search { effort, is_pinned: List.filled(board.channels.size, false) }
  (lifted, paid) = line_up(board, cells)
  proof paid_cells_are_retuned(board, lifted)
  var allowance = paid
  while allowance <= most {
    invariant identical(board.site, old board.site) and board.channels == old board.channels

    // Each round that fails raises the lower bound by one.
    invariant if old board.has_locks_at_home() { needs_at_least(board.site, allowance) }

    spec pins = search.is_pinned
    search.was_cut_off = false
    match search.place_all(edit board, lifted, allowance - paid, 0) {
      :fitted => return :fitted(allowance)
      :out_of_effort => return :needs_at_least(allowance)
      :dead_end => {
        proof dead_end_rules_out_plans(old board, pins, lifted, allowance, search.was_cut_off)
        if not search.was_cut_off { return :impossible }
      }
    }

    allowance += 1
  }

  :needs_at_least(allowance)
}

// Also returns how many are paid for from the start, which are those that have to leave a barred
// channel. Otherwise each allowance that's too small for them would be tried in every way.
pub fn line_up(board: Board, cells: [Size]) -> (List<Lifted>, Int) {
  lifted = cells.map(cell => Lifted { cell, is_paid: board.has_to_move(cell) })
  (lifted, lifted.count(each => each.is_paid))
}

fn Search.place_all(
  edit self,
  edit board: Board,
  lifted: [Lifted],
  allowance: Int,
  depth: Int,
) -> Branch {
  proved require are_waiting(board, @is_pinned, lifted)
  claim if result is :dead_end {
    is_dead_end(old board, old @is_pinned, lifted, allowance, @was_cut_off)
  }

  claim if result is not :fitted {
    board.channels == old board.channels and @is_pinned == old @is_pinned
  }

  claim if old @was_cut_off { @was_cut_off }
  claim identical(board.site, old board.site)
  claim every other in 0..board.channels.size {
    if is_out_of_reach(old board, other) and every each in lifted { each.cell != other } {
      board.channels[other] == (old board.channels)[other]
    }
  }

  if lifted.is_empty() { return :fitted }
  if @effort <= 0 or depth > max_depth { return :out_of_effort }

  (index, offers) = @hardest_to_place(board, lifted, allowance)
  cell = lifted[index].cell
  for tried, offer in offers {
    invariant identical(board, old board) and @is_pinned == old @is_pinned
    invariant every i in 0..tried {
      is_dead_end_with(
        old board,
        old @is_pinned,
        lifted,
        allowance,
        @was_cut_off,
        cell,
        offers[i].channel,
      )
    }

    if offer.price > allowance {
      proof no_offer_is_left(board, @is_pinned, lifted, allowance, true, index, offers, tried)
      @was_cut_off = true
      return :dead_end
    }

    moved = displace(edit board, cell, offer.channel)
    rest = next_in_line(lifted, index, moved)
    @is_pinned[cell] = true
    spec placed = board
    proof rest_are_waiting(old board, placed, old @is_pinned, lifted, index, offer.channel, rest)
    branch = @place_all(edit board, rest, allowance - offer.price, depth + 1)
    if branch is :fitted { return branch }

    @is_pinned[cell] = false
    put_back(edit board, cell, moved, proof_only(old board.channels))
    if branch is :out_of_effort { return branch }
    proof dead_end_rules_out_offer(
      old board,
      placed,
      @is_pinned,
      lifted,
      allowance,
      @was_cut_off,
      index,
      offer,
      rest,
    )
  }

  proof no_offer_is_left(
    board, @is_pinned, lifted, allowance, @was_cut_off, index, offers, offers.size,
  )
  :dead_end
}

// Gives the cell this channel. Returns the rivals that it lifts, with the channels that they had.
pub fn displace(edit board: Board, cell: Size, channel: Channel) -> List<(Size, Channel?)> {
  claim is_displaced(old board, board, cell, channel)
  claim result.map(each => each.0) == blockers(old board, cell, channel)
  claim every each in result { each.1 == channel_in(old board.channels, each.0) }

  rivals = board.in_the_way(cell, channel)
  moved = rivals.map(rival => (rival, board.channels[rival]))
  for at, rival in rivals {
    invariant every other, was in old board.channels {
      board.channels[other] == if rivals[..at].has(other) { none } else { was }
    }

    board.set(rival, none)
  }

  board.set(cell, channel)
  moved
}

// Undoes `displace`.
pub fn put_back(
  edit board: Board,
  cell: Size,
  moved: [(Size, Channel?)],
  before: ProofOnly<List<Channel?>>,
) {
  proved require before.size == board.channels.size and channel_in(before, cell) is none
  proved require every each in moved { each.1 == channel_in(before, each.0) }
  proved require every other, was in before {
    other == cell or board.channels[other] == was or moved.map(each => each.0).has(other)
  }

  claim board.channels == before

  board.set(cell, none)
  for at, (rival, channel) in moved {
    invariant every other, was in before {
      board.channels[other] == was or any i in at..moved.size { moved[i].0 == other }
    }

    board.set(rival, channel)
  }
}

// The cells that are waiting once the one at `index` has displaced its rivals.
pub fn next_in_line(lifted: [Lifted], index: Size, moved: [(Size, Channel?)]) -> List<Lifted> {
  claim result == lifted.swap_removed(index) + as_paid(moved.map(each => each.0))

  var rest = copy lifted
  _ = rest.swap_remove(index)
  for (rival, _) in moved { rest.push(Lifted { cell: rival, is_paid: true }) }
  rest
}

// Returns the lifted cell that can afford the fewest channels, and its offers from the best down.
fn Search.hardest_to_place(
  edit self,
  board: Board,
  lifted: [Lifted],
  allowance: Int,
) -> (Size, List<Offer>) {
  proved require lifted.size > 0 and are_waiting(board, @is_pinned, lifted)
  claim result.0 < lifted.size and has_fair_offers(board, @is_pinned, lifted[result.0], result.1)
  claim every j in 0..result.1.size {
    every i in 0..j { result.1[i].price <= result.1[j].price }
  }

  var hardest: Size = 0, best = List<Offer>(), fewest = Int.max_value()
  for index, each in lifted {
    invariant if index == 0 {
      fewest == Int.max_value()
    } else {
      hardest < index and has_fair_offers(board, @is_pinned, lifted[hardest], best)
    }

    @effort -= board.work_of_offers(each.cell)
    offers = priced_offers(board, @is_pinned, each)
    affordable = offers.count(offer => offer.price <= allowance)
    if affordable < fewest { (hardest, best, fewest) = (index, offers, affordable) }
    if affordable == 0 { break }
  }

  home = board.home(lifted[hardest].cell)
  best.sort_by(offer => (offer.price, offer.channel != home, offer.lift_count))
  (hardest, best)
}

// Each price is the number of retunings that the offer adds.
pub fn priced_offers(
  board: Board,
  is_pinned: [Bool],
  lifted: Lifted,
  count: Size = 0,
) -> List<Offer> {
  proved require lifted.cell < board.channels.size == is_pinned.size
  claim has_fair_offers(board, is_pinned, lifted, result)

  var offers = board.offers(lifted.cell, rival => {
    if is_pinned[rival] or board.site.cells[rival].is_locked { return none }
    Int(board.channels[rival] == board.home(rival))
  }, count)

  spec unpaid = offers
  prove every offer in offers {
    offer.price == at_home_in_the_way(board, lifted.cell, offer.channel)
  }

  prove every channel: Channel {
    if is_open(board, is_pinned, lifted.cell, channel) {
      any offer in offers { offer.channel == channel }
    }
  }

  if not lifted.is_paid {
    for at, edit offer in offers {
      invariant offers.size == unpaid.size
      invariant every i, was in unpaid {
        offers[i].channel == was.channel
          and offers[i].price
            == if i < at { price_of(board, lifted, was.channel) } else { was.price }
      }

      offer.price += Int(board.is_retuning(lifted.cell, offer.channel))
    }
  }

  offers
}
