// Searches outward from the lifted cells for the fewest retunings that make room for them.
//
// It gives one cell a channel, lifts the rivals that are in its way, and goes on with those. It
// allows no retunings at first, then one, then two, so the first plan that it finds is the
// smallest. No plan is missed, since choosing each cell's channel from that plan lifts only radios
// that it moves too.
import ./board { Board, Offer }

// The board is left as it was, unless the cells were fitted.
pub type Outcome =
  | fitted
  | impossible
  | needs_at_least(Int)  // It reached a limit, having ruled out any fewer retunings.

// `is_paid` says that the cell's retuning has been counted already.
data Lifted { cell: Size, is_paid: Bool }

type Search {
  effort: Int,
  is_pinned: List<Bool>,      // The cells that this branch has given a channel.
  was_cut_off: Bool = false,  // Whether the allowance ruled out any branch.
}

type Branch = fitted | dead_end | out_of_effort

// This keeps the recursion within the stack. Going deeper counts as running out of effort.
pub const max_depth = 2_000

// Adds at most `most` retunings to those on the board.
pub fn fit(edit board: Board, cells: [Size], effort: Int, most: Int = Int.max_value()) -> Outcome {
  var search = Search { effort, is_pinned: List.filled(board.channels.size, false) }
  lifted = cells.map(cell => Lifted { cell, is_paid: false })
  var allowance = 0
  while allowance <= most {
    search.was_cut_off = false
    match search.place_all(edit board, lifted, allowance, 0) {
      :fitted => return :fitted
      :out_of_effort => return :needs_at_least(allowance)
      :dead_end => if not search.was_cut_off { return :impossible }
    }

    allowance += 1
  }

  :needs_at_least(allowance)
}

fn Search.place_all(
  edit self,
  edit board: Board,
  lifted: [Lifted],
  allowance: Int,
  depth: Int,
) -> Branch {
  if lifted.is_empty() { return :fitted }
  if @effort <= 0 or depth > max_depth { return :out_of_effort }

  (index, offers) = @hardest_to_place(board, lifted, allowance)
  cell = lifted[index].cell
  for offer in offers {
    if offer.price > allowance {
      @was_cut_off = true
      break
    }

    moved = board.in_the_way(cell, offer.channel).map(rival => (rival, board.channels[rival]))
    var rest = copy lifted
    _ = rest.swap_remove(index)
    for (rival, _) in moved {
      board.set(rival, none)
      rest.push(Lifted { cell: rival, is_paid: true })
    }

    board.set(cell, offer.channel)
    @is_pinned[cell] = true
    branch = @place_all(edit board, rest, allowance - offer.price, depth + 1)
    if branch is :fitted { return branch }

    @is_pinned[cell] = false
    board.set(cell, none)
    for (rival, channel) in moved { board.set(rival, channel) }
    if branch is :out_of_effort { return branch }
  }

  :dead_end
}

// Returns the lifted cell that can afford the fewest channels, and its offers from the best down.
fn Search.hardest_to_place(
  edit self,
  board: Board,
  lifted: [Lifted],
  allowance: Int,
) -> (Size, List<Offer>) {
  var hardest: Size = 0, best = List<Offer>(), fewest = Int.max_value()
  for index, each in lifted {
    @effort -= board.work_of_offers(each.cell)
    offers = @priced_offers(board, each)
    affordable = offers.count(offer => offer.price <= allowance)
    if affordable < fewest { (hardest, best, fewest) = (index, offers, affordable) }
    if affordable == 0 { break }
  }

  home = board.home(lifted[hardest].cell)
  best.sort_by(offer => (offer.price, offer.channel != home))
  (hardest, best)
}

// Each price is the number of retunings that the offer adds.
fn Search.priced_offers(self, board: Board, lifted: Lifted) -> List<Offer> {
  var offers = board.offers(lifted.cell, rival => {
    if @is_pinned[rival] or board.site.cells[rival].is_locked { return none }
    Int(board.channels[rival] == board.home(rival))
  })

  if not lifted.is_paid {
    for edit offer in offers {
      offer.price += Int(board.is_retuning(lifted.cell, offer.channel))
    }
  }

  offers
}
