// A rougher search, for cells that need more retunings than the outward search can reach.
//
// Each lifted cell takes its cheapest channel and lifts the rivals that are in its way, and nothing
// is ever undone. A cell gets dearer to lift each time that it's placed, so the search spreads to
// new radios instead of going round in circles.
import random
import ./board { Board }

// Returns false if it runs out of effort, which leaves some cells lifted.
pub fn fit(edit board: Board, cells: [Size], effort: Int) -> Bool {
  var lifted = Deque<Size>(), effort_left = effort
  for cell in cells { lifted.push_back(cell) }

  var times_placed = List.filled(board.channels.size, 0)
  var rng = random.new(0)  // The seed is fixed, so that the same input gives the same plan.
  while lifted.pop_front() is some(cell) {
    if effort_left <= 0 { return false }
    effort_left -= board.work_of_offers(cell)

    // A cell that was just placed costs more than one at home, so a chain keeps its direction.
    var offers = board.offers(cell, rival => {
      if board.site.cells[rival].is_locked { return none }
      1 + 2 * times_placed[rival] + Int(board.channels[rival] == board.home(rival))
    })

    // Prices that rise in step can still make a circle, which a random choice breaks.
    rng.shuffle(edit offers)
    if times_placed[cell] > 20 and rng.below(200) == 0 { offers.truncate(1) }
    best = offers.min_by(offer => (offer.price, board.is_retuning(cell, offer.channel)))
      else return false

    for rival in board.in_the_way(cell, best.channel) {
      board.set(rival, none)
      lifted.push_back(rival)
    }

    board.set(cell, best.channel)
    times_placed[cell] += 1
  }

  true
}
