import random
import ./measures { Harm, harm_of_plan }
import ./samples { all_plans, live, locked, new_cell, random_site, site_of }

test "with any effort, a softened plan is still a plan, and no worse" {
  var rng = random.new(14), improved = 0
  for _ in 0..3_000 {
    site = random_site(edit rng, 6, rng.between(3, 5))
    plans = all_plans(site)
    var board = Board.of_plan(site, rng.choice(plans) else continue) else panic("it's a plan")
    before = harm_of_plan(site, board.channels)
    soften(edit board, rng.between(0, 5_000), :final)
    after = harm_of_plan(site, board.channels)
    expect plans.has(board.channels) and after <= before
    if after < before { improved += 1 }
  }

  expect improved > 100
}

// Radios 0 and 2 are in a ring, and each of the last 40 cells could have either of two channels.
test "new cells that could go in many ways don't use up the effort" {
  site = site_of(
    4,
    [live(2), locked(2), live(4), new_cell()] + List.filled(40, new_cell()),
    [(0, 2, 2), (1, 3, 2), (2, 3, 1)] + List.filled_by(40, at => (0, Size(4 + at), 2)),
  )
  var board = Board.of_plan(site, [3, 2, 1, 4] + List.filled(40, 1)) else panic("it's a plan")
  expect harm_of_plan(site, board.channels) == Harm { retuned: 2, outages: 1 }

  soften(edit board, 1_000_000, :final)
  expect harm_of_plan(site, board.channels) == Harm { retuned: 2 }
}
