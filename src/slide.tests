import random
import ./samples {
  all_plans, live, locked, new_cell, random_site, site_of, with_bars, with_random_bars,
}
import ./legacy

test "a row of radios slides up to a lock to make room" {
  pairs: List<(Size, Size, legacy.Gap)> = [
    (0, 1, 2),
    (0, 2, 2),
    (0, 3, 2),
    (1, 2, 2),
    (1, 3, 2),
    (2, 3, 2),
  ]
  site = site_of(7, [new_cell(), live(2), live(4), locked(7)], pairs)
  var board = Board.new(site)
  lifted = board.send_home([0, 1, 2])
  expect fit(edit board, lifted, 10_000).is_empty() and board.channels == [1, 3, 5, 7]
}

test "with any effort, a plan that's redone by sliding and untangled is still a plan, and no larger" {
  has_bars = each(false, true)
  var rng = random.new(18), smaller = 0
  for _ in 0..2_000 {
    var site = random_site(edit rng, 6, rng.between(3, 6))
    if has_bars { site = with_random_bars(edit rng, site) }
    plans = all_plans(site)
    var board = Board.of_plan(site, rng.choice(plans) else continue) else panic("it's a plan")
    before = board.retuned
    redo(edit board, rng.between(0, 5_000))
    untangle(edit board)
    expect plans.has(board.channels) and board.retuned <= before
    if board.retuned < before { smaller += 1 }
  }

  expect smaller > 100
}

test "a radio that leaves a barred channel only jumps over another if their bars call for it" {
  barred: Channel = each(5, 6)
  site = with_bars(site_of(6, [live(2), live(4)], [(0, 1, 2)]), [2], [[], [barred]])
  var board = Board.of_plan(site, [5, 1]) else panic("it's a plan")
  untangle(edit board)
  expect board.channels == if barred == 5 { [5, 1] } else { [1, 5] }
}
