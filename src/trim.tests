import random
import ./samples { all_plans, live, new_cell, random_site, site_of }
import ./site { Channel, Site }

fn board_with(site: Site, channels: [Channel?]) -> Board {
  var board = Board.new(site)
  for cell, channel in channels { board.set(cell, channel) }
  board
}

test "radios that traded channels for nothing go home" {
  site = site_of(3, [live(1), live(2), new_cell()], [(0, 1, 1), (0, 2, 1), (1, 2, 1)])
  var board = board_with(site, [2, 3, 1])
  trim(edit board, 10_000)
  expect board.channels == [1, 2, 3] and board.retuned == 0
}

test "with any effort, a trimmed plan is still a plan, and no larger" {
  var rng = random.new(6)
  for _ in 0..1_000 {
    site = random_site(edit rng, 6, 4)
    plans = all_plans(site)
    var board = board_with(site, rng.choice(plans) else continue)
    before = board.retuned
    trim(edit board, rng.between(0, 1_000))
    expect plans.has(board.channels) and board.retuned <= before
    expect board.retuned == board_with(site, board.channels).retuned
  }
}
