import random
import ./samples { all_plans, line_of, new_cell, random_site }

test "a new cell takes a clear channel without moving the new cells that were fitted before it" {
  line = line_of(40, List.filled(500, new_cell()))
  var board = Board.new(line)
  for cell in 0..500 { expect fit(edit board, [cell], 1_000) == :fitted(0) }
}

test "on any board, a new cell with a clear channel is fitted at once, and nothing else moves" {
  var rng = random.new(11), fitted = 0
  for _ in 0..1_000 {
    site = random_site(edit rng, 5, rng.between(2, 6))
    plan = rng.choice(all_plans(site)) else continue
    for cell in site.cells_where(cell => site.cells[cell].channel is none) {
      var board = Board.of_plan(site, plan) else panic("it's a plan")
      board.set(cell, none)
      expect fit(edit board, [cell], effort: 1) == :fitted(0)

      board.set(cell, plan[cell])
      expect board.channels == plan
      fitted += 1
    }
  }

  expect fitted > 500
}
