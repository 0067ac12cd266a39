import ./measures { fewest_retunings }
import ./samples { all_plans, random_site }

test "jostling alone finds a plan for each small site that has one" {
  var rng = random.new(5)
  for _ in 0..500 {
    site = random_site(edit rng, 7, rng.between(2, 5))
    if fewest_retunings(site) is none { continue }
    var (board, lifted) = Board.at_home(site, _ => true)
    expect fit(edit board, lifted, 100_000) and all_plans(site).has(board.channels)
  }
}
