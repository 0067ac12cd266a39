// These go through the planner, on sites that are too hard for the effort that it has.
import random
import ./effort { usual_effort }
import ./halls { fewest_in_hall, random_hall, with_holes }
import ./legacy { Gap }
import ./measures { fewest_retunings, harm, harm_of_plan, retuned_by }
import ./planner { floor_effort, no_old_plan, plan_alone }
import ./samples {
  all_plans, is_barred, line_of, list_order_plan, live, locked, new_cell, random_site, site_of,
  tune, with_bars, with_random_bars,
}
import ./site { Cell, Channel, Site }

test "many new cells in separate halls each cost one retuning" {
  var cells = List<Cell>(), pairs = List<(Size, Size, Gap)>()
  for _ in 0..200 {
    hub = cells.size
    cells.extend([new_cell(), live(1), live(2), live(3)])
    for spoke in 1..=3 { pairs.push((hub, hub + spoke, 1)) }
  }

  halls = site_of(3, cells, pairs)
  found = plan_alone(halls, Effort { overall: 100_000, local: 1_000 })
  expect retuned_by(halls, found.steps) == 200 and found.fewest_possible <= 200
}

// Two channels alternate along a line, and the two sides of the new cell are out of step. The short
// side ends in a lock, so every radio on the long side has to move.
test "a chain that's too long for the outward search is still found" {
  cells = [locked(1), live(2), new_cell()] + List.filled_by(5_000, at => live(1 + at % 2))
  line = line_of(2, cells)
  found = plan_alone(line, Effort { overall: 1_000_000, local: 1_000 })
  expect retuned_by(line, found.steps) == 5_000
}

test "more new cells than the search can go deep are all fitted" {
  site = site_of(1, List.filled(outward.max_depth + 10, new_cell()), [])
  expect plan_alone(site, usual_effort).steps.size == site.cells.size
}

test "clearing a channel is called the smallest plan, however many radios are on it" {
  count = each(30, 3_000)
  cells = List.filled_by(count, at => live(1 + at % 2))
  line = line_of(9, cells)
  found = plan_alone(with_bars(line, [1]), floor_effort)
  expect found.steps.size == count / 2 and found.fewest_possible == count / 2
}

// Little effort sends small sites down the paths that only large ones would take. The search may
// claim no more than it knows, and has to do at least as well as a usable old plan. Returns whether
// it found a plan, but couldn't show that it's the smallest.
fn check_cut_short(site: Site, old_plan: [Channel?], effort: Effort) -> Bool {
  (fewest, is_usable) = (fewest_retunings(site), all_plans(site).has(old_plan))
  found = planner.plan(site, old_plan, effort) catch reason {
    expect not is_usable and (reason is :gave_up or fewest is none)
    return false
  }

  ours = harm(site, found.steps)
  expect fewest is some(best) and found.fewest_possible <= best <= ours.retuned
  expect not is_usable or ours <= harm_of_plan(site, old_plan)
  found.fewest_possible < ours.retuned
}

test "a search that's cut short never claims more than it knows" {
  var rng = random.new(4), unproved = 0
  for _ in 0..1_500 {
    site = random_site(edit rng, rng.between(4, 7), rng.between(2, 5))
    effort = Effort { overall: rng.between(1, 400), local: rng.between(1, 400) }
    if check_cut_short(site, no_old_plan(site), effort) { unproved += 1 }
  }

  expect unproved > 0
}

test "however little effort there is, the plan is no worse than a usable old one" {
  var rng = random.new(7), usable_count = 0
  for _ in 0..1_500 {
    site = random_site(edit rng, 6, rng.between(3, 5))
    old_plan = list_order_plan(site)
    effort = Effort { overall: rng.between(0, 200), local: rng.between(0, 50) }
    _ = check_cut_short(site, old_plan, effort)
    if all_plans(site).has(old_plan) { usable_count += 1 }
  }

  expect usable_count > 100
}

test "with bars, a search that's cut short claims no more than it knows, and beats a usable old plan" {
  var rng = random.new(21), unproved = 0, spoiled = 0
  for _ in 0..2_000 {
    free = random_site(edit rng, rng.between(4, 6), rng.between(3, 5))
    site = with_random_bars(edit rng, free)
    old_plan = list_order_plan(site)
    effort = Effort { overall: rng.between(0, 400), local: rng.between(0, 100) }
    if check_cut_short(site, old_plan, effort) { unproved += 1 }
    if all_plans(free).has(old_plan) and not all_plans(site).has(old_plan) { spoiled += 1 }
  }

  expect unproved > 0 and spoiled > 100
}

// The hall has to get a plan with no detour. It has to be the smallest too, unless more than one
// cell is new or on a barred channel.
fn check_hall(hall: Site, fewest: Int) {
  ours = harm(hall, plan_alone(hall, floor_effort).steps)
  homeless =
    hall.cells.count(cell => cell.channel is none or is_barred(hall, 0, cell.channel else 1))
  expect ours.outages == 0 and ours.second_retunings == 0
  expect ours.retuned == fewest or homeless > 1
}

test "a hall that has a plan gets one with no detour, and the smallest if one cell is new" {
  set_time_limit(120s)
  var rng = random.new(17), long_rows = 0
  for _ in 0..200 {
    new_count = [1, 1, 2, 3][rng.below(4)]
    hall = random_hall(edit rng, rng.between(4, 30), new_count)
    fewest = fewest_in_hall(hall) else continue
    check_hall(hall, fewest)
    if fewest >= 10 { long_rows += 1 }
  }

  expect long_rows > 20
}

test "a hall with just enough room left by its bars gets a plan with no detour" {
  set_time_limit(240s)
  var rng = random.new(25), long_rows = 0
  for _ in 0..160 {
    new_count = [0, 1, 1, 2][rng.below(4)]
    whole = random_hall(edit rng, rng.between(4, 30), new_count)
    hall = with_holes(edit rng, whole)
    fewest = fewest_in_hall(hall) else panic("the band was widened until it had a plan")
    check_hall(hall, fewest)
    if fewest >= 10 { long_rows += 1 }
  }

  expect long_rows > 20
}

test "such a hall gets a plan even with no effort to search" {
  var rng = random.new(26)
  for _ in 0..200 {
    whole = random_hall(edit rng, rng.between(4, 30), rng.between(0, 4))
    hall = with_holes(edit rng, whole)
    steps = plan_alone(hall, Effort { overall: 0, local: 0 }).steps
    expect Set.of(steps.map(step => step.cell)).size == steps.size
  }
}

test "packing a hall leaves a radio where it is if it has one of the places" {
  pairs: List<(Size, Size, Gap)> = [(0, 1, 2), (0, 2, 2), (1, 2, 2)]
  hall = with_bars(site_of(7, [live(1), live(3), live(5)], pairs), [1, 2])
  expect plan_alone(hall, Effort { overall: 0, local: 0 }).steps == [tune(0, 7)]
}
