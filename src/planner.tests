import random
import ./bars { Bars, Span }
import ./floors { any_plan_within, has_plan_within, random_floor }
import ./halls { fewest_in_hall, random_hall, with_holes }
import ./jostle
import ./legacy { Pair }
import ./measures { Harm, fewest_retunings, harm, harm_of_plan, retuned_by }
import ./samples {
  all_plans, is_barred, line_of, list_order_plan, live, locked, new_cell, random_site, site_of,
  tune, with_bars, with_random_bars,
}
import ./site { Cell }

// Plans with no help from the old module.
fn plan_alone(site: Site, effort: Effort) -> Plan { plan(site, site.cells.map(_ => none), effort) }

test "a new cell takes a clear channel if there is one" {
  site = site_of(3, [live(1), new_cell(), live(3)], [(0, 1, 1), (1, 2, 1)])
  expect plan_alone(site, usual_effort) == Plan { steps: [tune(1, 2)], fewest_possible: 0 }
}

test "the search goes further out when a locked radio closes the short way" {
  pairs: List<(Size, Size, legacy.Gap)> = [(0, 1, 1), (0, 2, 1), (2, 3, 1)]
  free = site_of(2, [new_cell(), live(1), live(2), live(1)], pairs)
  expect plan_alone(free, usual_effort).steps == [tune(1, 2), tune(0, 1)]

  held = site_of(2, [new_cell(), locked(1), live(2), live(1)], pairs)
  expect retuned_by(held, plan_alone(held, usual_effort).steps) == 2
}

test "a clash among live radios is mended by moving the one that's in every clash" {
  site = site_of(2, [live(1), live(1), live(1)], [(0, 1, 1), (0, 2, 1)])
  expect plan_alone(site, usual_effort).steps == [tune(0, 2)]
}

test "locked radios that clash are named" {
  site = site_of(9, [live(1), locked(4), locked(5)], [(0, 1, 1), (1, 2, 2)])
  expect plan_alone(site, usual_effort) fails :locked_clash(Pair { first: 1, second: 2, gap: 2 })
}

test "a huge band is no harder, and radios may stay at its top" {
  top = Int.max_value()
  site = site_of(
    top,
    [live(top), live(top), live(top - 2), new_cell()],
    [(0, 1, 1), (0, 2, 3), (0, 3, 3)],
  )
  expect retuned_by(site, plan_alone(site, usual_effort).steps) == 1

  held = site_of(top, [live(top), live(top), locked(top - 1)], [(0, 1, 1), (0, 2, 2)])
  expect plan_alone(held, usual_effort).steps == [tune(0, 1)]
}

test "small sites get the smallest plan, and are refused only if there's none" {
  var rng = random.new(2), seen = Set<Int?>()
  for _ in 0..1_500 {
    site = random_site(edit rng, rng.between(0, 7), rng.between(1, 5))
    fewest = fewest_retunings(site)
    seen.add(fewest)
    if fewest is none {
      expect plan_alone(site, usual_effort) fails :impossible(_) | :locked_clash(_)
    } else {
      found = plan_alone(site, usual_effort)
      expect retuned_by(site, found.steps) == fewest and found.fewest_possible == fewest
    }
  }

  expect seen.has(none) and seen.has(4)
}

test "bands wider than the search looks at still get the smallest plan" {
  var rng = random.new(3)
  for _ in 0..100 {
    site = random_site(edit rng, 3, 14)
    fewest = fewest_retunings(site) else continue
    expect retuned_by(site, plan_alone(site, usual_effort).steps) == fewest
  }
}

test "many new cells in separate halls each cost one retuning" {
  var cells = List<site.Cell>(), pairs = List<(Size, Size, legacy.Gap)>()
  for _ in 0..200 {
    hub = cells.size
    cells.extend([new_cell(), live(1), live(2), live(3)])
    for spoke in 1..=3 { pairs.push((hub, hub + spoke, 1)) }
  }

  halls = site_of(3, cells, pairs)
  found = plan_alone(halls, Effort { overall: 100_000, local: 1_000 })
  expect retuned_by(halls, found.steps) == 200 and found.fewest_possible <= 200
}

// Little effort sends small sites down the paths that only large ones would take.
test "a search that's cut short never claims more than it knows" {
  var rng = random.new(4), unproved = 0
  for _ in 0..1_500 {
    site = random_site(edit rng, rng.between(4, 7), rng.between(2, 5))
    fewest = fewest_retunings(site)
    effort = Effort { overall: rng.between(1, 400), local: rng.between(1, 400) }
    found = plan_alone(site, effort) catch reason {
      expect reason is :gave_up or fewest is none
      continue
    }

    retuned = retuned_by(site, found.steps)
    expect fewest is some(best) and found.fewest_possible <= best <= retuned
    if found.fewest_possible < retuned { unproved += 1 }
  }

  expect unproved > 0
}

// Two channels alternate along a line, and the two sides of the new cell are out of step. The short
// side ends in a lock, so every radio on the long side has to move.
test "a chain that's too long for the outward search is still found" {
  cells = [locked(1), live(2), new_cell()] + List.filled_by(5_000, at => live(1 + at % 2))
  line = line_of(2, cells)
  found = plan_alone(line, Effort { overall: 1_000_000, local: 1_000 })
  expect retuned_by(line, found.steps) == 5_000
}

test "jostling alone finds a plan for each small site that has one" {
  var rng = random.new(5)
  for _ in 0..500 {
    site = random_site(edit rng, 7, rng.between(2, 5))
    if fewest_retunings(site) is none { continue }
    var board = Board.new(site)
    lifted = board.send_home(site.cells_where(cell => not site.cells[cell].is_locked))
    expect jostle.fit(edit board, lifted, 100_000) and all_plans(site).has(board.channels)
  }
}

test "running out of effort isn't taken to mean that there's no plan" {
  triangle = site_of(2, [live(1), live(2), new_cell()], [(0, 1, 1), (0, 2, 1), (1, 2, 1)])
  expect plan_alone(triangle, Effort { overall: 1, local: 1 }) fails :gave_up
  expect plan_alone(triangle, usual_effort) fails :impossible(some(2))
}

test "however little effort there is, the plan is no worse than a usable old one" {
  var rng = random.new(7), usable_count = 0
  for _ in 0..1_500 {
    site = random_site(edit rng, 6, rng.between(3, 5))
    old_plan = list_order_plan(site)
    is_usable = all_plans(site).has(old_plan)
    effort = Effort { overall: rng.between(0, 200), local: rng.between(0, 50) }
    found = plan(site, old_plan, effort) catch _ {
      expect not is_usable
      continue
    }

    if not is_usable { continue }
    usable_count += 1
    expect retuned_by(site, found.steps) <= retuned_by(site, order.working_order(site, old_plan))
  }

  expect usable_count > 100
}

test "no radio is switched off if the old plan is as small and switches none off" {
  site = site_of(
    5,
    [live(1), live(2), live(4), live(3), new_cell()],
    [(0, 1, 3), (0, 2, 2), (0, 3, 2), (1, 2, 1), (1, 3, 1), (1, 4, 3), (2, 3, 1), (3, 4, 3)],
  )
  steps = plan(site, list_order_plan(site), usual_effort).steps
  expect retuned_by(site, steps) == 3 and steps.all(step => step.channel is not none)
}

test "a usable old plan is never less disruptive than the one that's chosen" {
  var rng = random.new(10), ties = 0
  for _ in 0..5_000 {
    site = random_site(edit rng, rng.between(3, 7), rng.between(3, 7))
    old_plan = list_order_plan(site)
    old_steps = order.working_order(site, old_plan)
    if not safety.is_safe(site, old_steps) { continue }

    effort = if rng.below(2) == 0 { usual_effort } else { Effort { overall: 100, local: 50 } }
    (ours, theirs) = (harm(site, plan(site, old_plan, effort).steps), harm(site, old_steps))
    expect ours <= theirs
    if ours.retuned == theirs.retuned and ours.retuned > 1 { ties += 1 }
  }

  expect ties > 50
}

test "the cell that there's no room for is the one that's named" {
  site =
    site_of(2, [new_cell(), locked(1), new_cell(), locked(2)], [(0, 1, 1), (1, 2, 1), (2, 3, 1)])
  expect plan_alone(site, usual_effort) fails :impossible(some(2))
}

test "more new cells than the search can go deep are all fitted" {
  site = site_of(1, List.filled(outward.max_depth + 10, new_cell()), [])
  expect plan_alone(site, usual_effort).steps.size == site.cells.size
}

test "the second solver agrees with brute force" {
  var rng = random.new(8)
  for _ in 0..300 {
    site = random_site(edit rng, rng.between(0, 6), rng.between(1, 5))
    fewest = fewest_retunings(site)
    for most in 0..=6 {
      expect has_plan_within(site, most) == (fewest is some(best) and best <= most)
    }
  }
}

const floor_effort = Effort { overall: 3_000_000, local: 30_000 }

test "the verdicts on floors with 10 to 16 channels agree with a second solver" {
  set_time_limit(40s)
  var smallest = 0, refused = 0
  for seed in 0..150 {
    // With more cells, the second solver can take minutes to find that there's no plan.
    site = random_floor(seed, 10, 16)
    found = plan_alone(site, floor_effort) catch reason {
      if reason is :gave_up { continue }
      expect not has_plan_within(site, site.cells.size)
      refused += 1
      continue
    }

    retuned = retuned_by(site, found.steps)
    expect has_plan_within(site, retuned) and not has_plan_within(site, found.fewest_possible - 1)
    if retuned == found.fewest_possible { smallest += 1 }
  }

  expect smallest > 100 and refused > 30
}

// Such floors are rare, so their seeds were picked out of thousands.
test "large plans on such floors are the smallest when they're said to be" {
  set_time_limit(40s)
  (seed, fewest) = each((25, 9), (1_695, 10), (1_613, 11))
  site = random_floor(seed, 14, 22)
  found = plan_alone(site, floor_effort)
  expect retuned_by(site, found.steps) == fewest and found.fewest_possible == fewest
  expect has_plan_within(site, fewest) and not has_plan_within(site, fewest - 1)
}

test "two hundred sites that each need no outage get none" {
  var cells = List<site.Cell>(), pairs = List<(Size, Size, legacy.Gap)>()
  for _ in 0..200 {
    at = cells.size
    cells.extend([live(2), locked(2), live(4), new_cell()])
    pairs.extend([(at, at + 2, 2), (at + 1, at + 3, 2), (at + 2, at + 3, 1)])
  }

  copies = site_of(4, cells, pairs)
  expect harm(copies, plan_alone(copies, usual_effort).steps) == Harm { retuned: 400 }
}

// The locks leave the new cell only channel 3, and its rival only 8. The radio that's on 8 has one
// rival, so the search for the smallest plan only tries it on 1 to 6, where it would be in a ring.
test "a radio goes to a high channel if that saves retuning it twice" {
  site = site_of(
    11,
    [new_cell(), live(3), live(8), locked(1), locked(4), locked(6), locked(11)],
    [
      (0, 1, 1),
      (1, 2, 3),
      (0, 3, 2),
      (0, 5, 3),
      (0, 6, 3),
      (1, 3, 2),
      (1, 4, 1),
      (1, 5, 2),
      (1, 6, 3),
    ],
  )
  expect plan_alone(site, usual_effort).steps == [tune(2, 11), tune(1, 8), tune(0, 3)]
}

test "no plan of a small site is gentler than the one that's chosen" {
  set_time_limit(60s)
  var rng = random.new(12), choices = 0
  for _ in 0..4_000 {
    site = random_site(edit rng, rng.between(3, 6), rng.between(3, 6))
    harms = all_plans(site).map(target => harm_of_plan(site, target))
    least = harms.min() else continue
    expect harm(site, plan_alone(site, usual_effort).steps) == least
    if harms.any(other => other.retuned == least.retuned and other != least) { choices += 1 }
  }

  expect choices > 100
}

test "the second solver finds no gentler plan for a floor with 10 to 16 channels" {
  set_time_limit(60s)
  var unavoidable = 0
  for seed in 0..400 {
    site = random_floor(seed, 10, 14)
    ours = harm(site, (plan_alone(site, floor_effort) catch _ { continue }).steps)
    expect not any_plan_within(site, ours.retuned, target => harm_of_plan(site, target) < ours)
    if ours.outages > 0 { unavoidable += 1 }
  }

  expect unavoidable > 10
}

test "counting a hall's retunings agrees with brute force" {
  var rng = random.new(16)
  for _ in 0..200 {
    hall = random_hall(edit rng, rng.between(1, 3), rng.between(1, 2))
    expect fewest_in_hall(hall) == fewest_retunings(hall)

    holed = with_holes(edit rng, hall)
    expect fewest_in_hall(holed) == fewest_retunings(holed)
  }
}

test "a hall that has a plan gets one with no detour, and the smallest if one cell is new" {
  set_time_limit(120s)
  var rng = random.new(17), long_rows = 0
  for _ in 0..200 {
    new_count = [1, 1, 2, 3][rng.below(4)]
    hall = random_hall(edit rng, rng.between(4, 30), new_count)
    fewest = fewest_in_hall(hall) else continue
    Harm { retuned, outages, second_retunings } = harm(hall, plan_alone(hall, floor_effort).steps)
    expect outages == 0 and second_retunings == 0
    expect retuned == fewest or new_count > 1
    if fewest >= 10 { long_rows += 1 }
  }

  expect long_rows > 20
}

test "with bars, a small site gets the smallest and gentlest plan, and is only refused with none" {
  set_time_limit(60s)
  var rng = random.new(19), refused = 0, changed = 0, detours = 0
  for _ in 0..4_000 {
    free = random_site(edit rng, rng.between(1, 6), rng.between(2, 6))
    site = with_random_bars(edit rng, free)
    least = all_plans(site).map(target => harm_of_plan(site, target)).min() else {
      expect plan_alone(site, usual_effort) fails reason and reason is not :gave_up
      refused += 1
      continue
    }

    found = plan(site, list_order_plan(site), usual_effort)
    expect harm(site, found.steps) == least and found.fewest_possible == least.retuned
    if fewest_retunings(free) != least.retuned { changed += 1 }
    if least.outages > 0 { detours += 1 }
  }

  expect refused > 500 and changed > 500 and detours > 10
}

// A cell with one rival is only tried on 6 channels, which mustn't be used up on barred ones.
test "bars on the low channels send the search to higher ones" {
  var rng = random.new(20)
  for _ in 0..200 {
    low = List.filled_by(rng.between(5, 14), at => Channel(at + 1)).filter(_ => rng.below(8) > 0)
    site = with_bars(random_site(edit rng, 3, 18), low)
    fewest = fewest_retunings(site) else continue
    expect retuned_by(site, plan_alone(site, usual_effort).steps) == fewest
  }
}

test "with bars, a search that's cut short claims no more than it knows, and beats a usable old plan" {
  var rng = random.new(21), unproved = 0, spoiled = 0
  for _ in 0..2_000 {
    free = random_site(edit rng, rng.between(4, 6), rng.between(3, 5))
    site = with_random_bars(edit rng, free)
    (fewest, old_plan) = (fewest_retunings(site), list_order_plan(site))
    is_usable = all_plans(site).has(old_plan)
    if not is_usable and all_plans(free).has(old_plan) { spoiled += 1 }

    effort = Effort { overall: rng.between(0, 400), local: rng.between(0, 100) }
    found = plan(site, old_plan, effort) catch reason {
      expect not is_usable and (reason is :gave_up or fewest is none)
      continue
    }

    retuned = retuned_by(site, found.steps)
    expect fewest is some(best) and found.fewest_possible <= best <= retuned
    expect not is_usable or harm(site, found.steps) <= harm_of_plan(site, old_plan)
    if found.fewest_possible < retuned { unproved += 1 }
  }

  expect unproved > 0 and spoiled > 100
}

test "the verdicts on floors with bars agree with the second solver" {
  set_time_limit(60s)
  var rng = random.new(22), smallest = 0, refused = 0
  for seed in 0..150 {
    site = with_random_bars(edit rng, random_floor(seed, 8, 12))
    found = plan_alone(site, floor_effort) catch reason {
      if reason is :gave_up { continue }
      expect not has_plan_within(site, site.cells.size)
      refused += 1
      continue
    }

    ours = harm(site, found.steps)
    expect has_plan_within(site, ours.retuned)
      and not has_plan_within(site, found.fewest_possible - 1)
    if ours.retuned == found.fewest_possible {
      expect not any_plan_within(site, ours.retuned, target => harm_of_plan(site, target) < ours)
      smallest += 1
    }
  }

  expect smallest > 50 and refused > 20
}

test "a radio leaves a barred channel, and the channel next to a bar can be used" {
  site = with_bars(site_of(3, [live(1), live(2)], []), [1], [[3]])
  expect plan_alone(site, usual_effort) == Plan { steps: [tune(0, 2)], fewest_possible: 1 }
}

test "the first cell that its bars leave nowhere to be is named, before any other reason" {
  site = site_of(2, [locked(1), locked(1), new_cell(), locked(2), live(1)], [(0, 1, 1)])
  expect plan_alone(with_bars(site, [2], [[], [], [1]]), usual_effort) fails :all_barred(2)
  expect plan_alone(with_bars(site, [2], [[], [], [], [], [1]]), usual_effort) fails :locked_on_bar(
    3,
    2,
  )
  expect plan_alone(with_bars(site, [1, 2]), usual_effort) fails :locked_on_bar(0, 1)
}

test "clearing a channel is called the smallest plan, however many radios are on it" {
  count = each(30, 3_000)
  cells = List.filled_by(count, at => live(1 + at % 2))
  line = line_of(9, cells)
  found = plan_alone(with_bars(line, [1]), floor_effort)
  expect found.steps.size == count / 2 and found.fewest_possible == count / 2
}

// The same site, moved up the band, with all the channels below it barred.
fn raised(site: Site, rise: Channel) -> Site {
  cells =
    site.cells.map(cell => Cell { ..cell, channel: cell.channel.map(home => Channel(home + rise)) })
  Site.new(
    site.channel_count + rise,
    cells,
    site.pairs,
    [],
    Bars.of([Span { first: 1, last: rise }], []),
  )
}

test "a long bar takes no more effort than a short one, even at the very top of the numbers" {
  var rng = random.new(24), plans = 0
  for seed in 0..100 {
    floor = random_floor(seed, 10, 16)
    effort = Effort { overall: rng.between(1_000, 100_000), local: rng.between(100, 1_000) }
    found = [1, 1_000_000_000, Int.max_value() - floor.channel_count].map(rise => {
      ours = plan_alone(raised(floor, rise), effort) catch _ { return none }
      (ours.fewest_possible, ours.steps.map(step => (step.cell, step.channel.map(to => to - rise))))
    })

    expect found[1] == found[0] and found[2] == found[0]
    if found[0] is not none { plans += 1 }
  }

  expect plans > 50
}

test "a hall with just enough room left by its bars gets a plan with no detour" {
  set_time_limit(120s)
  var rng = random.new(25), long_rows = 0
  for _ in 0..160 {
    new_count = [0, 1, 1, 2][rng.below(4)]
    whole = random_hall(edit rng, rng.between(4, 30), new_count)
    hall = with_holes(edit rng, whole)
    fewest = fewest_in_hall(hall) else panic("the band was widened until it had a plan")
    Harm { retuned, outages, second_retunings } = harm(hall, plan_alone(hall, floor_effort).steps)
    expect outages == 0 and second_retunings == 0

    homeless =
      hall.cells.count(cell => cell.channel is none or is_barred(hall, 0, cell.channel else 1))
    expect retuned == fewest or homeless > 1
    if fewest >= 10 { long_rows += 1 }
  }

  expect long_rows > 20
}

test "such a hall gets a plan even with no effort to search" {
  var rng = random.new(26)
  for _ in 0..200 {
    whole = random_hall(edit rng, rng.between(4, 30), rng.between(0, 4))
    hall = with_holes(edit rng, whole)
    steps = plan_alone(hall, Effort { overall: 0, local: 0 }).steps
    expect Set.of(steps.map(step => step.cell)).size == steps.size
  }
}

test "packing a hall leaves a radio where it is if it has one of the places" {
  pairs: List<(Size, Size, legacy.Gap)> = [(0, 1, 2), (0, 2, 2), (1, 2, 2)]
  hall = with_bars(site_of(7, [live(1), live(3), live(5)], pairs), [1, 2])
  expect plan_alone(hall, Effort { overall: 0, local: 0 }).steps == [tune(0, 7)]
}
