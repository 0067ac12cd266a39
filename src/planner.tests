import random
import ./bars { Bars, Span }
import ./floors { has_gentler_plan, has_plan_within, random_floor }
import ./legacy { Gap }
import ./measures { Harm, fewest_retunings, harm, harms_of_smallest, retuned_by }
import ./samples {
  list_order_plan, live, locked, new_cell, random_site, site_of, tune, with_bars, with_random_bars,
}
import ./site { Cell }

pub fn no_old_plan(site: Site) -> List<Channel?> { site.cells.map(_ => none) }

// Plans with no help from the old module.
pub fn plan_alone(site: Site, effort: Effort) -> Plan { plan(site, no_old_plan(site), effort) }

// Less than the usual effort, so that hundreds of floors can be tried.
pub const floor_effort = Effort { overall: 3_000_000, local: 30_000 }

test "a new cell takes a clear channel if there is one" {
  site = site_of(3, [live(1), new_cell(), live(3)], [(0, 1, 1), (1, 2, 1)])
  expect plan_alone(site, usual_effort) == Plan { steps: [tune(1, 2)], fewest_possible: 0 }
}

test "the search goes further out when a locked radio closes the short way" {
  pairs: List<(Size, Size, Gap)> = [(0, 1, 1), (0, 2, 1), (2, 3, 1)]
  free = site_of(2, [new_cell(), live(1), live(2), live(1)], pairs)
  expect plan_alone(free, usual_effort).steps == [tune(1, 2), tune(0, 1)]

  held = site_of(2, [new_cell(), locked(1), live(2), live(1)], pairs)
  expect retuned_by(held, plan_alone(held, usual_effort).steps) == 2
}

test "a clash among live radios is mended by moving the one that's in every clash" {
  site = site_of(2, [live(1), live(1), live(1)], [(0, 1, 1), (0, 2, 1)])
  expect plan_alone(site, usual_effort).steps == [tune(0, 2)]
}

test "a radio leaves a barred channel, and the channel next to a bar can be used" {
  site = with_bars(site_of(3, [live(1), live(2)], []), [1], [[3]])
  expect plan_alone(site, usual_effort) == Plan { steps: [tune(0, 2)], fewest_possible: 1 }
}

test "a huge band is no harder, and radios may stay at its top" {
  top = Int.max_value()
  site = site_of(
    top,
    [live(top), live(top), live(top - 2), new_cell()],
    [(0, 1, 1), (0, 2, 3), (0, 3, 3)],
  )
  expect retuned_by(site, plan_alone(site, usual_effort).steps) == 1

  held = site_of(top, [live(top), live(top), locked(top - 1)], [(0, 1, 1), (0, 2, 2)])
  expect plan_alone(held, usual_effort).steps == [tune(0, 1)]
}

// The same site, moved up the band, with all the channels below it barred.
fn raised(site: Site, rise: Channel) -> Site {
  cells =
    site.cells.map(cell => Cell { ..cell, channel: cell.channel.map(home => Channel(home + rise)) })
  Site.new(
    site.channel_count + rise,
    cells,
    site.pairs,
    [],
    Bars.of([Span { first: 1, last: rise }], []),
  )
}

test "a long bar takes no more effort than a short one, even at the very top of the numbers" {
  var rng = random.new(24), plans = 0
  for seed in 0..100 {
    floor = random_floor(seed, 10, 16)
    effort = Effort { overall: rng.between(1_000, 100_000), local: rng.between(100, 1_000) }
    found = [1, 1_000_000_000, Int.max_value() - floor.channel_count].map(rise => {
      ours = plan_alone(raised(floor, rise), effort) catch _ { return none }
      (ours.fewest_possible, ours.steps.map(step => (step.cell, step.channel.map(to => to - rise))))
    })

    expect found[1] == found[0] and found[2] == found[0]
    if found[0] is not none { plans += 1 }
  }

  expect plans > 50
}

// The site has to get the smallest and gentlest plan, and is only refused if it has none. Returns
// that plan's harm.
fn check_by_brute_force(site: Site, old_plan: [Channel?]) -> Harm? {
  least = harms_of_smallest(site).min() else {
    expect plan_alone(site, usual_effort) fails reason and match reason {
      :impossible(_) | :locked_clash(_) => true
      :locked_on_bar(_, _) | :all_barred(_) => site.bars.are_given
      :gave_up => false
    }

    return none
  }

  found = plan(site, old_plan, usual_effort)
  expect harm(site, found.steps) == least
  expect fewest_retunings(site) == least.retuned and found.fewest_possible == least.retuned
  least
}

test "small sites get the smallest plan, and are refused only if there's none" {
  set_time_limit(60s)
  var rng = random.new(2), seen = Set<Int?>()
  for _ in 0..1_500 {
    site = random_site(edit rng, rng.between(0, 7), rng.between(1, 5))
    seen.add(check_by_brute_force(site, no_old_plan(site))?.retuned)
  }

  expect seen.has(none) and seen.has(4)
}

test "no plan of a small site is gentler than the one that's chosen" {
  set_time_limit(60s)
  var rng = random.new(12), choices = 0
  for _ in 0..4_000 {
    site = random_site(edit rng, rng.between(3, 6), rng.between(3, 6))
    least = check_by_brute_force(site, no_old_plan(site)) else continue
    if harms_of_smallest(site).any(other => other != least) { choices += 1 }
  }

  expect choices > 100
}

test "with bars, a small site gets the smallest and gentlest plan, and is only refused with none" {
  set_time_limit(60s)
  var rng = random.new(19), refused = 0, changed = 0, detours = 0
  for _ in 0..4_000 {
    free = random_site(edit rng, rng.between(1, 6), rng.between(2, 6))
    site = with_random_bars(edit rng, free)
    least = check_by_brute_force(site, list_order_plan(site)) else {
      refused += 1
      continue
    }

    if fewest_retunings(free) != least.retuned { changed += 1 }
    if least.outages > 0 { detours += 1 }
  }

  expect refused > 500 and changed > 500 and detours > 10
}

test "bands wider than the search looks at still get the smallest plan" {
  var rng = random.new(3)
  for _ in 0..100 {
    site = random_site(edit rng, 3, 14)
    _ = check_by_brute_force(site, no_old_plan(site))
  }
}

// A cell with one rival is only tried on 6 channels, which mustn't be used up on barred ones.
test "bars on the low channels send the search to higher ones" {
  var rng = random.new(20)
  for _ in 0..200 {
    low = List.filled_by(rng.between(5, 14), at => Channel(at + 1)).filter(_ => rng.below(8) > 0)
    site = with_bars(random_site(edit rng, 3, 18), low)
    _ = check_by_brute_force(site, no_old_plan(site))
  }
}

// The second solver has to agree with each verdict, and find nothing gentler than a plan that's
// called the smallest. Returns how many of those there were, and how many floors were refused.
fn check_by_second_solver(floors: [Site]) -> (Int, Int) {
  var smallest = 0, refused = 0
  for site in floors {
    found = plan_alone(site, floor_effort) catch reason {
      if reason is :gave_up { continue }
      expect not has_plan_within(site, site.cells.size)
      refused += 1
      continue
    }

    ours = harm(site, found.steps)
    expect has_plan_within(site, ours.retuned)
      and not has_plan_within(site, found.fewest_possible - 1)
    if ours.retuned == found.fewest_possible {
      expect not has_gentler_plan(site, ours)
      smallest += 1
    }
  }

  (smallest, refused)
}

// With more cells, the second solver can take minutes to find that there's no plan.
test "the verdicts on floors with 10 to 16 channels agree with a second solver" {
  set_time_limit(120s)
  (smallest, refused) =
    check_by_second_solver(List.filled_by(150, seed => random_floor(seed, 10, 16)))
  expect smallest > 100 and refused > 30
}

test "the verdicts on floors with bars agree with the second solver" {
  set_time_limit(60s)
  var rng = random.new(22)
  floors = List.filled_by(150, seed => with_random_bars(edit rng, random_floor(seed, 8, 12)))
  (smallest, refused) = check_by_second_solver(floors)
  expect smallest > 50 and refused > 20
}

// Such floors are rare, so their seeds were picked out of thousands.
test "large plans on such floors are the smallest when they're said to be" {
  set_time_limit(40s)
  (seed, fewest) = each((25, 9), (1_695, 10), (1_613, 11))
  site = random_floor(seed, 14, 22)
  found = plan_alone(site, floor_effort)
  expect retuned_by(site, found.steps) == fewest and found.fewest_possible == fewest
  expect has_plan_within(site, fewest) and not has_plan_within(site, fewest - 1)
}
