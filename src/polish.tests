import random
import ./effort { usual_effort }
import ./floors { has_gentler_plan, random_floor }
import ./legacy { Gap }
import ./measures { Harm, harm, retuned_by }
import ./planner { floor_effort, plan_alone }
import ./safety
import ./samples { list_order_plan, live, locked, new_cell, random_site, site_of, tune }
import ./site { Cell }

test "no radio is switched off if the old plan is as small and switches none off" {
  site = site_of(
    5,
    [live(1), live(2), live(4), live(3), new_cell()],
    [(0, 1, 3), (0, 2, 2), (0, 3, 2), (1, 2, 1), (1, 3, 1), (1, 4, 3), (2, 3, 1), (3, 4, 3)],
  )
  steps = planner.plan(site, list_order_plan(site), usual_effort).steps
  expect retuned_by(site, steps) == 3 and steps.all(step => step.channel is not none)
}

// The locks leave the new cell only channel 3, and its rival only 8. The radio that's on 8 has one
// rival, so the search for the smallest plan only tries it on 1 to 6, where it would be in a ring.
test "a radio goes to a high channel if that saves retuning it twice" {
  site = site_of(
    11,
    [new_cell(), live(3), live(8), locked(1), locked(4), locked(6), locked(11)],
    [
      (0, 1, 1),
      (1, 2, 3),
      (0, 3, 2),
      (0, 5, 3),
      (0, 6, 3),
      (1, 3, 2),
      (1, 4, 1),
      (1, 5, 2),
      (1, 6, 3),
    ],
  )
  expect plan_alone(site, usual_effort).steps == [tune(2, 11), tune(1, 8), tune(0, 3)]
}

test "two hundred sites that each need no outage get none" {
  var cells = List<Cell>(), pairs = List<(Size, Size, Gap)>()
  for _ in 0..200 {
    at = cells.size
    cells.extend([live(2), locked(2), live(4), new_cell()])
    pairs.extend([(at, at + 2, 2), (at + 1, at + 3, 2), (at + 2, at + 3, 1)])
  }

  copies = site_of(4, cells, pairs)
  expect harm(copies, plan_alone(copies, usual_effort).steps) == Harm { retuned: 400 }
}

test "a usable old plan is never less disruptive than the one that's chosen" {
  var rng = random.new(10), ties = 0
  for _ in 0..5_000 {
    site = random_site(edit rng, rng.between(3, 7), rng.between(3, 7))
    old_plan = list_order_plan(site)
    old_steps = order.working_order(site, old_plan)
    if not safety.is_safe(site, old_steps) { continue }

    effort = if rng.below(2) == 0 { usual_effort } else { Effort { overall: 100, local: 50 } }
    (ours, theirs) = (harm(site, planner.plan(site, old_plan, effort).steps), harm(site, old_steps))
    expect ours <= theirs
    if ours.retuned == theirs.retuned and ours.retuned > 1 { ties += 1 }
  }

  expect ties > 50
}

test "the second solver finds no gentler plan for a floor with 10 to 16 channels" {
  set_time_limit(60s)
  var unavoidable = 0
  for seed in 0..400 {
    site = random_floor(seed, 10, 14)
    ours = harm(site, (plan_alone(site, floor_effort) catch _ { continue }).steps)
    expect not has_gentler_plan(site, ours)
    if ours.outages > 0 { unavoidable += 1 }
  }

  expect unavoidable > 10
}
