import random
import ./safety
import ./samples { has_safe_order, live, off, random_change, site_of, tune }

// Radio 0 is given the spare channel first, but can only go on from there once 2 has left.
test "two rivals that wait on one channel take their turns in the order that works" {
  site = site_of(5, [live(1), live(2), live(3)], [(0, 1, 1), (0, 2, 1), (1, 2, 1)])
  var schedule = Schedule.new(site, [3, 1, 4], [0, 1, 2])
  schedule.set_route(0, :waiting(5))
  schedule.set_route(2, :waiting(5))
  expect schedule.resolve([0, 2])
  expect schedule.steps() == [tune(2, 5), tune(2, 4), tune(0, 5), tune(0, 3), tune(1, 1)]
}

test "a schedule is resolved just if its steps have a safe order, and then it gives one" {
  set_time_limit(120s)
  var rng = random.new(33), swapped = 0, stuck_on_turns = 0
  for _ in 0..30_000 {
    band = rng.between(4, 7)
    (narrow, target) = random_change(edit rng, rng.between(3, 7), band)
    site = Site.new(band + 2, narrow.cells, narrow.pairs)
    all = site.cells_where(_ => true)
    var schedule = Schedule.new(site, target, all), steps = List<Step>()
    for radio in all {
      // Most of the waits are on the two channels at the top, so that they have to take turns.
      spare = band + 2 - rng.below([1, 2, 2, band][rng.below(4)])
      match rng.below(8) {
        0 => {
          schedule.set_route(radio, :off)
          steps.push(off(radio))
        }
        1..=4 => {
          schedule.set_route(radio, :waiting(spare))
          steps.push(tune(radio, spare))
        }
        else => {}
      }

      steps.push(Step { cell: radio, channel: target[radio] })
    }

    needs_before = copy schedule.needs
    is_resolved = schedule.resolve(all)
    expect is_resolved == has_safe_order(site, steps)
    if is_resolved {
      expect safety.is_safe(site, schedule.steps())
        and schedule.steps().sorted_by(step => step.cell) == steps
      if schedule.needs != needs_before { swapped += 1 }
    } else {
      expect schedule.needs.map(needs => needs.sorted())
        == needs_before.map(needs => needs.sorted())
      if schedule.firm_ring(all) is none { stuck_on_turns += 1 }
    }
  }

  expect swapped > 1_000 and stuck_on_turns > 500
}
