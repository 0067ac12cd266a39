import random
import ./legacy { Gap }
import ./measures { channels_after }
import ./samples {
  all_plans, has_direct_order, list_order_plan, live, new_cell, off, random_site, site_of, tune,
  with_bars,
}

test "a chain is worked from its far end, and the new cell comes last" {
  site = site_of(3, [new_cell(), live(1), live(2)], [(0, 1, 1), (1, 2, 1)])
  expect working_order(site, [1, 2, 3]) == [tune(2, 3), tune(1, 2), tune(0, 1)]
}

test "a radio waits for one that's on a nearby channel" {
  site = site_of(6, [live(1), live(4)], [(0, 1, 2)])
  expect working_order(site, [3, 6]) == [tune(1, 6), tune(0, 3)]
}

test "one of two radios that trade channels is switched off" {
  site = site_of(2, [live(1), live(2)], [(0, 1, 1)])
  expect working_order(site, [2, 1]) == [off(0), tune(1, 1), tune(0, 2)]
}

test "a radio waits on a spare channel in place of being switched off" {
  site = site_of(3, [live(1), live(2), new_cell()], [(0, 1, 1), (0, 2, 1)])
  expect working_order(site, [2, 1, 3]) == [tune(0, 3), tune(1, 1), tune(0, 2), tune(2, 3)]
}

test "a ring waits on a channel that's allowed, or has a radio switched off if there's none" {
  site = site_of(4, [live(1), live(2)], [(0, 1, 1)])
  expect working_order(with_bars(site, [3]), [2, 1]) == [tune(0, 4), tune(1, 1), tune(0, 2)]
  expect working_order(with_bars(site, [3], [[4]]), [2, 1]) == [tune(1, 4), tune(0, 2), tune(1, 1)]
  expect working_order(with_bars(site, [3, 4]), [2, 1]) == [off(0), tune(1, 1), tune(0, 2)]
}

test "the old module's plan is put in order as if there were no bars" {
  site = site_of(4, [live(1), live(2)], [(0, 1, 1)])
  expect old_module_order(with_bars(site, [3, 4]), [2, 1]) == working_order(site, [2, 1])
}

test "any radio of the ring may be the one with a spare channel" {
  site = site_of(3, [live(1), live(2), live(3)], [(0, 1, 1), (0, 2, 1)])
  expect working_order(site, [2, 1, 3]) == [tune(1, 3), tune(0, 2), tune(1, 1)]
}

test "a radio may wait on the channel of one that has to wait for it anyway" {
  site = site_of(
    5,
    [live(4), live(3), live(1), live(1), live(5)],
    [(0, 1, 1), (0, 2, 2), (1, 3, 2), (1, 4, 1)],
  )
  expect working_order(site, [3, 4, 5, 1, 5]) == [tune(0, 5), tune(1, 4), tune(0, 3), tune(2, 5)]
}

test "one radio is enough to break two rings that share it" {
  site = site_of(2, [live(1), live(2), live(1)], [(0, 1, 1), (1, 2, 1)])
  expect working_order(site, [2, 1, 2]) == [off(1), tune(0, 2), tune(2, 2), tune(1, 1)]
}

test "a radio with no target is switched off before its channel is reused" {
  site = site_of(1, [new_cell(), live(1)], [(0, 1, 1)])
  expect working_order(site, [1, none]) == [off(1), tune(0, 1)]
}

test "every plan is reached safely, and directly if it can be" {
  var rng = random.new(1), detours = 0
  for _ in 0..150 {
    site = random_site(edit rng, 6, 4)
    for target in all_plans(site) {
      steps = working_order(site, target)
      expect safety.is_safe(site, steps) and channels_after(site, steps) == target

      changes = site.cells_where(cell => target[cell] != site.cells[cell].channel).size
      expect (steps.size == changes) == has_direct_order(site, site.channels(), target)
      if steps.size > changes { detours += 1 }
    }
  }

  expect detours > 100
}

test "radios that are ordered apart from the rest get the same steps as in the whole plan" {
  var rng = random.new(13), splits = 0
  for _ in 0..150 {
    site = random_site(edit rng, 6, 3)
    for target in all_plans(site) {
      var live = site.channels()
      movers = site.cells_where(cell => live[cell] is not none and live[cell] != target[cell])
      var linked = Set.of([rng.choice(movers) else continue])
      for _ in movers {
        linked.extend(movers.filter(cell => site.rivals[cell].any(rival => linked.has(rival.cell))))
      }

      steps = steps_of(Change(site, target), linked.keys(), edit live, :final)
      expect steps == working_order(site, target).filter(step => linked.has(step.cell))
      expect live == site.channels()
      if linked.size < min(movers.size, steps.size) { splits += 1 }
    }
  }

  expect splits > 50
}

// The radios repeat a square of 16 channels, and the old module hands out others in any order.
test "the old module's plan is reached safely when thousands of radios are in one tangle" {
  set_time_limit(60s)
  side = 70
  var rng = random.new(32), places = List.filled_by(side * side, at => (at / side, at % side))
  rng.shuffle(edit places)
  var pairs = List<(Size, Size, Gap)>()
  for cell, (x, y) in places {
    for earlier, (a, b) in places[..cell] {
      if (x - a).abs() < 4 and (y - b).abs() < 4 { pairs.push((earlier, cell, 1)) }
    }
  }

  site = site_of(each(16, 21), places.map(((x, y)) => live(1 + x % 4 * 4 + y % 4)), pairs)
  target = list_order_plan(site)
  var channels = site.channels()
  for Step { cell, channel } in old_module_order(site, target) {
    if channel is some(used) { expect site.is_clear(cell, used, channels) }
    channels[cell] = channel
  }

  expect channels == target
}
