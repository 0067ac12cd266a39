import random
import ./disruption
import ./legacy { Gap }
import ./measures { channels_after }
import ./safety
import ./samples {
  all_plans, has_safe_order, is_barred, line_of, list_order_plan, live, new_cell, off,
  random_change, random_site, site_of, tune, with_bars, with_random_bars,
}

test "a chain is worked from its far end, and the new cell comes last" {
  site = site_of(3, [new_cell(), live(1), live(2)], [(0, 1, 1), (1, 2, 1)])
  expect working_order(site, [1, 2, 3]) == [tune(2, 3), tune(1, 2), tune(0, 1)]
}

test "a radio waits for one that's on a nearby channel" {
  site = site_of(6, [live(1), live(4)], [(0, 1, 2)])
  expect working_order(site, [3, 6]) == [tune(1, 6), tune(0, 3)]
}

test "one of two radios that trade channels is switched off" {
  site = site_of(2, [live(1), live(2)], [(0, 1, 1)])
  expect working_order(site, [2, 1]) == [off(0), tune(1, 1), tune(0, 2)]
}

test "a radio waits on a spare channel in place of being switched off" {
  site = site_of(3, [live(1), live(2), new_cell()], [(0, 1, 1), (0, 2, 1)])
  expect working_order(site, [2, 1, 3]) == [tune(0, 3), tune(1, 1), tune(0, 2), tune(2, 3)]
}

test "a ring waits on a channel that's allowed, or has a radio switched off if there's none" {
  site = site_of(4, [live(1), live(2)], [(0, 1, 1)])
  expect working_order(with_bars(site, [3]), [2, 1]) == [tune(0, 4), tune(1, 1), tune(0, 2)]
  expect working_order(with_bars(site, [3], [[4]]), [2, 1]) == [tune(1, 4), tune(0, 2), tune(1, 1)]
  expect working_order(with_bars(site, [3, 4]), [2, 1]) == [off(0), tune(1, 1), tune(0, 2)]
}

test "the old module's plan is put in order as if there were no bars" {
  site = site_of(4, [live(1), live(2)], [(0, 1, 1)])
  expect old_module_order(with_bars(site, [3, 4]), [2, 1]) == working_order(site, [2, 1])
}

test "any radio of the ring may be the one with a spare channel" {
  site = site_of(3, [live(1), live(2), live(3)], [(0, 1, 1), (0, 2, 1)])
  expect working_order(site, [2, 1, 3]) == [tune(1, 3), tune(0, 2), tune(1, 1)]
}

test "a radio may wait on the channel of one that has to wait for it anyway" {
  site = site_of(
    5,
    [live(4), live(3), live(1), live(1), live(5)],
    [(0, 1, 1), (0, 2, 2), (1, 3, 2), (1, 4, 1)],
  )
  expect working_order(site, [3, 4, 5, 1, 5]) == [tune(0, 5), tune(1, 4), tune(0, 3), tune(2, 5)]
}

test "one radio is enough to break two rings that share it" {
  site = site_of(2, [live(1), live(2), live(1)], [(0, 1, 1), (1, 2, 1)])
  expect working_order(site, [2, 1, 2]) == [off(1), tune(0, 2), tune(2, 2), tune(1, 1)]
}

test "a radio with no target is switched off before its channel is reused" {
  site = site_of(1, [new_cell(), live(1)], [(0, 1, 1)])
  expect working_order(site, [1, none]) == [off(1), tune(0, 1)]
}

// Whether the radios can go straight to their targets, one at a time.
fn has_direct_order(site: Site, start: [Channel?], target: [Channel?]) -> Bool {
  var channels = copy start
  for _ in site.cells {
    for cell, channel in target {
      if channels[cell] is not none and channel is some(c) and site.is_clear(cell, c, channels) {
        channels[cell] = channel
      }
    }
  }

  site.cells_where(cell => channels[cell] is not none and channels[cell] != target[cell]).is_empty()
}

test "every plan is reached safely, and directly if it can be" {
  var rng = random.new(1), detours = 0
  for _ in 0..150 {
    site = random_site(edit rng, 6, 4)
    for target in all_plans(site) {
      steps = working_order(site, target)
      expect safety.is_safe(site, steps) and channels_after(site, steps) == target

      changes = site.cells_where(cell => target[cell] != site.cells[cell].channel).size
      expect (steps.size == changes) == has_direct_order(site, site.channels(), target)
      if steps.size > changes { detours += 1 }
    }
  }

  expect detours > 100
}

// Whether there's a direct order once some radio has moved to some clear channel.
fn is_one_wait_enough(site: Site, start: [Channel?], target: [Channel?]) -> Bool {
  for cell, from in start {
    if from is none or from == target[cell] { continue }
    for channel in 1..=site.channel_count {
      if is_barred(site, cell, channel) { continue }
      var channels = copy start
      channels[cell] = channel
      if site.is_clear(cell, channel, start) and has_direct_order(site, channels, target) {
        return true
      }
    }
  }

  false
}

test "no radio is switched off when one wait on a clear channel would let all the rest move" {
  has_bars = each(false, true)
  var rng = random.new(9), outages = 0
  for _ in 0..600 {
    var site = random_site(edit rng, 6, rng.between(3, 5))
    if has_bars { site = with_random_bars(edit rng, site) }
    for target in all_plans(site) {
      steps = working_order(site, target)
      expect safety.is_safe(site, steps)

      for at, step in steps {
        if step.channel is not none { continue }
        expect not is_one_wait_enough(site, channels_after(site, steps[..at]), target)
        outages += 1
      }
    }
  }

  expect outages > 1_000
}

test "radios that are ordered apart from the rest get the same steps as in the whole plan" {
  var rng = random.new(13), splits = 0
  for _ in 0..150 {
    site = random_site(edit rng, 6, 3)
    for target in all_plans(site) {
      var live = site.channels()
      movers = site.cells_where(cell => live[cell] is not none and live[cell] != target[cell])
      var linked = Set.of([rng.choice(movers) else continue])
      for _ in movers {
        linked.extend(movers.filter(cell => site.rivals[cell].any(rival => linked.has(rival.cell))))
      }

      steps = steps_of(Change(site, target), linked.keys(), edit live, :final)
      expect steps == working_order(site, target).filter(step => linked.has(step.cell))
      expect live == site.channels()
      if linked.size < min(movers.size, steps.size) { splits += 1 }
    }
  }

  expect splits > 50
}

fn switched_off(steps: [Step]) -> List<Size> {
  steps.filter(step => step.channel is none).map(step => step.cell)
}

test "a row of five radios that trade two channels has two outages, however it's listed" {
  var rng = random.new(28), row: List<Size> = [0, 1, 2, 3, 4]
  for _ in 0..1_000 {
    var pairs = List.filled_by(4, at => {
      (Size(min(row[at], row[at + 1])), Size(max(row[at], row[at + 1])), Gap(1))
    })

    rng.shuffle(edit pairs)
    is_inner = List.filled_by(5, cell => cell == row[1] or cell == row[3])
    site = site_of(2, is_inner.map(inner => live(if inner { 2 } else { 1 })), pairs)
    steps = working_order(site, is_inner.map(inner => Channel.of(if inner { 1 } else { 2 })))
    expect safety.is_safe(site, steps) and switched_off(steps).size == 2
    rng.shuffle(edit row)
  }
}

test "no radio is switched off if another order of the steps would keep it on" {
  set_time_limit(120s)
  var rng = random.new(29), outages = 0, beside_waits = 0
  for round in 0..20_000 {
    var (site, target) = random_change(edit rng, rng.between(4, 10), rng.between(3, 7))
    if round % 2 == 1 { site = with_spares_barred(edit rng, site, target) }
    steps = working_order(site, target)
    expect safety.is_safe(site, steps) and channels_after(site, steps) == target

    for at, step in steps {
      if step.channel is not none { continue }
      expect not has_safe_order(site, steps[..at] + steps[at + 1..])
      outages += 1
      if disruption.measure(site, steps).retuned_twice > 1 { beside_waits += 1 }
    }
  }

  expect outages > 5_000 and beside_waits > 200
}

// Bars some of each radio's channels, but never its target.
fn with_spares_barred(edit rng: random.Rng, site: Site, target: [Channel?]) -> Site {
  band = List.filled_by(site.channel_count, at => Channel(at + 1))
  with_bars(site, [], target.map(to => band.filter(channel => channel != to and rng.below(3) == 0)))
}

// An outage is needless just if the radios on both sides of it are switched off too.
test "a row of a thousand radios that trade two channels has no needless outage" {
  count = 1_000
  row = line_of(2, List.filled_by(count, at => live(1 + at % 2)))
  steps = working_order(row, List.filled_by(count, at => Channel.of(2 - at % 2)))
  were_off = Set.of(switched_off(steps))
  expect safety.is_safe(row, steps)
  expect were_off.all(cell => row.rivals[cell].any(rival => not were_off.has(rival.cell)))
}

// Whether the steps have a safe order once one more radio has a wait, wherever that comes.
fn is_one_more_wait_enough(site: Site, steps: [Step]) -> Bool {
  for Step { cell, .. } in steps {
    if steps.count(step => step.cell == cell) > 1 { continue }
    for channel in 1..=site.channel_count {
      if is_barred(site, cell, channel) { continue }
      if has_safe_order(site, [tune(cell, channel)] + steps) { return true }
    }
  }

  false
}

test "no radio is switched off if one wait would do, before or after the other steps" {
  set_time_limit(120s)
  var rng = random.new(30), outages = 0, beside_waits = 0
  for round in 0..12_000 {
    var (site, target) = random_change(edit rng, rng.between(4, 8), rng.between(3, 6))
    if round % 2 == 1 { site = with_spares_barred(edit rng, site, target) }
    steps = working_order(site, target)
    expect safety.is_safe(site, steps) and channels_after(site, steps) == target
    last = steps.find_last_where(step => step.channel is none) else continue

    // The wait may take the place of every detour, or of just the last outage.
    straight = steps.filter(step => step.channel == target[step.cell])
    expect not is_one_more_wait_enough(site, straight)
    expect not is_one_more_wait_enough(site, steps[..last] + steps[last + 1..])
    outages += 1
    if disruption.measure(site, steps).retuned_twice > 0 { beside_waits += 1 }
  }

  expect outages > 2_000 and beside_waits > 200
}

// The radios repeat a square of 16 channels, and the old module hands out others in any order.
test "the old module's plan is reached safely when thousands of radios are in one tangle" {
  set_time_limit(60s)
  side = 70
  var rng = random.new(32), places = List.filled_by(side * side, at => (at / side, at % side))
  rng.shuffle(edit places)
  var pairs = List<(Size, Size, Gap)>()
  for cell, (x, y) in places {
    for earlier, (a, b) in places[..cell] {
      if (x - a).abs() < 4 and (y - b).abs() < 4 { pairs.push((earlier, cell, 1)) }
    }
  }

  site = site_of(each(16, 21), places.map(((x, y)) => live(1 + x % 4 * 4 + y % 4)), pairs)
  target = list_order_plan(site)
  var channels = site.channels()
  for Step { cell, channel } in old_module_order(site, target) {
    if channel is some(used) { expect site.is_clear(cell, used, channels) }
    channels[cell] = channel
  }

  expect channels == target
}
