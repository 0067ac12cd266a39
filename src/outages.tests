// Most of these go through working_order, since it takes both passes to keep a radio on.
import random
import ./disruption
import ./legacy { Gap }
import ./measures { channels_after }
import ./order { working_order }
import ./samples {
  all_plans, has_direct_order, has_safe_order, is_barred, line_of, live, random_change, random_site,
  site_of, tune, with_bars, with_random_bars,
}
import ./site { Channel, Site }

fn switched_off(steps: [Step]) -> List<Size> {
  steps.filter(step => step.channel is none).map(step => step.cell)
}

test "a row of five radios that trade two channels has two outages, however it's listed" {
  var rng = random.new(28), row: List<Size> = [0, 1, 2, 3, 4]
  for _ in 0..1_000 {
    var pairs = List.filled_by(4, at => {
      (Size(min(row[at], row[at + 1])), Size(max(row[at], row[at + 1])), Gap(1))
    })

    rng.shuffle(edit pairs)
    is_inner = List.filled_by(5, cell => cell == row[1] or cell == row[3])
    site = site_of(2, is_inner.map(inner => live(if inner { 2 } else { 1 })), pairs)
    steps = working_order(site, is_inner.map(inner => Channel.of(if inner { 1 } else { 2 })))
    expect safety.is_safe(site, steps) and switched_off(steps).size == 2
    rng.shuffle(edit row)
  }
}

// An outage is needless just if the radios on both sides of it are switched off too.
test "a row of a thousand radios that trade two channels has no needless outage" {
  count = 1_000
  row = line_of(2, List.filled_by(count, at => live(1 + at % 2)))
  steps = working_order(row, List.filled_by(count, at => Channel.of(2 - at % 2)))
  were_off = Set.of(switched_off(steps))
  expect safety.is_safe(row, steps)
  expect were_off.all(cell => row.rivals[cell].any(rival => not were_off.has(rival.cell)))
}

// Bars some of each radio's channels, but never its target.
fn with_spares_barred(edit rng: random.Rng, site: Site, target: [Channel?]) -> Site {
  band = List.filled_by(site.channel_count, at => Channel(at + 1))
  with_bars(site, [], target.map(to => band.filter(channel => channel != to and rng.below(3) == 0)))
}

// Draws a change and puts it in order. The steps have to reach its target safely.
fn random_steps(
  edit rng: random.Rng,
  cell_count: Size,
  band: Channel,
  has_bars: Bool,
) -> (Site, List<Step>) {
  var (site, target) = random_change(edit rng, cell_count, band)
  if has_bars { site = with_spares_barred(edit rng, site, target) }
  steps = working_order(site, target)
  expect safety.is_safe(site, steps) and channels_after(site, steps) == target
  (site, steps)
}

test "no radio is switched off if another order of the steps would keep it on" {
  set_time_limit(120s)
  var rng = random.new(29), outages = 0, beside_waits = 0
  for round in 0..20_000 {
    (site, steps) = random_steps(edit rng, rng.between(4, 10), rng.between(3, 7), round % 2 == 1)
    for at, step in steps {
      if step.channel is not none { continue }
      expect not has_safe_order(site, steps[..at] + steps[at + 1..])
      outages += 1
      if disruption.measure(site, steps).retuned_twice > 1 { beside_waits += 1 }
    }
  }

  expect outages > 5_000 and beside_waits > 200
}

// Whether there's a direct order once some radio has moved to some clear channel.
fn is_one_wait_enough(site: Site, start: [Channel?], target: [Channel?]) -> Bool {
  for cell, from in start {
    if from is none or from == target[cell] { continue }
    for channel in 1..=site.channel_count {
      if is_barred(site, cell, channel) { continue }
      var channels = copy start
      channels[cell] = channel
      if site.is_clear(cell, channel, start) and has_direct_order(site, channels, target) {
        return true
      }
    }
  }

  false
}

test "no radio is switched off when one wait on a clear channel would let all the rest move" {
  has_bars = each(false, true)
  var rng = random.new(9), outages = 0
  for _ in 0..600 {
    var site = random_site(edit rng, 6, rng.between(3, 5))
    if has_bars { site = with_random_bars(edit rng, site) }
    for target in all_plans(site) {
      steps = working_order(site, target)
      expect safety.is_safe(site, steps)

      for at, step in steps {
        if step.channel is not none { continue }
        expect not is_one_wait_enough(site, channels_after(site, steps[..at]), target)
        outages += 1
      }
    }
  }

  expect outages > 1_000
}

// Whether the steps have a safe order once one more radio has a wait, wherever that comes.
fn is_one_more_wait_enough(site: Site, steps: [Step]) -> Bool {
  for Step { cell, .. } in steps {
    if steps.count(step => step.cell == cell) > 1 { continue }
    for channel in 1..=site.channel_count {
      if is_barred(site, cell, channel) { continue }
      if has_safe_order(site, [tune(cell, channel)] + steps) { return true }
    }
  }

  false
}

test "no radio is switched off if one wait would do, before or after the other steps" {
  set_time_limit(120s)
  var rng = random.new(30), outages = 0, beside_waits = 0
  for round in 0..12_000 {
    (site, steps) = random_steps(edit rng, rng.between(4, 8), rng.between(3, 6), round % 2 == 1)
    last = steps.find_last_where(step => step.channel is none) else continue

    // The wait may take the place of every detour, or of just the last outage.
    target = channels_after(site, steps)
    straight = steps.filter(step => step.channel == target[step.cell])
    expect not is_one_more_wait_enough(site, straight)
    expect not is_one_more_wait_enough(site, steps[..last] + steps[last + 1..])
    outages += 1
    if disruption.measure(site, steps).retuned_twice > 0 { beside_waits += 1 }
  }

  expect outages > 2_000 and beside_waits > 200
}

// Radios 0 and 1 trade channels, and radio 2 is in no ring.
test "a wait that can't help isn't tried on every channel of a huge band" {
  site = site_of(Int.max_value(), [live(1), live(2), live(7)], [(0, 1, 1), (1, 2, 1)])
  target: List<Channel?> = [2, 1, 8]
  var schedule = Schedule.new(site, target, [0, 1, 2])
  expect not find_wait(Change(site, target), edit schedule, 2, [0])
}
