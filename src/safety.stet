// The rules that a list of steps has to keep, and the check that stands between the planner and the
// user. The rules are written against the old module's pairs, and share no code with the check.
import ./legacy { Pair, Reading }
import ./plans { is_plan }
import ./site { Channel, Site }
import ./survey { gap_called_for, is_map_of }

// Puts one radio on a channel, or switches it off if there's none.
pub data Step { cell: Size, channel: Channel? }

pub spec fn channel_after(site: Site, steps: [Step], cell: Int) -> Channel? {
  last = steps.last() else return site.cells.get(cell)?.channel
  if last.cell == cell { last.channel } else { channel_after(site, steps[..steps.size - 1], cell) }
}

pub spec fn plan_after(site: Site, steps: [Step]) -> [Channel?] {
  range_list(0, site.cells.size).map(cell => channel_after(site, steps, cell))
}

spec fn clashes_after(site: Site, steps: [Step], pair: Pair) -> Bool {
  channel_after(site, steps, pair.first) is some(one)
    and channel_after(site, steps, pair.second) is some(other)
    and one < other + pair.gap
    and other < one + pair.gap
}

spec fn ends_with_all_on_air(site: Site, steps: [Step]) -> Bool {
  every cell in 0..site.cells.size {
    channel_after(site, steps, cell) is some(channel) and channel <= site.channel_count
  }
}

spec fn ends_with_pairs_apart(site: Site, steps: [Step]) -> Bool {
  every pair in site.pairs { not clashes_after(site, steps, pair) }
}

spec fn ends_with_none_barred(site: Site, steps: [Step]) -> Bool {
  every cell in 0..site.cells.size {
    if channel_after(site, steps, cell) is some(channel) { not site.bars.is_barred(cell, channel) }
  }
}

spec fn uses_no_barred_channel(site: Site, steps: [Step]) -> Bool {
  every step in steps {
    if step.channel is some(channel) { not site.bars.is_barred(step.cell, channel) }
  }
}

spec fn spares_locked_radios(site: Site, steps: [Step]) -> Bool {
  every step in steps {
    step.cell < site.cells.size and not site.cells[step.cell].is_locked
  }
}

// A step leaves its radio in the band or off, and clear of every live radio.
spec fn is_clean(site: Site, steps: [Step], at: Int) -> Bool {
  step = steps.get(at) else return false
  (step.channel else 1) <= site.channel_count and every pair in site.pairs {
    if step.cell == pair.first or step.cell == pair.second {
      not clashes_after(site, steps[..at + 1], pair)
    }
  }
}

pub spec fn keeps_the_rules(site: Site, steps: [Step]) -> Bool {
  ends_with_all_on_air(site, steps)
    and ends_with_pairs_apart(site, steps)
    and ends_with_none_barred(site, steps)
    and uses_no_barred_channel(site, steps)
    and spares_locked_radios(site, steps)
    and every at in 0..steps.size { is_clean(site, steps, at) }
}

pub fn is_safe(site: Site, steps: [Step]) -> Bool {
  claim result == keeps_the_rules(site, steps)

  var live = site.channels()
  for at, step in steps {
    invariant live.size == site.cells.size
    invariant every cell in 0..live.size { live[cell] == channel_after(site, steps[..at], cell) }
    invariant every done in 0..at { is_clean(site, steps, done) }

    if step.cell >= live.size or site.cells[step.cell].is_locked { return false }
    live[step.cell] = step.channel
    if step.channel is not none and not is_well_placed(site, step.cell, live) { return false }
  }

  for cell in 0..live.size {
    if not is_well_placed(site, cell, live) { return false }
  }

  true
}

fn is_well_placed(site: Site, cell: Size, live: [Channel?]) -> Bool {
  live[cell] is some(channel)
    and channel <= site.channel_count
    and site.bars.allows(cell, channel)
    and site.is_clear(cell, channel, live)
}

// `back` follows the whole plan. It leaves the new cells off, and every other radio on the air.
pub spec fn is_way_back(site: Site, steps: [Step], back: [Step]) -> Bool {
  both = steps + back
  only_touches_radios_of(steps, back)
    and uses_no_barred_channel(site, back)
    and every at in steps.size..both.size { is_clean(site, both, at) }
    and every index, cell in site.cells {
      (channel_after(site, both, index) is none) == (cell.channel is none)
    }
}

spec fn only_touches_radios_of(steps: [Step], back: [Step]) -> Bool {
  every undoing in back {
    any step in steps { step.cell == undoing.cell }
  }
}

pub fn is_safe_way_back(site: Site, steps: [Step], back: [Step]) -> Bool {
  claim result == is_way_back(site, steps, back)

  touched = Set.of(steps.map(step => step.cell))
  if not back.all(step => touched.has(step.cell)) { return false }

  both = steps + back
  var live = site.channels()
  for at, step in both {
    invariant every cell in 0..live.size { live[cell] == channel_after(site, both[..at], cell) }
    invariant every done in steps.size..at { is_clean(site, both, done) }
    invariant every done in 0..at - steps.size {
      if back[done].channel is some(channel) { not site.bars.is_barred(back[done].cell, channel) }
    }

    live[step.cell] = step.channel
    if at < steps.size or step.channel is none { continue }
    if not is_well_placed(site, step.cell, live) { return false }
  }

  for index, cell in site.cells {
    if (live[index] is none) != (cell.channel is none) { return false }
  }

  true
}

// So what's proved of every plan is true of wherever safe steps could lead.
pub proof fn safe_steps_end_in_a_plan(site: Site, steps: [Step]) {
  require keeps_the_rules(site, steps)
  claim is_plan(site, plan_after(site, steps))
}

// The harm itself: two radios never start to clash, however far the work has got.
pub proof fn no_step_creates_a_clash(site: Site, steps: [Step], at: Size, pair: Pair) {
  require keeps_the_rules(site, steps), at < steps.size, site.pairs.has(pair)
  claim if clashes_after(site, steps[..at + 1], pair) { clashes_after(site, steps[..at], pair) }
}

// A locked radio is on its own channel, however far the work has got.
pub proof fn locked_radios_never_change(site: Site, steps: [Step], done: Size, cell: Size) {
  require keeps_the_rules(site, steps), done <= steps.size
  require cell < site.cells.size, site.cells[cell].is_locked
  claim channel_after(site, steps[..done], cell) == site.cells[cell].channel

  if done > 0 { locked_radios_never_change(site, steps, done - 1, cell) }
}

// However far the work has got, a radio is only on a barred channel if it started there, no step
// has touched it yet, and one is still to come.
pub proof fn bars_are_only_ever_left(site: Site, steps: [Step], done: Size, cell: Size) {
  require keeps_the_rules(site, steps), done <= steps.size, cell < site.cells.size
  claim if channel_after(site, steps[..done], cell) is some(channel)
      and site.bars.is_barred(cell, channel) {
    site.cells[cell].channel == channel
      and done < steps.size
      and every at in 0..done { steps[at].cell != cell }
  }

  if done > 0 { bars_are_only_ever_left(site, steps, done - 1, cell) }
}

spec fn interfere_after(site: Site, steps: [Step], one: Reading, other: Reading) -> Bool {
  one.cell != other.cell
    and channel_after(site, steps, one.cell) is some(first)
    and channel_after(site, steps, other.cell) is some(second)
    and max(first - second, second - first) < gap_called_for(one, other)
}

// The harm as it's felt on the floor, with no map in between: two radios that are heard at one spot
// never start to interfere there, and don't at the end.
pub proof fn no_spot_suffers(
  site: Site,
  steps: [Step],
  readings: [Reading],
  one: Size,
  other: Size,
) {
  require keeps_the_rules(site, steps), is_map_of(readings, site.pairs)
  require one < readings.size, other < readings.size
  claim not interfere_after(site, steps, readings[one], readings[other])
  claim every at in 0..steps.size {
    if interfere_after(site, steps[..at + 1], readings[one], readings[other]) {
      interfere_after(site, steps[..at], readings[one], readings[other])
    }
  }
}

// The harm on the way back: however far it has got, no two radios clash, none is on a barred
// channel, and no locked radio is touched.
pub proof fn backing_out_does_no_harm(site: Site, steps: [Step], back: [Step], done: Size) {
  require keeps_the_rules(site, steps), is_way_back(site, steps, back), done <= back.size
  claim ends_with_pairs_apart(site, steps + back[..done])
  claim ends_with_none_barred(site, steps + back[..done])
  claim spares_locked_radios(site, back)

  if done > 0 { backing_out_does_no_harm(site, steps, back, done - 1) }
}
