// Looks back over steps that are in working order, and takes out the outages that aren't needed.
//
// Rings are broken one at a time, with no view of what comes later. So a radio may have been
// switched off for a ring that a later outage breaks too, or because an earlier step took the
// channel that it could have waited on.
import ./bars { Bars }
import ./legacy { widest_gap }
import ./safety { Step }
import ./schedule { Schedule }
import ./site { Channel, Rival, Site }

// A larger group keeps its steps, since the work grows faster than the group does.
pub const max_group_size = 1_000

type Change {
  site: read Site,
  bars: read Bars,  // No radio waits on these.
  target: [Channel?],
}

// `steps` takes live radios to their targets. A group whose steps change is moved to the end.
pub fn save(site: Site, bars: Bars, target: [Channel?], take steps: List<Step>) -> List<Step> {
  if not steps.any(step => step.channel is none) { return steps }

  var positions = Map<Size, List<Size>>()
  for at, step in steps { positions.get_or_insert(step.cell, []).push(at) }

  change = Change { site, bars, target }
  var is_grouped = Set<Size>(), is_redone = Set<Size>(), redone = List<Step>()
  for Step { cell, channel } in steps {
    if channel is not none or not change.moves(cell) or is_grouped.has(cell) { continue }
    group = change.linked_to(cell)
    is_grouped.extend(group)
    if group.size > max_group_size { continue }

    own = group.flat_map(member => positions.get(member) else panic("it moves")).sorted()
    redone.append(change.with_fewer_outages(own.map(at => steps[at])) else continue)
    is_redone.extend(group)
  }

  steps.filter(step => not is_redone.has(step.cell)) + redone
}

// One that the old module switches off for good doesn't count, since it goes first.
fn Change.moves(self, cell: Size) -> Bool {
  @site.cells[cell].channel is some(home) and @target[cell] is some(to) and to != home
}

// The radios that move, and are linked to `start` through each other.
fn Change.linked_to(self, start: Size) -> List<Size> {
  var group = Set.of([start]), pending: List<Size> = [start]
  while pending.pop() is some(cell) {
    for Rival { cell: rival, .. } in @site.rivals[cell] {
      if @moves(rival) and group.add(rival) { pending.push(rival) }
    }
  }

  group.keys()
}

// Returns none if it can't save any.
fn Change.with_fewer_outages(self, steps: [Step]) -> List<Step>? {
  var first_steps = Map<Size, Channel?>()
  for step in steps { _ = first_steps.get_or_insert(step.cell, step.channel) }

  var plan = Schedule.new(@site, @target, first_steps.keys())
  var detours = Map<Size, Channel?>()
  for radio, channel in first_steps.values() {
    if channel != plan.radios[radio].target { detours[radio] = channel }
  }

  // One wait may take the place of all the detours.
  if @add_wait(edit plan, detours.keys()) { return plan.steps() }

  var off = List<Size>()
  for radio, channel in detours {
    plan.set_route(radio, if channel is some(spare) { :waiting(spare) } else { :off })
    if channel is none { off.push(radio) }
  }

  // Or one more wait may take the place of the last outage, and make others needless too.
  outage_count = off.size
  loop {
    off.retain(radio => not keep_on(edit plan, radio))
    last = off.last() else break
    plan.set_route(last, :direct)
    if not @add_wait(edit plan, [last]) {
      plan.set_route(last, :off)
      break
    }

    _ = off.pop()
  }

  if off.size < outage_count { plan.steps() } else { none }
}

// Turns the radio's outage into a single retuning, if the steps then have a safe order.
fn keep_on(edit plan: Schedule, radio: Size) -> Bool {
  plan.set_route(radio, :direct)
  if plan.resolve([radio]) { return true }
  plan.set_route(radio, :off)
  false
}

// Gives one more radio a wait, if that undoes all the rings through the `stuck` ones.
fn Change.add_wait(self, edit plan: Schedule, stuck: [Size]) -> Bool {
  candidates = plan.firm_ring(stuck) else List.filled_by(plan.radios.size, radio => Size(radio))
  for radio in candidates {
    if plan.radios[radio].route is not :direct { continue }

    // No wait can do more than an outage would.
    plan.set_route(radio, :off)
    if plan.firm_ring(stuck) is none and @find_wait(edit plan, radio, stuck) { return true }
    plan.set_route(radio, :direct)
  }

  false
}

// Tries the radio's allowed channels from the lowest up, in place of its outage.
fn Change.find_wait(self, edit plan: Schedule, radio: Size, stuck: [Size]) -> Bool {
  // These rivals are on their targets before its wait could end.
  cell = plan.radios[radio].cell
  ahead = plan.cells_ahead_of(radio)
  settled = @site.rivals[cell].filter(rival => {
    ahead.has(rival.cell) or @target[rival.cell] == @site.cells[rival.cell].channel
  })

  // Each rival is on at most three channels in all, so one of this many is clear of every step. If
  // even that fails, a higher one would too.
  count = 3 * (2 * widest_gap - 1) * @site.rivals[cell].size + 1
  for channel in @bars.lowest_allowed(cell, count, @site.channel_count) {
    if settled.any(rival => rival.blocks(channel, @target)) { continue }
    plan.set_route(radio, :waiting(channel))
    if plan.resolve([radio] + stuck) { return true }
  }

  false
}
