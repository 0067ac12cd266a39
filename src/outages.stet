// Looks back over steps that are in working order, and takes out the outages that aren't needed.
//
// Rings are broken one at a time, with no view of what comes later. So a radio may have been
// switched off for a ring that a later outage breaks too, or because an earlier step took the
// channel that it could have waited on.
import ./change { Change }
import ./legacy { widest_gap }
import ./safety { Step }
import ./schedule { Schedule }
import ./site { Channel }

// A larger group keeps its steps, since the work grows faster than the group does. README.md gives
// this limit, and `draft.max_reach` follows it.
pub const max_group_size = 1_000

// `steps` takes live radios to their targets. A group whose steps change is moved to the end.
pub fn save(change: Change, take steps: List<Step>) -> List<Step> {
  if not steps.any(step => step.channel is none) { return steps }

  var positions = Map<Size, List<Size>>()
  for at, step in steps { positions.get_or_insert(step.cell, []).push(at) }

  var is_grouped = Set<Size>(), is_redone = Set<Size>(), redone = List<Step>()
  for Step { cell, channel } in steps {
    if channel is not none or not change.moves(cell) or is_grouped.has(cell) { continue }
    group = change.linked_to(cell)
    is_grouped.extend(group)
    if group.size > max_group_size { continue }

    own = group.flat_map(member => positions.get(member) else panic("it moves")).sorted()
    redone.append(with_fewer_outages(change, own.map(at => steps[at])) else continue)
    is_redone.extend(group)
  }

  steps.filter(step => not is_redone.has(step.cell)) + redone
}

// Returns none if it can't save any.
fn with_fewer_outages(change: Change, steps: [Step]) -> List<Step>? {
  var first_steps = Map<Size, Channel?>()
  for step in steps { _ = first_steps.get_or_insert(step.cell, step.channel) }

  var plan = Schedule.new(change.site, change.target, first_steps.keys())
  var detours = Map<Size, Channel?>()
  for radio, channel in first_steps.values() {
    if channel != plan.radios[radio].target { detours[radio] = channel }
  }

  // One wait may take the place of all the detours.
  if add_wait(change, edit plan, detours.keys()) { return plan.steps() }

  var off = List<Size>()
  for radio, channel in detours {
    plan.set_route(radio, if channel is some(spare) { :waiting(spare) } else { :off })
    if channel is none { off.push(radio) }
  }

  // Or one more wait may take the place of the last outage, and make others needless too.
  outage_count = off.size
  loop {
    off.retain(radio => not keep_on(edit plan, radio))
    last = off.last() else break
    plan.set_route(last, :direct)
    if not add_wait(change, edit plan, [last]) {
      plan.set_route(last, :off)
      break
    }

    _ = off.pop()
  }

  if off.size < outage_count { plan.steps() } else { none }
}

// Turns the radio's outage into a single retuning, if the steps then have a safe order.
fn keep_on(edit plan: Schedule, radio: Size) -> Bool {
  plan.set_route(radio, :direct)
  if plan.resolve([radio]) { return true }
  plan.set_route(radio, :off)
  false
}

// Gives one more radio a wait, if that undoes all the rings through the `stuck` ones.
fn add_wait(change: Change, edit plan: Schedule, stuck: [Size]) -> Bool {
  candidates = plan.firm_ring(stuck) else List.filled_by(plan.radios.size, radio => Size(radio))
  for radio in candidates {
    if plan.radios[radio].route is not :direct { continue }

    // No wait can do more than an outage would.
    plan.set_route(radio, :off)
    if plan.firm_ring(stuck) is none and find_wait(change, edit plan, radio, stuck) { return true }
    plan.set_route(radio, :direct)
  }

  false
}

// Tries the radio's allowed channels from the lowest up, in place of its outage.
fn find_wait(change: Change, edit plan: Schedule, radio: Size, stuck: [Size]) -> Bool {
  // These rivals are on their targets before its wait could end.
  cell = plan.radios[radio].cell
  ahead = plan.cells_ahead_of(radio)
  settled = change.site.rivals[cell].filter(rival => {
    ahead.has(rival.cell) or change.target[rival.cell] == change.site.cells[rival.cell].channel
  })

  // Each rival is on at most three channels in all, so one of this many is clear of every step. If
  // even that fails, a higher one would too.
  count = 3 * (2 * widest_gap - 1) * change.site.rivals[cell].size + 1
  for channel in change.bars.lowest_allowed(cell, count, change.site.channel_count) {
    if settled.any(rival => rival.blocks(channel, change.target)) { continue }
    plan.set_route(radio, :waiting(channel))
    if plan.resolve([radio] + stuck) { return true }
  }

  false
}
