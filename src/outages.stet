// Looks back over steps that are in working order, and takes out the outages that aren't needed.
//
// Rings are broken one at a time, with no view of what comes later. So a radio may have been
// switched off for a ring that a later outage breaks too, or because an earlier step took the
// channel that it could have waited on.
import ./change { Change }
import ./safety { Step }
import ./schedule { Position, Schedule }
import ./site { enough_channels }

// A larger group keeps its steps, since the work grows faster than the group does. README.md gives
// this limit, and `draft.max_reach` follows it.
pub const max_group_size = 1_000

// `steps` takes live radios to their targets. A group whose steps change is moved to the end.
pub fn save(change: Change, take steps: List<Step>) -> List<Step> {
  if not steps.any(step => step.channel is none) { return steps }

  var positions = Map<Size, List<Size>>()
  for at, step in steps { positions.get_or_insert(step.cell, []).push(at) }

  var is_grouped = Set<Size>(), is_redone = Set<Size>(), redone = List<Step>()
  for Step { cell, channel } in steps {
    if channel is not none or not change.moves(cell) or is_grouped.has(cell) { continue }
    group = change.linked_to(cell)
    is_grouped.extend(group)
    if group.size > max_group_size { continue }

    own = group.flat_map(member => positions.get(member) else panic("it moves")).sorted()
    redone.append(with_fewer_outages(change, own.map(at => steps[at])) else continue)
    is_redone.extend(group)
  }

  steps.filter(step => not is_redone.has(step.cell)) + redone
}

// Returns none if it can't save any.
fn with_fewer_outages(change: Change, steps: [Step]) -> List<Step>? {
  cells = Set.of(steps.map(step => step.cell)).keys()
  detours = change.detours(steps)
  var schedule = Schedule.new(change.site, change.target, cells), stepping_aside = List<Position>()
  for radio, cell in cells {
    if detours.has(cell) { stepping_aside.push(radio) }
  }

  // One wait may take the place of all the detours.
  if add_wait(change, edit schedule, stepping_aside) { return schedule.steps() }

  for radio in stepping_aside { schedule.set_route(radio, detours[cells[radio]]) }
  var off = stepping_aside.filter(radio => schedule.radios[radio].route is :off)

  // Or one more wait may take the place of the last outage, and make others needless too.
  outage_count = off.size
  loop {
    off.retain(radio => not keep_on(edit schedule, radio))
    last = off.last() else break
    schedule.set_route(last, :direct)
    if not add_wait(change, edit schedule, [last]) {
      schedule.set_route(last, :off)
      break
    }

    _ = off.pop()
  }

  if off.size < outage_count { schedule.steps() } else { none }
}

// Turns the radio's outage into a single retuning, if the steps then have a safe order.
fn keep_on(edit schedule: Schedule, radio: Position) -> Bool {
  schedule.set_route(radio, :direct)
  if schedule.resolve([radio]) { return true }
  schedule.set_route(radio, :off)
  false
}

// Gives one more radio a wait, if that undoes all the rings through the `stuck` ones.
fn add_wait(change: Change, edit schedule: Schedule, stuck: [Position]) -> Bool {
  candidates =
    schedule.firm_ring(stuck) else List.filled_by(schedule.radios.size, radio => Position(radio))
  for radio in candidates {
    if schedule.radios[radio].route is not :direct { continue }

    // No wait can do more than an outage would.
    schedule.set_route(radio, :off)
    if schedule.firm_ring(stuck) is none and find_wait(change, edit schedule, radio, stuck) {
      return true
    }

    schedule.set_route(radio, :direct)
  }

  false
}

// Tries the radio's allowed channels from the lowest up, in place of its outage.
fn find_wait(change: Change, edit schedule: Schedule, radio: Position, stuck: [Position]) -> Bool {
  // These rivals are on their targets before its wait could end.
  cell = schedule.radios[radio].cell
  ahead = schedule.cells_ahead_of(radio)
  settled = change.site.rivals[cell].filter(rival => {
    ahead.has(rival.cell) or change.target[rival.cell] == change.site.cells[rival.cell].channel
  })

  // Each rival is on at most three channels in all, so one of this many is clear of every step. If
  // even that fails, a higher one would too.
  count = enough_channels(3 * change.site.rivals[cell].size)
  for channel in change.bars.lowest_allowed(cell, count, change.site.channel_count) {
    if settled.any(rival => rival.blocks(channel, change.target)) { continue }
    schedule.set_route(radio, :waiting(channel))
    if schedule.resolve([radio] + stuck) { return true }
  }

  false
}
