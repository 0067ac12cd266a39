// Looks back over steps that are in working order, and takes out the outages that aren't needed.
//
// Rings are broken one at a time, with no view of what comes later. So a radio may have been
// switched off for a ring that a later outage breaks too.
import ./safety { Step }
import ./schedule { Schedule }
import ./site { Channel, Rival, Site }

// A larger group keeps its steps, since the work grows faster than the group does.
const max_group_size = 1_000

// `steps` takes live radios to their targets. A group whose steps change is moved to the end.
pub fn save(site: Site, target: [Channel?], take steps: List<Step>) -> List<Step> {
  var is_grouped = Set<Size>(), is_redone = Set<Size>(), redone = List<Step>()
  var positions = Map<Size, List<Size>>()
  if not steps.any(step => step.channel is none) { return steps }
  for at, step in steps { positions.get_or_insert(step.cell, []).push(at) }

  for step in steps {
    if step.channel is not none or target[step.cell] is none or is_grouped.has(step.cell) {
      continue
    }

    group = linked_to(site, target, step.cell)
    is_grouped.extend(group)
    if group.size > max_group_size { continue }

    own = group
      .flat_map(cell => positions.get(cell) else panic("it moves"))
      .sorted()
      .map(at => steps[at])
    redone.append(with_fewer_outages(site, target, own) else continue)
    is_redone.extend(group)
  }

  steps.filter(step => not is_redone.has(step.cell)) + redone
}

// The radios that move, and are linked to `start` through each other. No others can be in their way
// to their targets, except those that are switched off for good, which go first.
fn linked_to(site: Site, target: [Channel?], start: Size) -> List<Size> {
  var group = Set.of([start]), pending: List<Size> = [start]
  while pending.pop() is some(cell) {
    for Rival { cell: rival, .. } in site.rivals[cell] {
      moves = site.cells[rival].channel is some(home) and target[rival] is some(to) and to != home
      if moves and group.add(rival) { pending.push(rival) }
    }
  }

  group.keys()
}

// Returns none if it can't save any.
fn with_fewer_outages(site: Site, target: [Channel?], steps: [Step]) -> List<Step>? {
  var first_steps = Map<Size, Channel?>()
  for step in steps { _ = first_steps.get_or_insert(step.cell, step.channel) }

  var plan = Schedule.new(site, target, first_steps.keys()), off = List<Size>()
  for radio, channel in first_steps.values() {
    if channel is none {
      plan.set_route(radio, :off)
      off.push(radio)
    } else if channel is some(spare) and spare != plan.radios[radio].target {
      plan.set_route(radio, :waiting(spare))
    }
  }

  var is_better = false
  for radio in off {
    plan.set_route(radio, :direct)
    if plan.resolve([radio]) { is_better = true } else { plan.set_route(radio, :off) }
  }

  if is_better { plan.steps() } else { none }
}
