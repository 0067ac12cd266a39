// The steps that back out of a plan, once all of it has been carried out.
import ./safety { Step }
import ./site { Channel, Site }

// Undoes the plan's steps, last first. But a plan may have mended a clash or cleared a barred
// channel, and no step may bring that back, so some radios may have to stay where they are.
pub fn undo(site: Site, steps: [Step]) -> List<Step> {
  claim safety.is_way_back(site, steps, result)

  var live = site.channels(), opposites = List<Step>()
  for step in steps {
    opposites.push(Step { cell: step.cell, channel: live[step.cell] })
    live[step.cell] = step.channel
  }

  staying = radios_left_away(site, steps, live)
  var back = List<Step>()
  for step in reverse opposites {
    if staying.has(step.cell) { continue }

    // A radio that stays may be in the way of a wait on a spare channel.
    is_taken = step.channel is some(wanted) and not site.is_clear(step.cell, wanted, live)
    live[step.cell] = if is_taken { none } else { step.channel }
    back.push(Step { cell: step.cell, channel: live[step.cell] })
  }

  if not safety.is_safe_way_back(site, steps, back) {
    panic("the way back failed the safety check")
  }

  back
}

// Where the radios will end up, as far as that's been decided.
type Outcome {
  site: read Site,
  homes: List<Channel?>,     // Each cell's channel before the work.
  channels: List<Channel?>,  // Its home if it returns, and otherwise where the plan left it.
  staying: Set<Size> = Set(),
}

// The radios that can't go home, and so stay where the plan put them.
fn radios_left_away(site: Site, steps: [Step], planned: [Channel?]) -> Set<Size> {
  var outcome = Outcome { site, homes: site.channels(), channels: copy planned }

  // Those that left last are tried first, so most of the radios in one's way are already settled.
  for cell in reverse Set.of(steps.map(step => step.cell)).keys() {
    if outcome.returning_with(cell) is some(group) {
      for member in group { outcome.channels[member] = outcome.homes[member] }
    } else {
      outcome.staying.add(cell)
    }
  }

  outcome.staying
}

// This radio, those that are in its way home, those in theirs, and so on, since a ring can only
// return as a whole. It's none if they can't all return.
fn Outcome.returning_with(self, first: Size) -> Set<Size>? {
  var group = Set.of([first]), pending: List<Size> = [first]
  while pending.pop() is some(cell) {
    home = @homes[cell] else continue
    if not @site.bars.allows(cell, home) { return none }

    for rival in @site.rivals[cell] {
      ends_at_home = @channels[rival.cell] == @homes[rival.cell] or group.has(rival.cell)
      if ends_at_home and rival.blocks(home, @homes) { return none }
      if not rival.blocks(home, @channels) { continue }
      if @staying.has(rival.cell) { return none }
      if group.add(rival.cell) { pending.push(rival.cell) }
    }
  }

  group
}
