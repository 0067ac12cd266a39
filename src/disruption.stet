// Counts what a list of steps costs the factory, in radios.
import ./plans { retunings }
import ./safety { Step, channel_after, plan_after }
import ./site { Site }

pub data Disruption {
  retuned: Size,        // Live radios that end on another channel.
  retuned_twice: Size,  // Live radios that wait on a spare channel on the way.
  switched_off: Size,   // Live radios that are off for a while.
  locks_broken: Size,   // Locked radios that are touched at all.
  stranded: Size,       // Cells that end with no channel.
  barred: Size,         // Cells that end on a channel that's barred for them.
}

pub fn measure(site: Site, steps: [Step]) -> Disruption {
  claim result.retuned == retunings(site, plan_after(site, steps))

  before = site.channels()
  var after = site.channels(), was_off = Set<Size>()
  var times_tuned = Map<Size, Int>()
  for at, step in steps {
    invariant after.size == site.cells.size
    invariant every cell in 0..after.size { after[cell] == channel_after(site, steps[..at], cell) }

    after[step.cell] = step.channel
    if step.channel is none { was_off.add(step.cell) } else { times_tuned.increment(step.cell) }
  }

  var retuned: Size = 0
  for cell in 0..after.size {
    invariant retuned
      == range_list(0, cell).count(done => plans.is_retuned(site, plan_after(site, steps), done))

    if before[cell] is some(home) and after[cell] is some(channel) and channel != home {
      retuned += 1
    }
  }

  touched = Set.of(steps.map(step => step.cell))
  Disruption {
    retuned,
    retuned_twice: times_tuned.count((_, times) => times > 1),
    switched_off: was_off.count(cell => after[cell] is not none),
    locks_broken: touched.count(cell => site.cells[cell].is_locked),
    stranded: after.count(channel => channel is none),
    barred: site.cells_where(
      cell => after[cell] is some(channel) and not site.bars.allows(cell, channel)
    ).size,
  }
}
