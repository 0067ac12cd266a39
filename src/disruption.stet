// Counts what a list of steps costs the factory, in radios.
import ./safety { Step }
import ./site { Site }

pub data Disruption {
  retuned: Size,        // Live radios that end on another channel.
  retuned_twice: Size,  // Live radios that wait on a spare channel on the way.
  switched_off: Size,   // Live radios that are off for a while.
  locks_broken: Size,   // Locked radios that are touched at all.
  stranded: Size,       // Cells that end with no channel.
}

pub fn measure(site: Site, steps: [Step]) -> Disruption {
  before = site.channels()
  var after = site.channels(), was_off = Set<Size>()
  var times_tuned = Map<Size, Int>()
  for step in steps {
    after[step.cell] = step.channel
    if step.channel is none { was_off.add(step.cell) } else { times_tuned.increment(step.cell) }
  }

  touched = Set.of(steps.map(step => step.cell))
  Disruption {
    retuned: touched.count(cell => before[cell] is some(a) and after[cell] is some(b) and a != b),
    retuned_twice: times_tuned.count((_, times) => times > 1),
    switched_off: was_off.count(cell => after[cell] is not none),
    locks_broken: touched.count(cell => site.cells[cell].is_locked),
    stranded: after.count(channel => channel is none),
  }
}
