// What has to be put in order: a change from a site's channels to those of a target plan.
import ./bars { Bars }
import ./safety { Step }
import ./site { Channel, Rival, Site }

pub data Change {
  site: read Site,
  bars: read Bars,     // No radio waits on these.
  target: [Channel?],  // It has to keep every pair apart.
}

// How a radio gets to its target. To get out of a ring it takes a detour, and either waits on a
// spare channel or is switched off.
pub type Route = direct | waiting(Channel) | off

pub fn Change.new(site: Site, target: [Channel?]) -> Change {
  Change { site, bars: site.bars, target }
}

// Whether it's a live radio that's retuned. One that the old module switches off for good doesn't
// count, since it goes first.
pub fn Change.moves(self, cell: Size) -> Bool {
  @site.cells[cell].channel is some(home) and @target[cell] is some(to) and to != home
}

// The radios that move, and are linked to `start` through each other.
pub fn Change.linked_to(self, start: Size) -> List<Size> {
  var group = Set.of([start]), pending: List<Size> = [start]
  while pending.pop() is some(cell) {
    for Rival { cell: rival, .. } in @site.rivals[cell] {
      if @moves(rival) and group.add(rival) { pending.push(rival) }
    }
  }

  group.keys()
}

// The route of each radio that these steps don't take directly, in the order that they set out.
pub fn Change.detours(self, steps: [Step]) -> Map<Size, Route> {
  var routes = Map<Size, Route>()
  for Step { cell, channel } in steps {
    if channel == @target[cell] { continue }
    routes[cell] = if channel is some(spare) { :waiting(spare) } else { :off }
  }

  routes
}
