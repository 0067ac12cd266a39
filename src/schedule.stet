// What has to come before what, among radios that all move, once each has been given a route.
//
// Each radio has two events: it leaves its old channel, and it arrives on its new one. The steps
// have a safe order just if no events need each other in a ring. The only choice is between two
// rivals whose waits would clash, since they can take turns in either order.
import ./change { Route }
import ./legacy { Gap }
import ./safety { Step }
import ./site { Channel, Site, clash }

// A radio's place in `Schedule.radios`, which isn't the number of its cell.
pub type Position = Size

// A rival that's in the schedule too.
pub data Link { other: Position, gap: Gap }

pub data Radio {
  cell: Size,
  home: Channel,
  target: Channel,
  links: List<Link>,
  route: Route = :direct,  // Where it is between its two events.
}

type Event = Size

fn leaving(radio: Position) -> Event { 2 * radio }
fn arriving(radio: Position) -> Event { 2 * radio + 1 }
fn radio_of(event: Event) -> Position { event / 2 }

// Two radios whose waits would clash, and the order that they have for now.
data Turns { first: Position, second: Position }

fn Turns.swapped(self) -> Turns { Turns { first: @second, second: @first } }

pub type Schedule {
  pub readonly radios: List<Radio>,
  needs: List<List<Event>>,     // For each event, those that have to come before it.
  settled: Set<Turns> = Set(),  // The turns that the search mustn't swap.
}

// Every route is direct at first. These cells' rivals that also move have to be among them.
pub fn Schedule.new(site: Site, target: [Channel?], cells: [Size]) -> Schedule {
  var positions = Map<Size, Position>()
  for position, cell in cells { positions[cell] = position }

  radios = cells.map(cell => Radio {
    cell,
    home: site.cells[cell].channel else panic("a radio that moves is live"),
    target: target[cell] else panic("a radio that moves has a target"),
    links: site.rivals[cell].filter_map(rival => Link {
      other: try positions.get(rival.cell),
      gap: rival.gap,
    }),
  })

  var needs = List.filled(2 * radios.size, List<Event>())
  for at, radio in radios {
    needs[leaving(at)].push(arriving(at))
    for Link { other, gap } in radio.links {
      if clash(radio.target, radios[other].home, gap) { needs[arriving(at)].push(leaving(other)) }
    }
  }

  Schedule { radios, needs }
}

// A new wait takes its turn after any that it would clash with.
pub fn Schedule.set_route(edit self, radio: Position, route: Route) {
  (leaves, arrives) = (leaving(radio), arriving(radio))
  if @radios[radio].route is :waiting(_) {
    for Link { other, .. } in @radios[radio].links {
      @needs[leaving(other)].retain(event => event != arrives)
      @needs[arriving(other)].retain(event => event != arrives)
    }
  }

  @radios[radio].route = route
  @needs[leaves].clear()
  @needs[arrives].retain(event => event != leaves)

  // On a direct route, a radio has only left once it has arrived.
  if route is :direct { @needs[leaves].push(arrives) } else { @needs[arrives].push(leaves) }

  :waiting(spare) = route else return
  for Link { other, gap } in @radios[radio].links {
    if clash(spare, @radios[other].home, gap) { @needs[leaves].push(leaving(other)) }
    if clash(spare, @radios[other].target, gap) { @needs[arriving(other)].push(arrives) }
    if @radios[other].route is :waiting(theirs) and clash(spare, theirs, gap) {
      @needs[leaves].push(arriving(other))
    }
  }
}

// Swaps turns until there's no ring. If no turns would do, it returns false and leaves them as they
// were. It only looks for rings through the radios that have been `changed`.
pub fn Schedule.resolve(edit self, changed: [Position]) -> Bool {
  @resolve_at(changed.flat_map(radio => [leaving(radio), arriving(radio)]))
}

fn Schedule.resolve_at(edit self, suspects: [Event]) -> Bool {
  for at, event in suspects {
    ring = @ring_through(event, may_use_turns: true) else continue
    if @ring_through(event, may_use_turns: false) is not none { return false }

    // One of the ring's turns has to be swapped. Each that fails stays as it is for the next try.
    choices = ring.filter_map(((later, earlier)) => @open_turns(later, earlier))
    var is_resolved = false
    for turns in choices {
      @settled.extend([turns, turns.swapped()])
      @swap(turns)
      is_resolved = @resolve_at([leaving(turns.first)] + suspects[at..])
      if is_resolved { break }
      @swap(turns.swapped())
    }

    for turns in choices {
      _ = @settled.swap_remove(turns)
      _ = @settled.swap_remove(turns.swapped())
    }

    return is_resolved
  }

  true
}

// The turns that make one event need the other, if that's the reason and they may be swapped.
fn Schedule.open_turns(self, later: Event, earlier: Event) -> Turns? {
  turns = Turns { first: radio_of(earlier), second: radio_of(later) }
  are_turns = later == leaving(turns.second) and earlier == arriving(turns.first)
  if are_turns and turns.first != turns.second and not @settled.has(turns) { turns } else { none }
}

fn Schedule.swap(edit self, turns: Turns) {
  @needs[leaving(turns.second)].retain(event => event != arriving(turns.first))
  @needs[leaving(turns.first)].push(arriving(turns.second))
}

// The radios of a ring through one of these, if there's a ring that no swap of turns can undo.
pub fn Schedule.firm_ring(self, radios: [Position]) -> List<Position>? {
  for radio in radios {
    ring = @ring_through(leaving(radio), may_use_turns: false)
      else @ring_through(arriving(radio), may_use_turns: false)
      else continue
    return Set.of(ring.map(((event, _)) => radio_of(event))).keys()
  }

  none
}

// The cells that have to arrive before this radio does, whatever the turns.
pub fn Schedule.cells_ahead_of(self, radio: Position) -> Set<Size> {
  earlier = @trace_back(arriving(radio), may_use_turns: false).keys()
  arrivals = earlier.filter(event => event == arriving(radio_of(event)))
  Set.of(arrivals.map(event => @radios[radio_of(event)].cell))
}

// The events that have to come before `start`, each with one that needs it. It goes from the
// nearest outward, and stops if it comes back to `start`.
fn Schedule.trace_back(self, start: Event, may_use_turns: Bool) -> Map<Event, Event> {
  var needed_by = Map<Event, Event>(), queue = Deque<Event>()
  queue.push_back(start)
  while not needed_by.has(start) and queue.pop_front() is some(event) {
    for need in @needs[event] {
      if needed_by.has(need) { continue }
      if not may_use_turns and @open_turns(event, need) is not none { continue }
      needed_by[need] = event
      queue.push_back(need)
    }
  }

  needed_by
}

// A shortest ring, as each of its events with the one that it needs.
fn Schedule.ring_through(self, start: Event, may_use_turns: Bool) -> List<(Event, Event)>? {
  needed_by = @trace_back(start, may_use_turns)
  if not needed_by.has(start) { return none }

  var ring = List<(Event, Event)>(), earlier = start
  loop {
    later = needed_by.get(earlier) else panic("the search came this way")
    ring.push((later, earlier))
    if later == start { return ring }
    earlier = later
  }
}

// There mustn't be a ring.
pub fn Schedule.steps(self) -> List<Step> {
  var unmet = @needs.map(needs => needs.size), waiters = @needs.map(_ => List<Event>())
  var ready = Heap<(Int, Event)>(), steps = List<Step>()
  for event, needs in @needs {
    for need in needs { waiters[need].push(event) }
    if needs.is_empty() { ready.push((@delay(event), event), (a, b) => a < b) }
  }

  while ready.pop((a, b) => a < b) is some((_, event)) {
    if @step_of(event) is some(step) { steps.push(step) }
    for waiter in waiters[event] {
      unmet[waiter] -= 1
      if unmet[waiter] == 0 { ready.push((@delay(waiter), waiter), (a, b) => a < b) }
    }
  }

  steps
}

// Of the events that are ready, the one with the lowest goes first. That keeps outages short.
fn Schedule.delay(self, event: Event) -> Int {
  radio = radio_of(event)
  match (@radios[radio].route, event == leaving(radio)) {
    (:direct, true) | (:off, false) => 0
    (_, false) => 1
    (:waiting(_), true) => 2
    (:off, true) => 3
  }
}

fn Schedule.step_of(self, event: Event) -> Step? {
  Radio { cell, target, route, .. } = @radios[radio_of(event)]
  if event == arriving(radio_of(event)) { return Step { cell, channel: target } }
  match route {
    :direct => none
    :waiting(spare) => Step { cell, channel: spare }
    :off => Step { cell, channel: none }
  }
}
