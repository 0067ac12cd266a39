// Writes a first draft of the steps. Each radio moves once nothing is in its way, and where radios
// wait for each other in a ring, one of them steps aside.
import ./bars { ChannelSet, Span }
import ./change { Change }
import ./outages
import ./safety { Step }
import ./site { Channel, Rival }

type Work {
  change: Change,
  live: List<Channel?>,
  blockers: Map<Size, Int> = Map(),  // For each radio that's yet to move, how many are in its way.
  ready: Deque<Size> = Deque(),
  steps: List<Step> = [],
}

// `live` is room to work in, and holds the site's channels before and after.
pub fn write(change: Change, movers: [Size], edit live: List<Channel?>) -> List<Step> {
  var work = Work { change, live: replace(edit live, []) }
  work.move_all(movers)
  live = take work.live
  for cell in movers { live[cell] = change.site.cells[cell].channel }
  work.steps
}

fn Work.rivals_of(self, cell: Size) -> [Rival] { @change.site.rivals[cell] }

fn Work.move_all(edit self, movers: [Size]) {
  for cell in movers {
    count = @rivals_of(cell).count(rival => @waits_for(cell, rival))
    @blockers[cell] = count
    if count == 0 { @ready.push_back(cell) }
  }

  @move_ready_radios()
  for cell in movers {
    while @blockers.has(cell) {
      @break_ring(@ring_ahead_of(cell))
      @move_ready_radios()
    }
  }
}

fn Work.waits_for(self, cell: Size, rival: Rival) -> Bool {
  @change.target[cell] is some(channel) and rival.blocks(channel, @live)
}

// The radios that this one is keeping from their targets.
fn Work.held_up_by(self, cell: Size) -> List<Size> {
  @rivals_of(cell)
    .filter(rival => @waits_for(rival.cell, Rival { ..rival, cell }) and @blockers.has(rival.cell))
    .map(rival => rival.cell)
}

fn Work.take_step(edit self, cell: Size, channel: Channel?) {
  released = @held_up_by(cell)
  @live[cell] = channel
  @steps.push(Step { cell, channel })

  // On a spare channel, it may hold up others instead.
  for waiter in @held_up_by(cell) { @blockers.increment(waiter) }
  for waiter in released {
    edit count = @blockers.get(waiter) else panic("only a radio that's yet to move is held up")
    count -= 1

    // A radio that was switched off goes first, to keep its outage short.
    if count > 0 { continue }
    if @live[waiter] is none { @ready.push_front(waiter) } else { @ready.push_back(waiter) }
  }
}

fn Work.move_ready_radios(edit self) {
  while @ready.pop_front() is some(cell) {
    _ = @blockers.swap_remove(cell)
    @take_step(cell, @change.target[cell])
  }
}

// When no radio is ready, each waits for another, so following the waits leads into a ring.
fn Work.ring_ahead_of(self, start: Size) -> List<Size> {
  var path = Set<Size>(), cell = start
  while not path.has(cell) {
    path.add(cell)
    blocker = @rivals_of(cell).first_where(rival => @waits_for(cell, rival))
      else panic("a radio that isn't ready waits for another")
    cell = blocker.cell
  }

  visited = path.keys()
  copy visited[(visited.find(cell) else panic("the path came back to this radio"))..]
}

// The radios that are keeping this one from its target.
fn Work.blockers_of(self, cell: Size) -> List<Size> {
  @rivals_of(cell).filter(rival => @waits_for(cell, rival)).map(rival => rival.cell)
}

// The radios that a search along the waits has come to, nearest first.
type Reach { cells: List<Size>, seen: Set<Size>, followed: Size = 0 }

fn Reach.new(start: Size) -> Reach { Reach { cells: [start], seen: Set.of([start]) } }
fn Reach.is_complete(self) -> Bool { @followed == @cells.size }

// Follows the waits of one more radio, and returns the radios at their other ends.
fn Reach.extend(edit self, neighbors_of: fn(Size) -> List<Size>) -> List<Size> {
  found = neighbors_of(@cells[@followed])
  @followed += 1
  for cell in found {
    if @seen.add(cell) { @cells.push(cell) }
  }

  found
}

// How many radios `may_be_behind` looks at before it gives up. Its answer has to be exact in any
// group whose outages are then saved, so this can't be less than the size of those.
const max_reach = outages.max_group_size

// Whether the radio that `ahead` starts from may have to wait for `goal`, directly or through
// others. The waits can run right across a site, so it searches from both ends, and stops as soon
// as either runs out. If both are large it says yes, which can only cost a spare channel.
fn Work.may_be_behind(self, edit ahead: Reach, goal: Size) -> Bool {
  var behind = Reach.new(goal), have_met = ahead.seen.has(goal)
  while not have_met and ahead.cells.size + behind.cells.size <= max_reach {
    if ahead.is_complete() or behind.is_complete() { return false }
    have_met = if ahead.cells.size <= behind.cells.size {
      ahead.extend(cell => @blockers_of(cell)).any(cell => behind.seen.has(cell))
    } else {
      behind.extend(cell => @held_up_by(cell)).any(cell => ahead.seen.has(cell))
    }
  }

  true
}

// Moves one radio of the ring to a spare channel, or switches one off if none of them has any. The
// one that holds up the most others is likely to be in the most rings.
fn Work.break_ring(edit self, ring: [Size]) {
  candidates = ring.sorted_by(cell => -@held_up_by(cell).size)
  for cell in candidates {
    if @spare_channel(cell, _ => false) is some(channel) { return @take_step(cell, channel) }
  }

  // Failing that, it may hold up those that it doesn't wait for. That closes no new ring, so no
  // radio has to step aside twice. All of the ring's radios wait for the same others.
  var ahead = Reach.new(ring[0]), is_waited_for = Map<Size, Bool>()
  for cell in candidates {
    spare = @spare_channel(cell, other => {
      not is_waited_for.get_or_insert_by(other, () => @may_be_behind(edit ahead, other))
    })

    if spare is some(channel) { return @take_step(cell, channel) }
  }

  @take_step(candidates[0], none)
}

// A channel that's allowed and clear now, and where the radio only holds up rivals that it may. New
// cells don't count, since they come on after it has left.
fn Work.spare_channel(self, cell: Size, may_hold_up: fn(Size) -> Bool) -> Channel? {
  taken = ChannelSet.of(@rivals_of(cell).filter_map(rival => {
    theirs = try @live[rival.cell]
    Span { first: max(1, theirs - rival.gap + 1), last: theirs.saturating_add(rival.gap - 1) }
  }))

  var tried = 0
  while @change.bars.next_above(cell, tried, @change.site.channel_count) is some(channel) {
    tried = channel
    if taken.span_at(channel) is some(span) {
      tried = span.last
      continue
    }

    is_wanted = @rivals_of(cell).any(rival => {
      rival.blocks(channel, @change.target)
        and @blockers.has(rival.cell)
        and not may_hold_up(rival.cell)
    })

    if not is_wanted { return channel }
  }

  none
}
