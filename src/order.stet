// Puts the changes from a site's channels to a target plan in an order that creates no clash.
import ./bars { Bars, ChannelSet, Span }
import ./outages
import ./safety { Step }
import ./site { Channel, Rival, Site }

type Work {
  site: read Site,
  bars: read Bars,  // No radio waits on these.
  target: [Channel?],
  live: List<Channel?>,
  blockers: Map<Size, Int> = Map(),  // For each radio that's yet to move, how many are in its way.
  ready: Deque<Size> = Deque(),
  steps: List<Step> = [],
}

// The target has to keep every pair apart.
pub fn working_order(site: Site, target: [Channel?]) -> List<Step> {
  order_under(site.bars, site, target)
}

// The old module knows nothing of bars. A live radio that it gives no channel is switched off for
// good.
pub fn old_module_order(site: Site, target: [Channel?]) -> List<Step> {
  order_under(Bars.not_given(), site, target)
}

fn order_under(bars: Bars, site: Site, target: [Channel?]) -> List<Step> {
  var work = Work { site, bars, target, live: site.channels() }
  changed = site.cells_where(cell => target[cell] != work.live[cell])
  work.move_all(changed.filter(cell => site.cells[cell].channel is not none))
  work.save_outages()

  // New cells come last, when nothing is in their way.
  for cell in changed {
    if site.cells[cell].channel is none { work.take_step(cell, target[cell]) }
  }

  work.steps
}

// A draft has its rings broken, but may still have needless outages.
pub type Stage = draft | final

// The steps that `working_order` gives just these radios, in a time that doesn't grow with the
// site. A mover's rivals that also move have to be among them. `live` is room to work in, and holds
// `site.channels()` before and after.
pub fn steps_of(
  site: Site,
  target: [Channel?],
  movers: [Size],
  edit live: List<Channel?>,
  stage: Stage = :final,
) -> List<Step> {
  var work = Work { site, bars: site.bars, target, live: replace(edit live, []) }
  work.move_all(movers.sorted())
  if stage is :final { work.save_outages() }
  live = take work.live
  for cell in movers { live[cell] = site.cells[cell].channel }
  work.steps
}

fn Work.move_all(edit self, movers: [Size]) {
  for cell in movers {
    count = @site.rivals[cell].count(rival => @waits_for(cell, rival))
    @blockers[cell] = count
    if count == 0 { @ready.push_back(cell) }
  }

  @move_ready_radios()
  for cell in movers {
    while @blockers.has(cell) {
      @break_ring(@ring_ahead_of(cell))
      @move_ready_radios()
    }
  }
}

fn Work.save_outages(edit self) {
  @steps = outages.save(@site, @bars, @target, replace(edit @steps, []))
}

fn Work.waits_for(self, cell: Size, rival: Rival) -> Bool {
  @target[cell] is some(channel) and rival.blocks(channel, @live)
}

// The radios that this one is keeping from their targets.
fn Work.held_up_by(self, cell: Size) -> List<Size> {
  @site.rivals[cell]
    .filter(rival => @waits_for(rival.cell, Rival { ..rival, cell }) and @blockers.has(rival.cell))
    .map(rival => rival.cell)
}

fn Work.take_step(edit self, cell: Size, channel: Channel?) {
  released = @held_up_by(cell)
  @live[cell] = channel
  @steps.push(Step { cell, channel })

  // On a spare channel, it may hold up others instead.
  for waiter in @held_up_by(cell) { @blockers.increment(waiter) }
  for waiter in released {
    edit count = @blockers.get(waiter) else panic("only a radio that's yet to move is held up")
    count -= 1

    // A radio that was switched off goes first, to keep its outage short.
    if count > 0 { continue }
    if @live[waiter] is none { @ready.push_front(waiter) } else { @ready.push_back(waiter) }
  }
}

fn Work.move_ready_radios(edit self) {
  while @ready.pop_front() is some(cell) {
    _ = @blockers.swap_remove(cell)
    @take_step(cell, @target[cell])
  }
}

// When no radio is ready, each waits for another, so following the waits leads into a ring.
fn Work.ring_ahead_of(self, start: Size) -> List<Size> {
  var path = Set<Size>(), cell = start
  while not path.has(cell) {
    path.add(cell)
    blocker = @site.rivals[cell].first_where(rival => @waits_for(cell, rival))
      else panic("a radio that isn't ready waits for another")
    cell = blocker.cell
  }

  visited = path.keys()
  copy visited[(visited.find(cell) else panic("the path came back to this radio"))..]
}

// The radios that are keeping this one from its target.
fn Work.blockers_of(self, cell: Size) -> List<Size> {
  @site.rivals[cell].filter(rival => @waits_for(cell, rival)).map(rival => rival.cell)
}

// The radios that a search along the waits has come to, nearest first.
type Reach { cells: List<Size>, seen: Set<Size>, followed: Size = 0 }

fn Reach.new(start: Size) -> Reach { Reach { cells: [start], seen: Set.of([start]) } }
fn Reach.is_complete(self) -> Bool { @followed == @cells.size }

// Follows the waits of one more radio, and returns the radios at their other ends.
fn Reach.extend(edit self, neighbors_of: fn(Size) -> List<Size>) -> List<Size> {
  found = neighbors_of(@cells[@followed])
  @followed += 1
  for cell in found {
    if @seen.add(cell) { @cells.push(cell) }
  }

  found
}

// Whether the radio that `ahead` starts from may have to wait for `goal`, directly or through
// others. The waits can run right across a site, so it searches from both ends, and stops as soon
// as either runs out. If both are large it says yes, which can only cost a spare channel.
fn Work.may_be_behind(self, edit ahead: Reach, goal: Size) -> Bool {
  var behind = Reach.new(goal), have_met = ahead.seen.has(goal)
  while not have_met and ahead.cells.size + behind.cells.size <= outages.max_group_size {
    if ahead.is_complete() or behind.is_complete() { return false }
    have_met = if ahead.cells.size <= behind.cells.size {
      ahead.extend(cell => @blockers_of(cell)).any(cell => behind.seen.has(cell))
    } else {
      behind.extend(cell => @held_up_by(cell)).any(cell => ahead.seen.has(cell))
    }
  }

  true
}

// Moves one radio of the ring to a spare channel, or switches one off if none of them has any. The
// one that holds up the most others is likely to be in the most rings.
fn Work.break_ring(edit self, ring: [Size]) {
  candidates = ring.sorted_by(cell => -@held_up_by(cell).size)
  for cell in candidates {
    if @spare_channel(cell, _ => false) is some(channel) { return @take_step(cell, channel) }
  }

  // Failing that, it may hold up those that it doesn't wait for. That closes no new ring, so no
  // radio has to step aside twice. All of the ring's radios wait for the same others.
  var ahead = Reach.new(ring[0]), is_waited_for = Map<Size, Bool>()
  for cell in candidates {
    spare = @spare_channel(cell, other => {
      not is_waited_for.get_or_insert_by(other, () => @may_be_behind(edit ahead, other))
    })

    if spare is some(channel) { return @take_step(cell, channel) }
  }

  @take_step(candidates[0], none)
}

// A channel that's allowed and clear now, and where the radio only holds up rivals that it may. New
// cells don't count, since they come on after it has left.
fn Work.spare_channel(self, cell: Size, may_hold_up: fn(Size) -> Bool) -> Channel? {
  taken = ChannelSet.of(@site.rivals[cell].filter_map(rival => {
    theirs = try @live[rival.cell]
    Span { first: max(1, theirs - rival.gap + 1), last: theirs.saturating_add(rival.gap - 1) }
  }))

  var tried = 0
  while @bars.next_above(cell, tried, @site.channel_count) is some(channel) {
    tried = channel
    if taken.span_at(channel) is some(span) {
      tried = span.last
      continue
    }

    is_wanted = @site.rivals[cell].any(rival => {
      rival.blocks(channel, @target) and @blockers.has(rival.cell) and not may_hold_up(rival.cell)
    })

    if not is_wanted { return channel }
  }

  none
}
