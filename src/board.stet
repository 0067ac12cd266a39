// A plan in the making. Some cells may be lifted off it, and those that are on it never clash.
// A radio's home is the channel that it had before the work.
import ./legacy { Gap, widest_gap }
import ./low_plans { is_in_the_way, is_low_or_home }
import ./plans { is_plan, retunings }
import ./site { Channel, Rival, Site }

pub type Board {
  pub readonly site: read Site,
  pub readonly channels: List<Channel?>,
  pub readonly retuned: Int = 0,  // How many radios on the board are away from home.
}
  claim @channels.size == @site.cells.size
  claim @retuned == retunings(@site, @channels)

// A channel that a cell could have, and the price of lifting the rivals that are in its way.
pub data Offer {
  channel: Channel,
  price: Int,
  lift_count: Int = 0,  // How many rivals those are, since some may be free to lift.
}

pub spec fn Board.are_lifted(self, cells: [Size]) -> Bool {
  cells.all_distinct(cell => cell)
    and every cell in cells { cell < @channels.size and @channels[cell] is none }
}

pub spec fn Board.has_locks_at_home(self) -> Bool {
  every index, cell in @site.cells {
    if cell.is_locked { @channels[index] == cell.channel }
  }
}

// Starts with only the locked radios, which mustn't clash with each other.
pub fn Board.new(site: Site) -> Board {
  Board { site, channels: site.cells.map(cell => if cell.is_locked { cell.channel } else { none }) }
}

// Returns none if the plan leaves a cell out, moves a locked radio, breaks a bar or has a clash.
pub fn Board.of_plan(site: Site, plan: [Channel?]) -> Board? {
  require plan.size == site.cells.size
  claim (result is not none) == is_plan(site, plan)
  claim if result is some(full) { full.retuned == retunings(site, plan) }

  var board = Board.new(site)
  for index, cell in site.cells {
    channel = try plan[index]
    if cell.is_locked and cell.channel != channel { return none }
    if channel > site.channel_count or not site.is_clear(index, channel, plan) { return none }
    if not site.bars.allows(index, channel) { return none }
    board.set(index, channel)
  }

  board
}

pub fn Board.home(self, cell: Size) -> Channel? { @site.cells[cell].channel }

// The cell's home, unless that's barred for it.
fn Board.usable_home(self, cell: Size) -> Channel? {
  home = try @home(cell)
  if @site.bars.allows(cell, home) { home } else { none }
}

// Whether having this channel counts as a retuning, which it never does for a new cell.
pub fn Board.is_retuning(self, cell: Size, channel: Channel?) -> Bool {
  channel is not none and @home(cell) is not none and channel != @home(cell)
}

pub fn Board.is_away(self, cell: Size) -> Bool { @is_retuning(cell, @channels[cell]) }
pub fn Board.is_new(self, cell: Size) -> Bool { @home(cell) is none }

// Whether it's a live radio on a channel that's barred for it, which every plan retunes.
pub fn Board.has_to_move(self, cell: Size) -> Bool {
  not @is_new(cell) and @usable_home(cell) is none
}

pub fn Board.set(edit self, cell: Size, channel: Channel?) {
  @retuned += Int(@is_retuning(cell, channel)) - Int(@is_retuning(cell, @channels[cell]))
  @channels[cell] = channel
}

// Puts each of these lifted cells at home if that's allowed and clear, and returns those that are
// left.
pub fn Board.send_home(edit self, cells: [Size]) -> List<Size> {
  proved require @are_lifted(cells)
  claim @are_lifted(result) and every cell in result { cells.has(cell) }
  claim if old @has_locks_at_home() { @has_locks_at_home() }
  claim every other, was in old @channels { @channels[other] == was or cells.has(other) }

  var left = List<Size>()
  for at, cell in cells {
    invariant @are_lifted(left)
      and every i in at..cells.size { @channels[cells[i]] is none and not left.has(cells[i]) }

    if @usable_home(cell) is some(home) and @site.is_clear(cell, home, @channels) {
      @set(cell, home)
    } else {
      left.push(cell)
    }
  }

  left
}

pub fn Board.in_the_way(self, cell: Size, channel: Channel) -> List<Size> {
  claim result == @site.rivals[cell]
    .filter(rival => is_in_the_way(rival, channel, @channels))
    .map(rival => rival.cell)
  claim result.all_distinct(rival => rival)

  @site.rivals[cell].filter_map(rival => {
    if rival.blocks(channel, @channels) { rival.cell } else { none }
  })
}

// Wherever its rivals are, one of this many allowed channels is clear, unless the band ends first.
// So only the lowest are needed, and a wide band costs no more to search than a narrow one.
pub fn Board.count_needed(self, cell: Size) -> Size {
  min(@site.channel_count, @site.rivals[cell].size * (2 * widest_gap - 1) + 1)
}

// Roughly the work of one call of `offers`, which is the unit that searches count their effort in.
pub fn Board.work_of_offers(self, cell: Size) -> Int {
  20 + @site.rivals[cell].size + @count_needed(cell)
}

// Whether a rival that has to stay where it is blocks this channel.
pub spec fn is_closed(
  rivals: [Rival],
  channels: [Channel?],
  channel: Int,
  toll: fn(Size) -> Size?,
) -> Bool {
  any rival in rivals {
    is_in_the_way(rival, channel, channels) and toll(rival.cell) is none
  }
}

pub spec fn total_toll(
  rivals: [Rival],
  channels: [Channel?],
  channel: Int,
  toll: fn(Size) -> Size?,
) -> Int {
  rivals.sum(rival => if is_in_the_way(rival, channel, channels) {
    toll(rival.cell) else 0
  } else {
    0
  })
}

spec fn Offer.is_priced(
  self,
  rivals: [Rival],
  channels: [Channel?],
  toll: fn(Size) -> Size?,
) -> Bool {
  if is_closed(rivals, channels, @channel, toll) { return @price == withdrawn }
  0 <= @price == total_toll(rivals, channels, @channel, toll)
}

// `toll` gives the price of lifting a rival, or none if it has to stay where it is.
// `count` asks for that many of the allowed channels, even if a smallest plan needs fewer.
pub fn Board.offers(self, cell: Size, toll: fn(Size) -> Size?, count: Size = 0) -> List<Offer> {
  require cell < @channels.size
  spec rivals = @site.rivals[cell]
  claim every offer in result {
    offer.price == total_toll(rivals, @channels, offer.channel, toll)
      and not is_closed(rivals, @channels, offer.channel, toll)
  }

  claim every channel: Channel {
    if is_low_or_home(@site, cell, channel) and not is_closed(rivals, @channels, channel, toll) {
      any offer in result { offer.channel == channel }
    }
  }

  var offers = @site.bars.lowest_allowed(cell, max(@count_needed(cell), count), @site.channel_count)
    .map(channel => Offer { channel, price: 0 })
  if @usable_home(cell) is some(home) and home > (offers.last()?.channel else 0) {
    offers.push(Offer { channel: home, price: 0 })
  }

  spec unpriced = offers
  for at, rival in @site.rivals[cell] {
    invariant offers.size == unpriced.size
    invariant every i, offer in offers {
      offer.channel == unpriced[i].channel and offer.is_priced(rivals[..at], @channels, toll)
    }

    theirs = @channels[rival.cell] else continue
    charge_around(edit offers, theirs, rival.gap, toll(rival.cell))
  }

  offers.retain(offer => offer.price != withdrawn)
  offers
}

spec fn are_rising(offers: [Offer]) -> Bool {
  every j in 0..offers.size {
    every i in 0..j { offers[i].channel < offers[j].channel }
  }
}

// Charges the offers that are less than `gap` from a rival's channel.
fn charge_around(edit offers: [Offer], theirs: Channel, gap: Gap, toll: Size?) {
  proved require are_rising(offers)
  claim every i, was in old offers {
    is_near = theirs - gap < was.channel < theirs + gap
    offers[i].channel == was.channel
      and offers[i].price == if is_near { charged(was.price, toll) } else { was.price }
  }

  start = count_up_to(offers, max(theirs - gap, 0))
  for at in start..offers.size {
    invariant every i, was in old offers {
      offers[i].channel == was.channel
        and offers[i].price == if start <= i < at { charged(was.price, toll) } else { was.price }
    }

    if offers[at].channel - theirs >= gap { return }
    offers[at].charge(toll)
  }
}

// How many of the offers are for this channel or a lower one.
fn count_up_to(offers: [Offer], channel: Int) -> Size {
  proved require are_rising(offers) and channel >= 0
  claim result <= offers.size
    and every i, offer in offers { (i < result) == (offer.channel <= channel) }

  // Where nothing is barred, there's no need to search.
  if offers.get(channel) is some(next) and next.channel - 1 == channel { return channel }
  offers.partition_point(offer => offer.channel <= channel)
}

const withdrawn = -1

spec fn charged(price: Int, toll: Size?) -> Int {
  if price != withdrawn and toll is some(extra) { price + extra } else { withdrawn }
}

fn Offer.charge(edit self, toll: Size?) {
  @lift_count += 1
  @price = if @price != withdrawn and toll is some(extra) { @price + extra } else { withdrawn }
}
