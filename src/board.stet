// A plan in the making. Some cells may be lifted off it, and those that are on it never clash.
// A radio's home is the channel that it had before the work.
import ./low_plans { is_in_the_way, is_low_or_home }
import ./plans { is_plan, retunings }
import ./site { Channel, Rival, Site, enough_channels }

pub type Board {
  pub readonly site: read Site,
  pub readonly channels: List<Channel?>,
  pub readonly retuned: Int = 0,  // How many radios on the board are away from home.
}
  claim @channels.size == @site.cells.size
  claim @retuned == retunings(@site, @channels)

// A channel that a cell could have, and the price of lifting the rivals that are in its way.
pub data Offer {
  channel: Channel,
  price: Int,
  lift_count: Int = 0,  // How many rivals those are, since some may be free to lift.
}

pub spec fn Board.are_lifted(self, cells: [Size]) -> Bool {
  cells.all_distinct(cell => cell)
    and every cell in cells { cell < @channels.size and @channels[cell] is none }
}

pub spec fn Board.has_locks_at_home(self) -> Bool {
  every index, cell in @site.cells {
    if cell.is_locked { @channels[index] == cell.channel }
  }
}

// What a search needs before it can fit these cells, and trust what it rules out.
pub spec fn Board.is_ready_for(self, cells: [Size]) -> Bool {
  @are_lifted(cells)
    and @has_locks_at_home()
    and every cell in cells { not @site.cells[cell].is_locked }
}

// Starts with only the locked radios, which mustn't clash with each other.
pub fn Board.new(site: Site) -> Board {
  Board { site, channels: site.cells.map(cell => if cell.is_locked { cell.channel } else { none }) }
}

// Adds to the locked radios each one that `may_stay`, in the order of the list, if its home is
// allowed and clear. Also returns the cells that are left lifted.
pub fn Board.at_home(site: Site, may_stay: fn(Size) -> Bool) -> (Board, List<Size>) {
  claim identical(result.0.site, site) and result.0.is_ready_for(result.1)

  var board = Board.new(site)
  _ = board.send_home(site.cells_where(cell => not site.cells[cell].is_locked and may_stay(cell)))
  lifted = site.cells_where(cell => not site.cells[cell].is_locked and board.channels[cell] is none)
  (board, lifted)
}

// Returns none if the plan leaves a cell out, moves a locked radio, breaks a bar or has a clash.
pub fn Board.of_plan(site: Site, plan: [Channel?]) -> Board? {
  require plan.size == site.cells.size
  claim (result is not none) == is_plan(site, plan)
  claim if result is some(full) { full.retuned == retunings(site, plan) }

  var board = Board.new(site)
  for index, cell in site.cells {
    channel = try plan[index]
    if cell.is_locked and cell.channel != channel { return none }
    if channel > site.channel_count or not site.is_clear(index, channel, plan) { return none }
    if not site.bars.allows(index, channel) { return none }
    board.set(index, channel)
  }

  board
}

pub fn Board.home(self, cell: Size) -> Channel? { @site.cells[cell].channel }

// The cell's home, unless that's barred for it.
fn Board.usable_home(self, cell: Size) -> Channel? {
  home = try @home(cell)
  if @site.bars.allows(cell, home) { home } else { none }
}

// Whether having this channel counts as a retuning, which it never does for a new cell.
pub fn Board.is_retuning(self, cell: Size, channel: Channel?) -> Bool {
  channel is not none and @home(cell) is not none and channel != @home(cell)
}

pub fn Board.is_away(self, cell: Size) -> Bool { @is_retuning(cell, @channels[cell]) }
pub fn Board.is_new(self, cell: Size) -> Bool { @home(cell) is none }

// Whether it's a live radio on a channel that's barred for it, which every plan retunes.
pub fn Board.has_to_move(self, cell: Size) -> Bool {
  not @is_new(cell) and @usable_home(cell) is none
}

pub fn Board.set(edit self, cell: Size, channel: Channel?) {
  @retuned += Int(@is_retuning(cell, channel)) - Int(@is_retuning(cell, @channels[cell]))
  @channels[cell] = channel
}

// Puts each of these lifted cells at home if that's allowed and clear, and returns those that are
// left.
pub fn Board.send_home(edit self, cells: [Size]) -> List<Size> {
  proved require @are_lifted(cells)
  claim @are_lifted(result) and every cell in result { cells.has(cell) }
  claim if old @has_locks_at_home() { @has_locks_at_home() }
  claim every other, was in old @channels { @channels[other] == was or cells.has(other) }

  var left = List<Size>()
  for at, cell in cells {
    invariant @are_lifted(left)
      and every i in at..cells.size { @channels[cells[i]] is none and not left.has(cells[i]) }

    if @usable_home(cell) is some(home) and @site.is_clear(cell, home, @channels) {
      @set(cell, home)
    } else {
      left.push(cell)
    }
  }

  left
}

pub fn Board.in_the_way(self, cell: Size, channel: Channel) -> List<Size> {
  claim result == @site.rivals[cell]
    .filter(rival => is_in_the_way(rival, channel, @channels))
    .map(rival => rival.cell)
  claim result.all_distinct(rival => rival)

  @site.rivals[cell].filter_map(rival => {
    if rival.blocks(channel, @channels) { rival.cell } else { none }
  })
}

// Wherever its rivals are, one of this many allowed channels is clear, unless the band ends first.
// So only the lowest are needed, and a wide band costs no more to search than a narrow one.
pub fn Board.count_needed(self, cell: Size) -> Size {
  min(@site.channel_count, enough_channels(@site.rivals[cell].size))
}

// Roughly the work of one call of `offers`, which is the unit that searches count their effort in.
pub fn Board.work_of_offers(self, cell: Size) -> Int {
  20
    + @site.rivals[cell].size
    + @site.bars.work_of_listing(cell, @count_needed(cell), @site.channel_count)
}

// Whether a rival that has to stay where it is blocks this channel.
pub spec fn is_closed(
  rivals: [Rival],
  channels: [Channel?],
  channel: Int,
  toll: fn(Size) -> Size?,
) -> Bool {
  any rival in rivals {
    is_in_the_way(rival, channel, channels) and toll(rival.cell) is none
  }
}

pub spec fn total_toll(
  rivals: [Rival],
  channels: [Channel?],
  channel: Int,
  toll: fn(Size) -> Size?,
) -> Int {
  rivals.sum(rival => if is_in_the_way(rival, channel, channels) {
    toll(rival.cell) else 0
  } else {
    0
  })
}

spec fn Offer.is_priced(
  self,
  rivals: [Rival],
  channels: [Channel?],
  toll: fn(Size) -> Size?,
) -> Bool {
  if is_closed(rivals, channels, @channel, toll) { return @price == withdrawn }
  0 <= @price == total_toll(rivals, channels, @channel, toll)
}

// `toll` gives the price of lifting a rival, or none if it has to stay where it is.
// `count` asks for that many of the allowed channels, even if a smallest plan needs fewer.
pub fn Board.offers(self, cell: Size, toll: fn(Size) -> Size?, count: Size = 0) -> List<Offer> {
  require cell < @channels.size
  spec rivals = @site.rivals[cell]
  claim every offer in result {
    offer.price == total_toll(rivals, @channels, offer.channel, toll)
      and not is_closed(rivals, @channels, offer.channel, toll)
  }

  claim every channel: Channel {
    if is_low_or_home(@site, cell, channel) and not is_closed(rivals, @channels, channel, toll) {
      any offer in result { offer.channel == channel }
    }
  }

  wanted = max(@count_needed(cell), min(count, @site.channel_count))
  var offers = @unpriced_offers(cell, wanted)

  // Without bars, the offers start with the channels 1, 2, 3 and so on, and those need no search to
  // find. That's worth a shortcut, since the searches spend most of their time in the loop below.
  plain_count = if @site.bars.are_given { 0 } else { wanted }

  spec unpriced = offers
  for at, rival in @site.rivals[cell] {
    invariant offers.size == unpriced.size
    invariant every i, offer in offers {
      offer.channel == unpriced[i].channel and offer.is_priced(rivals[..at], @channels, toll)
    }

    spec before = offers
    theirs = @channels[rival.cell] else continue
    price = toll(rival.cell)
    start = count_up_to(offers, theirs - rival.gap, plain_count)
    end = count_up_to(offers, theirs.saturating_add(rival.gap - 1), plain_count)
    for next in start..end {
      invariant offers.size == before.size
      invariant every i, offer in offers {
        offer.channel == before[i].channel
          and offer.price
            == if start <= i < next { charged(before[i].price, price) } else { before[i].price }
      }

      offers[next].charge(price)
    }
  }

  offers.retain(offer => offer.price != withdrawn)
  offers
}

// The cell's first `count` allowed channels, and its home if that's allowed and higher.
inline fn Board.unpriced_offers(self, cell: Size, count: Size) -> List<Offer> {
  proved require cell < @channels.size and @count_needed(cell) <= count <= @site.channel_count
  claim are_rising(result) and every offer in result { offer.price == 0 }
  claim @site.bars.are_given or start_plainly(result, count)
  claim every channel: Channel {
    if is_low_or_home(@site, cell, channel) {
      any offer in result { offer.channel == channel }
    }
  }

  var offers = if @site.bars.are_given {
    @site.bars.lowest_allowed(cell, count, @site.channel_count)
      .map(channel => Offer { channel, price: 0 })
  } else {
    List.filled_by(count, index => Offer { channel: index + 1, price: 0 })  // This is much quicker.
  }

  if @home(cell) is some(home)
      and home > (offers.last()?.channel else 0)
      and @site.bars.allows(cell, home) {
    offers.push(Offer { channel: home, price: 0 })
  }

  offers
}

spec fn are_rising(offers: [Offer]) -> Bool {
  every j in 0..offers.size {
    every i in 0..j { offers[i].channel < offers[j].channel }
  }
}

// The first `count` offers are for the channels 1, 2, 3 and so on.
spec fn start_plainly(offers: [Offer], count: Int) -> Bool {
  count <= offers.size and every i in 0..count { offers[i].channel == i + 1 }
}

// How many of the offers are for this channel or a lower one. It only has to search past the first
// `plain_count`, which are for the channels from 1 up.
fn count_up_to(offers: [Offer], channel: Int, plain_count: Size) -> Size {
  proved require are_rising(offers) and start_plainly(offers, plain_count)
  claim result <= offers.size
    and every i, offer in offers { (i < result) == (offer.channel <= channel) }

  if channel <= plain_count { return max(channel, 0) }
  plain_count + offers[plain_count..].partition_point(offer => offer.channel <= channel)
}

const withdrawn = -1

spec fn charged(price: Int, toll: Size?) -> Int {
  if price != withdrawn and toll is some(extra) { price + extra } else { withdrawn }
}

fn Offer.charge(edit self, toll: Size?) {
  @lift_count += 1
  @price = if @price != withdrawn and toll is some(extra) { @price + extra } else { withdrawn }
}
