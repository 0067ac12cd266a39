// A plan in the making. Some cells may be lifted off it, and those that are on it never clash.
// A radio's home is the channel that it had before the work.
import ./legacy { widest_gap }
import ./site { Channel, Site }

pub type Board {
  pub readonly site: read Site,
  pub readonly channels: List<Channel?>,
  pub readonly retuned: Int = 0,  // How many radios on the board are away from home.
}

// A channel that a cell could have, and the price of lifting the rivals that are in its way.
pub data Offer { channel: Channel, price: Int }

// Starts with only the locked radios, which mustn't clash with each other.
pub fn Board.new(site: Site) -> Board {
  Board { site, channels: site.cells.map(cell => if cell.is_locked { cell.channel } else { none }) }
}

// Returns none if the plan leaves a cell out, moves a locked radio or has a clash.
pub fn Board.of_plan(site: Site, plan: [Channel?]) -> Board? {
  var board = Board.new(site)
  for index, cell in site.cells {
    channel = try plan[index]
    if cell.is_locked and cell.channel != channel { return none }
    if channel > site.channel_count or not site.is_clear(index, channel, plan) { return none }
    board.set(index, channel)
  }

  board
}

pub fn Board.home(self, cell: Size) -> Channel? { @site.cells[cell].channel }

// Whether having this channel counts as a retuning, which it never does for a new cell.
pub fn Board.is_retuning(self, cell: Size, channel: Channel?) -> Bool {
  channel is not none and @home(cell) is not none and channel != @home(cell)
}

pub fn Board.set(edit self, cell: Size, channel: Channel?) {
  @retuned += Int(@is_retuning(cell, channel)) - Int(@is_retuning(cell, @channels[cell]))
  @channels[cell] = channel
}

// Puts each of these lifted cells at home if there's room, and returns those that are left.
pub fn Board.send_home(edit self, cells: [Size]) -> List<Size> {
  var left = List<Size>()
  for cell in cells {
    if @home(cell) is some(home) and @site.is_clear(cell, home, @channels) {
      @set(cell, home)
    } else {
      left.push(cell)
    }
  }

  left
}

pub fn Board.in_the_way(self, cell: Size, channel: Channel) -> List<Size> {
  @site.rivals[cell].filter_map(rival => {
    if rival.blocks(channel, @channels) { rival.cell } else { none }
  })
}

// Wherever its rivals are, one of the channels up to this is clear, unless the band ends first. So
// a higher one is never needed, and a wide band costs no more to search than a narrow one.
fn Board.highest_needed(self, cell: Size) -> Channel {
  min(@site.channel_count, @site.rivals[cell].size * (2 * widest_gap - 1) + 1)
}

// Roughly the work of one call of `offers`, which is the unit that searches count their effort in.
pub fn Board.work_of_offers(self, cell: Size) -> Int {
  20 + @site.rivals[cell].size + @highest_needed(cell)
}

// `toll` gives the price of lifting a rival, or none if it has to stay where it is.
pub fn Board.offers(self, cell: Size, toll: fn(Size) -> Int?) -> List<Offer> {
  highest = @highest_needed(cell)
  var offers = List.filled_by(highest, index => Offer { channel: index + 1, price: 0 })
  if @home(cell) is some(home) and home > highest { offers.push(Offer { channel: home, price: 0 }) }

  for rival in @site.rivals[cell] {
    theirs = @channels[rival.cell] else continue
    price = toll(rival.cell)
    if theirs - rival.gap < highest {
      for channel in max(theirs - rival.gap + 1, 1)..min(theirs + rival.gap, highest + 1) {
        offers[channel - 1].charge(price)
      }
    }

    if offers.size > highest and rival.blocks(offers[highest].channel, @channels) {
      offers[highest].charge(price)
    }
  }

  offers.retain(offer => offer.price != withdrawn)
  offers
}

const withdrawn = -1

fn Offer.charge(edit self, toll: Int?) {
  @price = if @price != withdrawn and toll is some(extra) { @price + extra } else { withdrawn }
}
