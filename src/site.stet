// A factory's network as it is before the work: its cells, its band, who interferes with whom, and
// which channels are barred.
import ./bars { Bars }
import ./legacy { Gap, Pair, widest_gap }

pub type Channel = Int where it >= 1

// A new cell has no channel yet.
pub data Cell { name: Text, channel: Channel? = none, is_locked: Bool = false }

// One side's view of an interfering pair.
pub data Rival { cell: Size, gap: Gap }

pub type Site {
  pub readonly channel_count: Channel,  // The band is the channels from 1 to this.
  pub readonly cells: List<Cell>,
  pub readonly pairs: List<Pair>,
  pub readonly rivals: List<List<Rival>>,  // The same pairs, listed under each of their cells.
  pub readonly spots: List<List<Size>>,  // The cells that are heard at each spot, strongest first.
  pub readonly bars: Bars,
}
  claim @rivals.size == @cells.size
  claim every pair in @pairs { is_listed(pair, @rivals) }
  // A rival that's in no pair, or is listed twice, would hide plans from the search.
  claim every cell, listed in @rivals {
    every rival in listed {
      any pair in @pairs { is_view_of(pair, cell, rival) }
    }
  }
  claim every listed in @rivals { listed.all_distinct(rival => rival.cell) }
  claim every cell, listed in @rivals {
    every rival in listed { rival.cell < @cells.size and rival.cell != cell }
  }

spec fn is_view_of(pair: Pair, cell: Int, rival: Rival) -> Bool {
  pair.gap == rival.gap
    and pair.first == min(cell, rival.cell)
    and pair.second == max(cell, rival.cell)
}

spec fn is_listed(pair: Pair, rivals: [List<Rival>]) -> Bool {
  pair.second < rivals.size
    and rivals[pair.first].has(Rival { cell: pair.second, gap: pair.gap })
    and rivals[pair.second].has(Rival { cell: pair.first, gap: pair.gap })
}

pub fn Site.new(
  channel_count: Channel,
  take cells: List<Cell>,
  take pairs: List<Pair>,
  take spots: List<List<Size>> = [],
  take bars: Bars = Bars.not_given(),
) -> Site {
  proved require pairs.all_distinct(pair => (pair.first, pair.second))
  claim result.channel_count == channel_count
  claim result.cells == old cells and result.pairs == old pairs
  claim identical(result.bars, old bars)

  var rivals = List.filled(cells.size, List<Rival>())
  for at, pair in pairs {
    invariant every cell, listed in rivals {
      every rival in listed {
        any i in 0..at { is_view_of(pairs[i], cell, rival) }
      }
    }

    rivals[pair.first].push(Rival { cell: pair.second, gap: pair.gap })
    rivals[pair.second].push(Rival { cell: pair.first, gap: pair.gap })
  }

  Site { channel_count, cells, pairs, rivals, spots, bars }
}

pub fn Site.cells_where(self, is_wanted: fn(Size) -> Bool) -> List<Size> {
  claim result.all_distinct(cell => cell)
  claim every cell in result { cell < @cells.size and is_wanted(cell) }

  var found = List<Size>()
  for cell in 0..@cells.size {
    if is_wanted(cell) { found.push(cell) }
  }

  found
}

// Each cell's channel before the work.
pub fn Site.channels(self) -> List<Channel?> { @cells.map(cell => cell.channel) }

// Whether two rivals that need this gap are too close on these channels.
pub fn clash(one: Channel, other: Channel, gap: Gap) -> Bool { (one - other).abs() < gap }

// Wherever this many rivals are, they can't block all of the channels that this counts. Each blocks
// only its own, and those that are less than the widest gap above or below it.
pub fn enough_channels(rival_count: Size) -> Size { rival_count * (2 * widest_gap - 1) + 1 }

// Whether a cell on `channel` clashes with this rival, given each cell's channel or none if it's
// off.
pub fn Rival.blocks(self, channel: Channel, channels: [Channel?]) -> Bool {
  channels[@cell] is some(theirs) and clash(channel, theirs, @gap)
}

pub fn Site.is_clear(self, cell: Size, channel: Channel, channels: [Channel?]) -> Bool {
  not @rivals[cell].any(rival => rival.blocks(channel, channels))
}
