// Sites for the tests to share.
import ./legacy { Gap, Pair }
import ./safety { Step }
import ./site { Cell, Channel, Site }

pub fn live(channel: Channel) -> Cell { Cell { name: "live", channel } }
pub fn locked(channel: Channel) -> Cell { Cell { name: "locked", channel, is_locked: true } }
pub fn new_cell() -> Cell { Cell { name: "new" } }

pub fn site_of(channel_count: Channel, cells: [Cell], pairs: [(Size, Size, Gap)]) -> Site {
  Site.new(channel_count, copy cells, pairs.map(((first, second, gap)) => Pair {
    first,
    second,
    gap,
  }))
}

pub fn tune(cell: Size, channel: Channel) -> Step { Step { cell, channel } }
pub fn off(cell: Size) -> Step { Step { cell, channel: none } }
