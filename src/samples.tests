// Sites for the tests to share.
import random
import ./legacy { Gap, Pair }
import ./safety { Step }
import ./site { Cell, Channel, Site }

pub fn live(channel: Channel) -> Cell { Cell { name: "live", channel } }
pub fn locked(channel: Channel) -> Cell { Cell { name: "locked", channel, is_locked: true } }
pub fn new_cell() -> Cell { Cell { name: "new" } }

pub fn site_of(channel_count: Channel, cells: [Cell], pairs: [(Size, Size, Gap)]) -> Site {
  Site.new(channel_count, copy cells, pairs.map(((first, second, gap)) => Pair {
    first,
    second,
    gap,
  }))
}

pub fn tune(cell: Size, channel: Channel) -> Step { Step { cell, channel } }
pub fn off(cell: Size) -> Step { Step { cell, channel: none } }

// Makes a site by chance. Its live radios may already clash.
pub fn random_site(edit rng: random.Rng, cell_count: Size, channel_count: Channel) -> Site {
  var cells = List<Cell>(), pairs = List<(Size, Size, Gap)>()
  density = rng.between(2, 7)
  for cell in 0..cell_count {
    channel = rng.between(1, channel_count)
    cells.push(match rng.below(8) {
      0 | 1 => new_cell()
      2 => locked(channel)
      else => live(channel)
    })

    for earlier in 0..cell {
      if rng.below(10) < density {
        pairs.push((earlier, cell, [1, 1, 1, 1, 2, 3][rng.below(6)]))
      }
    }
  }

  site_of(channel_count, cells, pairs)
}

// Every final plan that the spec allows, by trying each channel for each cell.
pub fn all_plans(site: Site) -> List<List<Channel?>> {
  var plans: List<List<Channel?>> = [[]]
  for index, cell in site.cells {
    var longer = List<List<Channel?>>()
    for plan in plans {
      for channel in 1..=site.channel_count {
        is_too_close = site.pairs.any(pair => {
          pair.second == index and plan[pair.first] is some(c) and (c - channel).abs() < pair.gap
        })

        if is_too_close or (cell.is_locked and cell.channel != channel) { continue }
        longer.push(plan + [some(channel)])
      }
    }

    plans = longer
  }

  plans
}
