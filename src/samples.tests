// Sites for the tests to share.
import graph
import random
import ./bars { Bars, Span }
import ./legacy { Gap, Legacy, Pair }
import ./safety { Step }
import ./site { Cell, Channel, Site }

pub fn live(channel: Channel) -> Cell { Cell { name: "live", channel } }
pub fn locked(channel: Channel) -> Cell { Cell { name: "locked", channel, is_locked: true } }
pub fn new_cell() -> Cell { Cell { name: "new" } }

pub fn site_of(channel_count: Channel, cells: [Cell], pairs: [(Size, Size, Gap)]) -> Site {
  Site.new(channel_count, copy cells, pairs.map(((first, second, gap)) => Pair {
    first,
    second,
    gap,
  }))
}

// Each cell has to be on another channel than the next.
pub fn line_of(channel_count: Channel, cells: [Cell]) -> Site {
  site_of(channel_count, cells, List.filled_by(cells.size - 1, at => (Size(at), Size(at + 1), 1)))
}

// The same site, with these channels barred for every cell, and those for each of the first cells.
pub fn with_bars(site: Site, for_all: [Channel], by_cell: [List<Channel>] = []) -> Site {
  bars = Bars.of(as_spans(for_all), by_cell.map(channels => as_spans(channels)))
  Site.new(site.channel_count, site.cells, site.pairs, site.spots, bars)
}

fn as_spans(channels: [Channel]) -> List<Span> {
  channels.map(channel => Span { first: channel, last: channel })
}

// Bars a few channels for every cell, and a few more for some cells.
pub fn with_random_bars(edit rng: random.Rng, site: Site) -> Site {
  for_all = some_channels(edit rng, site, 7)
  with_bars(site, for_all, site.cells.map(_ => some_channels(edit rng, site, rng.between(4, 20))))
}

fn some_channels(edit rng: random.Rng, site: Site, one_in: Int) -> List<Channel> {
  List.filled_by(site.channel_count, at => Channel(at + 1)).filter(_ => rng.below(one_in) == 0)
}

// This goes through every span, and so shares nothing with the program's way to find one.
pub fn is_barred(site: Site, cell: Size, channel: Channel) -> Bool {
  site.bars.for_all.spans.any(span => span.first <= channel <= span.last)
    or (site.bars.by_cell.get(cell) is some(own)
      and own.spans.any(span => span.first <= channel <= span.last))
}

pub fn tune(cell: Size, channel: Channel) -> Step { Step { cell, channel } }
pub fn off(cell: Size) -> Step { Step { cell, channel: none } }

// Makes a site by chance. Its live radios may already clash.
pub fn random_site(edit rng: random.Rng, cell_count: Size, channel_count: Channel) -> Site {
  var cells = List<Cell>(), pairs = List<(Size, Size, Gap)>()
  density = rng.between(2, 7)
  for cell in 0..cell_count {
    channel = rng.between(1, channel_count)
    cells.push(match rng.below(8) {
      0 | 1 => new_cell()
      2 => locked(channel)
      else => live(channel)
    })

    for earlier in 0..cell {
      if rng.below(10) < density {
        pairs.push((earlier, cell, [1, 1, 1, 1, 2, 3][rng.below(6)]))
      }
    }
  }

  site_of(channel_count, cells, pairs)
}

// Every final plan that the spec allows, by trying each channel for each cell.
pub fn all_plans(site: Site) -> List<List<Channel?>> {
  var plans: List<List<Channel?>> = [[]]
  for index, cell in site.cells {
    var longer = List<List<Channel?>>()
    for plan in plans {
      for channel in 1..=site.channel_count {
        is_too_close = site.pairs.any(pair => {
          pair.second == index and plan[pair.first] is some(c) and (c - channel).abs() < pair.gap
        })

        if is_too_close or (cell.is_locked and cell.channel != channel) { continue }
        if is_barred(site, index, channel) { continue }
        longer.push(plan + [some(channel)])
      }
    }

    plans = longer
  }

  plans
}

// The old module's plan.
pub fn list_order_plan(site: Site) -> List<Channel?> {
  Legacy.list_order_channels(site.cells.size, site.pairs, site.channel_count)
    .map(channel => Channel.of(channel))
}

// Makes a site of live radios and a plan for it by chance, so that many are in rings that overlap.
// A few of the radios may already clash.
pub fn random_change(
  edit rng: random.Rng,
  cell_count: Size,
  channel_count: Channel,
) -> (Site, List<Channel?>) {
  homes = List.filled_by(cell_count, _ => Channel(rng.between(1, channel_count)))
  targets = homes.map(_ => Channel(rng.between(1, channel_count)))
  var pairs = List<(Size, Size, Gap)>()
  density = rng.between(3, 10)
  for cell in 0..cell_count {
    for earlier in 0..cell {
      gap: Gap = [1, 1, 1, 2, 2, 3][rng.below(6)]
      if rng.below(10) >= density or (targets[cell] - targets[earlier]).abs() < gap { continue }
      if (homes[cell] - homes[earlier]).abs() >= gap or rng.below(10) == 0 {
        pairs.push((earlier, cell, gap))
      }
    }
  }

  (site_of(channel_count, homes.map(home => live(home)), pairs), targets.map(to => some(to)))
}

// Tries every order that keeps each radio's own steps in theirs. A state has a bit for each step
// that's done.
pub fn has_safe_order(site: Site, steps: [Step]) -> Bool {
  all_done = (u64(1) << steps.size) - 1
  found = graph.first_reachable(
    [u64(0)],
    done => done == all_done,
    done => {
      var channels = site.channels(), next = List<u64>(), is_pending = Set<Size>()
      for at, step in steps {
        if (done >> at) % 2 == 1 { channels[step.cell] = step.channel }
      }

      for at, step in steps {
        if (done >> at) % 2 == 1 or not is_pending.add(step.cell) { continue }
        if step.channel is some(channel) and not site.is_clear(step.cell, channel, channels) {
          continue
        }

        next.push(done | (u64(1) << at))
      }

      next
    },
  )

  found is not none
}

// Whether the radios can go straight to their targets, one at a time.
pub fn has_direct_order(site: Site, start: [Channel?], target: [Channel?]) -> Bool {
  var channels = copy start
  for _ in site.cells {
    for cell, channel in target {
      if channels[cell] is not none and channel is some(c) and site.is_clear(cell, c, channels) {
        channels[cell] = channel
      }
    }
  }

  site.cells_where(cell => channels[cell] is not none and channels[cell] != target[cell]).is_empty()
}
