// Open halls, where every cell has to be the same gap from every other. They can be solved by
// counting, which shares nothing with the searches.
import random
import ./legacy { Gap }
import ./measures { fewest_retunings }
import ./samples { is_barred, live, locked, new_cell, site_of, with_bars }
import ./site { Channel, Site }

// The radios fill the band, apart from a few odd channels here and there. The list is in no order.
pub fn random_hall(edit rng: random.Rng, radio_count: Size, new_count: Size) -> Site {
  gap: Gap = rng.between(2, 3)
  var odd_channels = List.filled(radio_count + 1, 0)
  for _ in 0..gap * new_count + rng.below(3) { odd_channels[rng.below(radio_count + 1)] += 1 }

  var cells = List.filled(new_count, new_cell()), channel = 1 - gap
  for at in 0..radio_count {
    channel += gap + odd_channels[at]
    cells.push(if rng.below(radio_count) == 0 { locked(channel) } else { live(channel) })
  }

  rng.shuffle(edit cells)
  var pairs = List<(Size, Size, Gap)>()
  for second in 0..cells.size {
    for first in 0..second { pairs.push((first, second, gap)) }
  }

  site_of(channel + odd_channels[radio_count], cells, pairs)
}

// Bars a few stretches of a hall's band, but no locked radio's channel. Then it widens the band
// until there's just enough room.
pub fn with_holes(edit rng: random.Rng, hall: Site) -> Site {
  var barred = List<Channel>()
  for _ in 0..rng.between(1, 3) {
    first = rng.between(1, hall.channel_count)
    for channel in first..=min(first + rng.below(5), hall.channel_count) { barred.push(channel) }
  }

  barred.retain(channel => not hall.cells.any(cell => cell.is_locked and cell.channel == channel))
  var top = hall.channel_count
  loop {
    wider = with_bars(Site.new(top, hall.cells, hall.pairs), barred)
    if fewest_in_hall(wider) is not none { return wider }
    top += 1
  }
}

// How many cells fit above a radio on `low`, up to and including one on `high`.
fn room_between(hall: Site, low: Int, high: Int) -> Int {
  gap = hall.pairs[0].gap
  var count = 1, channel = low + gap
  while channel <= high - gap {
    if is_barred(hall, 0, channel) {
      channel += 1
    } else {
      (count, channel) = (count + 1, channel + gap)
    }
  }

  count
}

// The fewest retunings, or none if there's no plan. The radios that stay divide the band into
// stretches, and those have to hold all the other cells.
pub fn fewest_in_hall(hall: Site) -> Int? {
  gap = hall.pairs[0].gap
  all_radios = hall.cells.filter_map(cell => cell.channel.map(home => (home, cell.is_locked)))
  radios = all_radios.filter(each => not is_barred(hall, 0, each.0)).sorted()
  posts: List<(Int, Bool)> = [(1 - gap, true)]
    + radios.map(each => (Int(each.0), each.1))
    + [(hall.channel_count + gap, true)]

  // For each post that stays and each number of retunings below it, the most cells that fit there.
  var most = List.filled(posts.size, Map<Int, Int>())
  most[0][all_radios.size - radios.size] = -1
  for high in 1..posts.size {
    var reached = Map<Int, Int>()
    for low in reverse 0..high {
      room = room_between(hall, posts[low].0, posts[high].0)
      for retuned, held in most[low] {
        edit best = reached.get_or_insert(retuned + high - low - 1, 0)
        best = max(best, held + room)
      }

      if posts[low].1 { break }
    }

    most[high] = reached
  }

  most[posts.size - 1]
    .filter_map((retuned, held) => if held >= hall.cells.size { retuned } else { none })
    .min()
}

test "counting a hall's retunings agrees with brute force" {
  var rng = random.new(16)
  for _ in 0..200 {
    hall = random_hall(edit rng, rng.between(1, 3), rng.between(1, 2))
    expect fewest_in_hall(hall) == fewest_retunings(hall)

    holed = with_holes(edit rng, hall)
    expect fewest_in_hall(holed) == fewest_retunings(holed)
  }
}
