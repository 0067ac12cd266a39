// Open halls, where every cell has to be the same gap from every other. They can be solved by
// counting, which shares nothing with the searches.
import random
import ./legacy { Gap }
import ./samples { live, locked, new_cell, site_of }
import ./site { Site }

// The radios fill the band, apart from a few odd channels here and there. The list is in no order.
pub fn random_hall(edit rng: random.Rng, radio_count: Size, new_count: Size) -> Site {
  gap: Gap = rng.between(2, 3)
  var odd_channels = List.filled(radio_count + 1, 0)
  for _ in 0..gap * new_count + rng.below(3) { odd_channels[rng.below(radio_count + 1)] += 1 }

  var cells = List.filled(new_count, new_cell()), channel = 1 - gap
  for at in 0..radio_count {
    channel += gap + odd_channels[at]
    cells.push(if rng.below(radio_count) == 0 { locked(channel) } else { live(channel) })
  }

  rng.shuffle(edit cells)
  var pairs = List<(Size, Size, Gap)>()
  for second in 0..cells.size {
    for first in 0..second { pairs.push((first, second, gap)) }
  }

  site_of(channel + odd_channels[radio_count], cells, pairs)
}

// The fewest retunings, or none if there's no plan. The radios that stay divide the band into
// stretches, and those have to hold all the other cells.
pub fn fewest_in_hall(hall: Site) -> Int? {
  gap = hall.pairs[0].gap
  radios = hall.cells.filter_map(cell => cell.channel.map(home => (home, cell.is_locked))).sorted()
  posts: List<(Int, Bool)> = [(1 - gap, true)]
    + radios.map(each => (Int(each.0), each.1))
    + [(hall.channel_count + gap, true)]

  // For each post that stays and each number of retunings below it, the most cells that fit there.
  var most = List.filled(posts.size, Map<Int, Int>())
  most[0][0] = -1
  for high in 1..posts.size {
    var reached = Map<Int, Int>()
    for low in reverse 0..high {
      for retuned, held in most[low] {
        edit best = reached.get_or_insert(retuned + high - low - 1, 0)
        best = max(best, held + (posts[high].0 - posts[low].0) / gap)
      }

      if posts[low].1 { break }
    }

    most[high] = reached
  }

  most[posts.size - 1]
    .filter_map((retuned, held) => if held >= hall.cells.size { retuned } else { none })
    .min()
}
