// Crowded floors of an ordinary size, and a second way to solve them. It shares nothing with the
// search, or with the claims' idea of a plan.
import random
import ./legacy { Gap }
import ./measures { Harm, fewest_retunings, harm_of_plan }
import ./samples { is_barred, live, locked, new_cell, random_site, site_of }
import ./site { Cell, Channel, Site }

// The cells stand along a hall, and nearer ones need wider gaps. Those that find no clear channel
// are the new ones, so each needs room made for it.
pub fn random_floor(seed: Int, min_cells: Size, max_cells: Size) -> Site {
  var rng = random.new(seed)
  (cell_count, channel_count) = (rng.between(min_cells, max_cells), rng.between(10, 16))
  length = 70 * cell_count / channel_count
  places = List.filled_by(cell_count, _ => (rng.below(length), rng.below(30)))
  var cells = List<Cell>(), pairs = List<(Size, Size, Gap)>()
  for cell, (x, y) in places {
    var clear = List.filled_by(channel_count, index => index + 1)
    for earlier, (its_x, its_y) in places[..cell] {
      distance = (x - its_x).abs() + (y - its_y).abs()
      gap = Gap.of([16, 24, 30].count(reach => distance <= reach)) else continue
      pairs.push((earlier, cell, gap))
      if cells[earlier].channel is some(theirs) {
        clear.retain(channel => (channel - theirs).abs() >= gap)
      }
    }

    cells.push(match rng.choice(clear) {
      none => new_cell()
      some(channel) => if rng.below(8) == 0 { locked(channel) } else { live(channel) }
    })
  }

  site_of(channel_count, cells, pairs)
}

pub fn has_plan_within(site: Site, retunings: Int) -> Bool {
  any_plan_within(site, retunings, _ => true)
}

pub fn has_gentler_plan(site: Site, than: Harm) -> Bool {
  any_plan_within(site, than.retuned, target => harm_of_plan(site, target) < than)
}

fn any_plan_within(site: Site, retunings: Int, is_wanted: fn([Channel?]) -> Bool) -> Bool {
  var choices = site.cells.map(cell => {
    if cell.is_locked and cell.channel is some(home) {
      span(home, home)
    } else {
      span(1, site.channel_count)
    }
  })

  for cell, edit left in choices {
    for channel in 1..=site.channel_count {
      if is_barred(site, cell, channel) { left &= ~span(channel, channel) }
    }
  }

  can_finish(site, choices, List.filled_by(choices.size, cell => Size(cell)), retunings, is_wanted)
}

// The channels from `low` to `high`, with a bit for each.
fn span(low: Int, high: Int) -> u64 { (u64(2) << high) - (u64(1) << max(low, 1)) }

// Tries each channel that's left for an open cell, and crosses off what that rules out for others.
fn can_finish(
  site: Site,
  choices: [u64],
  open: [Size],
  retunings: Int,
  is_wanted: fn([Channel?]) -> Bool,
) -> Bool {
  var homeless = 0
  for index, cell in site.cells {
    if cell.channel is some(home) and (choices[index] & span(home, home)) == 0 { homeless += 1 }
  }

  if homeless > retunings { return false }
  next = open.min_by(cell => choices[cell].count_ones())
    else return is_wanted(choices.map(only => Channel.of(only.trailing_zeros())))
  for channel in 1..=site.channel_count {
    if (choices[next] & span(channel, channel)) == 0 { continue }
    var left = copy choices
    left[next] = span(channel, channel)
    for pair in site.pairs {
      if pair.first == next or pair.second == next {
        left[pair.first + pair.second - next] &= ~span(
          channel - pair.gap + 1,
          channel + pair.gap - 1,
        )
      }
    }

    if can_finish(site, left, open.filter(cell => cell != next), retunings, is_wanted) {
      return true
    }
  }

  false
}

test "the second solver agrees with brute force" {
  var rng = random.new(8)
  for _ in 0..300 {
    site = random_site(edit rng, rng.between(0, 6), rng.between(1, 5))
    fewest = fewest_retunings(site)
    for most in 0..=6 {
      expect has_plan_within(site, most) == (fewest is some(best) and best <= most)
    }
  }
}
