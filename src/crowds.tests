import random
import ./legacy { Pair }
import ./samples { new_cell, with_bars }

// A spot where this many new cells all have to be `gap` apart.
fn spot_of(count: Size, gap: Gap, channel_count: Channel) -> Site {
  var pairs = List<Pair>()
  for second in 0..count {
    for first in 0..second { pairs.push(Pair { first, second, gap }) }
  }

  heard = List.filled_by(count, cell => Size(cell))
  Site.new(channel_count, List.filled(count, new_cell()), pairs, [heard])
}

test "with bars, a spot is overcrowded just when the channels that are left can't hold its cells" {
  var rng = random.new(23)
  for _ in 0..500 {
    (gap, top, one_in) = (rng.between(1, 3), rng.between(1, 60), rng.between(1, 6))
    barred = List.filled_by(top, at => Channel(at + 1)).filter(_ => rng.below(one_in) == 0)

    // The most cells that fit up to each channel, which is either used or not.
    var most: List<Int> = [0]
    for channel in 1..=top {
      if_used = if barred.has(channel) { 0 } else { 1 + most[max(channel - gap, 0)] }
      most.push(max(most[channel - 1], if_used))
    }

    room = most[top]
    expect one_too_many(with_bars(spot_of(room, gap, top), barred)) is none
    expect one_too_many(with_bars(spot_of(room + 1, gap, top), barred)) == room
  }
}
