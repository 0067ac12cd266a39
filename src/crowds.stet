// Finds a spot with more cells than the band can keep apart. Counting them settles at once what a
// search could only show by trying every order of them.
import ./bars { is_among }
import ./legacy { Gap, widest_gap }
import ./plans { channel_in, has_no_plan, is_plan }
import ./site { Channel, Rival, Site }

// Returns a cell that there's no room for, if it finds such a spot.
pub fn one_too_many(site: Site) -> Size? {
  claim if result is not none { has_no_plan(site) }

  most_heard = site.spots.map(heard => heard.size).max() else 0
  for gap in 1..=widest_gap {
    places = tightest_packing(site, gap, most_heard) else continue
    room = places.size
    var last_rival = List<Size?>.filled(site.cells.size, none)
    for heard in site.spots {
      if heard.size <= room { continue }
      crowd = crowd_among(site, heard, gap, edit last_rival)
      if crowd.size > room {
        proof too_many_for_the_band(site, crowd, gap, places)

        // Those that are already there have the first claim to the room.
        return crowd.sorted_by(cell => {
          (not site.cells[cell].is_locked, site.cells[cell].channel is none, cell)
        })[room]
      }
    }
  }

  none
}

// The lowest channels that are `gap` apart and aren't barred for every cell. Returns none once it
// has found `enough`, so that a wide band costs no more than a narrow one.
fn tightest_packing(site: Site, gap: Gap, enough: Size) -> List<Channel>? {
  claim if result is some(places) { are_covered(site, site.channel_count, places, gap) }

  var places = List<Channel>(), passed = 0
  while passed < site.channel_count {
    // Every channel that's been passed is barred, or too near a place to be another one.
    invariant passed >= 0 and are_covered(site, passed, places, gap)

    if places.size >= enough { return none }
    if site.bars.for_all.span_at(passed + 1) is some(span) {
      passed = span.last
    } else {
      places.push(passed + 1)
      passed += min(gap, site.channel_count - passed)
    }
  }

  places
}

// Each channel up to `top` is barred for every cell, or is in the block of `gap` channels that
// starts at one of the places.
spec fn are_covered(site: Site, top: Int, places: [Channel], gap: Int) -> Bool {
  every channel in 1..=top {
    is_among(channel, site.bars.for_all.spans)
      or any place in places { place <= channel < place + gap }
  }
}

// Takes each cell in turn that has to be `gap` apart from all that were taken before it. The
// strongest come first, so that's at least all those that are strong enough here to need that gap.
// `last_rival` is room to work in, which notes for each cell the last such rival that was taken.
fn crowd_among(site: Site, heard: [Size], gap: Gap, edit last_rival: List<Size?>) -> List<Size> {
  proved require are_rivals(site, last_rival, gap)
  claim are_rivals(site, last_rival, gap) and is_crowd(site, result, gap)

  var crowd = List<Size>(), left = copy heard
  while left.first() is some(cell) {
    invariant are_rivals(site, last_rival, gap) and is_crowd(site, crowd, gap)
    invariant every taken in crowd {
      every other in left { are_apart(site, taken, other, gap) }
    }

    for rival in site.rivals[cell] {
      if rival.gap >= gap { last_rival[rival.cell] = cell }
    }

    crowd.push(cell)
    left.retain(other => last_rival[other] == cell)
  }

  crowd
}

spec fn are_apart(site: Site, one: Int, other: Int, gap: Int) -> Bool {
  site.rivals.get(one) is some(rivals)
    and any rival in rivals { rival.cell == other and rival.gap >= gap }
}

spec fn are_rivals(site: Site, noted: [Size?], gap: Int) -> Bool {
  every cell, note in noted {
    if note is some(rival) { are_apart(site, rival, cell, gap) }
  }
}

spec fn is_crowd(site: Site, cells: [Size], gap: Int) -> Bool {
  every j in 0..cells.size {
    cells[j] < site.cells.size and every i in 0..j { are_apart(site, cells[i], cells[j], gap) }
  }
}

spec fn block_of(places: [Channel], gap: Int, channel: Int) -> Int {
  places.find_where(place => place <= channel < place + gap) else -1
}

// Each cell of a crowd has to be in the block of one of the places, and no two can share a block.
proof fn too_many_for_the_band(site: Site, crowd: [Size], gap: Gap, places: [Channel]) {
  require is_crowd(site, crowd, gap),
    are_covered(site, site.channel_count, places, gap),
    places.size < crowd.size
  claim has_no_plan(site)

  prove every plan: List<Channel?> { not is_plan(site, plan) } by {
    if is_plan(site, plan) {
      pigeonhole_in_range(
        crowd,
        cell => block_of(places, gap, channel_in(plan, cell) else 1),
        0,
        places.size,
      )
    }
  }
}
