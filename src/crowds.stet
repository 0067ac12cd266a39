// Finds a spot with more cells than the band can keep apart. Counting them settles at once what a
// search could only show by trying every order of them.
import ./legacy { Gap, widest_gap }
import ./plans { channel_in, has_no_plan, is_plan }
import ./site { Channel, Rival, Site }

// Returns a cell that there's no room for, if it finds such a spot.
pub fn one_too_many(site: Site) -> Size? {
  claim if result is not none { has_no_plan(site) }

  for gap in 1..=widest_gap {
    room = (site.channel_count - 1) / gap + 1
    var last_rival = List<Size?>.filled(site.cells.size, none)
    for heard in site.spots {
      if heard.size <= room { continue }
      crowd = crowd_among(site, heard, gap, edit last_rival)
      if crowd.size > room {
        proof too_many_for_the_band(site, crowd, gap)

        // Those that are already there have the first claim to the room.
        return crowd.sorted_by(cell => {
          (not site.cells[cell].is_locked, site.cells[cell].channel is none, cell)
        })[room]
      }
    }
  }

  none
}

// Takes each cell in turn that has to be `gap` apart from all that were taken before it. The
// strongest come first, so that's at least all those that are strong enough here to need that gap.
// `last_rival` is room to work in, which notes for each cell the last such rival that was taken.
fn crowd_among(site: Site, heard: [Size], gap: Gap, edit last_rival: List<Size?>) -> List<Size> {
  proved require are_rivals(site, last_rival, gap)
  claim are_rivals(site, last_rival, gap) and is_crowd(site, result, gap)

  var crowd = List<Size>(), left = copy heard
  while left.first() is some(cell) {
    invariant are_rivals(site, last_rival, gap) and is_crowd(site, crowd, gap)
    invariant every taken in crowd {
      every other in left { are_apart(site, taken, other, gap) }
    }

    for rival in site.rivals[cell] {
      if rival.gap >= gap { last_rival[rival.cell] = cell }
    }

    crowd.push(cell)
    left.retain(other => last_rival[other] == cell)
  }

  crowd
}

spec fn are_apart(site: Site, one: Int, other: Int, gap: Int) -> Bool {
  site.rivals.get(one) is some(rivals)
    and any rival in rivals { rival.cell == other and rival.gap >= gap }
}

spec fn are_rivals(site: Site, noted: [Size?], gap: Int) -> Bool {
  every cell, note in noted {
    if note is some(rival) { are_apart(site, rival, cell, gap) }
  }
}

spec fn is_crowd(site: Site, cells: [Size], gap: Int) -> Bool {
  every j in 0..cells.size {
    cells[j] < site.cells.size and every i in 0..j { are_apart(site, cells[i], cells[j], gap) }
  }
}

// Cut the band into blocks of `gap` channels. No two cells of a crowd can share a block.
proof fn too_many_for_the_band(site: Site, crowd: [Size], gap: Gap) {
  require is_crowd(site, crowd, gap), site.channel_count < (crowd.size - 1) * gap + 1
  claim has_no_plan(site)

  prove every plan: List<Channel?> { not is_plan(site, plan) } by {
    if is_plan(site, plan) {
      pigeonhole_in_range(
        crowd,
        cell => ((channel_in(plan, cell) else 1) - 1) / gap,
        0,
        crowd.size - 1,
      )
    }
  }
}
