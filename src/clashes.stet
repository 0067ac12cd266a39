// Chooses which radios keep their channels, where many clashed before the work.
//
// In a band with room, that choice is nearly the whole plan, since the others find clear channels.
// The radio with the fewest clashes that are left stays, those that it clashes with go, and so on.
import ./site { Site }

// Says of each cell whether it's a live radio that keeps its channel. No two of those clash, unless
// both are locked.
pub fn radios_kept_at_home(site: Site) -> List<Bool> {
  homes = site.channels()
  clashes = List.filled_by(homes.size, cell => {
    home = homes[cell] else return List<Size>()
    site.rivals[cell].filter(rival => rival.blocks(home, homes)).map(rival => rival.cell)
  })

  var stays = site.cells.map(cell => cell.is_locked)
  var is_open = List.filled_by(homes.size, cell => {
    homes[cell] is some(home)
      and site.bars.allows(cell, home)
      and not stays[cell]
      and not clashes[cell].any(other => stays[other])
  })

  var counts = clashes.map(others => others.count(other => is_open[other]))
  var queue = Heap.of(
    site.cells_where(cell => is_open[cell]).map(cell => (counts[cell], cell)),
    (a, b) => a < b,
  )
  while queue.pop((a, b) => a < b) is some((_, cell)) {
    if not is_open[cell] { continue }
    stays[cell] = true
    is_open[cell] = false

    leaving = clashes[cell].filter(other => is_open[other])
    for gone in leaving { is_open[gone] = false }
    for gone in leaving {
      for other in clashes[gone] {
        if not is_open[other] { continue }
        counts[other] -= 1
        queue.push((counts[other], other), (a, b) => a < b)
      }
    }
  }

  stays
}
