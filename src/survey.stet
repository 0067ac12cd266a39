// Checks the old module's interference map against the survey, since every other rule rests on it.
// A gap that's missing or too small would hide a clash. One that's too wide, or listed twice, would
// hide a smaller plan.
import ./legacy { Pair, Reading }

// A signal that's weaker than this interferes with nothing.
pub const weakest_dbm = -80.0

// The gap that two cells need if both are heard at one spot at least this strongly. This has to
// follow the C module if that's replaced by one with other figures.
fn gap_at(dbm: F64) -> Size {
  if dbm >= -60.0 { 3 } else if dbm >= -70.0 { 2 } else if dbm >= weakest_dbm { 1 } else { 0 }
}

// The gap that two readings call for between their cells.
pub spec fn gap_called_for(one: Reading, other: Reading) -> Int {
  if one.spot == other.spot { min(gap_at(one.dbm), gap_at(other.dbm)) } else { 0 }
}

spec fn is_called_for(readings: [Reading], cells: (Size, Size), gap: Int) -> Bool {
  any one in readings {
    any other in readings {
      (one.cell, other.cell) == cells and gap_called_for(one, other) == gap
    }
  }
}

// The map has each interfering pair once, with the widest gap that any two readings call for.
pub spec fn is_map_of(readings: [Reading], pairs: [Pair]) -> Bool {
  pairs.all_distinct(pair => (pair.first, pair.second))
    and every pair in pairs { is_called_for(readings, (pair.first, pair.second), pair.gap) }
    and every one in readings {
      every other in readings {
        if one.cell < other.cell and gap_called_for(one, other) > 0 {
          any pair in pairs {
            pair.first == one.cell
              and pair.second == other.cell
              and pair.gap >= gap_called_for(one, other)
          }
        }
      }
    }
}

// Every level is one that can be measured, and every cell was somewhere strong enough to interfere.
pub spec fn is_believable(readings: [Reading], cell_count: Int) -> Bool {
  (every reading in readings { reading.dbm < 0.0 }) and every cell in 0..cell_count {
    any reading in readings { reading.cell == cell and reading.dbm >= -80.0 }
  }
}

pub spec fn has_no_repeats(readings: [Reading]) -> Bool {
  readings.all_distinct(reading => (reading.spot, reading.cell))
}

// Keeps each cell's strongest reading at each spot, which leaves the map as it was.
pub fn strongest(readings: [Reading]) -> List<Reading> {
  claim has_no_repeats(result)
  claim every pairs: List<Pair> { is_map_of(result, pairs) == is_map_of(readings, pairs) }

  var best = Map<(Size, Size), F64>()
  for at, reading in readings {
    invariant every key, dbm in best {
      any i in 0..at {
        (readings[i].spot, readings[i].cell) == key and gap_at(readings[i].dbm) == gap_at(dbm)
      }
    }

    invariant every i in 0..at {
      best.get((readings[i].spot, readings[i].cell)) is some(dbm)
        and gap_at(dbm) >= gap_at(readings[i].dbm)
    }

    key = (reading.spot, reading.cell)
    if best.get(key) is some(dbm) and (dbm >= reading.dbm or reading.dbm.is_nan()) { continue }
    best[key] = reading.dbm
  }

  best.map(((spot, cell), dbm) => Reading { spot, cell, dbm })
}

// The cells that are heard at each spot, strongest first.
pub fn cells_by_spot(readings: [Reading]) -> List<List<Size>> {
  readings
    .group_by(reading => reading.spot)
    .map((_, heard) => heard.sorted_by(reading => -reading.dbm).map(reading => reading.cell))
}

// A gap of 0 means that the cells don't interfere.
pub type Fault = listed_twice | wrong_gap(listed: Size, needed: Size)
pub data WrongMap { cells: (Size, Size), fault: Fault }

pub fn check_map(readings: [Reading], pairs: [Pair]) {
  claim succeeds == is_map_of(readings, pairs)

  needed = gaps_needed(readings)
  var listed = Set<(Size, Size)>()
  for at, pair in pairs {
    invariant every cells: (Size, Size) {
      listed.has(cells) == any i in 0..at { (pairs[i].first, pairs[i].second) == cells }
    }

    invariant pairs[..at].all_distinct(each => (each.first, each.second))
    invariant every i in 0..at {
      needed.get((pairs[i].first, pairs[i].second)) == pairs[i].gap
    }

    cells = (pair.first, pair.second)
    gap = needed.get(cells) else 0
    if pair.gap != gap { fail WrongMap { cells, fault: :wrong_gap(pair.gap, gap) } }
    if listed.has(cells) { fail WrongMap { cells, fault: :listed_twice } }
    listed.add(cells)
  }

  for cells, gap in needed {
    if not listed.has(cells) { fail WrongMap { cells, fault: :wrong_gap(0, gap) } }
  }
}

type Gaps = Map<(Size, Size), Size>

spec fn covers(gaps: Gaps, one: Reading, other: Reading) -> Bool {
  one.cell >= other.cell or (gaps.get((one.cell, other.cell)) else 0) >= gap_called_for(one, other)
}

spec fn are_called_for(readings: [Reading], gaps: Gaps) -> Bool {
  every cells, gap in gaps {
    cells.0 < cells.1 and gap > 0 and is_called_for(readings, cells, gap)
  }
}

spec fn only_widens(before: Gaps, after: Gaps) -> Bool {
  every cells: (Size, Size) { (before.get(cells) else 0) <= (after.get(cells) else 0) }
}

fn gaps_needed(readings: [Reading]) -> Gaps {
  claim are_called_for(readings, result)
  claim every one in readings {
    every other in readings { covers(result, one, other) }
  }

  var gaps = Gaps()
  spots = readings.filter(reading => gap_at(reading.dbm) > 0).group_by(reading => reading.spot)
  for _, heard in spots {
    invariant are_called_for(readings, gaps)
    invariant every one in readings {
      every other in readings { _rest.has(one.spot) or covers(gaps, one, other) }
    }

    widen(edit gaps, heard, proof_only(readings))
  }

  gaps
}

fn widen(edit gaps: Gaps, heard: [Reading], readings: ProofOnly<List<Reading>>) {
  proved require every one in heard {
    any reading in readings { identical(reading, one) }
  }

  proved require every one in heard {
    every other in heard { one.spot == other.spot }
  }

  proved require are_called_for(readings, gaps)
  claim are_called_for(readings, gaps) and only_widens(old gaps, gaps)
  claim every one in heard {
    every other in heard { covers(gaps, one, other) }
  }

  for one in heard {
    spec before = gaps
    for j, other in heard {
      invariant are_called_for(readings, gaps) and only_widens(before, gaps)
      invariant every k in 0..j { covers(gaps, one, heard[k]) }

      gap = min(gap_at(one.dbm), gap_at(other.dbm))
      if one.cell < other.cell and gap > (gaps.get((one.cell, other.cell)) else 0) {
        gaps[(one.cell, other.cell)] = gap
      }
    }
  }
}
