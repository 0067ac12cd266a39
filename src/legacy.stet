// The old C module in legacy/, which legacy.c calls. A cell is its position in the list of cells.

// How strongly a cell was heard at one spot of the survey.
pub data Reading { spot: Size, cell: Size, dbm: F64 }

pub const widest_gap = 3

pub type Gap = Int where 1 <= it <= widest_gap

// Two cells that interfere, so that their channels have to differ by at least `gap`.
pub data Pair { first: Size, second: Size, gap: Gap } where first < second

pub port Legacy {
  // Returns the interference map, which has each pair once.
  interfering_pairs(cell_count: Size, readings: [Reading]) readonly -> List<Pair>
    require readings.all(reading => reading.cell < cell_count)
    guarded claim result.all(pair => pair.second < cell_count)

  // Returns the old module's channel for each cell, or 0 where it ran out of channels.
  list_order_channels(cell_count: Size, pairs: [Pair], channel_count: Int) readonly -> List<Int>
    require pairs.all(pair => pair.second < cell_count)
    guarded claim result.size == cell_count and result.all(channel => 0 <= channel <= channel_count)
    guarded claim pairs.all(pair => is_kept_apart(pair, result))
}

fn is_kept_apart(pair: Pair, channels: [Int]) -> Bool {
  (one, other) = (channels[pair.first], channels[pair.second])
  one == 0 or other == 0 or (one - other).abs() >= pair.gap
}
