import ./legacy { Legacy }

fn heard_together(levels: [F64]) -> List<Reading> {
  List.filled_by(levels.size, cell => Reading { spot: 0, cell, dbm: levels[cell] })
}

fn pair_of(first: Size, second: Size, gap: legacy.Gap) -> Pair { Pair { first, second, gap } }

test "the right map passes in any order, and each kind of fault is named" {
  readings = heard_together([-50.0, -70.0, -80.0, -80.1])
  (a, b, c) = (pair_of(0, 1, 2), pair_of(0, 2, 1), pair_of(1, 2, 1))
  expect check_map(readings, each([a, b, c], [c, a, b])) succeeds

  expect check_map(readings, [a, b]) fails WrongMap { cells: (1, 2), fault: :wrong_gap(0, 1) }
  expect check_map(readings, [a, b, b]) fails WrongMap { cells: (0, 2), fault: :listed_twice }
  expect check_map(readings, [pair_of(0, 1, 1), b, c]) fails WrongMap {
    fault: :wrong_gap(1, 2),
    ..,
  }

  expect check_map(readings, [pair_of(0, 1, 3), b, c]) fails WrongMap {
    fault: :wrong_gap(3, 2),
    ..,
  }

  expect check_map(readings, [a, b, c, pair_of(0, 3, 1)]) fails WrongMap { cells: (0, 3), .. }
}

test "the check and the C module agree at every tenth of a decibel" {
  for tenths in -1_200..=0 {
    readings = heard_together([0.0, F64(tenths) / 10.0])
    expect check_map(readings, Legacy.interfering_pairs(2, readings)) succeeds
  }
}

type Few = Int where 0 <= it <= 3
type Level = Int where -85 <= it <= -55

test "the C module's map passes, with readings repeated and out of order" (
  rows: List<(Few, Few, Level)>,
) {
  readings = rows.map(((spot, cell, level)) => Reading { spot, cell, dbm: F64(level) })
  expect check_map(readings, Legacy.interfering_pairs(4, readings)) succeeds
}

test "only a cell's strongest reading at a spot is kept" (rows: List<(Few, Few, Level)>) {
  kept = strongest(rows.map(((spot, cell, level)) => Reading { spot, cell, dbm: F64(level) }))
  for spot in 0..=3 {
    for cell in 0..=3 {
      levels = rows.filter(row => row.0 == spot and row.1 == cell).map(row => F64(row.2))
      expect kept.filter(each => each.spot == spot and each.cell == cell).map(each => each.dbm)
        == levels.sorted_by(level => -level).first_items(1)
    }
  }
}
