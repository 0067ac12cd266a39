// These tests call the real C code, in its sandbox.

fn gap_between(one: F64, other: F64) -> Int {
  readings = [Reading { spot: 0, cell: 0, dbm: one }, Reading { spot: 0, cell: 1, dbm: other }]
  Legacy.interfering_pairs(2, readings).sum(pair => pair.gap)
}

test "the weaker of two signals at a spot sets the gap" {
  expect gap_between(-30.0, -60.0) == 3 and gap_between(-60.1, -30.0) == 2
  expect gap_between(-30.0, -70.0) == 2 and gap_between(-70.1, -30.0) == 1
  expect gap_between(-80.0, -80.0) == 1 and gap_between(-80.1, -30.0) == 0
}

test "an empty survey has no pairs" { expect Legacy.interfering_pairs(each(0, 3), []).is_empty() }

type Few = Int where 0 <= it <= 3
type Level = Int where -85 <= it <= -55

test "the map matches a comparison of every two readings" (survey: List<(Few, Few, Level)>) {
  readings = survey.map(((spot, cell, level)) => Reading { spot, cell, dbm: F64(level) })

  var expected = Map<(Int, Int), Int>()
  for a in readings {
    for b in readings {
      gap = [-60.0, -70.0, -80.0].count(limit => a.dbm >= limit and b.dbm >= limit)
      if a.spot == b.spot and a.cell < b.cell and gap > 0 {
        expected[(a.cell, b.cell)] = max(gap, expected.get((a.cell, b.cell)) else 0)
      }
    }
  }

  pairs = Legacy.interfering_pairs(4, readings)
  expect pairs.size == expected.size
  expect expected.all((cells, gap) => pairs.any(p => (p.first, p.second) == cells and p.gap == gap))
}

test "each cell gets the lowest channel that's clear of those before it" (
  links: List<(Few, Few, Gap)>,
  spare_channels: Few,
) {
  pairs = links.filter_map(((a, b, gap)) => if a <= b {
    Pair { first: a, second: b + 1, gap }
  } else {
    none
  })

  channel_count = 1 + 3 * spare_channels

  var expected = List<Int>()
  for cell in 0..5 {
    clear = List.filled_by(channel_count, index => index + 1).filter(channel => {
      pairs
        .filter(pair => pair.second == cell and expected[pair.first] != 0)
        .all(pair => (expected[pair.first] - channel).abs() >= pair.gap)
    })

    expected.push(clear.first() else 0)
  }

  expect Legacy.list_order_channels(5, pairs, channel_count) == expected
}

test "no cells need no channels" { expect Legacy.list_order_channels(0, [], 1).is_empty() }
