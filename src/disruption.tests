import ./samples { live, locked, new_cell, off, site_of, tune, with_bars }

test "each kind of disruption is counted once for each radio" {
  site = site_of(9, [live(1), live(2), locked(3), locked(4), live(5), new_cell(), new_cell()], [])
  steps = [off(0), tune(1, 1), tune(0, 2), tune(2, 7), off(3), tune(4, 9), tune(4, 8), tune(5, 3)]
  expect measure(with_bars(site, [3, 9], [[], [1], [], [4]]), steps) == Disruption {
    retuned: 4,
    retuned_twice: 1,
    switched_off: 1,
    locks_broken: 2,
    stranded: 2,
    barred: 2,
  }
}
