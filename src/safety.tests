import ./samples { live, locked, new_cell, off, site_of, tune }

// Cell 1 is new, and needs a gap of 2 from cell 0 and of 1 from cell 2. Cell 3 stands alone.
fn sample() -> Site {
  site_of(4, [live(2), new_cell(), locked(4), live(1)], [(0, 1, 2), (1, 2, 1)])
}

test "steps that make room and then use it are safe" {
  expect is_safe(sample(), [tune(0, 1), tune(1, 3)])
  expect is_safe(sample(), [off(0), tune(1, 3), tune(0, 1)])
}

test "a clash is refused, even if a later step mends it" {
  expect not is_safe(sample(), [tune(1, 3), tune(0, 1)])
  expect not is_safe(sample(), [tune(0, 1), tune(1, 4), tune(1, 3)])
}

test "a locked radio can't be touched, even if it's put back" {
  expect not is_safe(sample(), [off(2), tune(0, 1), tune(1, 3), tune(2, 4)])
}

test "no cell can be left off, or leave the band" {
  expect not is_safe(sample(), [tune(0, 1)])
  expect not is_safe(sample(), [tune(0, 1), tune(1, 3), off(3)])
  expect not is_safe(sample(), [tune(0, 1), tune(1, 3), tune(3, 5), tune(3, 1)])
}

test "a step has to name a cell that exists" {
  expect not is_safe(sample(), [tune(0, 1), tune(1, 3), tune(4, 1)])
}

test "a clash that was already there may wait its turn, but has to be mended" {
  site = site_of(3, [live(1), live(1), new_cell()], [(0, 1, 1)])
  expect is_safe(site, [tune(2, 1), tune(1, 2)])
  expect not is_safe(site, [tune(2, 1)])
}
