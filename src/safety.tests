import ./samples { live, locked, new_cell, off, site_of, tune, with_bars }

// Cell 1 is new, and needs a gap of 2 from cell 0 and of 1 from cell 2. Cell 3 stands alone.
fn sample() -> Site {
  site_of(4, [live(2), new_cell(), locked(4), live(1)], [(0, 1, 2), (1, 2, 1)])
}

test "steps that make room and then use it are safe" {
  expect is_safe(sample(), [tune(0, 1), tune(1, 3)])
  expect is_safe(sample(), [off(0), tune(1, 3), tune(0, 1)])
}

test "a clash is refused, even if a later step mends it" {
  expect not is_safe(sample(), [tune(1, 3), tune(0, 1)])
  expect not is_safe(sample(), [tune(0, 1), tune(1, 4), tune(1, 3)])
}

test "a locked radio can't be touched, even if it's put back" {
  expect not is_safe(sample(), [off(2), tune(0, 1), tune(1, 3), tune(2, 4)])
}

test "no cell can be left off, or leave the band" {
  expect not is_safe(sample(), [tune(0, 1)])
  expect not is_safe(sample(), [tune(0, 1), tune(1, 3), off(3)])
  expect not is_safe(sample(), [tune(0, 1), tune(1, 3), tune(3, 5), tune(3, 1)])
}

test "a step has to name a cell that exists" {
  expect not is_safe(sample(), [tune(0, 1), tune(1, 3), tune(4, 1)])
}

test "a clash that was already there may wait its turn, but has to be mended" {
  site = site_of(3, [live(1), live(1), new_cell()], [(0, 1, 1)])
  expect is_safe(site, [tune(2, 1), tune(1, 2)])
  expect not is_safe(site, [tune(2, 1)])
}

test "no step may put a radio on a channel that's barred for it, even to wait" {
  site = with_bars(site_of(4, [live(1), live(1)], []), [4], [[3]])
  expect is_safe(site, [tune(0, 2), tune(1, 3)])
  expect not is_safe(site, [tune(0, each(3, 4)), tune(0, 2)])
  expect not is_safe(site, [tune(1, 4), tune(1, 1)])
}

test "a radio that's on a barred channel may wait its turn, but has to leave" {
  site = with_bars(site_of(3, [live(1), live(2)], [(0, 1, 1)]), [1])
  expect is_safe(site, [tune(1, 3), tune(0, 2)])
  expect not is_safe(site, [tune(1, 3)])
}

test "a way back has to switch the new cell off before it takes the room back" {
  steps = [tune(0, 1), tune(1, 3)]
  expect is_safe_way_back(sample(), steps, [off(1), tune(0, 2)])
  expect not is_safe_way_back(sample(), steps, [tune(0, 2), off(1)])
}

test "a way back leaves just the new cells off, and stays in the band" {
  steps = [tune(0, 1), tune(1, 3)]
  expect not is_safe_way_back(sample(), steps, [])
  expect not is_safe_way_back(sample(), steps, [off(1), off(0)])
  expect not is_safe_way_back(sample(), steps, [off(1), tune(0, 5), tune(0, 2)])
}

test "a way back can't touch a radio that the plan didn't, even if it's put back" {
  back = [off(1), tune(0, 2), off(3), tune(3, 1)]
  expect not is_safe_way_back(sample(), [tune(0, 1), tune(1, 3)], back)
}

test "a way back can't bring back a clash, or return to a barred channel" {
  site =
    each(site_of(2, [live(1), live(1)], [(0, 1, 1)]), with_bars(site_of(2, [live(1)], []), [1]))
  expect not is_safe_way_back(site, [tune(0, 2)], [tune(0, 1)])
  expect is_safe_way_back(site, [tune(0, 2)], [])
}
