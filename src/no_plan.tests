import ./effort { Effort, usual_effort }
import ./planner { plan_alone }
import ./samples { live, locked, new_cell, site_of, with_bars }

test "locked radios that clash are named" {
  site = site_of(9, [live(1), locked(4), locked(5)], [(0, 1, 1), (1, 2, 2)])
  expect plan_alone(site, usual_effort) fails :locked_clash(Pair { first: 1, second: 2, gap: 2 })
}

test "the cell that there's no room for is the one that's named" {
  site =
    site_of(2, [new_cell(), locked(1), new_cell(), locked(2)], [(0, 1, 1), (1, 2, 1), (2, 3, 1)])
  expect plan_alone(site, usual_effort) fails :impossible(some(2))
}

test "the first cell that its bars leave nowhere to be is named, before any other reason" {
  site = site_of(2, [locked(1), locked(1), new_cell(), locked(2), live(1)], [(0, 1, 1)])
  expect plan_alone(with_bars(site, [2], [[], [], [1]]), usual_effort) fails :all_barred(2)
  expect plan_alone(with_bars(site, [2], [[], [], [], [], [1]]), usual_effort) fails :locked_on_bar(
    3,
    2,
  )
  expect plan_alone(with_bars(site, [1, 2]), usual_effort) fails :locked_on_bar(0, 1)
}

test "running out of effort isn't taken to mean that there's no plan" {
  triangle = site_of(2, [live(1), live(2), new_cell()], [(0, 1, 1), (0, 2, 1), (1, 2, 1)])
  expect plan_alone(triangle, Effort { overall: 1, local: 1 }) fails :gave_up
  expect plan_alone(triangle, usual_effort) fails :impossible(some(2))
}
