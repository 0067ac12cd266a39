import ./samples { live, new_cell, site_of, tune }

test "a plan is called the smallest only if fewer retunings were ruled out" {
  site = site_of(2, [live(1), new_cell()], [(0, 1, 1)])
  text = plan_text(site, Plan { steps: [tune(0, 2), tune(1, 1)], fewest_possible: 0 }, [1, 2])
  expect text.contains(
    "\nA plan that retunes fewer radios may exist, but none retunes fewer than 0."
  )
  expect not text.contains("No plan")
}
