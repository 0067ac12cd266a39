import ./samples { live, new_cell, site_of, tune }

test "a plan is called the smallest only if fewer retunings were ruled out" {
  site = site_of(2, [live(1), new_cell()], [(0, 1, 1)])
  text = plan_text(site, Plan { steps: [tune(0, 2), tune(1, 1)], fewest_possible: 0 }, [1, 2])
  expect text.contains(
    "\nA plan that retunes fewer radios may exist, but none retunes fewer than 0."
  )
  expect not text.contains("No plan")
}

test "a wait on a spare channel is marked, and isn't called an outage" {
  site = site_of(3, [Cell { name: "a", channel: 1 }, Cell { name: "b", channel: 2 }], [(0, 1, 1)])
  steps: List<Step> = [tune(0, 3), tune(1, 1), tune(0, 2)]
  expect plan_text(site, Plan { steps, fewest_possible: 0 }, [1, 2]).starts_with("""
    1. Retune a from channel 1 to 3 (temporarily)
    2. Retune b from channel 2 to 1
    3. Retune a from channel 3 to 2

    No radio has to be switched off.
    """)
}
