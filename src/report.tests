import ./samples { live, new_cell, off, site_of, tune }

test "a plan is called the smallest only if fewer retunings were ruled out" {
  site = site_of(2, [live(1), new_cell()], [(0, 1, 1)])
  text = plan_text(site, Plan { steps: [tune(0, 2), tune(1, 1)], fewest_possible: 0 }, [1, 2])
  expect text.contains(
    "\nA plan that retunes fewer radios may exist, but none retunes fewer than 0."
  )
  expect not text.contains("No plan")
}

test "a wait on a spare channel is marked, and isn't called an outage" {
  site = site_of(3, [Cell { name: "a", channel: 1 }, Cell { name: "b", channel: 2 }], [(0, 1, 1)])
  steps: List<Step> = [tune(0, 3), tune(1, 1), tune(0, 2)]
  expect plan_text(site, Plan { steps, fewest_possible: 0 }, [1, 2]).starts_with("""
    1. Retune a from channel 1 to 3 (temporarily)
    2. Retune b from channel 2 to 1
    3. Retune a from channel 3 to 2

    No radio has to be switched off.
    """)
}

test "the way back starts where the plan ends, and names outages but not new cells" {
  cells = [Cell { name: "a", channel: 1 }, Cell { name: "b", channel: 2 }, Cell { name: "n" }]
  site = site_of(2, cells, [(0, 1, 1), (0, 2, 1)])
  steps = [off(0), tune(1, 1), tune(0, 2), tune(2, 1)]
  expect way_back_text(site, steps, [off(2), off(0), tune(1, 2), tune(0, 1)]) == """

    To back out:
    1. Switch off new cell n
    2. Switch off a (temporarily)
    3. Retune b from channel 1 to 2
    4. Switch a back on, on channel 1

    Switched off temporarily: a
    Everything is then as it was.

    """
}

test "the last line names each radio that the way back leaves on another channel" {
  cells = ["a", "b", "c"].map(name => Cell { name, channel: 1 })
  steps = [tune(2, 4), tune(1, 3), tune(0, 2)]
  expect way_back_text(site_of(4, cells, [(0, 1, 1), (1, 2, 1)]), steps, [tune(1, 1)]) == """

    To back out:
    1. Retune b from channel 3 to 1

    Not as it was, to avoid a clash or a barred channel: a stays on channel 2 instead of 1, c stays on channel 4 instead of 1.

    """
}
