// Plans and orders that save an outage or a second retuning.
import server/scenarios
import /src/main { Column, Report, retune, survey_of }

test "no radio is switched off if another plan is as small and needs no outage" with scenarios {
  survey =
    survey_of([("press", "welding", -65), ("crane", "assembly", -65), ("welding", "assembly", -75)])
  expect retune("press,2,\ncrane,2,yes\nwelding,4,\nassembly,,", "--channels 4", survey)
    == Report {
      steps: """
        1. Retune press from channel 2 to 1
        2. Retune welding from channel 4 to 3
        3. Switch on new cell assembly on channel 4
        """,
      ours: Column { retuned: 2 },
      theirs: Column { retuned: 3, locked: 1 },
    }.printed()
}

test "no radio is retuned twice if another plan is as small and retunes each once" with scenarios {
  survey = survey_of([("paint", "dock", -75), ("paint", "stores", -65), ("crane", "stores", -65)])
  expect retune("paint,1,\ndock,3,\ncrane,3,yes\nstores,,", "--channels 3", survey)
    == Report {
      steps: """
        1. Retune dock from channel 3 to 2
        2. Retune paint from channel 1 to 3
        3. Switch on new cell stores on channel 1
        """,
      ours: Column { retuned: 2 },
      theirs: Column { retuned: 2, locked: 1 },
    }.printed()
}

test "an outage stays if it would take another retuning to save it" with scenarios {
  survey = survey_of([
    ("press", "dock", -75),
    ("press", "welding", -65),
    ("press", "assembly", -65),
    ("dock", "assembly", -65),
    ("welding", "assembly", -75),
  ])
  expect retune("press,2,\ndock,3,\nwelding,4,\nassembly,,", "--channels 4", survey)
    == Report {
      steps: """
        1. Switch off press (temporarily)
        2. Retune welding from channel 4 to 2
        3. Switch press back on, on channel 4
        4. Switch on new cell assembly on channel 1
        """,
      switched_off: "press",
      ours: Column { retuned: 2, off: 1 },
      theirs: Column { retuned: 3 },
    }.printed()
}

test "one outage is enough for two rings that share a radio" with scenarios {
  survey = survey_of([("a", "c", -75), ("a", "d", -75), ("b", "d", -75), ("b", "c", -65)])
  barred = "a,1 2 4\nb,1 2 4\nc,2 3 4\nd,1 3 4\n"
  expect retune("a,1,\nb,2,\nc,4,\nd,3,", "--channels 4 --cell-bars bars", survey, barred)
    == Report {
      steps: """
        1. Switch off b (temporarily)
        2. Retune d from channel 3 to 2
        3. Retune a from channel 1 to 3
        4. Retune c from channel 4 to 1
        5. Switch b back on, on channel 3
        """,
      switched_off: "b",
      ours: Column { retuned: 4, off: 1 },
      theirs: Column { retuned: 3, barred: 3 },
      has_bars: true,
    }.printed()
}

test "a radio waits on a channel before another is retuned to it" with scenarios {
  survey = survey_of([
    ("a", "paint", -55),
    ("a", "e", -65),
    ("b", "d", -65),
    ("b", "e", -65),
    ("a", "c", -75),
    ("c", "d", -75),
    ("c", "e", -75),
    ("d", "paint", -75),
  ])
  expect retune("b,1,\nc,1,\na,2,\nd,4,\ne,4,\npaint,,", "--channels 4 --back-out", survey)
    == Report {
      steps: """
        1. Retune c from channel 1 to 3 (temporarily)
        2. Retune a from channel 2 to 1
        3. Retune c from channel 3 to 2
        4. Retune d from channel 4 to 3
        5. Switch on new cell paint on channel 4
        """,
      ours: Column { retuned: 3, twice: 1 },
      theirs: Column { retuned: 1, stranded: 1 },
      way_back: """
        1. Switch off new cell paint
        2. Retune d from channel 3 to 4
        3. Retune c from channel 2 to 3 (temporarily)
        4. Retune a from channel 1 to 2
        5. Retune c from channel 3 to 1

        Everything is then as it was.
        """,
    }.printed()
}

test "the radio that two rings share is the one that waits" with scenarios {
  survey = survey_of([
    ("a", "hub", -75),
    ("hub", "b", -75),
    ("a", "x", -75),
    ("a", "new", -75),
    ("hub", "new", -75),
  ])
  barred = "a,2 4\nhub,1 4\nb,2-4\nx,1 3 4\nnew,1 2 4\n"
  result =
    retune("a,2,\nhub,1,\nb,2,\nx,4,\nnew,,", "--channels 4 --cell-bars bars", survey, barred)
  expect result.stdout.starts_with("1. Retune hub from channel 1 to 3 (temporarily)\n")
  expect result.stdout.contains("6. Switch on new cell new on channel 3\n\nNo radio has to be")
}
