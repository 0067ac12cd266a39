// The way back that --back-out prints.
import server/scenarios { CommandResult }
import /src/main { Column, Report, paint_cells, paint_survey, refusal, retune, survey_of }

test "the way back follows the table" with scenarios {
  cells = "gate,1,yes\nwelding,2,\nassembly,,\ncrane,3,yes"
  survey = survey_of([
    ("gate", "welding", -75),
    ("gate", "assembly", -75),
    ("crane", "assembly", -75),
    ("welding", "assembly", -75),
  ])
  expect retune(cells, "--channels 3 --back-out", survey) == CommandResult {
    stdout: """
      1. Retune welding from channel 2 to 3
      2. Switch on new cell assembly on channel 2

      No radio has to be switched off.
      No plan retunes fewer radios.

                                       This plan  Old module
      Radios retuned                           1           1
      Radios retuned twice                     0           0
      Radios switched off temporarily          0           0
      Locked radios disturbed                  0           1
      Cells left without a channel             0           0

      To back out:
      1. Switch off new cell assembly
      2. Retune welding from channel 3 to 2

      Everything is then as it was.

      """,
  }
}

test "the way back follows the table's row for bars" with scenarios {
  cells = "a,1,\nn,,"
  survey = survey_of([("a", "n", -75)])
  expect retune(cells, "--channels 3 --bar 2 --back-out", survey)
    == Report {
      steps: "1. Switch on new cell n on channel 3",
      theirs: Column { barred: 1 },
      has_bars: true,
      way_back: """
        1. Switch off new cell n

        Everything is then as it was.
        """,
    }.printed()
}

test "the way back undoes the last step first" with scenarios {
  cells = "a,1,\nb,2,\nc,2,\nd,1,\nn,,"
  survey = survey_of([
    ("a", "b", -75),
    ("a", "c", -75),
    ("a", "n", -75),
    ("b", "d", -75),
    ("b", "n", -65),
    ("c", "n", -65),
  ])
  expect retune(cells, "--channels 3 --back-out", survey)
    == Report {
      steps: """
        1. Retune b from channel 2 to 3
        2. Retune c from channel 2 to 3
        3. Retune a from channel 1 to 2
        4. Switch on new cell n on channel 1
        """,
      ours: Column { retuned: 3 },
      theirs: Column { stranded: 1 },
      way_back: """
        1. Switch off new cell n
        2. Retune a from channel 2 to 1
        3. Retune c from channel 3 to 2
        4. Retune b from channel 3 to 2

        Everything is then as it was.
        """,
    }.printed()
}

test "with no steps, there's nothing to back out of" with scenarios {
  cells = "a,1,\nb,3,yes"
  survey = survey_of([("a", "b", -65)])
  expect retune(cells, "--channels 3 --back-out", survey)
    == Report {
      steps: "Nothing has to change.",
      way_back: """
        Nothing has to change.

        Everything is then as it was.
        """,
    }.printed()
}

test "with no plan, there's no way back" with scenarios {
  cells = "a,1,yes\nb,2,yes\nn,,"
  survey = survey_of([("a", "n", -75), ("b", "n", -75)])
  expect retune(cells, "--channels 2 --back-out", survey)
    == refusal(1, "there's no plan: making room for n needs more channels or fewer locks")
}

test "--back-out takes no value" with scenarios {
  result =
    retune(paint_cells, "--channels 4 {each("--back-out yes", "--back-out=yes")}", paint_survey)
  expect result.exit_code == 2 and result.stdout == ""
}

test "a wait on a spare channel is marked on the way back too" with scenarios {
  cells = "a,1,\nb,1,\nc,2,\nn,,"
  survey = survey_of([("a", "c", -75), ("a", "n", -75), ("b", "n", -75), ("c", "n", -65)])
  expect retune(cells, "--channels 3 --back-out", survey)
    == Report {
      steps: """
        1. Retune a from channel 1 to 3 (temporarily)
        2. Retune c from channel 2 to 1
        3. Retune a from channel 3 to 2
        4. Switch on new cell n on channel 3
        """,
      ours: Column { retuned: 2, twice: 1 },
      theirs: Column { stranded: 1 },
      way_back: """
        1. Switch off new cell n
        2. Retune a from channel 2 to 3 (temporarily)
        3. Retune c from channel 1 to 2
        4. Retune a from channel 3 to 1

        Everything is then as it was.
        """,
    }.printed()
}

test "an outage on the way back is named" with scenarios {
  cells = "crane,3,yes\npress,3,\nlathe,1,\npaint,,"
  survey = survey_of([("crane", "paint", -65), ("press", "lathe", -65), ("lathe", "paint", -75)])
  expect retune(cells, "--channels 3 --back-out", survey)
    == Report {
      steps: """
        1. Switch off press (temporarily)
        2. Retune lathe from channel 1 to 3
        3. Switch press back on, on channel 1
        4. Switch on new cell paint on channel 1
        """,
      switched_off: "press",
      ours: Column { retuned: 2, off: 1 },
      theirs: Column { retuned: 3, off: 1, locked: 1, stranded: 1 },
      way_back: """
        1. Switch off new cell paint
        2. Switch off press (temporarily)
        3. Retune lathe from channel 3 to 1
        4. Switch press back on, on channel 3

        Switched off temporarily: press
        Everything is then as it was.
        """,
    }.printed()
}

test "outages are named in the order of the way back" with scenarios {
  cells = "crane,3,yes\npress,3,\nlathe,1,\npaint,,\ngate,3,yes\nkiln,3,\nmill,1,\ndock,,"
  survey = survey_of([
    ("crane", "paint", -65),
    ("press", "lathe", -65),
    ("lathe", "paint", -75),
    ("gate", "dock", -65),
    ("kiln", "mill", -65),
    ("mill", "dock", -75),
  ])
  expect retune(cells, "--channels 3 --back-out", survey)
    == Report {
      steps: """
        1. Switch off press (temporarily)
        2. Retune lathe from channel 1 to 3
        3. Switch press back on, on channel 1
        4. Switch off kiln (temporarily)
        5. Retune mill from channel 1 to 3
        6. Switch kiln back on, on channel 1
        7. Switch on new cell paint on channel 1
        8. Switch on new cell dock on channel 1
        """,
      switched_off: "press, kiln",
      ours: Column { retuned: 4, off: 2 },
      theirs: Column { retuned: 6, off: 2, locked: 2, stranded: 2 },
      way_back: """
        1. Switch off new cell dock
        2. Switch off new cell paint
        3. Switch off kiln (temporarily)
        4. Retune mill from channel 3 to 1
        5. Switch kiln back on, on channel 3
        6. Switch off press (temporarily)
        7. Retune lathe from channel 3 to 1
        8. Switch press back on, on channel 3

        Switched off temporarily: kiln, press
        Everything is then as it was.
        """,
    }.printed()
}

test "the way back doesn't bring back a clash that the plan mended" with scenarios {
  survey = survey_of([("a", "b", -75), ("a", "n", -75)])
  result = retune("a,1,yes\nb,1,\nn,,", "--channels 2 --back-out", survey)
  expect result.exit_code == 0 and result.stdout.ends_with("""

    To back out:
    1. Switch off new cell n

    Not as it was, to avoid a clash or a barred channel: b stays on channel 2 instead of 1.

    """)
}

test "the way back doesn't return to a channel that the plan cleared" with scenarios {
  plan = retune(paint_cells, "--channels 4 --bar 2", paint_survey).stdout
  expect retune(paint_cells, "--back-out --channels 4 --bar 2", paint_survey) == CommandResult {
    stdout: plan + """

      To back out:
      Nothing has to change.

      Not as it was, to avoid a clash or a barred channel: dock stays on channel 3 instead of 1, paint stays on channel 1 instead of 2.

      """,
  }
}

test "a radio that clashed with a locked one stays where the plan put it" with scenarios {
  survey = survey_of([("gate", "press", -75), ("gate", "paint", -75)])
  expect retune("gate,1,yes\npress,1,\npaint,,", "--channels 2 --back-out", survey)
    == Report {
      steps: """
        1. Retune press from channel 1 to 2
        2. Switch on new cell paint on channel 2
        """,
      ours: Column { retuned: 1 },
      theirs: Column { retuned: 1 },
      way_back: """
        1. Switch off new cell paint

        Not as it was, to avoid a clash or a barred channel: press stays on channel 2 instead of 1.
        """,
    }.printed()
}

test "one radio returns, though another has to stay off a barred channel" with scenarios {
  cells = "gate,1,yes\nkiln,2,\ncrane,3,yes\nlathe,1,\npaint,,"
  survey = survey_of([("gate", "kiln", -75), ("crane", "paint", -75), ("lathe", "paint", -75)])
  expect retune(cells, "--channels 3 --bar 2 --back-out", survey)
    == Report {
      steps: """
        1. Retune kiln from channel 2 to 3
        2. Retune lathe from channel 1 to 3
        3. Switch on new cell paint on channel 1
        """,
      ours: Column { retuned: 2 },
      theirs: Column { retuned: 1, locked: 1, barred: 2 },
      has_bars: true,
      way_back: """
        1. Switch off new cell paint
        2. Retune lathe from channel 3 to 1

        Not as it was, to avoid a clash or a barred channel: kiln stays on channel 3 instead of 2.
        """,
    }.printed()
}

test "a wait becomes an outage if a radio that stays has taken its channel" with scenarios {
  cells = "press,1,\nlathe,2,\nkiln,4,\npaint,,"
  survey = survey_of([
    ("press", "lathe", -75),
    ("press", "kiln", -75),
    ("lathe", "kiln", -75),
    ("press", "paint", -75),
  ])
  barred = "lathe,3\nkiln,1-2\npaint,2-3"
  expect retune(cells, "--channels 4 --bar 4 --cell-bars bars --back-out", survey, barred)
    == Report {
      steps: """
        1. Retune press from channel 1 to 3 (temporarily)
        2. Retune lathe from channel 2 to 1
        3. Retune press from channel 3 to 2
        4. Retune kiln from channel 4 to 3
        5. Switch on new cell paint on channel 1
        """,
      ours: Column { retuned: 3, twice: 1 },
      theirs: Column { retuned: 1, barred: 1 },
      has_bars: true,
      way_back: """
        1. Switch off new cell paint
        2. Switch off press (temporarily)
        3. Retune lathe from channel 1 to 2
        4. Switch press back on, on channel 1

        Switched off temporarily: press
        Not as it was, to avoid a clash or a barred channel: kiln stays on channel 3 instead of 4.
        """,
    }.printed()
}
