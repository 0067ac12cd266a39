// Channels that are barred by --bar or --cell-bars.
import server/scenarios { CommandResult }
import /src/main { Column, Report, paint_cells, paint_survey, refusal, retune, run_on, survey_of }

test "a barred channel is cleared, even with no new cells" with scenarios {
  expect retune(paint_cells, "--channels 4 --bar 2", paint_survey)
    == Report {
      steps: """
        1. Retune dock from channel 1 to 3
        2. Retune paint from channel 2 to 1
        """,
      ours: Column { retuned: 2 },
      theirs: Column { barred: 1 },
      has_bars: true,
    }.printed()
}

test "bars that bar nothing only add a row to the table" with scenarios {
  option = each("--bar 5-9", "--bar ,", "--cell-bars bars")
  expect retune(paint_cells, "--channels 4 {option}", paint_survey).stdout
    == retune(paint_cells, "--channels 4", paint_survey).stdout
      + "Cells left on a barred channel           0           0\n"
}

test "a radio that's locked on a barred channel is named" with scenarios {
  expect retune(paint_cells, "--channels 9 --bar 4", paint_survey)
    == refusal(1, "there's no plan: crane is locked on channel 4, which is barred for it")
}

const dock_survey =
  survey_of([("dock", "press", -75), ("assembly", "dock", -75), ("assembly", "press", -75)])

const dock_cells = "cell,channel,locked,barred\ndock,1,yes,\npress,2,,\nassembly,,,3-40\n"

test "the cells file can hold the bars, which may cost more retunings than the old plan"
    with scenarios {
  expect run_on([("cells", dock_cells), ("survey", dock_survey)], "--channels 3 --cell-bars cells")
    == Report {
      steps: """
        1. Retune press from channel 2 to 3
        2. Switch on new cell assembly on channel 2
        """,
      ours: Column { retuned: 1 },
      theirs: Column { barred: 1 },
      has_bars: true,
    }.printed()
}

test "a barred column is ignored unless it's asked for" with scenarios {
  printed = run_on([("cells", dock_cells), ("survey", dock_survey)], "--channels 3").stdout
  expect printed.starts_with("1. Switch on new cell assembly on channel 3\n\n")
  expect not printed.contains("barred")
}

test "the bars of several files add up" with scenarios {
  files: [(Str, [u8]); 4] = [
    ("cells", "cell,channel,locked\na,,"),
    ("survey", "spot,cell,dbm\n1,a,-50"),
    ("one", "cell,barred\na,1"),
    ("two", "cell,barred\na,3"),
  ]
  printed = run_on(files, "--channels 9 --cell-bars one --bar 2 --cell-bars two").stdout
  expect printed.starts_with("1. Switch on new cell a on channel 4\n")
}

const press_survey =
  survey_of([("press", "welding", -75), ("assembly", "press", -75), ("assembly", "welding", -75)])

fn retune_press(options: Str, barred: Str) -> CommandResult {
  retune("press,1,\nwelding,2,\nassembly,,", "--channels 4 {options}", press_survey, barred)
}

test "a ring waits on a channel that's allowed" with scenarios {
  expect retune_press("--bar 4 --cell-bars bars", "press,1 3\nassembly,1\nassembly,2")
    == Report {
      steps: """
        1. Retune welding from channel 2 to 3 (temporarily)
        2. Retune press from channel 1 to 2
        3. Retune welding from channel 3 to 1
        4. Switch on new cell assembly on channel 3
        """,
      ours: Column { retuned: 2, twice: 1 },
      theirs: Column { barred: 1 },
      has_bars: true,
    }.printed()
}

test "a cell that has every channel barred is named" with scenarios {
  expect retune_press("--bar 1-2 --cell-bars bars", "welding,\"3,4\"")
    == refusal(1, "there's no plan: every channel is barred for welding")
}

test "with bars, the advice mentions fewer bars" with scenarios {
  expect retune_press("--bar 3 --bar 4", "") == refusal(
    1,
    "there's no plan: making room for assembly needs more channels, fewer locks or fewer bars",
  )
}

test "a mistake in the bars names the option, or the file and line" with scenarios {
  expect retune_press("--cell-bars bars", "press,1\nwelding,4-3")
    == refusal(2, "bars: line 3: the range 4-3 runs backward")
  expect retune_press("--bar 4 --bar 0", "") == refusal(2, "--bar: 0 has a number below 1")
}

const crane_survey =
  survey_of([("crane", "press", -55), ("assembly", "press", -65), ("assembly", "crane", -75)])

test "a billion channels can be barred, and the old module's figures ignore that" with scenarios {
  options = "--channels 1000000000 --bar 5,1-999999996 --bar 7"
  expect retune("crane,1000000000,yes\npress,5,\nassembly,,", options, crane_survey)
    == Report {
      steps: """
        1. Retune press from channel 5 to 999999997
        2. Switch on new cell assembly on channel 999999999
        """,
      ours: Column { retuned: 1 },
      theirs: Column { retuned: 2, locked: 1, barred: 3 },
      has_bars: true,
    }.printed()
}
