// These tests run the real main, and the real C module, on a simulated machine.
import random
import server/scenarios { CommandResult, run_command }

// A line of cells, each of which interferes with the next: b - a - new - c - d. The last reading is
// too weak to matter.
const line_survey =
  survey_of([("b", "a", -75), ("a", "new", -75), ("new", "c", -75), ("c", "d", -75)]) + "c-d,b,-95"

fn retune(cells: Str, options: Str, survey: Str = line_survey, barred: Str = "") -> CommandResult {
  run_on(
    [
      ("cells", "cell,channel,locked\n{cells}"),
      ("survey", survey),
      ("bars", "cell,barred\n{barred}"),
    ],
    options,
  )
}

fn run_on(files: [(Str, [u8])], options: Str) -> CommandResult {
  var result = CommandResult {}
  scenarios.run(main, autostart: false, files: files, () => {
    result = run_command("cells survey {options}")
  })

  result
}

fn refusal(exit_code: u8, message: Str) -> CommandResult {
  CommandResult { exit_code, stderr: "retune: {message}\n" }
}

// Each pair is heard at a spot of its own. The first cell is the stronger there, so this level of
// the second sets their gap.
fn survey_of(pairs: [(Str, Str, Int)]) -> Text {
  "spot,cell,dbm\n" + pairs.map(((a, b, dbm)) => "{a}-{b},{a},-50\n{a}-{b},{b},{dbm}\n").join("")
}

// One column of the table.
data Column {
  retuned: Int = 0,
  twice: Int = 0,
  off: Int = 0,
  locked: Int = 0,
  stranded: Int = 0,
  barred: Int = 0,
}

// This lays the table out by hand, and so shares nothing with the program.
fn comparison(ours: Column, theirs: Column, has_bars: Bool = false) -> Text {
  "                                 This plan  Old module\n"
    + row("Radios retuned", ours.retuned, theirs.retuned)
    + row("Radios retuned twice", ours.twice, theirs.twice)
    + row("Radios switched off temporarily", ours.off, theirs.off)
    + row("Locked radios disturbed", ours.locked, theirs.locked)
    + row("Cells left without a channel", ours.stranded, theirs.stranded)
    + if has_bars {
      row("Cells left on a barred channel", ours.barred, theirs.barred)
    } else {
      ""
    }
}

fn row(label: Str, ours: Int, theirs: Int) -> Text {
  label.pad_end(31) + "{ours}".pad_start(11) + "{theirs}".pad_start(12) + "\n"
}

// All that's printed for a plan that's the smallest. A test only gives the parts that aren't zero
// or absent, but is still compared with the whole text.
data Report {
  steps: Text,
  switched_off: Text? = none,
  ours: Column = Column {},
  theirs: Column = Column {},
  has_bars: Bool = false,
  way_back: Text? = none,
}

fn Report.printed(self) -> CommandResult {
  outages = @switched_off.map(names => "Switched off temporarily: {names}")
    else "No radio has to be switched off."
  CommandResult {
    stdout: "{@steps}\n\n{outages}\nNo plan retunes fewer radios.\n\n"
      + comparison(@ours, @theirs, @has_bars)
      + (@way_back.map(text => "\nTo back out:\n{text}\n") else ""),
  }
}

test "a radio that has to be switched off is named" with scenarios {
  expect retune("new,,\na,1,\nb,2,\nc,2,\nd,1,yes", "--channels 2") == CommandResult {
    stdout: """
      1. Switch off a (temporarily)
      2. Retune b from channel 2 to 1
      3. Switch a back on, on channel 2
      4. Switch on new cell new on channel 1

      Switched off temporarily: a
      No plan retunes fewer radios.

                                       This plan  Old module
      Radios retuned                           2           2
      Radios retuned twice                     0           0
      Radios switched off temporarily          1           1
      Locked radios disturbed                  0           0
      Cells left without a channel             0           0

      """,
  }
}

test "the comparison shows where the old module breaks a lock or runs out" with scenarios {
  expect retune("b,2,yes\nc,1,\na,1,\nnew,,\nd,2,", "--channels 2").stdout
    .ends_with(comparison(Column {}, Column { retuned: 2, off: 1, locked: 1, stranded: 1 }))
}

test "an empty network has nothing to do" with scenarios {
  expect retune("", "--channels 1", "spot,cell,dbm").stdout.starts_with("Nothing has to change.\n")
}

test "a plan that's already right is left alone" with scenarios {
  printed = retune("new,3,\na,1,\nb,2,\nc,2,\nd,1,", "--channels 3").stdout
  expect printed.starts_with("Nothing has to change.\n\nNo radio has to be switched off.\n")
}

test "no steps are printed if the locks leave no plan" with scenarios {
  expect retune("new,,\na,1,\nb,2,yes\nc,2,\nd,1,yes", "--channels 2")
    == refusal(1, "there's no plan: making room for new needs more channels or fewer locks")
}

test "locked radios that clash are named" with scenarios {
  expect retune("new,,\na,1,yes\nb,1,yes\nc,2,\nd,1,", "--channels 9")
    == refusal(1, "there's no plan: a and b are both locked, but need to be 1 channel apart")
}

test "a mistake in the cells names its file" with scenarios {
  expect retune("a,1,\na,2,", "--channels 2") == refusal(2, "cells: line 3: a is listed twice")
}

test "a mistake in the survey names its file" with scenarios {
  expect retune("a,1,", "--channels 2")
    == refusal(2, "survey: line 2: b isn't in the list of cells")
}

test "the band is required, and the numbers are checked" with scenarios {
  result = retune("", each("", "--channels 0", "--channels 2 --effort 0"), "spot,cell,dbm")
  expect result.exit_code == 2 and result.stdout == ""
}

// A replacement for the C module that gives this map, whatever the survey says.
shared type FaultyModule { pairs: List<legacy.Pair> }

FaultyModule is Legacy {
  fn interfering_pairs(self, _cell_count: Size, _readings: [legacy.Reading]) -> List<legacy.Pair> {
    @pairs
  }

  fn list_order_channels(self, cell_count: Size, _pairs: [legacy.Pair], _band: Int) -> List<Int> {
    List.filled(cell_count, 0)
  }
}

// The survey calls for a gap of 2 between a and b, and the module lists them with each of `gaps`.
fn retune_with_map(gaps: [legacy.Gap]) -> CommandResult {
  with Legacy = FaultyModule { pairs: gaps.map(gap => legacy.Pair { first: 0, second: 1, gap }) } {
    retune("a,1,\nb,,", "--channels 3", survey_of([("a", "b", -65)]))
  }
}

fn wrong_map(fault: Str) -> CommandResult {
  refusal(5, "the old module's interference map is wrong: {fault}")
}

test "no steps are printed if the old module's map isn't the survey's" with scenarios {
  expect retune_with_map([2]).stdout.starts_with("1. Switch on new cell b on channel 3\n")
  expect retune_with_map([]) == wrong_map("it gives a and b a gap of 0, but the survey gives 2")
  expect retune_with_map([1]) == wrong_map("it gives a and b a gap of 1, but the survey gives 2")
  expect retune_with_map([3]) == wrong_map("it gives a and b a gap of 3, but the survey gives 2")
  expect retune_with_map([2, 2]) == wrong_map("it lists a and b twice")
}

test "a spot whose name has a stray no-break space doesn't hide a clash" with scenarios {
  expect retune("a,1,\nb,,", "--channels 4", "spot,cell,dbm\ndock,a,-50\ndock\u{a0},b,-50")
    == refusal(2, "survey: line 3: this spot's name is written differently on line 2")
}

test "no radio is switched off if another plan is as small and needs no outage" with scenarios {
  survey =
    survey_of([("press", "welding", -65), ("crane", "assembly", -65), ("welding", "assembly", -75)])
  expect retune("press,2,\ncrane,2,yes\nwelding,4,\nassembly,,", "--channels 4", survey)
    == Report {
      steps: """
        1. Retune press from channel 2 to 1
        2. Retune welding from channel 4 to 3
        3. Switch on new cell assembly on channel 4
        """,
      ours: Column { retuned: 2 },
      theirs: Column { retuned: 3, locked: 1 },
    }.printed()
}

test "no radio is retuned twice if another plan is as small and retunes each once" with scenarios {
  survey = survey_of([("paint", "dock", -75), ("paint", "stores", -65), ("crane", "stores", -65)])
  expect retune("paint,1,\ndock,3,\ncrane,3,yes\nstores,,", "--channels 3", survey)
    == Report {
      steps: """
        1. Retune dock from channel 3 to 2
        2. Retune paint from channel 1 to 3
        3. Switch on new cell stores on channel 1
        """,
      ours: Column { retuned: 2 },
      theirs: Column { retuned: 2, locked: 1 },
    }.printed()
}

test "an outage stays if it would take another retuning to save it" with scenarios {
  survey = survey_of([
    ("press", "dock", -75),
    ("press", "welding", -65),
    ("press", "assembly", -65),
    ("dock", "assembly", -65),
    ("welding", "assembly", -75),
  ])
  expect retune("press,2,\ndock,3,\nwelding,4,\nassembly,,", "--channels 4", survey)
    == Report {
      steps: """
        1. Switch off press (temporarily)
        2. Retune welding from channel 4 to 2
        3. Switch press back on, on channel 4
        4. Switch on new cell assembly on channel 1
        """,
      switched_off: "press",
      ours: Column { retuned: 2, off: 1 },
      theirs: Column { retuned: 3 },
    }.printed()
}

fn retune_stores(readings: Str, channels: Int) -> CommandResult {
  retune("dock,1,\nstores,,", "--channels {channels}", "spot,cell,dbm\n{readings}")
}

test "nothing is planned for a cell that was never really heard" with scenarios {
  expect retune_stores("bay,dock,-50\nbay,stores,-120\naisle,stores,-80.5", 4)
    == refusal(2, "survey: there's no reading of stores at -80 dBm or more")
}

test "a reading that has lost its minus sign is refused" with scenarios {
  expect retune_stores("bay,dock,-50\naisle,stores,-55\nbay,stores,75", 4)
    == refusal(2, "survey: line 4: dbm has to be below 0, such as -67.5")
  expect retune_stores("bay,dock,-50\nbay,stores,0\naisle,stores,-55", 4)
    == refusal(2, "survey: line 3: dbm has to be below 0, such as -67.5")
}

test "one reading of exactly -80 is enough, whatever is beside it" with scenarios {
  expect retune_stores("bay,dock,-0.5\nbay,stores,-80\nyard,dock,-120\nyard,stores,-120", 2)
    == Report { steps: "1. Switch on new cell stores on channel 2" }.printed()
}

// Every one of these cells is heard at one spot, at -55.
fn retune_hall(cells: [Text], channels: Int, options: Str = "") -> CommandResult {
  rows = cells.map(cell => "hall,{cell.cut(',').0},-55\n").join("")
  retune(cells.join("\n"), "--channels {channels} {options}", "spot,cell,dbm\n{rows}")
}

// The radios r1, r2 and so on, 3 channels apart.
fn radios_from(first: Int, count: Size) -> List<Text> {
  List.filled_by(count, at => "r{at + 1},{first + 3 * at},")
}

test "a hall with more cells than the band can hold has no plan" with scenarios {
  expect retune_hall(radios_from(1, 8) + ["new,,"], 24)
    == refusal(1, "there's no plan: making room for new needs more channels or fewer locks")
}

test "a spot's cells are refused just when the band is too small for them" with scenarios {
  set_time_limit(60s)
  var rng = random.new(15)
  for round in 0..60 {
    (count, gap) = (rng.between(2, 40), rng.between(1, 3))
    needed = (count - 1) * gap + 1
    var rows = List<Text>()
    for cell in 0..count {
      // Every third round, it's only at other spots that they're strong enough to need that gap.
      level = -90 + 10 * gap + rng.below(10)
      rows.push("hall,c{cell},{if round % 3 == 0 { -80 } else { level }}")
      if round % 3 == 0 {
        for other in 0..cell {
          rows.extend(["{other}-{cell},c{other},{level}", "{other}-{cell},c{cell},{level}"])
        }
      }
    }

    // These are heard in the hall too, but too weakly to interfere there.
    bystanders = rng.below(4)
    for cell in count..count + bystanders {
      rows.extend(["hall,c{cell},-81", "{cell},c{cell},-50"])
    }

    rng.shuffle(edit rows)
    survey = "spot,cell,dbm\n{rows.join("\n")}"
    cells = List.filled_by(count + bystanders, cell => "c{cell},,").join("\n")
    for effort in [1, 1_000_000] {
      result = retune(cells, "--channels {needed - 1} --effort {effort}", survey)
      expect result.exit_code == 1 and result.stdout == ""
    }

    expect retune(cells, "--channels {needed}", survey).exit_code == 0
  }
}

test "a full hall gets a plan when all of its radios can move down by one" with scenarios {
  set_time_limit(120s)
  count = each(10, 15)
  top = 3 * count + 4
  printed = retune_hall(radios_from(2, count) + ["fixed,{top},yes", "new,,"], top).stdout
  expect printed.contains("\n{count + 1}. Switch on new cell new on channel ")
  expect printed.contains("\nNo radio has to be switched off.\n")
  expect printed.contains("\nRadios retuned                          {count}  ")
}

test "the first cell that doesn't fit is named, even if a spot is overcrowded too" with scenarios {
  survey = "spot,cell,dbm\n1,a,-50\n1,b,-50\n1,c,-50\n2,fixed,-50\n2,first,-50"
  expect retune("fixed,2,yes\nfirst,,\na,,\nb,,\nc,,", "--channels 4", survey)
    == refusal(1, "there's no plan: making room for first needs more channels or fewer locks")
}

const dock_survey =
  survey_of([("dock", "press", -75), ("assembly", "dock", -75), ("assembly", "press", -75)])

const dock_cells = "cell,channel,locked,barred\ndock,1,yes,\npress,2,,\nassembly,,,3-40\n"

test "the cells file can hold the bars, which may cost more retunings than the old plan"
    with scenarios {
  expect run_on([("cells", dock_cells), ("survey", dock_survey)], "--channels 3 --cell-bars cells")
    == Report {
      steps: """
        1. Retune press from channel 2 to 3
        2. Switch on new cell assembly on channel 2
        """,
      ours: Column { retuned: 1 },
      theirs: Column { barred: 1 },
      has_bars: true,
    }.printed()
}

test "a barred column is ignored unless it's asked for" with scenarios {
  printed = run_on([("cells", dock_cells), ("survey", dock_survey)], "--channels 3").stdout
  expect printed.starts_with("1. Switch on new cell assembly on channel 3\n\n")
  expect not printed.contains("barred")
}

const paint_survey =
  survey_of([("dock", "paint", -75), ("paint", "crane", -65), ("dock", "crane", -75)])

const paint_cells = "dock,1,\npaint,2,\ncrane,4,yes"

test "a barred channel is cleared, even with no new cells" with scenarios {
  expect retune(paint_cells, "--channels 4 --bar 2", paint_survey)
    == Report {
      steps: """
        1. Retune dock from channel 1 to 3
        2. Retune paint from channel 2 to 1
        """,
      ours: Column { retuned: 2 },
      theirs: Column { barred: 1 },
      has_bars: true,
    }.printed()
}

test "a radio that's locked on a barred channel is named" with scenarios {
  expect retune(paint_cells, "--channels 9 --bar 4", paint_survey)
    == refusal(1, "there's no plan: crane is locked on channel 4, which is barred for it")
}

test "bars that bar nothing only add a row to the table" with scenarios {
  option = each("--bar 5-9", "--bar ,", "--cell-bars bars")
  expect retune(paint_cells, "--channels 4 {option}", paint_survey).stdout
    == retune(paint_cells, "--channels 4", paint_survey).stdout
      + "Cells left on a barred channel           0           0\n"
}

const press_survey =
  survey_of([("press", "welding", -75), ("assembly", "press", -75), ("assembly", "welding", -75)])

fn retune_press(options: Str, barred: Str) -> CommandResult {
  retune("press,1,\nwelding,2,\nassembly,,", "--channels 4 {options}", press_survey, barred)
}

test "a ring waits on a channel that's allowed" with scenarios {
  expect retune_press("--bar 4 --cell-bars bars", "press,1 3\nassembly,1\nassembly,2")
    == Report {
      steps: """
        1. Retune welding from channel 2 to 3 (temporarily)
        2. Retune press from channel 1 to 2
        3. Retune welding from channel 3 to 1
        4. Switch on new cell assembly on channel 3
        """,
      ours: Column { retuned: 2, twice: 1 },
      theirs: Column { barred: 1 },
      has_bars: true,
    }.printed()
}

test "a cell that has every channel barred is named" with scenarios {
  expect retune_press("--bar 1-2 --cell-bars bars", "welding,\"3,4\"")
    == refusal(1, "there's no plan: every channel is barred for welding")
}

test "with bars, the advice mentions fewer bars" with scenarios {
  expect retune_press("--bar 3 --bar 4", "") == refusal(
    1,
    "there's no plan: making room for assembly needs more channels, fewer locks or fewer bars",
  )
}

test "a mistake in the bars names the option, or the file and line" with scenarios {
  expect retune_press("--cell-bars bars", "press,1\nwelding,4-3")
    == refusal(2, "bars: line 3: the range 4-3 runs backward")
  expect retune_press("--bar 4 --bar 0", "") == refusal(2, "--bar: 0 has a number below 1")
}

test "the bars of several files add up" with scenarios {
  files: [(Str, [u8]); 4] = [
    ("cells", "cell,channel,locked\na,,"),
    ("survey", "spot,cell,dbm\n1,a,-50"),
    ("one", "cell,barred\na,1"),
    ("two", "cell,barred\na,3"),
  ]
  printed = run_on(files, "--channels 9 --cell-bars one --bar 2 --cell-bars two").stdout
  expect printed.starts_with("1. Switch on new cell a on channel 4\n")
}

const crane_survey =
  survey_of([("crane", "press", -55), ("assembly", "press", -65), ("assembly", "crane", -75)])

test "a billion channels can be barred, and the old module's figures ignore that" with scenarios {
  options = "--channels 1000000000 --bar 5,1-999999996 --bar 7"
  expect retune("crane,1000000000,yes\npress,5,\nassembly,,", options, crane_survey)
    == Report {
      steps: """
        1. Retune press from channel 5 to 999999997
        2. Switch on new cell assembly on channel 999999999
        """,
      ours: Column { retuned: 1 },
      theirs: Column { retuned: 2, locked: 1, barred: 3 },
      has_bars: true,
    }.printed()
}

test "a hall has no plan if the channels that are left can't hold its cells" with scenarios {
  expect retune_hall(radios_from(1, 16) + ["new,,"], 50, "--bar 25-26") == refusal(
    1,
    "there's no plan: making room for new needs more channels, fewer locks or fewer bars",
  )
}

test "the way back follows the table" with scenarios {
  cells = "gate,1,yes\nwelding,2,\nassembly,,\ncrane,3,yes"
  survey = survey_of([
    ("gate", "welding", -75),
    ("gate", "assembly", -75),
    ("crane", "assembly", -75),
    ("welding", "assembly", -75),
  ])
  expect retune(cells, "--channels 3 --back-out", survey) == CommandResult {
    stdout: """
      1. Retune welding from channel 2 to 3
      2. Switch on new cell assembly on channel 2

      No radio has to be switched off.
      No plan retunes fewer radios.

                                       This plan  Old module
      Radios retuned                           1           1
      Radios retuned twice                     0           0
      Radios switched off temporarily          0           0
      Locked radios disturbed                  0           1
      Cells left without a channel             0           0

      To back out:
      1. Switch off new cell assembly
      2. Retune welding from channel 3 to 2

      Everything is then as it was.

      """,
  }
}

test "the way back undoes the last step first" with scenarios {
  cells = "a,1,\nb,2,\nc,2,\nd,1,\nn,,"
  survey = survey_of([
    ("a", "b", -75),
    ("a", "c", -75),
    ("a", "n", -75),
    ("b", "d", -75),
    ("b", "n", -65),
    ("c", "n", -65),
  ])
  expect retune(cells, "--channels 3 --back-out", survey)
    == Report {
      steps: """
        1. Retune b from channel 2 to 3
        2. Retune c from channel 2 to 3
        3. Retune a from channel 1 to 2
        4. Switch on new cell n on channel 1
        """,
      ours: Column { retuned: 3 },
      theirs: Column { stranded: 1 },
      way_back: """
        1. Switch off new cell n
        2. Retune a from channel 2 to 1
        3. Retune c from channel 3 to 2
        4. Retune b from channel 3 to 2

        Everything is then as it was.
        """,
    }.printed()
}

test "with no steps, there's nothing to back out of" with scenarios {
  cells = "a,1,\nb,3,yes"
  survey = survey_of([("a", "b", -65)])
  expect retune(cells, "--channels 3 --back-out", survey)
    == Report {
      steps: "Nothing has to change.",
      way_back: """
        Nothing has to change.

        Everything is then as it was.
        """,
    }.printed()
}

test "a wait on a spare channel is marked on the way back too" with scenarios {
  cells = "a,1,\nb,1,\nc,2,\nn,,"
  survey = survey_of([("a", "c", -75), ("a", "n", -75), ("b", "n", -75), ("c", "n", -65)])
  expect retune(cells, "--channels 3 --back-out", survey)
    == Report {
      steps: """
        1. Retune a from channel 1 to 3 (temporarily)
        2. Retune c from channel 2 to 1
        3. Retune a from channel 3 to 2
        4. Switch on new cell n on channel 3
        """,
      ours: Column { retuned: 2, twice: 1 },
      theirs: Column { stranded: 1 },
      way_back: """
        1. Switch off new cell n
        2. Retune a from channel 2 to 3 (temporarily)
        3. Retune c from channel 1 to 2
        4. Retune a from channel 3 to 1

        Everything is then as it was.
        """,
    }.printed()
}

test "an outage on the way back is named" with scenarios {
  cells = "crane,3,yes\npress,3,\nlathe,1,\npaint,,"
  survey = survey_of([("crane", "paint", -65), ("press", "lathe", -65), ("lathe", "paint", -75)])
  expect retune(cells, "--channels 3 --back-out", survey)
    == Report {
      steps: """
        1. Switch off press (temporarily)
        2. Retune lathe from channel 1 to 3
        3. Switch press back on, on channel 1
        4. Switch on new cell paint on channel 1
        """,
      switched_off: "press",
      ours: Column { retuned: 2, off: 1 },
      theirs: Column { retuned: 3, off: 1, locked: 1, stranded: 1 },
      way_back: """
        1. Switch off new cell paint
        2. Switch off press (temporarily)
        3. Retune lathe from channel 3 to 1
        4. Switch press back on, on channel 3

        Switched off temporarily: press
        Everything is then as it was.
        """,
    }.printed()
}

test "outages are named in the order of the way back" with scenarios {
  cells = "crane,3,yes\npress,3,\nlathe,1,\npaint,,\ngate,3,yes\nkiln,3,\nmill,1,\ndock,,"
  survey = survey_of([
    ("crane", "paint", -65),
    ("press", "lathe", -65),
    ("lathe", "paint", -75),
    ("gate", "dock", -65),
    ("kiln", "mill", -65),
    ("mill", "dock", -75),
  ])
  expect retune(cells, "--channels 3 --back-out", survey)
    == Report {
      steps: """
        1. Switch off press (temporarily)
        2. Retune lathe from channel 1 to 3
        3. Switch press back on, on channel 1
        4. Switch off kiln (temporarily)
        5. Retune mill from channel 1 to 3
        6. Switch kiln back on, on channel 1
        7. Switch on new cell paint on channel 1
        8. Switch on new cell dock on channel 1
        """,
      switched_off: "press, kiln",
      ours: Column { retuned: 4, off: 2 },
      theirs: Column { retuned: 6, off: 2, locked: 2, stranded: 2 },
      way_back: """
        1. Switch off new cell dock
        2. Switch off new cell paint
        3. Switch off kiln (temporarily)
        4. Retune mill from channel 3 to 1
        5. Switch kiln back on, on channel 3
        6. Switch off press (temporarily)
        7. Retune lathe from channel 3 to 1
        8. Switch press back on, on channel 3

        Switched off temporarily: kiln, press
        Everything is then as it was.
        """,
    }.printed()
}

test "the way back follows the table's row for bars" with scenarios {
  cells = "a,1,\nn,,"
  survey = survey_of([("a", "n", -75)])
  expect retune(cells, "--channels 3 --bar 2 --back-out", survey)
    == Report {
      steps: "1. Switch on new cell n on channel 3",
      theirs: Column { barred: 1 },
      has_bars: true,
      way_back: """
        1. Switch off new cell n

        Everything is then as it was.
        """,
    }.printed()
}

test "with no plan, there's no way back" with scenarios {
  cells = "a,1,yes\nb,2,yes\nn,,"
  survey = survey_of([("a", "n", -75), ("b", "n", -75)])
  expect retune(cells, "--channels 2 --back-out", survey)
    == refusal(1, "there's no plan: making room for n needs more channels or fewer locks")
}

test "the way back doesn't bring back a clash that the plan mended" with scenarios {
  survey = survey_of([("a", "b", -75), ("a", "n", -75)])
  result = retune("a,1,yes\nb,1,\nn,,", "--channels 2 --back-out", survey)
  expect result.exit_code == 0 and result.stdout.ends_with("""

    To back out:
    1. Switch off new cell n

    Not as it was, to avoid a clash or a barred channel: b stays on channel 2 instead of 1.

    """)
}

test "the way back doesn't return to a channel that the plan cleared" with scenarios {
  plan = retune(paint_cells, "--channels 4 --bar 2", paint_survey).stdout
  expect retune(paint_cells, "--back-out --channels 4 --bar 2", paint_survey) == CommandResult {
    stdout: plan + """

      To back out:
      Nothing has to change.

      Not as it was, to avoid a clash or a barred channel: dock stays on channel 3 instead of 1, paint stays on channel 1 instead of 2.

      """,
  }
}

test "--back-out takes no value" with scenarios {
  result =
    retune(paint_cells, "--channels 4 {each("--back-out yes", "--back-out=yes")}", paint_survey)
  expect result.exit_code == 2 and result.stdout == ""
}

test "a spot that's written in two ways is refused, whatever the spacing or the kind of i"
    with scenarios {
  (one, other) =
    each(("bay 1", "bay1"), ("GİRİŞ", "Giriş"), ("KAPI 1", "kapı 1"), ("bay", "bay\u{1a}"))
  survey = "spot,cell,dbm\n{one},press,-50\n{other},paint,-50\n"
  expect retune("press,1,\npaint,,", "--channels 4", survey)
    == refusal(2, "survey: line 3: this spot's name is written differently on line 2")
}

test "a cell that's written with and without a space is refused" with scenarios {
  survey = "spot,cell,dbm\nnorth,press 1,-50\nyard,lathe,-50\nsouth,press1,-50\n"
  expect retune("press 1,1,\nlathe,4,\npress1,,", "--channels 4", survey)
    == refusal(2, "cells: line 4: press1 is listed twice")
}

test "a space between two digits tells spots apart" with scenarios {
  survey = "spot,cell,dbm\n1 11,press,-50\n11 1,lathe,-50\n111,paint,-50\n"
  expect retune("press,1,\nlathe,1,\npaint,,", "--channels 1", survey)
    == Report { steps: "1. Switch on new cell paint on channel 1" }.printed()
}

test "one outage is enough for two rings that share a radio" with scenarios {
  survey = survey_of([("a", "c", -75), ("a", "d", -75), ("b", "d", -75), ("b", "c", -65)])
  barred = "a,1 2 4\nb,1 2 4\nc,2 3 4\nd,1 3 4\n"
  expect retune("a,1,\nb,2,\nc,4,\nd,3,", "--channels 4 --cell-bars bars", survey, barred)
    == Report {
      steps: """
        1. Switch off b (temporarily)
        2. Retune d from channel 3 to 2
        3. Retune a from channel 1 to 3
        4. Retune c from channel 4 to 1
        5. Switch b back on, on channel 3
        """,
      switched_off: "b",
      ours: Column { retuned: 4, off: 1 },
      theirs: Column { retuned: 3, barred: 3 },
      has_bars: true,
    }.printed()
}

test "a radio waits on a channel before another is retuned to it" with scenarios {
  survey = survey_of([
    ("a", "paint", -55),
    ("a", "e", -65),
    ("b", "d", -65),
    ("b", "e", -65),
    ("a", "c", -75),
    ("c", "d", -75),
    ("c", "e", -75),
    ("d", "paint", -75),
  ])
  expect retune("b,1,\nc,1,\na,2,\nd,4,\ne,4,\npaint,,", "--channels 4 --back-out", survey)
    == Report {
      steps: """
        1. Retune c from channel 1 to 3 (temporarily)
        2. Retune a from channel 2 to 1
        3. Retune c from channel 3 to 2
        4. Retune d from channel 4 to 3
        5. Switch on new cell paint on channel 4
        """,
      ours: Column { retuned: 3, twice: 1 },
      theirs: Column { retuned: 1, stranded: 1 },
      way_back: """
        1. Switch off new cell paint
        2. Retune d from channel 3 to 4
        3. Retune c from channel 2 to 3 (temporarily)
        4. Retune a from channel 1 to 2
        5. Retune c from channel 3 to 1

        Everything is then as it was.
        """,
    }.printed()
}

test "the radio that two rings share is the one that waits" with scenarios {
  survey = survey_of([
    ("a", "hub", -75),
    ("hub", "b", -75),
    ("a", "x", -75),
    ("a", "new", -75),
    ("hub", "new", -75),
  ])
  barred = "a,2 4\nhub,1 4\nb,2-4\nx,1 3 4\nnew,1 2 4\n"
  result =
    retune("a,2,\nhub,1,\nb,2,\nx,4,\nnew,,", "--channels 4 --cell-bars bars", survey, barred)
  expect result.stdout.starts_with("1. Retune hub from channel 1 to 3 (temporarily)\n")
  expect result.stdout.contains("6. Switch on new cell new on channel 3\n\nNo radio has to be")
}
