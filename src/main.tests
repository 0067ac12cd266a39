// Runs the real main, and the real C module, on a simulated machine. The tests that use this are in
// command/, with a file for each subject.
import server/scenarios { CommandResult, run_command }

// The files have to include "cells" and "survey".
pub fn run_on(files: [(Str, [u8])], options: Str) -> CommandResult {
  var result = CommandResult {}
  scenarios.run(main, autostart: false, files: files, () => {
    result = run_command("cells survey {options}")
  })

  result
}

// `cells` and `barred` are the rows below the header. The options can name the latter as "bars".
pub fn retune(
  cells: Str,
  options: Str,
  survey: Str = line_survey,
  barred: Str = "",
) -> CommandResult {
  run_on(
    [
      ("cells", "cell,channel,locked\n{cells}"),
      ("survey", survey),
      ("bars", "cell,barred\n{barred}"),
    ],
    options,
  )
}

// Each pair is heard at a spot of its own. The first cell is the stronger there, so this level of
// the second sets their gap.
pub fn survey_of(pairs: [(Str, Str, Int)]) -> Text {
  "spot,cell,dbm\n" + pairs.map(((a, b, dbm)) => "{a}-{b},{a},-50\n{a}-{b},{b},{dbm}\n").join("")
}

// A line of cells, each of which interferes with the next: b - a - new - c - d. The last reading is
// too weak to matter.
const line_survey =
  survey_of([("b", "a", -75), ("a", "new", -75), ("new", "c", -75), ("c", "d", -75)]) + "c-d,b,-95"

// With channel 2 barred, paint has to move, and dock has to make room for it.
pub const paint_survey =
  survey_of([("dock", "paint", -75), ("paint", "crane", -65), ("dock", "crane", -75)])

pub const paint_cells = "dock,1,\npaint,2,\ncrane,4,yes"

pub fn refusal(exit_code: u8, message: Str) -> CommandResult {
  CommandResult { exit_code, stderr: "retune: {message}\n" }
}

// All that's printed for a plan that's the smallest. A test only gives the parts that aren't zero
// or absent, but is still compared with the whole text.
pub data Report {
  steps: Text,
  switched_off: Text? = none,
  ours: Column = Column {},
  theirs: Column = Column {},
  has_bars: Bool = false,
  way_back: Text? = none,
}

pub fn Report.printed(self) -> CommandResult {
  outages = @switched_off.map(names => "Switched off temporarily: {names}")
    else "No radio has to be switched off."
  CommandResult {
    stdout: "{@steps}\n\n{outages}\nNo plan retunes fewer radios.\n\n"
      + comparison(@ours, @theirs, @has_bars)
      + (@way_back.map(text => "\nTo back out:\n{text}\n") else ""),
  }
}

// One column of the table.
pub data Column {
  retuned: Int = 0,
  twice: Int = 0,
  off: Int = 0,
  locked: Int = 0,
  stranded: Int = 0,
  barred: Int = 0,
}

// This lays the table out by hand, and so shares nothing with the program.
pub fn comparison(ours: Column, theirs: Column, has_bars: Bool = false) -> Text {
  "                                 This plan  Old module\n"
    + row("Radios retuned", ours.retuned, theirs.retuned)
    + row("Radios retuned twice", ours.twice, theirs.twice)
    + row("Radios switched off temporarily", ours.off, theirs.off)
    + row("Locked radios disturbed", ours.locked, theirs.locked)
    + row("Cells left without a channel", ours.stranded, theirs.stranded)
    + if has_bars {
      row("Cells left on a barred channel", ours.barred, theirs.barred)
    } else {
      ""
    }
}

fn row(label: Str, ours: Int, theirs: Int) -> Text {
  label.pad_end(31) + "{ours}".pad_start(11) + "{theirs}".pad_start(12) + "\n"
}
