// The printed plan, and the table below it.
import server/scenarios { CommandResult }
import /src/main { Column, Report, comparison, retune, survey_of }

test "a radio that has to be switched off is named" with scenarios {
  expect retune("new,,\na,1,\nb,2,\nc,2,\nd,1,yes", "--channels 2") == CommandResult {
    stdout: """
      1. Switch off a (temporarily)
      2. Retune b from channel 2 to 1
      3. Switch a back on, on channel 2
      4. Switch on new cell new on channel 1

      Switched off temporarily: a
      No plan retunes fewer radios.

                                       This plan  Old module
      Radios retuned                           2           2
      Radios retuned twice                     0           0
      Radios switched off temporarily          1           1
      Locked radios disturbed                  0           0
      Cells left without a channel             0           0

      """,
  }
}

test "the comparison shows where the old module breaks a lock or runs out" with scenarios {
  expect retune("b,2,yes\nc,1,\na,1,\nnew,,\nd,2,", "--channels 2").stdout
    .ends_with(comparison(Column {}, Column { retuned: 2, off: 1, locked: 1, stranded: 1 }))
}

test "an empty network has nothing to do" with scenarios {
  expect retune("", "--channels 1", "spot,cell,dbm").stdout.starts_with("Nothing has to change.\n")
}

test "a plan that's already right is left alone" with scenarios {
  printed = retune("new,3,\na,1,\nb,2,\nc,2,\nd,1,", "--channels 3").stdout
  expect printed.starts_with("Nothing has to change.\n\nNo radio has to be switched off.\n")
}

test "the radio that's in every clash is the one that moves" with scenarios {
  survey = survey_of([("hub", "press", -75), ("hub", "lathe", -75)])
  expect retune("hub,1,\npress,1,\nlathe,1,", "--channels 2 --bar 7-9 --effort 3", survey)
    == Report {
      steps: "1. Retune hub from channel 1 to 2",
      ours: Column { retuned: 1 },
      theirs: Column { retuned: 2 },
      has_bars: true,
    }.printed()
}
