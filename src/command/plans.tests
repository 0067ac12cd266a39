// The printed plan, and the table below it.
import server/scenarios { CommandResult }
import /src/main { Column, comparison, retune }

test "a radio that has to be switched off is named" with scenarios {
  expect retune("new,,\na,1,\nb,2,\nc,2,\nd,1,yes", "--channels 2") == CommandResult {
    stdout: """
      1. Switch off a (temporarily)
      2. Retune b from channel 2 to 1
      3. Switch a back on, on channel 2
      4. Switch on new cell new on channel 1

      Switched off temporarily: a
      No plan retunes fewer radios.

                                       This plan  Old module
      Radios retuned                           2           2
      Radios retuned twice                     0           0
      Radios switched off temporarily          1           1
      Locked radios disturbed                  0           0
      Cells left without a channel             0           0

      """,
  }
}

test "the comparison shows where the old module breaks a lock or runs out" with scenarios {
  expect retune("b,2,yes\nc,1,\na,1,\nnew,,\nd,2,", "--channels 2").stdout
    .ends_with(comparison(Column {}, Column { retuned: 2, off: 1, locked: 1, stranded: 1 }))
}

test "an empty network has nothing to do" with scenarios {
  expect retune("", "--channels 1", "spot,cell,dbm").stdout.starts_with("Nothing has to change.\n")
}

test "a plan that's already right is left alone" with scenarios {
  printed = retune("new,3,\na,1,\nb,2,\nc,2,\nd,1,", "--channels 3").stdout
  expect printed.starts_with("Nothing has to change.\n\nNo radio has to be switched off.\n")
}
