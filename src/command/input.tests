// Reading the options and the files, and the mistakes in them.
import server/scenarios { CommandResult }
import /src/main { Report, refusal, retune, run_on, survey_of }

test "the band is required, and the numbers are checked" with scenarios {
  result = retune("", each("", "--channels 0", "--channels 2 --effort 0"), "spot,cell,dbm")
  expect result.exit_code == 2 and result.stdout == ""
}

test "a mistake in the cells names its file" with scenarios {
  expect retune("a,1,\na,2,", "--channels 2") == refusal(2, "cells: line 3: a is listed twice")
}

test "a mistake in the survey names its file" with scenarios {
  expect retune("a,1,", "--channels 2")
    == refusal(2, "survey: line 2: b isn't in the list of cells")
}

fn retune_stores(readings: Str, channels: Int) -> CommandResult {
  retune("dock,1,\nstores,,", "--channels {channels}", "spot,cell,dbm\n{readings}")
}

test "nothing is planned for a cell that was never really heard" with scenarios {
  expect retune_stores("bay,dock,-50\nbay,stores,-120\naisle,stores,-80.5", 4)
    == refusal(2, "survey: there's no reading of stores at -80 dBm or more")
}

test "a reading that has lost its minus sign is refused" with scenarios {
  expect retune_stores("bay,dock,-50\naisle,stores,-55\nbay,stores,75", 4)
    == refusal(2, "survey: line 4: dbm has to be below 0, such as -67.5")
  expect retune_stores("bay,dock,-50\nbay,stores,0\naisle,stores,-55", 4)
    == refusal(2, "survey: line 3: dbm has to be below 0, such as -67.5")
}

test "one reading of exactly -80 is enough, whatever is beside it" with scenarios {
  expect retune_stores("bay,dock,-0.5\nbay,stores,-80\nyard,dock,-120\nyard,stores,-120", 2)
    == Report { steps: "1. Switch on new cell stores on channel 2" }.printed()
}

test "files are read as a spreadsheet might write them, and the strongest reading counts"
    with scenarios {
  cells = "\u{feff}Locked, Cell ,notes,Channel\r\nYES,\"press, east\",old,1\r\nno, paint ,,\r\n"
  survey = "dbm,spot,cell\r\n-50,bay,\"press, east\"\r\n"
    + "-75,bay,paint\r\n-58.5,bay,paint\r\n-90,bay,paint\r\n"
  expect run_on([("cells", cells), ("survey", survey)], "--channels 4")
    == Report { steps: "1. Switch on new cell paint on channel 4" }.printed()
}

test "a live radio outside the band is refused" with scenarios {
  expect retune("paint,,\npress,5,", "--channels 4", survey_of([("press", "paint", -75)]))
    == refusal(2, "cells: line 3: the channel has to be from 1 to 4, or blank for a new cell")
}

test "a misspelled column doesn't unlock the radios" with scenarios {
  cells = "cell,channel,lock\npress,1,yes\npaint,,\n"
  survey = survey_of([("press", "paint", -75)])
  expect run_on([("cells", cells), ("survey", survey)], "--channels 4")
    == refusal(2, "cells: there's no column named locked")
}
