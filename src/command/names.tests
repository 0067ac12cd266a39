// Names of spots and cells that are too alike to be two.
import server/scenarios
import /src/main { Report, refusal, retune }

test "a spot whose name has a stray no-break space doesn't hide a clash" with scenarios {
  expect retune("a,1,\nb,,", "--channels 4", "spot,cell,dbm\ndock,a,-50\ndock\u{a0},b,-50")
    == refusal(2, "survey: line 3: this spot's name is written differently on line 2")
}

test "a spot that's written in two ways is refused, whatever the spacing or the kind of i"
    with scenarios {
  (one, other) =
    each(("bay 1", "bay1"), ("GİRİŞ", "Giriş"), ("KAPI 1", "kapı 1"), ("bay", "bay\u{1a}"))
  survey = "spot,cell,dbm\n{one},press,-50\n{other},paint,-50\n"
  expect retune("press,1,\npaint,,", "--channels 4", survey)
    == refusal(2, "survey: line 3: this spot's name is written differently on line 2")
}

test "a cell that's written with and without a space is refused" with scenarios {
  survey = "spot,cell,dbm\nnorth,press 1,-50\nyard,lathe,-50\nsouth,press1,-50\n"
  expect retune("press 1,1,\nlathe,4,\npress1,,", "--channels 4", survey)
    == refusal(2, "cells: line 4: press1 is listed twice")
}

test "a space between two digits tells spots apart" with scenarios {
  survey = "spot,cell,dbm\n1 11,press,-50\n11 1,lathe,-50\n111,paint,-50\n"
  expect retune("press,1,\nlathe,1,\npaint,,", "--channels 1", survey)
    == Report { steps: "1. Switch on new cell paint on channel 1" }.printed()
}
