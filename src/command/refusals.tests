// Sites that get no plan, since there's none or the old module's map is wrong.
import server/scenarios { CommandResult }
import /src/legacy { Legacy }
import /src/main { refusal, retune, survey_of }

test "no steps are printed if the locks leave no plan" with scenarios {
  expect retune("new,,\na,1,\nb,2,yes\nc,2,\nd,1,yes", "--channels 2")
    == refusal(1, "there's no plan: making room for new needs more channels or fewer locks")
}

test "locked radios that clash are named" with scenarios {
  expect retune("new,,\na,1,yes\nb,1,yes\nc,2,\nd,1,", "--channels 9")
    == refusal(1, "there's no plan: a and b are both locked, but need to be 1 channel apart")
}

test "locked radios on different channels clash if they need a wider gap" with scenarios {
  survey = survey_of([("gate", "crane", -65), ("gate", "paint", -75)])
  expect retune("gate,1,yes\ncrane,2,yes\npaint,,", "--channels 9", survey) == refusal(
    1,
    "there's no plan: gate and crane are both locked, but need to be 2 channels apart",
  )
}

// A replacement for the C module that gives this map, whatever the survey says.
shared type FaultyModule { pairs: List<legacy.Pair> }

FaultyModule is Legacy {
  fn interfering_pairs(self, _cell_count: Size, _readings: [legacy.Reading]) -> List<legacy.Pair> {
    @pairs
  }

  fn list_order_channels(self, cell_count: Size, _pairs: [legacy.Pair], _band: Int) -> List<Int> {
    List.filled(cell_count, 0)
  }
}

// The survey calls for a gap of 2 between a and b, and the module lists them with each of `gaps`.
fn retune_with_map(gaps: [legacy.Gap]) -> CommandResult {
  with Legacy = FaultyModule { pairs: gaps.map(gap => legacy.Pair { first: 0, second: 1, gap }) } {
    retune("a,1,\nb,,", "--channels 3", survey_of([("a", "b", -65)]))
  }
}

fn wrong_map(fault: Str) -> CommandResult {
  refusal(5, "the old module's interference map is wrong: {fault}")
}

test "no steps are printed if the old module's map isn't the survey's" with scenarios {
  expect retune_with_map([2]).stdout.starts_with("1. Switch on new cell b on channel 3\n")
  expect retune_with_map([]) == wrong_map("it gives a and b a gap of 0, but the survey gives 2")
  expect retune_with_map([1]) == wrong_map("it gives a and b a gap of 1, but the survey gives 2")
  expect retune_with_map([3]) == wrong_map("it gives a and b a gap of 3, but the survey gives 2")
  expect retune_with_map([2, 2]) == wrong_map("it lists a and b twice")
}
