// How long a search may take, in the unit of `Board.work_of_offers`. It's counted and not timed, so
// that the same input always gives the same plan.
pub data Effort {
  overall: Int,  // For a search that runs once.
  local: Int,    // For each of the many searches around a few cells.
}

// About a second, and a hundredth of one.
pub const usual_effort = Effort { overall: 200_000_000, local: 2_000_000 }

pub fn Effort.times(self, factor: Int) -> Effort {
  Effort { overall: @overall * factor, local: @local * factor }
}
