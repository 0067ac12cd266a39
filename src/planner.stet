// Chooses the final plan and its steps. The searches only propose, and safety.is_safe decides.
import ./board { Board }
import ./legacy { Pair }
import ./order
import ./outward
import ./safety { Step }
import ./site { Site }

pub data Plan {
  steps: List<Step>,
  fewest_possible: Int,  // No plan retunes fewer radios than this.
}

pub type NoPlan = locked_clash(Pair) | impossible | gave_up

// About a second's worth of searching, in the unit of `Board.work_of_offers`.
pub const usual_effort = 200_000_000

pub fn plan(site: Site, effort: Int) -> Plan {
  claim if succeeds { safety.keeps_the_rules(site, result.steps) }

  (board, fewest_possible) = search(site, effort)
  steps = order.working_order(site, board.channels)
  if not safety.is_safe(site, steps) { panic("the planner's own steps failed the safety check") }
  Plan { steps, fewest_possible }
}

fn locked_clash(site: Site) -> Pair? {
  site.pairs.first_where(pair => {
    (first, second) = (site.cells[pair.first], site.cells[pair.second])
    first.is_locked
      and second.is_locked
      and first.channel is some(one)
      and second.channel is some(other)
      and (one - other).abs() < pair.gap
  })
}

// Returns a full board, and the fewest retunings that any could have.
fn search(site: Site, effort: Int) -> (Board, Int) {
  if locked_clash(site) is some(pair) { fail NoPlan.locked_clash(pair) }

  var board = Board.new(site)
  lifted = board.send_home(site.cells_where(cell => not site.cells[cell].is_locked))
  match outward.fit(edit board, lifted, effort) {
    :fitted => (board, board.retuned)
    :impossible => fail NoPlan.impossible
    :needs_at_least(_) => fail NoPlan.gave_up
  }
}
