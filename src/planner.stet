// Chooses the final plan and its steps. The searches only propose, and safety.is_safe decides.
//
// The stages are:
// 1. Refuse a site whose bars, locks or crowds leave no plan (no_plan.stet and crowds.stet).
// 2. Search for the smallest plan (outward.stet). With a few new cells, that usually finds it.
// 3. If that runs out of effort, settle for a small one (rough.stet).
// 4. Make the plan gentler (polish.stet).
// 5. Put it in working order (order.stet), and check the steps.
//
// A search that runs once gets `effort.overall` to itself, and one that runs for each cell gets
// `effort.local`. Where a search gets less, the reason is beside it.
import ./board { Board }
import ./crowds
import ./disruption
import ./effort { Effort, usual_effort }
import ./no_plan { NoPlan }
import ./order
import ./outward
import ./plans { has_no_plan, is_plan, needs_at_least, retunings }
import ./polish
import ./rough
import ./safety { Step }
import ./site { Channel, Site }

pub data Plan {
  steps: List<Step>,
  fewest_possible: Int,  // No plan retunes fewer radios than this.
}

// `old_plan` is the old module's answer, which is built on if it's usable and nothing better is
// found.
pub fn plan(site: Site, old_plan: [Channel?], effort: Effort) -> Plan {
  claim if succeeds { safety.keeps_the_rules(site, result.steps) }
  claim if succeeds { needs_at_least(site, result.fewest_possible) }
  claim if fails reason { reason is :gave_up or has_no_plan(site) }
  claim if is_plan(site, old_plan) {
    succeeds and retunings(site, safety.plan_after(site, result.steps)) <= retunings(site, old_plan)
  }

  // Choosing a gentler plan never costs a retuning.
  claim if succeeds {
    last search(_, _, _) returned found
      and retunings(site, safety.plan_after(site, result.steps)) <= found.0.retuned
  }

  (smallest, fewest_possible) = search(site, old_plan, effort)
  old_board = Board.of_plan(site, old_plan)
  board = polish.polished(smallest, old_board, effort)
  steps = order.working_order(site, board.channels)
  check_steps(site, steps, board, old_board)
  Plan { steps, fewest_possible }
}

// The ordering isn't proved to give safe steps, or to end on the board's plan. So each run checks.
fn check_steps(site: Site, steps: [Step], board: Board, old_board: Board?) {
  if not safety.is_safe(site, steps) { panic("the planner's own steps failed the safety check") }

  retuned = disruption.measure(site, steps).retuned
  if retuned > board.retuned {
    panic("the planner's steps retune more radios than its plan")
  }

  if old_board is some(usable) and retuned > usable.retuned {
    panic("the planner's steps retune more radios than the old module's plan")
  }
}

// Returns a full board, and the fewest retunings that any could have.
fn search(site: Site, old_plan: [Channel?], effort: Effort) -> (Board, Int) {
  claim if succeeds { needs_at_least(site, result.1) }
  claim if fails reason { reason is :gave_up or has_no_plan(site) }
  claim if is_plan(site, old_plan) { succeeds }

  if no_plan.barred_out(site) is some(reason) { fail reason }
  if no_plan.locked_clash(site) is some(pair) { fail NoPlan.locked_clash(pair) }

  var (board, lifted) = Board.at_home(site, _ => true)
  if crowds.one_too_many(site) is some(cell) {
    // The answer is known, so all the cells share the usual effort, and a higher one adds nothing.
    share = usual_effort.overall / (lifted.size + 1)
    fail no_room(board, lifted, min(effort.local, share), cell)
  }

  match outward.fit(edit board, lifted, effort.overall) {
    :fitted(count) => (board, count)
    :impossible => fail no_room(board, lifted, effort.local, none)
    :needs_at_least(count) => {
      (rough.search(board, lifted, Board.of_plan(site, old_plan), effort), count)
    }
  }
}

// For a site that's known to have no plan. It names the first cell that a short search shows
// there's no room for, or else the `suspect`.
fn no_room(take board: Board, lifted: [Size], effort: Int, suspect: Size?) -> NoPlan {
  proved require board.is_ready_for(lifted)

  _ = rough.fit_one_by_one(edit board, lifted, effort) catch reason { return reason }
  :impossible(suspect)
}
