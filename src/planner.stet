// Chooses the final plan and its steps. The searches only propose, and safety.is_safe decides.
import ./board { Board }
import ./clashes
import ./crowds
import ./disruption
import ./effort { Effort, usual_effort }
import ./jostle
import ./legacy { Pair }
import ./order
import ./outward
import ./pack
import ./plans { has_no_plan, is_plan, needs_at_least, retunings }
import ./polish
import ./safety { Step }
import ./site { Channel, Site }
import ./slide
import ./trim

pub data Plan {
  steps: List<Step>,
  fewest_possible: Int,  // No plan retunes fewer radios than this.
}

pub type NoPlan =
  | locked_on_bar(cell: Size, channel: Channel)
  | all_barred(Size)
  | locked_clash(Pair)
  | impossible(Size?)  // With a cell that there's no room for, if one was singled out.
  | gave_up

// `old_plan` is the old module's answer, which is built on if it's usable and nothing better is
// found.
pub fn plan(site: Site, old_plan: [Channel?], effort: Effort) -> Plan {
  claim if succeeds { safety.keeps_the_rules(site, result.steps) }
  claim if succeeds { needs_at_least(site, result.fewest_possible) }
  claim if fails reason { reason is :gave_up or has_no_plan(site) }
  claim if is_plan(site, old_plan) {
    succeeds and retunings(site, safety.plan_after(site, result.steps)) <= retunings(site, old_plan)
  }

  // Choosing a gentler plan never costs a retuning.
  claim if succeeds {
    last search(_, _, _) returned found
      and retunings(site, safety.plan_after(site, result.steps)) <= found.0.retuned
  }

  (smallest, fewest_possible) = search(site, old_plan, effort)
  old_board = Board.of_plan(site, old_plan)
  board = polish.polished(smallest, old_board, effort)
  steps = order.working_order(site, board.channels)
  check_steps(site, steps, board, old_board)
  Plan { steps, fewest_possible }
}

// Nothing above is proved to give safe steps, or to count them right. So each run checks that.
fn check_steps(site: Site, steps: [Step], board: Board, old_board: Board?) {
  if not safety.is_safe(site, steps) { panic("the planner's own steps failed the safety check") }

  retuned = disruption.measure(site, steps).retuned
  if retuned > board.retuned {
    panic("the planner's steps retune more radios than its plan")
  }

  if old_board is some(usable) and retuned > usable.retuned {
    panic("the planner's steps retune more radios than the old module's plan")
  }
}

// Names the first cell whose bars leave it nowhere to be.
fn barred_out(site: Site) -> NoPlan? {
  claim if result is not none { has_no_plan(site) }

  for index, cell in site.cells {
    if cell.is_locked and cell.channel is some(home) and not site.bars.allows(index, home) {
      return :locked_on_bar(index, home)
    }

    if site.bars.next_above(index, 0, site.channel_count) is none { return :all_barred(index) }
  }

  none
}

fn locked_clash(site: Site) -> Pair? {
  site.pairs.first_where(pair => {
    (first, second) = (site.cells[pair.first], site.cells[pair.second])
    first.is_locked
      and second.is_locked
      and first.channel is some(one)
      and second.channel is some(other)
      and (one - other).abs() < pair.gap
  })
}

// With up to this many radios lifted for a clash, there's time to search around each in full.
const few_clashes = 200

// Returns a full board, and the fewest retunings that any could have.
fn search(site: Site, old_plan: [Channel?], effort: Effort) -> (Board, Int) {
  claim if succeeds { needs_at_least(site, result.1) }
  claim if fails reason { reason is :gave_up or has_no_plan(site) }
  claim if is_plan(site, old_plan) { succeeds }

  if barred_out(site) is some(reason) { fail reason }
  if locked_clash(site) is some(pair) { fail NoPlan.locked_clash(pair) }

  var board = Board.new(site)
  var lifted = board.send_home(site.cells_where(cell => not site.cells[cell].is_locked))
  if crowds.one_too_many(site) is some(cell) {
    // Name the first cell that doesn't fit, as below, if a short search finds it.
    share = usual_effort.overall / (lifted.size + 1)
    _ = fit_one_by_one(edit board, lifted, min(effort.local, share))
    fail NoPlan.impossible(cell)
  }

  fewest_possible = match outward.fit(edit board, lifted, effort.overall) {
    :fitted(count) => return (board, count)
    :impossible => {
      _ = fit_one_by_one(edit board, lifted, effort.local)  // This usually fails, naming a cell.
      fail NoPlan.impossible(none)
    }
    :needs_at_least(count) => count
  }

  clashing = lifted.count(cell => not board.is_new(cell) and not board.has_to_move(cell))
  if clashing > few_clashes { (board, lifted) = keep_most_at_home(site) }

  left = fit_one_by_one(edit board, lifted, effort.local)
  before_jostling = copy board
  var is_full = jostle.fit(edit board, left, effort.overall), trim_effort = effort.local
  if not is_full {
    board = copy before_jostling
    stuck = slide.fit(edit board, left, effort.overall)
    is_full = stuck.size < left.size and jostle.fit(edit board, stuck, effort.overall)
    if not is_full and site.bars.are_given {
      board = before_jostling
      is_full = pack.fit(edit board)
    }

    // In a hall, every search for a smaller plan runs to its limit, so they have to share one.
    search_count = trim.group_sizes.size * board.retuned + 1
    if is_full {
      trim_effort = min(effort.local, effort.overall / search_count)
    }
  }

  if Board.of_plan(site, old_plan) is some(usable)
      and (not is_full or usable.retuned < board.retuned) {
    board = usable
  } else if not is_full {
    fail NoPlan.gave_up
  }

  // Clearing a channel or mending many clashes retunes radios all over the site. Every group is
  // then full and slow to search.
  forced = lifted.count(cell => board.has_to_move(cell))
  if forced > 0 or clashing > few_clashes {
    search_count = trim.group_sizes.size * (board.retuned - forced) + 1

    // If no radio had to make room for those that were lifted, there's little left to save.
    had_room =
      clashing > few_clashes and board.retuned <= lifted.count(cell => not board.is_new(cell))
    trim_effort = min(trim_effort, (if had_room { 1 } else { 5 }) * effort.overall / search_count)
  }

  trim.trim(edit board, trim_effort)
  (board, fewest_possible)
}

// Starts again, with a better choice of which radios to lift than the order of the list gives.
fn keep_most_at_home(site: Site) -> (Board, List<Size>) {
  claim identical(result.0.site, site) and result.0.has_locks_at_home()
  claim result.0.are_lifted(result.1)
  claim every cell in result.1 { not site.cells[cell].is_locked }

  stays = clashes.radios_that_stay(site)
  var board = Board.new(site)
  _ = board.send_home(site.cells_where(cell => not site.cells[cell].is_locked and stays[cell]))
  lifted = site.cells_where(cell => not site.cells[cell].is_locked and board.channels[cell] is none)
  (board, lifted)
}

// Searching for many cells at once multiplies their choices, while this only adds them. A later
// search may move an earlier cell again. Returns the cells that it couldn't fit.
fn fit_one_by_one(edit board: Board, cells: [Size], effort: Int) -> List<Size> {
  proved require board.are_lifted(cells) and board.has_locks_at_home()
  proved require every cell in cells { not board.site.cells[cell].is_locked }
  claim if fails { has_no_plan(old board.site) }

  var left = List<Size>()
  for at, cell in cells {
    invariant every i in at..cells.size { board.channels[cells[i]] is none }

    match outward.fit(edit board, [cell], effort) {
      :fitted(_) => {}
      :impossible => fail NoPlan.impossible(cell)
      :needs_at_least(_) => left.push(cell)
    }
  }

  left
}
