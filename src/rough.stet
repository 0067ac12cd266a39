// Finds a small plan where the search for the smallest ran out of effort.
//
// It fits the lifted cells one by one, and jostles in those that are left. A hall defeats that, so
// there it slides or packs them instead. The old module's plan is taken if it's smaller, or if all
// of those fail. Last, it trims the retunings that aren't needed.
import ./board { Board }
import ./clashes
import ./effort { Effort }
import ./jostle
import ./no_plan { NoPlan }
import ./outward
import ./pack
import ./plans { has_no_plan }
import ./slide
import ./trim

// What the cells were lifted for. Each job may include those above it.
type Job =
  | fitting       // There are new cells, or a few clashes.
  | clearing      // Radios have to leave barred channels.
  | mending(Int)  // Many radios clash, and this many were lifted in all.

// With up to this many radios lifted for a clash, there's time to search around each in full.
const few_clashes = 200

// Returns a full board. `old_board` is the old module's plan, if that's usable.
pub fn search(
  take board: Board,
  take lifted: List<Size>,
  take old_board: Board?,
  effort: Effort,
) -> Board {
  proved require board.is_ready_for(lifted)
  claim if fails reason {
    has_no_plan(old board.site) or (reason is :gave_up and (old old_board) is none)
  }

  job = prepare(edit board, edit lifted)
  left = fit_one_by_one(edit board, lifted, effort.local)
  floor = jostled(board, left, effort.overall)
  hall = if floor is none { fitted_as_hall(board, left, effort.overall) } else { none }

  var smallest = smaller_of(floor else hall, old_board) else fail NoPlan.gave_up
  trim.trim(edit smallest, trim_effort(smallest, job, hall, effort))
  smallest
}

// Works out the job. Where many radios clash, it also starts again, with a better choice of which
// to lift than the order of the list gave.
fn prepare(edit board: Board, edit lifted: List<Size>) -> Job {
  proved require board.is_ready_for(lifted)
  claim board.is_ready_for(lifted) and identical(board.site, old board.site)

  clashing = lifted.count(cell => not board.is_new(cell) and not board.has_to_move(cell))
  if clashing <= few_clashes {
    return if lifted.any(cell => board.has_to_move(cell)) { :clearing } else { :fitting }
  }

  stays = clashes.radios_kept_at_home(board.site)
  (board, lifted) = Board.at_home(board.site, cell => stays[cell])
  :mending(lifted.count(cell => not board.is_new(cell)))
}

// Searching for many cells at once multiplies their choices, while this only adds them. A later
// search may move an earlier cell again. Returns the cells that it couldn't fit.
pub fn fit_one_by_one(edit board: Board, cells: [Size], effort: Int) -> List<Size> {
  proved require board.is_ready_for(cells)
  claim if fails { has_no_plan(old board.site) }

  var left = List<Size>()
  for at, cell in cells {
    invariant every i in at..cells.size { board.channels[cells[i]] is none }

    match outward.fit(edit board, [cell], effort) {
      :fitted(_) => {}
      :impossible => fail NoPlan.impossible(cell)
      :needs_at_least(_) => left.push(cell)
    }
  }

  left
}

fn jostled(take board: Board, cells: [Size], effort: Int) -> Board? {
  if jostle.fit(edit board, cells, effort) { board } else { none }
}

// Slides the cells in. If that only fits some, the rest may now be jostled in. Packing comes last,
// since it retunes the most.
fn fitted_as_hall(take board: Board, cells: [Size], effort: Int) -> Board? {
  var slid = copy board
  stuck = slide.fit(edit slid, cells, effort)
  if stuck.size < cells.size and jostle.fit(edit slid, stuck, effort) { return slid }
  if board.site.bars.are_given and pack.fit(edit board) { board } else { none }
}

// Ours wins a tie.
fn smaller_of(take ours: Board?, take theirs: Board?) -> Board? {
  found = ours else return theirs
  usable = theirs else return found
  if usable.retuned < found.retuned { usable } else { found }
}

// The effort for each of trim's searches, which run around each retuned radio in several rounds.
// Most end early, so each may take `effort.local`. Where they would all run to that limit, they
// share a budget instead. `hall` is the board that had to be fitted as a hall, if there was one.
fn trim_effort(board: Board, job: Job, hall: Board?, effort: Effort) -> Int {
  // In a hall, every search gets lost among the orders that the radios could be in.
  for_hall = if hall is some(full) {
    trim.share_of(effort.overall, full.retuned)
  } else {
    effort.local
  }

  // Clearing and mending retune radios all over the site, so every group is full and slow to
  // search.
  searched = board.retuned - board.site.cells_where(cell => board.has_to_move(cell)).size
  for_job = match job {
    :fitting => effort.local

    // No radio had to make room for those that were lifted, so there's little left to save.
    :mending(lifted) if board.retuned <= lifted => trim.share_of(effort.overall, searched)

    // There's more to save here, so each round gets as long as a search that runs once.
    :clearing | :mending(_) => trim.share_of(trim.round_count * effort.overall, searched)
  }

  min(effort.local, min(for_hall, for_job))
}
