// Why the outward search misses no plan. None of this runs.
//
// A branch stands for the low plans that agree with it on the pinned and locked cells. Each such
// plan owes the retunings that the branch hasn't paid for yet. Its channel for the next cell is
// among the offers, and taking that offer pays off the offer's price. So a branch is only a dead
// end if each of its plans owes more than the allowance.
part of outward

// The search never lifts such a cell.
spec fn is_out_of_reach(board: Board, cell: Int) -> Bool {
  is_locked(board.site, cell) or channel_in(board.channels, cell) is none
}

spec fn is_locked(site: Site, cell: Int) -> Bool { site.cells.get(cell)?.is_locked == true }

spec fn is_held(site: Site, pins: [Bool], cell: Int) -> Bool {
  pins.get(cell) == true or is_locked(site, cell)
}

spec fn is_at_home(board: Board, cell: Int) -> Bool {
  channel_in(board.channels, cell) == home_of(board.site, cell)
}

spec fn are_waiting(board: Board, pins: [Bool], lifted: [Lifted]) -> Bool {
  pins.size == board.channels.size
    and lifted.all_distinct(each => each.cell)
    and every each in lifted {
      each.cell < pins.size and not pins[each.cell] and board.channels[each.cell] is none
    }
}

spec fn blockers(board: Board, cell: Int, channel: Int) -> [Size] {
  claim result.all_distinct(rival => rival)
  claim every rival in result {
    rival != cell and channel_in(board.channels, rival) is not none
  }

  rivals = board.site.rivals.get(cell) else return []
  rivals.filter(rival => is_in_the_way(rival, channel, board.channels)).map(rival => rival.cell)
}

spec fn as_paid(cells: [Size]) -> [Lifted] { cells.map(cell => Lifted { cell, is_paid: true }) }

spec fn is_displaced(before: Board, after: Board, cell: Int, channel: Channel) -> Bool {
  identical(after.site, before.site) and every other, was in before.channels {
    channel_in(after.channels, other)
      == if other == cell {
        some(channel)
      } else if blockers(before, cell, channel).has(other) {
        none
      } else {
        was
      }
  }
}

spec fn at_home_in_the_way(board: Board, cell: Int, channel: Int) -> Int {
  claim result == blockers(board, cell, channel).count(rival => is_at_home(board, rival))

  rivals = board.site.rivals.get(cell) else return 0
  rivals.sum(
    rival => Int(is_in_the_way(rival, channel, board.channels) and is_at_home(board, rival.cell))
  )
}

spec fn price_of(board: Board, next: Lifted, channel: Int) -> Int {
  is_due = not next.is_paid and home_of(board.site, next.cell) is some(home) and home != channel
  at_home_in_the_way(board, next.cell, channel) + Int(is_due)
}

spec fn is_open(board: Board, pins: [Bool], cell: Int, channel: Int) -> Bool {
  is_low_or_home(board.site, cell, channel)
    and every rival in blockers(board, cell, channel) { not is_held(board.site, pins, rival) }
}

// Every open channel is offered, at its price.
spec fn has_fair_offers(board: Board, pins: [Bool], next: Lifted, offers: [Offer]) -> Bool {
  (every offer in offers {
    offer.price == price_of(board, next, offer.channel)
      and every rival in blockers(board, next.cell, offer.channel) {
        not is_held(board.site, pins, rival)
      }
  })
    and every channel: Channel {
      if is_open(board, pins, next.cell, channel) {
        any offer in offers { offer.channel == channel }
      }
    }
}

spec fn is_in_branch(board: Board, pins: [Bool], plan: [Channel?]) -> Bool {
  is_low_plan(board.site, plan) and every cell in 0..plan.size {
    if is_held(board.site, pins, cell) { plan[cell] == board.channels[cell] }
  }
}

spec fn owed_at_home(board: Board, plan: [Channel?]) -> Int {
  range_list(0, board.channels.size)
    .count(cell => is_at_home(board, cell) and is_retuned(board.site, plan, cell))
}

spec fn owed_by_lifted(site: Site, lifted: [Lifted], plan: [Channel?]) -> Int {
  lifted.count(each => not each.is_paid and is_retuned(site, plan, each.cell))
}

spec fn owed(board: Board, lifted: [Lifted], plan: [Channel?]) -> Int {
  owed_at_home(board, plan) + owed_by_lifted(board.site, lifted, plan)
}

// Unless the allowance cut the search off, the branch has no plans at all.
spec fn is_dead_end(
  board: Board,
  pins: [Bool],
  lifted: [Lifted],
  allowance: Int,
  was_cut_off: Bool,
) -> Bool {
  every plan: List<Channel?> {
    if is_in_branch(board, pins, plan) { was_cut_off and owed(board, lifted, plan) > allowance }
  }
}

// The same, of just the plans that give this cell this channel.
spec fn is_dead_end_with(
  board: Board,
  pins: [Bool],
  lifted: [Lifted],
  allowance: Int,
  was_cut_off: Bool,
  cell: Int,
  channel: Channel,
) -> Bool {
  every plan: List<Channel?> {
    if is_in_branch(board, pins, plan) and channel_in(plan, cell) == channel {
      was_cut_off and owed(board, lifted, plan) > allowance
    }
  }
}

// Counting over a list of different cells is the same as counting them among all the cells.
proof fn count_among_all(cells: [Size], size: Int, is_counted: fn(Int) -> Bool) {
  require size >= 0, cells.all_distinct(cell => cell), every cell in cells { cell < size }
  claim range_list(0, size).count(cell => is_counted(cell) and any each in cells { each == cell })
    == cells.count(cell => is_counted(cell))

  if cells.last() is some(last) {
    others = cells[..cells.size - 1]
    count_among_all(others, size, is_counted)
    count_differs_at(
      range_list(0, size),
      last,
      cell => is_counted(cell) and any each in cells { each == cell },
      cell => is_counted(cell) and any each in others { each == cell },
    )
  }
}

// A plan moves every rival that's in the way of its channel for a cell.
proof fn plan_moves_blockers(board: Board, plan: [Channel?], cell: Size, channel: Channel) {
  require is_low_plan(board.site, plan), channel_in(plan, cell) == channel
  claim every rival in blockers(board, cell, channel) {
    channel_in(plan, rival) is not none
      and channel_in(plan, rival) != channel_in(board.channels, rival)
  }
}

spec fn owed_by_bystanders(board: Board, moved: [Size], plan: [Channel?]) -> Int {
  range_list(0, board.channels.size).count(
    cell => is_at_home(board, cell)
      and is_retuned(board.site, plan, cell)
      and not any each in moved { each == cell }
  )
}

proof fn plan_owes_its_offer(
  board: Board,
  pins: [Bool],
  lifted: [Lifted],
  index: Size,
  channel: Channel,
  plan: [Channel?],
) {
  require is_in_branch(board, pins, plan),
    index < lifted.size,
    channel_in(plan, lifted[index].cell) == channel
  claim is_open(board, pins, lifted[index].cell, channel)
  claim owed(board, lifted, plan)
    == price_of(board, lifted[index], channel)
      + owed_by_bystanders(board, blockers(board, lifted[index].cell, channel), plan)
      + owed_by_lifted(board.site, lifted.swap_removed(index), plan)

  moved = blockers(board, lifted[index].cell, channel)
  plan_moves_blockers(board, plan, lifted[index].cell, channel)
  count_among_all(
    moved,
    board.channels.size,
    cell => is_at_home(board, cell) and is_retuned(board.site, plan, cell),
  )
  count_same(
    moved,
    cell => is_at_home(board, cell) and is_retuned(board.site, plan, cell),
    cell => is_at_home(board, cell),
  )
  prove owed_at_home(board, plan)
    == owed_by_bystanders(board, moved, plan)
      + at_home_in_the_way(board, lifted[index].cell, channel)
}

proof fn rest_are_waiting(
  board: Board,
  placed: Board,
  pins: [Bool],
  lifted: [Lifted],
  index: Size,
  channel: Channel,
  rest: [Lifted],
) {
  require are_waiting(board, pins, lifted), index < lifted.size
  require is_displaced(board, placed, lifted[index].cell, channel)
  require every rival in blockers(board, lifted[index].cell, channel) {
    not is_held(board.site, pins, rival)
  }

  require rest == lifted.swap_removed(index) + as_paid(blockers(board, lifted[index].cell, channel))
  claim are_waiting(placed, pins.with_item_at(lifted[index].cell, true), rest)
  claim every other in 0..board.channels.size {
    if is_out_of_reach(board, other) and every each in lifted { each.cell != other } {
      placed.channels[other] == board.channels[other] and every each in rest { each.cell != other }
    }
  }

  distinct_swapped_out(lifted, index, each => each.cell)
}

proof fn only_bystanders_stay_home(
  board: Board,
  placed: Board,
  cell: Size,
  channel: Channel,
  plan: [Channel?],
) {
  require is_displaced(board, placed, cell, channel)
  require channel_in(board.channels, cell) is none, channel_in(plan, cell) == channel
  claim owed_at_home(placed, plan)
    == owed_by_bystanders(board, blockers(board, cell, channel), plan)

  moved = blockers(board, cell, channel)
  count_same(
    range_list(0, board.channels.size),
    other => is_at_home(placed, other) and is_retuned(placed.site, plan, other),
    other => is_at_home(board, other)
      and is_retuned(board.site, plan, other)
      and not any each in moved { each == other },
  )
}

proof fn dead_end_rules_out_offer(
  board: Board,
  placed: Board,
  pins: [Bool],
  lifted: [Lifted],
  allowance: Int,
  was_cut_off: Bool,
  index: Size,
  offer: Offer,
  rest: [Lifted],
) {
  require are_waiting(board, pins, lifted), index < lifted.size
  require is_displaced(board, placed, lifted[index].cell, offer.channel)
  require rest
    == lifted.swap_removed(index) + as_paid(blockers(board, lifted[index].cell, offer.channel))
  require offer.price == price_of(board, lifted[index], offer.channel)
  require is_dead_end(
    placed,
    pins.with_item_at(lifted[index].cell, true),
    rest,
    allowance - offer.price,
    was_cut_off,
  )
  claim is_dead_end_with(
    board,
    pins,
    lifted,
    allowance,
    was_cut_off,
    lifted[index].cell,
    offer.channel,
  )

  cell = lifted[index].cell
  prove every plan: List<Channel?> {
    if is_in_branch(board, pins, plan) and channel_in(plan, cell) == offer.channel {
      was_cut_off and owed(board, lifted, plan) > allowance
    }
  } by {
    plan_owes_its_offer(board, pins, lifted, index, offer.channel, plan)
    prove is_in_branch(placed, pins.with_item_at(cell, true), plan)
    only_bystanders_stay_home(board, placed, cell, offer.channel, plan)
    paid = as_paid(blockers(board, cell, offer.channel))
    prove owed_by_lifted(board.site, paid, plan) == 0
    count_join(
      lifted.swap_removed(index),
      paid,
      each => not each.is_paid and is_retuned(board.site, plan, each.cell),
    )
    prove owed_by_lifted(board.site, rest, plan)
      == owed_by_lifted(board.site, lifted.swap_removed(index), plan)
  }
}

// The first offers were dead ends, and the rest cost more than the allowance.
proof fn no_offer_is_left(
  board: Board,
  pins: [Bool],
  lifted: [Lifted],
  allowance: Int,
  was_cut_off: Bool,
  index: Size,
  offers: [Offer],
  tried: Size,
) {
  require are_waiting(board, pins, lifted)
  require index < lifted.size,
    has_fair_offers(board, pins, lifted[index], offers),
    tried <= offers.size
  require every i in 0..tried {
    is_dead_end_with(
      board,
      pins,
      lifted,
      allowance,
      was_cut_off,
      lifted[index].cell,
      offers[i].channel,
    )
  }

  require every i in tried..offers.size { was_cut_off and offers[i].price > allowance }
  claim is_dead_end(board, pins, lifted, allowance, was_cut_off)

  prove every plan: List<Channel?> {
    if is_in_branch(board, pins, plan) { was_cut_off and owed(board, lifted, plan) > allowance }
  } by {
    plan_owes_its_offer(
      board,
      pins,
      lifted,
      index,
      channel_in(plan, lifted[index].cell) else 1,
      plan,
    )
  }
}

// Only radios that have to leave a barred channel are paid for.
spec fn are_rightly_paid(site: Site, lifted: [Lifted]) -> Bool {
  every each in lifted {
    if each.is_paid {
      home_of(site, each.cell) is some(home) and site.bars.is_barred(each.cell, home)
    }
  }
}

spec fn paid_for(lifted: [Lifted]) -> Int { lifted.count(each => each.is_paid) }

// A plan retunes the radios that are paid for, besides those that it owes.
proof fn plan_pays_for_lifted(board: Board, lifted: [Lifted], plan: [Channel?]) {
  require lifted.all_distinct(each => each.cell),
    every each in lifted {
      channel_in(board.channels, each.cell) is none and each.cell < board.channels.size
    }

  require are_rightly_paid(board.site, lifted), is_plan(board.site, plan)
  claim paid_for(lifted) + owed(board, lifted, plan) <= retunings(board.site, plan)

  cells = lifted.map(each => each.cell)
  count_among_all(cells, board.channels.size, cell => is_retuned(board.site, plan, cell))
  prove paid_for(lifted) + owed_by_lifted(board.site, lifted, plan)
    <= cells.count(cell => is_retuned(board.site, plan, cell))
  prove owed_at_home(board, plan) + range_list(0, board.channels.size)
      .count(cell => is_retuned(board.site, plan, cell) and any each in cells { each == cell })
    <= retunings(board.site, plan)
}

proof fn paid_cells_are_retuned(board: Board, lifted: [Lifted]) {
  require lifted.all_distinct(each => each.cell),
    every each in lifted {
      channel_in(board.channels, each.cell) is none and each.cell < board.channels.size
    }

  require are_rightly_paid(board.site, lifted)
  claim needs_at_least(board.site, paid_for(lifted))

  prove every plan: List<Channel?> {
    if is_plan(board.site, plan) { retunings(board.site, plan) >= paid_for(lifted) }
  } by {
    plan_pays_for_lifted(board, lifted, plan)
  }
}

// With nothing pinned, the branch has every low plan, and none owes more than it retunes.
proof fn dead_end_rules_out_plans(
  board: Board,
  pins: [Bool],
  lifted: [Lifted],
  allowance: Int,
  was_cut_off: Bool,
) {
  require are_waiting(board, pins, lifted), not pins.has(true), are_rightly_paid(board.site, lifted)
  require is_dead_end(board, pins, lifted, allowance - paid_for(lifted), was_cut_off)
  claim if board.has_locks_at_home() {
    needs_at_least(board.site, allowance + 1) and (was_cut_off or has_no_plan(board.site))
  }

  if board.has_locks_at_home() {
    prove every plan: List<Channel?> {
      if is_low_plan(board.site, plan) { was_cut_off and retunings(board.site, plan) > allowance }
    } by {
      plan_pays_for_lifted(board, lifted, plan)
    }

    low_plans.bound_holds_for_all(board.site, allowance + 1)
    if not was_cut_off { low_plans.none_low_means_none(board.site) }
  }
}
