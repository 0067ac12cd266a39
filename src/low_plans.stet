// The search only tries a cell's home and its lowest allowed channels. This proves that it loses
// nothing by that, since any plan can be lowered without retuning another radio. None of this runs.
import ./legacy { widest_gap }
import ./plans { channel_in, has_no_plan, home_of, is_plan, is_retuned, needs_at_least, retunings }
import ./site { Channel, Rival, Site }

// Each rival blocks at most `2 * widest_gap - 1` channels, so they can't block this many.
spec fn low_count(rivals: [Rival]) -> Int { rivals.size * (2 * widest_gap - 1) + 1 }

pub spec fn is_low_or_home(site: Site, cell: Int, channel: Int) -> Bool {
  rivals = site.rivals.get(cell) else return false
  is_low =
    channel <= site.channel_count and site.bars.allowed_below(cell, channel) < low_count(rivals)
  not site.bars.is_barred(cell, channel) and (is_low or home_of(site, cell) == channel)
}

spec fn is_low_up_to(site: Site, plan: [Channel?], count: Int) -> Bool {
  every cell in 0..count {
    channel_in(plan, cell) is some(channel) and is_low_or_home(site, cell, channel)
  }
}

pub spec fn is_low_plan(site: Site, plan: [Channel?]) -> Bool {
  is_plan(site, plan) and is_low_up_to(site, plan, plan.size)
}

pub spec fn is_in_the_way(rival: Rival, channel: Int, plan: [Channel?]) -> Bool {
  channel_in(plan, rival.cell) is some(theirs) and theirs - rival.gap < channel < theirs + rival.gap
}

spec fn is_blocked(rivals: [Rival], channel: Int, plan: [Channel?]) -> Bool {
  any rival in rivals { is_in_the_way(rival, channel, plan) }
}

proof fn one_rival_blocks_few(rival: Rival, plan: [Channel?], top: Int) {
  require top >= 0
  claim range_list(1, top + 1).count(channel => is_in_the_way(rival, channel, plan))
    <= max(0, min(2 * rival.gap - 1, top + rival.gap - (channel_in(plan, rival.cell) else 0)))

  if top > 0 { one_rival_blocks_few(rival, plan, top - 1) }
}

proof fn rivals_block_few(rivals: [Rival], plan: [Channel?], top: Int) {
  require top >= 0
  claim range_list(1, top + 1).count(channel => is_blocked(rivals, channel, plan))
    < low_count(rivals)

  if rivals.last() is some(last) {
    others = rivals[..rivals.size - 1]
    rivals_block_few(others, plan, top)
    one_rival_blocks_few(last, plan, top)
    channels = range_list(1, top + 1)
    prove channels.count(channel => is_blocked(rivals, channel, plan))
      <= channels.count(channel => is_blocked(others, channel, plan))
        + channels.count(channel => is_in_the_way(last, channel, plan))
  }
}

spec fn is_free(site: Site, plan: [Channel?], cell: Int, channel: Int) -> Bool {
  site.rivals.get(cell) is some(rivals)
    and not site.bars.is_barred(cell, channel)
    and not is_blocked(rivals, channel, plan)
}

// It's low, since every allowed channel below it is blocked.
spec fn lowest_free(site: Site, plan: [Channel?], cell: Int, own: Channel) -> Int {
  require is_free(site, plan, cell, own), own <= site.channel_count
  claim 1 <= result <= own
    and is_free(site, plan, cell, result)
    and is_low_or_home(site, cell, result)

  lowest = range_list(1, own).first_where(channel => is_free(site, plan, cell, channel)) else own
  proof rivals_block_few(site.rivals[cell], plan, lowest - 1)
  lowest
}

// Moves one cell to its lowest free channel, unless it's low or at home already.
spec fn with_cell_lowered(site: Site, plan: [Channel?], cell: Int) -> [Channel?] {
  require is_plan(site, plan), 0 <= cell < plan.size
  claim is_plan(site, result) and retunings(site, result) <= retunings(site, plan)
  claim if is_low_up_to(site, plan, cell) { is_low_up_to(site, result, cell + 1) }

  if is_low_or_home(site, cell, plan[cell] else 0) { return plan }
  plan.with_item_at(cell, some(lowest_free(site, plan, cell, plan[cell] else 1)))
}

spec fn lowered(site: Site, plan: [Channel?], count: Int) -> [Channel?] {
  require is_plan(site, plan), 0 <= count <= plan.size
  claim is_plan(site, result) and retunings(site, result) <= retunings(site, plan)
  claim is_low_up_to(site, result, count)

  if count == 0 {
    plan
  } else {
    with_cell_lowered(site, lowered(site, plan, count - 1), count - 1)
  }
}

pub proof fn bound_holds_for_all(site: Site, count: Int) {
  require every plan: List<Channel?> {
    if is_low_plan(site, plan) { retunings(site, plan) >= count }
  }

  claim needs_at_least(site, count)

  prove every plan: List<Channel?> {
    if is_plan(site, plan) { retunings(site, plan) >= count }
  } by {
    prove is_low_plan(site, lowered(site, plan, plan.size))
  }
}

pub proof fn none_low_means_none(site: Site) {
  require every plan: List<Channel?> { not is_low_plan(site, plan) }
  claim has_no_plan(site)

  // No plan can retune more radios than there are.
  bound_holds_for_all(site, site.cells.size + 1)
}
