// What "a plan", "the smallest" and "no plan" mean in the claims. None of this runs. It's written
// against the old module's pairs, and shares no code with the search.
import ./site { Channel, Site }

pub spec fn channel_in(plan: [Channel?], cell: Int) -> Channel? { plan.get(cell) else none }
pub spec fn home_of(site: Site, cell: Int) -> Channel? { site.cells.get(cell)?.channel }

// Every cell has a channel of the band that isn't barred for it, no locked radio has moved, and
// every pair is apart.
pub spec fn is_plan(site: Site, plan: [Channel?]) -> Bool {
  plan.size == site.cells.size
    and every index, cell in site.cells {
      plan[index] is some(channel)
        and channel <= site.channel_count
        and not site.bars.is_barred(index, channel)
        and (not cell.is_locked or cell.channel == channel)
    }
    and every pair in site.pairs {
      channel_in(plan, pair.first) is some(one)
        and channel_in(plan, pair.second) is some(other)
        and (one >= other + pair.gap or other >= one + pair.gap)
    }
}

pub spec fn is_retuned(site: Site, plan: [Channel?], cell: Int) -> Bool {
  home_of(site, cell) is some(home) and channel_in(plan, cell) is some(channel) and channel != home
}

pub spec fn retunings(site: Site, plan: [Channel?]) -> Int {
  range_list(0, site.cells.size).count(cell => is_retuned(site, plan, cell))
}

pub spec fn needs_at_least(site: Site, count: Int) -> Bool {
  every plan: List<Channel?> {
    if is_plan(site, plan) { retunings(site, plan) >= count }
  }
}

pub spec fn has_no_plan(site: Site) -> Bool {
  every plan: List<Channel?> { not is_plan(site, plan) }
}
