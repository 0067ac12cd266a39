// Why a site gets no plan, and the reasons that show without any search.
import ./legacy { Pair }
import ./plans { has_no_plan }
import ./site { Channel, Site, clash }

pub type NoPlan =
  | locked_on_bar(cell: Size, channel: Channel)
  | all_barred(Size)
  | locked_clash(Pair)
  | impossible(Size?)  // With a cell that there's no room for, if one was singled out.
  | gave_up

// Names the first cell whose bars leave it nowhere to be.
pub fn barred_out(site: Site) -> NoPlan? {
  claim if result is not none { has_no_plan(site) }

  for index, cell in site.cells {
    if cell.is_locked and cell.channel is some(home) and not site.bars.allows(index, home) {
      return :locked_on_bar(index, home)
    }

    if site.bars.next_above(index, 0, site.channel_count) is none { return :all_barred(index) }
  }

  none
}

pub fn locked_clash(site: Site) -> Pair? {
  site.pairs.first_where(pair => {
    (first, second) = (site.cells[pair.first], site.cells[pair.second])
    first.is_locked
      and second.is_locked
      and first.channel is some(one)
      and second.channel is some(other)
      and clash(one, other, pair.gap)
  })
}
