// Puts the changes from a site's channels to a target plan in an order that creates no clash.
//
// That takes two passes. The first writes a draft, which breaks each ring as it comes to it. The
// second looks back over the draft, and takes out the outages that aren't needed.
import ./bars { Bars }
import ./change { Change }
import ./draft
import ./outages
import ./safety { Step }
import ./site { Channel, Site }

// How many of the passes are run. A draft is safe too.
pub type Stage = draft | final

// The target has to keep every pair apart.
pub fn working_order(site: Site, target: [Channel?]) -> List<Step> {
  all_steps(Change(site, target))
}

// The old module knows nothing of bars. A live radio that it gives no channel is switched off for
// good.
pub fn old_module_order(site: Site, target: [Channel?]) -> List<Step> {
  no_bars = Bars.not_given()
  all_steps(Change { site, bars: no_bars, target })
}

fn all_steps(change: Change) -> List<Step> {
  var live = change.site.channels()
  changed = change.site.cells_where(cell => change.target[cell] != live[cell])
  movers = changed.filter(cell => live[cell] is not none)
  var steps = steps_of(change, movers, edit live, :final)

  // New cells come last, when nothing is in their way.
  for cell in changed {
    if live[cell] is none { steps.push(Step { cell, channel: change.target[cell] }) }
  }

  steps
}

// The steps of just these live radios, in a time that doesn't grow with the site. A mover's rivals
// that also move have to be among them. `live` is room to work in, and holds `site.channels()`
// before and after.
pub fn steps_of(
  change: Change,
  movers: [Size],
  edit live: List<Channel?>,
  stage: Stage,
) -> List<Step> {
  steps = draft.write(change, movers.sorted(), edit live)
  match stage {
    :draft => steps
    :final => outages.save(change, steps)
  }
}
