// How the tests measure plans and steps. This counts for itself, and doesn't use disruption.stet.
import ./order
import ./safety { Step }
import ./samples { all_plans }
import ./site { Channel, Site }

// What a factory minds, worst first.
pub data Harm { retuned: Int, outages: Int = 0, second_retunings: Int = 0 }

Harm is Ordered

expect Harm { retuned: 1, second_retunings: 9 }
  < Harm { retuned: 1, outages: 1 }
  < Harm { retuned: 2 }

pub fn harm(site: Site, steps: [Step]) -> Harm {
  outages = steps.count(step => step.channel is none)
  second_retunings = steps.size - outages - Set.of(steps.map(step => step.cell)).size
  Harm { retuned: retuned_by(site, steps), outages, second_retunings }
}

pub fn harm_of_plan(site: Site, target: [Channel?]) -> Harm {
  harm(site, order.working_order(site, target))
}

pub fn retuned_by(site: Site, steps: [Step]) -> Int {
  Set.of(steps.map(step => step.cell)).count(cell => site.cells[cell].channel is not none)
}

// The answer by brute force, which is none if there's no plan.
pub fn fewest_retunings(site: Site) -> Int? {
  all_plans(site).map(plan => retunings_in(site, plan)).min()
}

// The harm of each plan that retunes the fewest radios, by brute force.
pub fn harms_of_smallest(site: Site) -> List<Harm> {
  plans = all_plans(site)
  fewest = plans.map(plan => retunings_in(site, plan)).min()
  plans.filter(plan => retunings_in(site, plan) == fewest).map(plan => harm_of_plan(site, plan))
}

fn retunings_in(site: Site, plan: [Channel?]) -> Int {
  var count = 0
  for index, cell in site.cells {
    if cell.channel is not none and cell.channel != plan[index] { count += 1 }
  }

  count
}

pub fn channels_after(site: Site, steps: [Step]) -> List<Channel?> {
  var channels = site.channels()
  for step in steps { channels[step.cell] = step.channel }
  channels
}
