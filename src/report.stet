// Words a plan for the person who will carry it out.
import unicode
import ./disruption { Disruption }
import ./order
import ./planner { NoPlan, Plan }
import ./safety { Step }
import ./site { Cell, Channel, Site }
import ./survey { WrongMap }

pub fn plan_text(site: Site, plan: Plan, old_plan: [Channel?]) -> Text {
  proved require safety.keeps_the_rules(site, plan.steps)

  names = switched_off(plan.steps).map(cell => site.cells[cell].name)
  outages = if names.is_empty() {
    "No radio has to be switched off."
  } else {
    "Switched off temporarily: {names.join(", ")}"
  }

  ours = disruption.measure(site, plan.steps)
  theirs = disruption.measure(site, order.working_order(site, old_plan))
  size = size_verdict(ours.retuned, plan.fewest_possible)
  "{steps_text(site, plan.steps)}\n{outages}\n{size}\n\n{comparison(ours, theirs)}"
}

fn size_verdict(retuned: Size, fewest_possible: Int) -> Text {
  if retuned == fewest_possible { return "No plan retunes fewer radios." }
  "A plan that retunes fewer radios may exist, but none retunes fewer than {fewest_possible}."
}

fn comparison(ours: Disruption, theirs: Disruption) -> Text {
  rows: List<List<Text>> = [
    ["", "This plan", "Old module"],
    ["Radios retuned", "{ours.retuned}", "{theirs.retuned}"],
    ["Radios retuned twice", "{ours.retuned_twice}", "{theirs.retuned_twice}"],
    ["Radios switched off temporarily", "{ours.switched_off}", "{theirs.switched_off}"],
    ["Locked radios disturbed", "{ours.locks_broken}", "{theirs.locks_broken}"],
    ["Cells left without a channel", "{ours.stranded}", "{theirs.stranded}"],
  ]

  unicode.format_table(rows, [:left, :right, :right])
}

fn switched_off(steps: [Step]) -> List<Size> {
  claim every step in steps {
    if step.channel is none { result.has(step.cell) }
  }

  steps.filter(step => step.channel is none).map(step => step.cell)
}

fn steps_text(site: Site, steps: [Step]) -> Text {
  if steps.is_empty() { return "Nothing has to change.\n" }

  var last_steps = Map<Size, Int>()
  for index, step in steps { last_steps[step.cell] = index }

  var text = "", live = site.channels()
  for index, step in steps {
    action = instruction(site.cells[step.cell], live[step.cell], step.channel)
    remark = if last_steps.get(step.cell) == index { "" } else { " (temporarily)" }
    text.add("{index + 1}. {action}{remark}\n")
    live[step.cell] = step.channel
  }

  text
}

fn instruction(cell: Cell, before: Channel?, after: Channel?) -> Text {
  match (before, after) {
    (_, none) => "Switch off {cell.name}"
    (some(from), some(to)) => "Retune {cell.name} from channel {from} to {to}"
    (none, some(to)) if cell.channel is none => "Switch on new cell {cell.name} on channel {to}"
    (none, some(to)) => "Switch {cell.name} back on, on channel {to}"
  }
}

pub fn no_plan_text(site: Site, reason: NoPlan) -> Text {
  match reason {
    :locked_clash(pair) => {
      names = "{site.cells[pair.first].name} and {site.cells[pair.second].name}"
      "there's no plan: {names} are both locked, but need to be {pair.gap.with_noun("channel")} apart"
    }
    :impossible(cell) => {
      who = if cell is some(stuck) { site.cells[stuck].name } else { "every cell" }
      "there's no plan: making room for {who} needs more channels or fewer locks"
    }
    :gave_up => "no plan was found, though there may be one. Try a higher --effort"
  }
}

pub fn wrong_map_text(cells: [Cell], wrong: WrongMap) -> Text {
  names = "{cells[wrong.cells.0].name} and {cells[wrong.cells.1].name}"
  fault = match wrong.fault {
    :listed_twice => "it lists {names} twice"
    :wrong_gap(listed, needed) =>
      "it gives {names} a gap of {listed}, but the survey gives {needed}"
  }

  "the old module's interference map is wrong: {fault}"
}
