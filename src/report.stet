// Words a plan for the person who will carry it out.
import unicode
import ./disruption { Disruption }
import ./no_plan { NoPlan }
import ./order
import ./planner { Plan }
import ./plans { has_no_plan, home_of, needs_at_least, retunings }
import ./safety { Step, channel_after, plan_after }
import ./site { Cell, Channel, Site }
import ./survey { WrongMap }

spec fn name_of(site: Site, cell: Int) -> [u8] {
  if site.cells.get(cell) is some(found) { found.name.bytes } else { [] }
}

// What the reader has to do to this step's radio, given where the earlier steps left it.
spec fn action_at(site: Site, earlier: [Step], step: Step) -> [u8] {
  cell = site.cells.get(step.cell) else return []
  if step.channel is none and cell.channel is none {
    return "Switch off new cell {cell.name}".bytes
  }

  to = step.channel else return "Switch off {cell.name}".bytes
  if channel_after(site, earlier, step.cell) is some(from) {
    return "Retune {cell.name} from channel {from} to {to}".bytes
  }

  if cell.channel is none {
    return "Switch on new cell {cell.name} on channel {to}".bytes
  }

  "Switch {cell.name} back on, on channel {to}".bytes
}

spec fn is_temporary(steps: [Step], at: Int) -> Bool {
  steps.get(at) is some(step) and any later in at + 1..steps.size { steps[later].cell == step.cell }
}

spec fn line_at(site: Site, steps: [Step], first: Int, at: Int) -> [u8] {
  step = steps.get(at) else return []
  "{at - first + 1}. ".bytes
    + action_at(site, steps[..at], step)
    + if is_temporary(steps, at) { " (temporarily)\n".bytes } else { "\n".bytes }
}

// The steps before `first` have been carried out already.
spec fn listing(site: Site, steps: [Step], first: Int) -> [u8] {
  if first == steps.size { return "Nothing has to change.\n".bytes }
  range_list(first, steps.size).flat_map(at => line_at(site, steps, first, at))
}

// It names the radio of each step that switches one off, and no other.
spec fn outage_line(site: Site, steps: [Step]) -> [u8] {
  names = steps.filter(step => step.channel is none).map(step => name_of(site, step.cell))
  if names.is_empty() { return "No radio has to be switched off.".bytes }
  "Switched off temporarily: ".bytes + names.join(", ")
}

spec fn is_true_verdict(site: Site, plan: Plan, line: [u8]) -> Bool {
  if line == "No plan retunes fewer radios.".bytes {
    return needs_at_least(site, retunings(site, plan_after(site, plan.steps)))
  }

  line
      == "A plan that retunes fewer radios may exist, but none retunes fewer than {plan.fewest_possible}.".bytes
    and needs_at_least(site, plan.fewest_possible)
}

// This covers all of the text above the comparison.
pub spec fn is_report_of(site: Site, plan: Plan, text: [u8]) -> Bool {
  any verdict: Text {
    is_true_verdict(site, plan, verdict.bytes)
      and (
        listing(site, plan.steps, 0)
          + "\n".bytes
          + outage_line(site, plan.steps)
          + "\n{verdict}\n\n".bytes
      ).is_prefix_of(text)
  }
}

pub fn plan_text(site: Site, plan: Plan, old_plan: [Channel?]) -> Text {
  proved require safety.keeps_the_rules(site, plan.steps)
  proved require needs_at_least(site, plan.fewest_possible)
  claim is_report_of(site, plan, result.bytes)

  outages = outages_text(site, plan.steps)
  ours = disruption.measure(site, plan.steps)
  theirs = disruption.measure(site, order.old_module_order(site, old_plan))
  size = size_verdict(ours.retuned, plan.fewest_possible)
  prove is_true_verdict(site, plan, size.bytes)
  "{steps_text(site, plan.steps, 0)}\n{outages}\n{size}\n\n{comparison(ours, theirs, site.bars.are_given)}"
}

fn size_verdict(retuned: Size, fewest_possible: Int) -> Text {
  if retuned == fewest_possible { return "No plan retunes fewer radios." }
  "A plan that retunes fewer radios may exist, but none retunes fewer than {fewest_possible}."
}

fn comparison(ours: Disruption, theirs: Disruption, has_bars: Bool) -> Text {
  var rows: List<List<Text>> = [
    ["", "This plan", "Old module"],
    ["Radios retuned", "{ours.retuned}", "{theirs.retuned}"],
    ["Radios retuned twice", "{ours.retuned_twice}", "{theirs.retuned_twice}"],
    ["Radios switched off temporarily", "{ours.switched_off}", "{theirs.switched_off}"],
    ["Locked radios disturbed", "{ours.locks_broken}", "{theirs.locks_broken}"],
    ["Cells left without a channel", "{ours.stranded}", "{theirs.stranded}"],
  ]

  if has_bars {
    rows.push(["Cells left on a barred channel", "{ours.barred}", "{theirs.barred}"])
  }

  unicode.format_table(rows, [:left, :right, :right])
}

fn outages_text(site: Site, steps: [Step]) -> Text {
  claim result.bytes == outage_line(site, steps)

  names = steps.filter(step => step.channel is none).map(step => site.cells[step.cell].name)
  if names.is_empty() { return "No radio has to be switched off." }
  "Switched off temporarily: {names.join(", ")}"
}

// Lists the steps from `first` on.
fn steps_text(site: Site, steps: [Step], first: Size) -> Text {
  require first <= steps.size
  claim result.bytes == listing(site, steps, first)

  if first == steps.size { return "Nothing has to change.\n" }

  var last_steps = Map<Size, Int>()
  for index, step in steps {
    invariant every at in 0..index {
      last_steps.get(steps[at].cell) is some(last)
        and at <= last < index
        and steps[last].cell == steps[at].cell
    }

    last_steps[step.cell] = index
  }

  var text = "", live = channels_after(site, steps[..first])
  for index in first..steps.size {
    invariant text.bytes == range_list(first, index).flat_map(at => line_at(site, steps, first, at))
    invariant live.size == site.cells.size
    invariant every cell in 0..live.size { live[cell] == channel_after(site, steps[..index], cell) }

    step = steps[index]
    action = instruction(site.cells[step.cell], live[step.cell], step.channel)
    remark = if last_steps.get(step.cell) == index { "" } else { " (temporarily)" }
    prove action.bytes == action_at(site, steps[..index], step)
    prove is_temporary(steps, index) == (last_steps.get(step.cell) != index)
    text.add("{index - first + 1}. {action}{remark}\n")
    live[step.cell] = step.channel
  }

  text
}

fn channels_after(site: Site, steps: [Step]) -> List<Channel?> {
  claim result.size == site.cells.size
  claim every cell in 0..result.size { result[cell] == channel_after(site, steps, cell) }

  var live = site.channels()
  for step in steps { live[step.cell] = step.channel }

  live
}

fn instruction(cell: Cell, before: Channel?, after: Channel?) -> Text {
  match (before, after) {
    (_, none) if cell.channel is none => "Switch off new cell {cell.name}"
    (_, none) => "Switch off {cell.name}"
    (some(from), some(to)) => "Retune {cell.name} from channel {from} to {to}"
    (none, some(to)) if cell.channel is none => "Switch on new cell {cell.name} on channel {to}"
    (none, some(to)) => "Switch {cell.name} back on, on channel {to}"
  }
}

spec fn way_back_outage_line(site: Site, back: [Step]) -> [u8] {
  outages = back.filter(step => step.channel is none and home_of(site, step.cell) is not none)
  if outages.is_empty() { [] } else { outage_line(site, outages) + "\n".bytes }
}

spec fn is_as_it_was(site: Site, steps: [Step]) -> Bool {
  every index, cell in site.cells { channel_after(site, steps, index) == cell.channel }
}

spec fn difference_at(site: Site, steps: [Step], index: Int) -> [u8] {
  cell = site.cells.get(index) else return []
  home = cell.channel else return []
  now = channel_after(site, steps, index) else return []
  "{cell.name} stays on channel {now} instead of {home}".bytes
}

spec fn differences_below(site: Site, steps: [Step], end: Int) -> [[u8]] {
  range_list(0, end)
    .filter(cell => channel_after(site, steps, cell) != home_of(site, cell))
    .map(cell => difference_at(site, steps, cell))
}

spec fn closing_line(site: Site, steps: [Step]) -> [u8] {
  if is_as_it_was(site, steps) { return "Everything is then as it was.\n".bytes }
  "Not as it was, to avoid a clash or a barred channel: ".bytes
    + differences_below(site, steps, site.cells.size).join(", ")
    + ".\n".bytes
}

// All of the text below the comparison.
pub spec fn way_back_report(site: Site, steps: [Step], back: [Step]) -> [u8] {
  "\nTo back out:\n".bytes
    + listing(site, steps + back, steps.size)
    + "\n".bytes
    + way_back_outage_line(site, back)
    + closing_line(site, steps + back)
}

pub fn way_back_text(site: Site, steps: [Step], back: [Step]) -> Text {
  proved require safety.is_way_back(site, steps, back)
  claim result.bytes == way_back_report(site, steps, back)

  both = steps + back
  outages = back.filter(step => step.channel is none and site.cells[step.cell].channel is not none)
  named = if outages.is_empty() { "" } else { "{outages_text(site, outages)}\n" }
  "\nTo back out:\n{steps_text(site, both, steps.size)}\n{named}{closing_text(site, both)}"
}

// It goes by where the steps really lead, and not by what they were meant to do.
fn closing_text(site: Site, steps: [Step]) -> Text {
  claim result.bytes == closing_line(site, steps)

  live = channels_after(site, steps)
  var differences = List<Text>()
  for index, cell in site.cells {
    invariant differences.map(text => text.bytes) == differences_below(site, steps, index)
    invariant differences.is_empty()
      == every done in 0..index { live[done] == site.cells[done].channel }

    if live[index] != cell.channel { differences.push(difference(cell, live[index])) }
  }

  if differences.is_empty() { return "Everything is then as it was.\n" }
  "Not as it was, to avoid a clash or a barred channel: {differences.join(", ")}.\n"
}

fn difference(cell: Cell, channel: Channel?) -> Text {
  (some(home), some(now)) =
    (cell.channel, channel) else panic("a way back leaves just the new cells off")
  "{cell.name} stays on channel {now} instead of {home}"
}

pub fn no_plan_text(site: Site, reason: NoPlan) -> Text {
  proved require reason is :gave_up or has_no_plan(site)

  match reason {
    :locked_on_bar(cell, channel) => "there's no plan: {site.cells[cell].name} is locked on channel {channel}, which is barred for it"
    :all_barred(cell) => "there's no plan: every channel is barred for {site.cells[cell].name}"
    :locked_clash(pair) => {
      names = "{site.cells[pair.first].name} and {site.cells[pair.second].name}"
      "there's no plan: {names} are both locked, but need to be {pair.gap.with_noun("channel")} apart"
    }
    :impossible(cell) => {
      who = if cell is some(stuck) { site.cells[stuck].name } else { "every cell" }
      rest = if site.bars.are_given { ", fewer locks or fewer bars" } else { " or fewer locks" }
      "there's no plan: making room for {who} needs more channels{rest}"
    }
    :gave_up => "no plan was found, though there may be one. Try a higher --effort"
  }
}

pub fn wrong_map_text(cells: [Cell], wrong: WrongMap) -> Text {
  names = "{cells[wrong.cells.0].name} and {cells[wrong.cells.1].name}"
  fault = match wrong.fault {
    :listed_twice => "it lists {names} twice"
    :wrong_gap(listed, needed) =>
      "it gives {names} a gap of {listed}, but the survey gives {needed}"
  }

  "the old module's interference map is wrong: {fault}"
}
