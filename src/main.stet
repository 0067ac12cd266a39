// retune CELLS SURVEY --channels N [--bar LIST]... [--cell-bars FILE]... [--effort N] [--back-out]
//
// Prints the steps that fit a factory's new radio cells into its channel plan.
import cli
import io
import system
import ./bars { Bars, Span }
import ./effort { usual_effort }
import ./inputs
import ./legacy { Legacy }
import ./planner
import ./plans
import ./report
import ./safety
import ./site { Cell, Channel, Site }
import ./survey
import ./way_back

type Factor = Int where 1 <= it <= 1_000_000

// Fits new radio cells into a channel plan, retuning few radios.
data Options {
  cells: cli.File,            // CSV with the columns cell, channel (blank if it's new) and locked
  survey: cli.File,           // CSV with the columns spot, cell and dbm
  channels: Channel,          // the band is the channels from 1 to N
  bar: List<Text>,            // channels that no cell may use, such as 3,7-9
  cell_bars: List<cli.File>,  // CSV with the columns cell and barred (a LIST)
  effort: Factor = 1,         // search up to N times as long
  back_out: Bool,             // also print the steps that undo the plan
}

Options is cli.Cli {
  cells as "CELLS",
  survey as "SURVEY",
  channels as "--channels N",
  bar as "--bar LIST",
  cell_bars as "--cell-bars FILE",
  effort as "--effort N",
  back_out as "--back-out"
}

fn Options.has_bars(self) -> Bool { not @bar.is_empty() or not @cell_bars.is_empty() }

table Trouble | exit_code: u8 {
  no_plan     | 1
  bad_input   | 2
  lost_output | 3
  gave_up     | 4
  wrong_map   | 5
}

type Failure { trouble: Trouble, message: Text }

fn bad_input(message: Str) -> Failure { Failure { trouble: :bad_input, message } }

fn read_text(file: cli.File) -> Text {
  io.read_text(file.path()) catch e { fail bad_input("{e.unquoted()}") }
}

// Returns the spans that are barred for every cell, and those for each single cell.
fn read_bars(options: Options, cells: [Cell]) -> (List<Span>, List<List<Span>>) {
  claim if succeeds and not options.has_bars() { result.0.is_empty() and result.1.is_empty() }

  var for_all = List<Span>()
  for list in options.bar {
    spans = inputs.read_spans(list, options.channels) catch e {
      fail bad_input("--bar: {e.message}")
    }

    for_all.append(spans)
  }

  var by_cell = List<List<Span>>()
  for file in options.cell_bars {
    by_cell.grow_to(cells.size, [])
    inputs.read_cell_bars(
      read_text(file),
      cells,
      options.channels,
      edit by_cell,
    ) catch inputs.Mistake(e) {
      fail bad_input("{file.text()}: {e.message}")
    }
  }

  (for_all, by_cell)
}

fn load_site(options: Options) -> Site {
  // The site has the band that was asked for, the cells that were read, and the survey's own map.
  claim if succeeds { result.channel_count == options.channels }
  claim if succeeds {
    any inputs.read_cells(_, _) returned listed { result.cells == listed }
  }

  claim if succeeds {
    any inputs.read_survey(_, _) returned heard { survey.is_map_of(heard, result.pairs) }
  }

  // It bars just what was read.
  claim if succeeds {
    any read_bars(_, _) returned listed {
      every cell: Int {
        every channel: Int {
          result.bars.is_barred(cell, channel) == bars.is_listed(listed.0, listed.1, cell, channel)
        }
      }
    }
  }

  // Nothing is planned on a reading that can't be right, or for a cell that was never really heard.
  claim if succeeds {
    any inputs.read_survey(_, _) returned heard { survey.is_believable(heard, result.cells.size) }
  }

  // Both of these compare every two readings at a spot, so repeats would square their time.
  claim before Legacy.interfering_pairs(_, given) { survey.has_no_repeats(given) }
  claim before survey.check_map(given, _) { survey.has_no_repeats(given) }

  cells = inputs.read_cells(read_text(options.cells), options.channels) catch inputs.Mistake(e) {
    fail bad_input("{options.cells.text()}: {e.message}")
  }

  (for_all, by_cell) = read_bars(options, cells)
  barred = if options.has_bars() { Bars.of(for_all, by_cell) } else { Bars.not_given() }

  all_readings = inputs.read_survey(read_text(options.survey), cells) catch inputs.Mistake(e) {
    fail bad_input("{options.survey.text()}: {e.message}")
  }

  readings = survey.strongest(all_readings)
  pairs = Legacy.interfering_pairs(cells.size, readings)
  survey.check_map(readings, pairs) catch wrong {
    fail Failure { trouble: :wrong_map, message: report.wrong_map_text(cells, wrong) }
  }

  Site.new(options.channels, cells, pairs, survey.cells_by_spot(readings), barred)
}

spec fn as_plan(answer: [Int]) -> [Channel?] { answer.map(channel => Channel.of(channel)) }

fn run(options: Options) {
  // All that's ever printed is the true report of steps that keep the rules on the loaded site.
  claim before print(printed) {
    any load_site(_) returned loaded {
      any planner.plan(_, _, _) returned found {
        safety.keeps_the_rules(loaded, found.steps)
          and report.is_report_of(loaded, found, printed.bytes)
      }
    }
  }

  // If it's asked for, the text ends with the true report of a way back that keeps the rules too.
  claim before print(printed) {
    last load_site(_) returned loaded
      and last planner.plan(_, _, _) returned found
      and if options.back_out {
        last way_back.undo(_, _) returned back
          and safety.is_way_back(loaded, found.steps, back)
          and printed.bytes.ends_with(report.way_back_report(loaded, found.steps, back))
      }
  }

  claim never uses Stdout except [print]
  claim if succeeds { print returned _ }
  claim if fails failure and failure.trouble is :no_plan {
    any load_site(_) returned loaded { plans.has_no_plan(loaded) }
  }

  // If the old module's answer is usable, it neither prints a larger plan nor gives up.
  claim before print(_) {
    last load_site(_) returned loaded
      and last Legacy.list_order_channels(_, _, _) returned answer
      and last planner.plan(_, _, _) returned found
      and if plans.is_plan(loaded, as_plan(answer)) {
        plans.retunings(loaded, safety.plan_after(loaded, found.steps))
          <= plans.retunings(loaded, as_plan(answer))
      }
  }

  claim if fails failure and failure.trouble is :gave_up {
    last load_site(_) returned loaded
      and last Legacy.list_order_channels(_, _, _) returned answer
      and not plans.is_plan(loaded, as_plan(answer))
  }

  site = load_site(options)
  old_plan = Legacy.list_order_channels(site.cells.size, site.pairs, site.channel_count)
    .map(channel => Channel.of(channel))
  plan = planner.plan(site, old_plan, usual_effort.times(options.effort)) catch reason {
    trouble: Trouble = if reason is :gave_up { :gave_up } else { :no_plan }
    fail Failure { trouble, message: report.no_plan_text(site, reason) }
  }

  var text = report.plan_text(site, plan, old_plan)
  if options.back_out {
    text.add(report.way_back_text(site, plan.steps, way_back.undo(site, plan.steps)))
  }

  print(text)
}

fn print(text: Str) {
  claim if succeeds { io.printed() == text.bytes }

  io.with_stdout(add => add(text)) catch e {
    fail Failure { trouble: :lost_output, message: "the output is incomplete: {e.text()}" }
  }
}

fn main() -> u8 {
  options = cli.read<Options>("retune") catch e { return cli.report(e) }
  run(options) catch failure {
    return io.report(failure.trouble.exit_code, "retune: {system.unquoted_line(failure.message)}")
  }

  0
}
