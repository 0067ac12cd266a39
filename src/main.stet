// retune CELLS SURVEY --channels N [--effort N]
//
// Prints the steps that fit a factory's new radio cells into its channel plan.
import cli
import io
import system
import ./inputs
import ./legacy { Legacy }
import ./planner { NoPlan }
import ./report
import ./site { Channel, Site }
import ./survey

type Factor = Int where 1 <= it <= 1_000_000

// Fits new radio cells into a channel plan, retuning few radios.
data Options {
  cells: cli.File,     // CSV with the columns cell, channel (blank if it's new) and locked
  survey: cli.File,    // CSV with the columns spot, cell and dbm
  channels: Channel,   // the band is the channels from 1 to N
  effort: Factor = 1,  // search up to N times as long
}

Options is cli.Cli {
  cells as "CELLS", survey as "SURVEY", channels as "--channels N", effort as "--effort N"
}

table Trouble | exit_code: u8 {
  no_plan     | 1
  bad_input   | 2
  lost_output | 3
  gave_up     | 4
  wrong_map   | 5
}

type Failure { trouble: Trouble, message: Text }

fn bad_input(message: Str) -> Failure { Failure { trouble: :bad_input, message } }

fn read_text(file: cli.File) -> Text {
  io.read_text(file.path()) catch e { fail bad_input("{e.unquoted()}") }
}

fn load_site(options: Options) -> Site {
  cells = inputs.read_cells(read_text(options.cells), options.channels) catch inputs.Mistake(e) {
    fail bad_input("{options.cells.text()}: {e.message}")
  }

  readings = inputs.read_survey(read_text(options.survey), cells) catch inputs.Mistake(e) {
    fail bad_input("{options.survey.text()}: {e.message}")
  }

  pairs = Legacy.interfering_pairs(cells.size, readings)
  survey.check_map(readings, pairs) catch wrong {
    fail Failure { trouble: :wrong_map, message: report.wrong_map_text(cells, wrong) }
  }

  Site.new(options.channels, cells, pairs)
}

fn run(options: Options) {
  site = load_site(options)
  old_plan = Legacy.list_order_channels(site.cells.size, site.pairs, site.channel_count)
    .map(channel => Channel.of(channel))
  plan = planner.plan(site, old_plan, planner.usual_effort.times(options.effort)) catch reason {
    trouble: Trouble = if reason is :gave_up { :gave_up } else { :no_plan }
    fail Failure { trouble, message: report.no_plan_text(site, reason) }
  }

  text = report.plan_text(site, plan, old_plan)
  io.with_stdout(add => add(text)) catch e {
    fail Failure { trouble: :lost_output, message: "the output is incomplete: {e.text()}" }
  }
}

fn main() -> u8 {
  options = cli.read<Options>("retune") catch e { return cli.report(e) }
  run(options) catch failure {
    return io.report(failure.trouble.exit_code, "retune: {system.unquoted_line(failure.message)}")
  }

  0
}
