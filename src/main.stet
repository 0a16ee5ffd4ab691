// coffee-trial TRIAL
//
// Exits with 1 if the blocks don't fit, and 2 if the trial can't be read.
import cli
import io
import json
import system
import ./layout
import ./plan
import ./trial

// Plans a randomized coffee variety trial on a sloping field.
data Options {
  trial: cli.File,  // the JSON file that describes the field and the trial
}

Options is cli.Cli { trial as "TRIAL" }

fn report(exit_code: u8, message: Str) -> u8 {
  io.report(exit_code, "coffee-trial: {system.unquoted_line(message)}")
}

fn main() -> u8 {
  options = cli.read<Options>("coffee-trial") catch e { return cli.report(e) }
  made = plan.make(trial.read(io.read(options.trial.path()))) catch e {
    return match e {
      layout.TooSmall(room) => report(1, room.message())
      io.Error(reason) => report(2, "{reason}")
      json.Error(reason) => report(2, "{reason}")
      trial.Mistake(mistake) => report(2, mistake.message())
    }
  }

  Console.print("{made.plots.size} plots, {made.tags.size} tags")
  0
}
