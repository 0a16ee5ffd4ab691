// coffee-trial TRIAL
//
// Exits with 2 if the trial can't be read.
import cli
import io
import json
import system
import ./trial

// Plans a randomized coffee variety trial on a sloping field.
data Options {
  trial: cli.File,  // the JSON file that describes the field and the trial
}

Options is cli.Cli { trial as "TRIAL" }

fn report(exit_code: u8, message: Str) -> u8 {
  io.report(exit_code, "coffee-trial: {system.unquoted_line(message)}")
}

fn main() -> u8 {
  options = cli.read<Options>("coffee-trial") catch e { return cli.report(e) }
  request = trial.read(io.read(options.trial.path())) catch e {
    return match e {
      io.Error(reason) => report(2, "{reason}")
      json.Error(reason) => report(2, "{reason}")
      trial.Mistake(mistake) => report(2, mistake.message())
    }
  }

  Console.print("{request.blocks} blocks of {request.varieties.size} varieties")
  0
}
