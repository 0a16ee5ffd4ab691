// coffee-trial TRIAL [--out FILE]
//
// Exits with 1 if the blocks don't fit, 2 for a mistake in the command or the trial, and 3 if the
// drawing can't be written.
import cli
import io
import json
import system
import ./fixing { Unmet }
import ./layout
import ./mistakes { Mistake }
import ./plan
import ./sheet
import ./trial

// Plans a randomized coffee variety trial on a sloping field, and draws it as an SVG.
data Options {
  trial: cli.File,  // the JSON file that describes the field and the trial
  out: cli.File?,   // save the drawing here instead of printing it
}

Options is cli.Cli { trial as "TRIAL", out as "-o --out FILE" }

fn log_line(message: Str) -> LogLine { "coffee-trial: {system.unquoted_line(message)}" }

fn report(exit_code: u8, message: Str) -> u8 { io.report(exit_code, log_line(message)) }

fn warn(unmet: Unmet) { Log.line(log_line(unmet.message())) }

fn main() -> u8 {
  // Nothing is saved or printed unless the whole trial fits.
  claim before io.save_or_print(_, _) { plan.make returned _ }
  claim never uses files except [io.read, io.is_same_file, io.save_or_print]
  claim never uses Stdout except [cli.read, cli.report, io.save_or_print]

  // The drawing isn't saved over the trial, and a plan that wasn't written is never a success.
  claim before io.save_or_print(target, _) { target is none or io.is_same_file returned false }
  claim if plan.make returned _ { (result == 0) == (io.save_or_print returned _) }

  // The sheet is drawn from the very plan that was made, of the very trial that was read.
  claim before plan.make(planned) { last trial.read returned read and identical(read, planned) }
  claim before sheet.draw(drawn) { last plan.make returned made and identical(made, drawn) }

  // No sheet is drawn until each request that was left out has been reported.
  claim before sheet.draw(drawn) {
    every left_out in drawn.unmet { warn(left_out) called }
  }

  // Exit code 1 always means that the blocks don't fit, and nothing else does.
  claim (result == 1) == (plan.make failed layout.TooSmall)

  // A survey that's refused is a mistake in the trial.
  claim result == 2 or not (plan.make failed Mistake)

  options = cli.read<Options>("coffee-trial") catch e { return cli.report(e) }
  source = io.read(options.trial.path()) catch e { return report(2, "{e}") }
  if options.out is some(out) {
    is_input = io.is_same_file(options.trial.path(), out.path()) catch e { return report(3, "{e}") }
    if is_input { return report(2, "--out would overwrite the trial") }
  }

  made = plan.make(trial.read(source)) catch e {
    return match e {
      layout.TooSmall(room) => report(1, room.message())
      json.Error(reason) => report(2, "{reason}")
      Mistake(mistake) => report(2, mistake.message())
    }
  }

  for unmet in made.unmet { warn(unmet) }
  drawing = sheet.draw(made)
  io.save_or_print(options.out?.path(), add => add(drawing)) catch e { return report(3, "{e}") }
  0
}
