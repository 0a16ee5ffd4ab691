// These tests run the real main on a simulated machine.
import server/scenarios { CommandResult, read_file, run_command, write_file }
import ./samples { terrace }

fn with_trial(source: Str, scene: fn()) {
  scenarios.run(main, autostart: false, files: [("trial.json", source)], scene)
}

fn refusal(exit_code: u8, message: Str) -> CommandResult {
  CommandResult { exit_code, stderr: "coffee-trial: {message}\n" }
}

test "the drawing is printed or saved, and is the same each time" with scenarios {
  with_trial(terrace, () => {
    printed = run_command("trial.json")
    expect printed.exit_code == 0 and printed.stdout.starts_with("<svg ")
    expect run_command("trial.json --out plan.svg") == CommandResult {}
    expect read_file("plan.svg") == printed.stdout
  })
}

test "a file that can't be used is named, and the trial is never overwritten" with scenarios {
  with_trial(terrace, () => {
    expect run_command("x") == refusal(2, `"x": no such file or folder`)
    expect run_command("trial.json -o x/plan.svg").exit_code == 3
    expect run_command("trial.json -o ./trial.json")
      == refusal(2, "--out would overwrite the trial")
    expect read_file("trial.json") == terrace
  })
}

test "a mistake in the trial is named" with scenarios {
  with_trial(terrace.replace("Dessu", "Geisha"), () => {
    expect run_command("trial.json") == refusal(2, "the variety Geisha is listed twice")
  })
}

test "a field that's too small says how many blocks it could fit" with scenarios {
  with_trial(terrace.replace(`"blocks": 2`, `"blocks": 3`), () => {
    message =
      "could fit 2 blocks of the 3 requested: there's room for 6 plots, and each block needs 3"
    write_file("plan.svg", "an earlier plan")
    expect run_command("trial.json -o plan.svg") == refusal(1, message)
    expect read_file("plan.svg") == "an earlier plan"
  })
}
