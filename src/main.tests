// These tests run the real main on a simulated machine.
import server/scenarios { CommandResult, run_command }
import ./samples { terrace }

fn with_trial(source: Str, scene: fn()) {
  scenarios.run(main, autostart: false, files: [("trial.json", source)], scene)
}

fn refusal(exit_code: u8, message: Str) -> CommandResult {
  CommandResult { exit_code, stderr: "coffee-trial: {message}\n" }
}

test "a trial is planned" with scenarios {
  with_trial(terrace, () => {
    expect run_command("trial.json") == CommandResult { stdout: "6 plots, 60 tags\n" }
    expect run_command("x") == refusal(2, `"x": no such file or folder`)
  })
}

test "a mistake in the trial is named" with scenarios {
  with_trial(terrace.replace("Dessu", "Geisha"), () => {
    expect run_command("trial.json") == refusal(2, "the variety Geisha is listed twice")
  })
}

test "a field that's too small says how many blocks it could fit" with scenarios {
  with_trial(terrace.replace(`"blocks": 2`, `"blocks": 3`), () => {
    message =
      "could fit 2 blocks of the 3 requested: there's room for 6 plots, and each block needs 3"
    expect run_command("trial.json") == refusal(1, message)
  })
}
