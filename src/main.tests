// These tests run the real main on a simulated machine.
import server/scenarios { CommandResult, run_command }
import ./samples { terrace }

fn with_trial(source: Str, scene: fn()) {
  scenarios.run(main, autostart: false, files: [("trial.json", source)], scene)
}

fn refusal(exit_code: u8, message: Str) -> CommandResult {
  CommandResult { exit_code, stderr: "coffee-trial: {message}\n" }
}

test "a trial is read" with scenarios {
  with_trial(terrace, () => {
    expect run_command("trial.json") == CommandResult { stdout: "2 blocks of 3 varieties\n" }
    expect run_command("x") == refusal(2, `"x": no such file or folder`)
  })
}

test "a mistake in the trial is named" with scenarios {
  with_trial(terrace.replace("Dessu", "Geisha"), () => {
    expect run_command("trial.json") == refusal(2, "the variety Geisha is listed twice")
  })
}
