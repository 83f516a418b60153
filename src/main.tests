// These tests run the real main on a simulated machine.
import server/scenarios { CommandResult, read_file, run_command, write_file }

// Runs a command on the shot in the folder s, and returns what it prints. It has to succeed.
fn conform(arguments: Str) -> Text {
  outcome = run_command("s {arguments}")
  expect (outcome.exit_code, outcome.stderr) == (0, "")
  outcome.stdout
}

fn stopped(exit_code: Int, message: Str) -> CommandResult {
  CommandResult { exit_code, stderr: "conform: {message}\n" }
}

fn with_shot(scene: fn()) {
  scenarios.run(main, autostart: false, () => {
    _ = conform("init")
    scene()
  })
}

test "a new shot is empty and finished, and can't be started twice" with scenarios {
  with_shot(() => {
    expect conform("status") == "edit 0 (init): 0 frames\nready: none\nfinished\n"
    expect run_command("s init") == stopped(1, "refused: s/shot.json exists already")
    expect run_command("t status") == stopped(3, "failed: t: no such file or folder")
    expect run_command("t init --type ../x").exit_code == 2
  })
}
