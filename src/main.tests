// These tests run the real main on a simulated machine.
import io
import server/scenarios { CommandResult, main_host, read_file, run_command, write_file }

// Runs a command on the shot in the folder s, and returns what it prints. It has to succeed.
fn conform(arguments: Str) -> Text {
  outcome = run_command("s {arguments}")
  expect (outcome.exit_code, outcome.stderr) == (0, "")
  outcome.stdout
}

fn stopped(exit_code: Int, message: Str) -> CommandResult {
  CommandResult { exit_code, stderr: "conform: {message}\n" }
}

fn names_in(folder: Str) -> List<Text> {
  main_host().run_function(() => {
    io.list_names("s/{folder}") catch e {
      if e.reason is :missing { [] } else { panic("can't list") }
    }
  })
}

// What the visible files in one of the shot's folders hold, in order of name.
fn contents_of(folder: Str) -> Text {
  visible = names_in(folder).filter(name => not name.starts_with("."))
  visible.map(name => read_file("s/{folder}/{name}") else "?").join("")
}

// The machine has an empty shot, and the pictures a.jpg to e.jpg, which each hold their letter.
fn with_shot(scene: fn()) {
  scenarios.run(main, autostart: false, () => {
    for letter in ["a", "b", "c", "d", "e"] { write_file("{letter}.jpg", letter) }
    _ = conform("init")
    scene()
  })
}

test "a new shot is empty and finished, and can't be started twice" with scenarios {
  with_shot(() => {
    expect conform("status") == "edit 0 (init): 0 frames\nready: none\nfinished\n"
    expect run_command("s init") == stopped(1, "refused: s/shot.json exists already")
    expect run_command("t status") == stopped(3, "failed: t: no such file or folder")
    expect run_command("t init --type ../x").exit_code == 2
  })
}

test "a capture keeps a copy of each different picture" with scenarios {
  with_shot(() => {
    expect conform("capture a.jpg b.jpg a.jpg --on 2")
      .starts_with("saved edit 1 (capture): 6 frames")
    write_file("a.jpg", "z")
    write_file("Y.JPEG", "y")
    _ = conform("capture a.jpg Y.JPEG")
    expect contents_of("pictures") == "abzy"
  })
}

test "one unusable file stops a whole capture" with scenarios {
  with_shot(() => {
    write_file("x.png", "x")
    write_file("x.jpg", "")
    expect run_command("s capture a.jpg x.png")
      == stopped(1, "refused: x.png isn't a .jpg file, as this shot's pictures are")
    expect run_command("s capture a.jpg x.jpg") == stopped(1, "refused: x.jpg is empty")
    expect run_command("s capture a.jpg y.jpg")
      == stopped(3, "failed: ./y.jpg: no such file or folder")
    expect contents_of("pictures") == ""
  })
}

test "a damaged shot.json is reported and left as it is" with scenarios {
  with_shot(() => {
    _ = conform("capture a.jpg")
    saved = read_file("s/shot.json") else panic("it's missing")
    damaged = each(
      "",
      saved.replace(`"frames":[1]`, `"frames":[2]`),
      saved.replace(`"pins":[]`, `"pins":[{"frame":2,"dialogue":"oh"}]`),
      saved.replace(`"jpg"`, `"../x"`),
    )
    write_file("s/shot.json", damaged)
    outcome = run_command("s capture b.jpg")
    expect outcome.exit_code == 3 and outcome.stderr.contains("s/shot.json is damaged")
    expect read_file("s/shot.json") == damaged
  })
}
