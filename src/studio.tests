// Helpers for tests that run the real main on a simulated machine.
import file_details
import io
import server/scenarios { CommandResult, main_host, read_file, run_command, write_file }
import ./main

// The file of b.jpg, in a shot that captured it second.
pub const picture_b = "pictures/000002-3e23e8160039594a.jpg"

// Runs a command on the shot in the folder s, and returns what it prints. It has to succeed.
pub fn conform(arguments: Str) -> Text {
  outcome = run_command("s {arguments}")
  expect (outcome.exit_code, outcome.stderr) == (0, "")
  outcome.stdout
}

// The same, for one of several commands at once. A simulation may pause another for seconds.
pub fn conform_in_turn(arguments: Str) -> Text {
  outcome = run_command("s {arguments}")
  expect outcome.exit_code == 0
  expect outcome.stderr is "" | "conform: waiting for another command on s to finish\n"
  outcome.stdout
}

pub fn stopped(exit_code: Int, message: Str) -> CommandResult {
  CommandResult { exit_code, stderr: "conform: {message}\n" }
}

pub fn names_in(folder: Path) -> List<Text> {
  main_host().run_function(() => {
    io.list_names("{folder}") catch e {
      if e.reason is :missing { [] } else { panic("can't list") }
    }
  })
}

// `read_file` finds a file under only one of its hard links.
pub fn read_link(path: Path) -> Text {
  main_host().run_function(() => io.read_text(path) catch e { "({e})" })
}

// What the visible files in one of the shot's folders hold, in order of name.
pub fn contents_of(folder: Path) -> Text {
  visible = names_in(folder).filter(name => not name.starts_with("."))
  visible.map(name => read_link("{folder}/{name}")).join("")
}

// Works on the machine's files behind the tool's back.
pub fn by_hand<R>(work: concurrent fn() -> R fails io.Error) -> R {
  main_host().run_function(() => work() catch e { panic("{e}") })
}

// `path` starts at the shot's folder, here and in `link_b`.
pub fn remove(path: Str) { by_hand(() => io.Folder.open_to_edit("s").remove(path)) }

pub fn link_b(path: Str) {
  by_hand(() => file_details.make_hard_link_in(io.Folder.open_to_edit("s"), picture_b, path))
}

// Puts a number in place of the one after `field` in shot.json, and runs a command. That has to
// succeed, or else report the damage and leave the file as it is.
pub fn expect_no_crash(field: Str, number: Int, command: Str) {
  (before, after) = (read_file("s/shot.json") else "").cut_text(field)
  rest = after else panic("it has no such field")
  damaged = "{before}{field}{number}{rest[rest.skip(0, ascii_set("0123456789"))..]}"
  write_file("s/shot.json", damaged)
  outcome = run_command("s {command}")
  if outcome.exit_code != 0 {
    expect outcome.exit_code == 3 and outcome.stderr.contains("s/shot.json is damaged")
    expect read_file("s/shot.json") == damaged
  }
}

// The machine has the pictures a.jpg to e.jpg, which each hold their letter.
pub fn with_camera(scene: fn()) {
  scenarios.run(main.main, autostart: false, () => {
    for letter in ["a", "b", "c", "d", "e"] { write_file("{letter}.jpg", letter) }
    scene()
  })
}

// It also has an empty shot.
pub fn with_shot(scene: fn()) {
  with_camera(() => {
    _ = conform("init")
    scene()
  })
}

// It also has an old shot, whose one edit was a capture.
pub fn with_old_shot(scene: fn()) {
  with_camera(() => {
    write_old_shot("jpg", revision: 1, last_edit: "capture", pins: "")
    scene()
  })
}

// Writes the shot "aabbcc" as a build from before there were histories saved it, with no frames
// linked. Each of its pictures holds a line such as "picture a".
pub fn write_old_shot(file_type: Str, revision: Int, last_edit: Str, pins: Str) {
  pictures = [
    ("a", "3757678796a5a631736c50457b5f65d33c11765247d60ace4c3cf913c6ec9c97"),
    ("b", "958393573c0189bae832e16490f4f9ce58b2e2e160bfbeec0d88170310e9343b"),
    ("c", "383fd558a3f94ab63e72bd41d8b9bc40b9650126851c9df9ef89a21362c63722"),
  ]

  var records = List<Text>()
  for at, (letter, digest) in pictures {
    name = "00000{at + 1}-{digest.first_bytes(16)}.{file_type}"
    write_file("s/pictures/{name}", "picture {letter}\n")
    source = "{letter}.{file_type}"
    stamp = `{"size":10,"modified":"1799388889997981019","inode":9986069}`
    records.push("\{\"source\":\"{source}\",\"sha256\":\"{digest}\",\"checked\":{stamp}}")
  }

  write_file(
    "s/shot.json",
    `{"finished":false,"ready":[],"shot":{`
      + "\"file_type\":\"{file_type}\",\"revision\":{revision},\"last_edit\":\"{last_edit}\","
      + "\"timeline\":\{\"pins\":[{pins}],\"frames\":[1,1,2,2,3,3]},"
      + "\"pictures\":[{records.join(",")}]}}\n",
  )
}
