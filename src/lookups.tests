// Files that the disk can't look up, through the real main.
import system
import server/scenarios { run_command, write_file }
import ./audits { audit, finished }
import ./harms { break_lookups }
import ./studio { conform, contents_of, picture_b, stopped, with_shot }

test "a picture that can't be looked up counts as unreadable" with scenarios {
  with_shot(() => {
    _ = conform("capture b.jpg a.jpg --on 2")
    first = "pictures/000001-3e23e8160039594a.jpg"
    break_lookups([first])
    expect run_command("s verify") == stopped(3, "failed: missing, altered or unreadable: {first}")
    expect audits.read_shot().ready == [3, 4]
    expect conform("status").ends_with("ready: 3-4\nnot ready: 1-2\nunfinished: run sync\n")
    expect run_command("s capture c.jpg").exit_code == 4
    expect audit(lost: "b").ready_count == 3
    _ = conform("cut 1-2")
    expect audit(lost: "b") == finished("aac")
  })
}

test "a file in playback/ that can't be looked up is left, and named" with scenarios {
  with_shot(() => {
    _ = conform("capture a.jpg b.jpg")
    break_lookups(["playback/000001.jpg"])
    expect run_command("s reshoot 1-2 c.jpg") == scenarios.CommandResult {
      exit_code: 4,
      stdout: "edit 2 (reshoot 1-2): 2 frames\nlinked 1, removed 0\n",
      stderr: "conform: unfinished: s/playback/000001.jpg: access is denied. "
        + "The edit is saved: mend that, and run sync\n",
    }

    expect audits.read_shot().ready == [2] and not audit().is_finished
    break_lookups([])
    expect contents_of("s/playback") == "ac"
  })
}

// Each kind of file that a command may meet in the shot "aabb", and the picture that it is.
table Spot | path: Str | letter: Str = "" {
  picture  | picture_b | "b"
  draft    | "pictures/.000009-0.jpg.0123456789abcdef.saving~"
  frame_1  | "playback/000001.jpg"
  frame_4  | "playback/000004.jpg"
  frame_5  | "playback/000005.jpg"
  junk     | "playback/Thumbs.db"
  staged   | ".next-frame"
  stray    | "strays/1"
}

test "whichever files can't be looked up, they're left as they are, and just the rest get ready"
    with scenarios {
  bad = [each(Spot.all), each(Spot.all)]
  (command, letters) = each(
    ("sync", "aabb"),
    ("capture c.jpg b.jpg", "aabbcb"),
    ("move 1-2 3", "bbaa"),
    ("cut 1", "abb"),
    ("undo", ""),
  )
  if Int(bad[0]) > Int(bad[1]) { return }
  with_shot(() => {
    _ = conform("capture a.jpg b.jpg --on 2")
    for spot in [Spot.draft, :frame_5, :junk, :staged, :stray] { write_file("s/{spot.path}", "x") }
    before = bad.map(spot => studio.read_link(system.any_path("s/{spot.path}")))
    paths = bad.map(spot => spot.path)
    break_lookups(paths)

    expect run_command("s verify").exit_code == if bad.has(:picture) { 3 } else { 0 }
    expect audits.read_shot().ready == sound_frames("aabb", bad)
    expect conform("status").ends_with("unfinished: run sync\n")

    outcome = run_command("s {command}")
    in_the_way = bad.filter(spot => {
      spot.path.starts_with("playback/") or (spot == :picture and letters.contains("b"))
    })

    expect outcome.exit_code == if in_the_way.is_empty() { 0 } else { 4 }
    expect in_the_way.all(spot => outcome.stderr.contains(spot.path))
    expect audits.read_shot().ready == sound_frames(letters, bad)

    break_lookups([])
    state = audit()
    expect state.letters == letters and state.is_finished == in_the_way.is_empty()
    expect bad.map(spot => studio.read_link(system.any_path("s/{spot.path}"))) == before
    _ = conform("sync")
    expect audit() == finished(letters)
  })
}

// The frames of an edit whose picture and file can both be looked up.
fn sound_frames(letters: Str, bad: [Spot]) -> List<Int> {
  List.filled_by(letters.size, at => at + 1).filter(frame => {
    bad.all(spot => {
      spot.letter != letters[frame - 1..frame] and spot.path != "playback/{frame.zero_pad(6)}.jpg"
    })
  })
}
