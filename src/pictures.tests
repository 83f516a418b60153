// Pictures and frames that something other than the tool has changed.
import system { FakeDisk }
import server/scenarios { main_host, power_loss, read_file, run_command, write_file }
import ./audits { audit, finished }
import ./studio {
  by_hand, conform, contents_of, link_b, names_in, picture_b, remove, stopped, with_shot,
}
import ./sweeps { kill_anywhere, pause_anywhere }

const digits = ascii_set("0123456789")

// A change to picture b. A paint program writes over its frame, `exiftool -P` puts a new file in
// its place, and decay leaves its size and time as they were.
data Tampering { contents: Text = "x", is_new_file: Bool = false, keeps_time: Bool = false }

fn tamper(how: Tampering) {
  by_hand(() => {
    picture = system.any_path("s/{picture_b}")
    before = io.stat(picture) else panic("it's missing")
    file_details.chmod(picture, 0o644)
    if how.is_new_file {
      io.save(picture, how.contents)
    } else {
      io.open_to_write(picture).write_at(0, how.contents)
    }

    if how.keeps_time {
      file_details.set_times(picture, before.modified, before.modified)
    }

    io.sync(picture)
  })
}

fn make_unreadable(frame: Path) {
  by_hand(() => {
    file = io.open(frame)
    file_details.chmod(frame, 0)
    file.sync()
  })
}

test "a frame that's deleted by hand isn't ready until it's linked again" with scenarios {
  with_shot(() => {
    _ = conform("capture a.jpg b.jpg c.jpg")
    remove("playback/000002.jpg")
    expect conform("status").ends_with("ready: 1, 3\nnot ready: 2\nunfinished: run sync\n")
    expect conform("sync").ends_with("linked 1, removed 0\n")
  })
}

test "a frame that's the last link to its picture is set aside, and restores it" with scenarios {
  with_shot(() => {
    _ = conform("capture a.jpg b.jpg")
    remove(picture_b)
    _ = conform("cut 2")
    expect run_command("s verify")
      == stopped(3, "failed: missing, altered or unreadable: {picture_b}")
    _ = conform("capture s/strays/1/000002.jpg")
    expect conform("verify") == "2 pictures intact\n"
  })
}

test "a killed update's link that's the last copy of a picture is set aside" with scenarios {
  with_shot(() => {
    _ = conform("capture a.jpg --on 4 --defer")
    _ = conform("capture b.jpg --on 2 --defer")
    link_b(".next-frame")
    remove(picture_b)
    outcome = run_command("s sync")
    expect outcome.stdout
      == "edit 2 (capture): 6 frames\nmoved 1 stray file to strays/1\nlinked 4, removed 0\n"
    expect outcome.exit_code == 4 and outcome.stderr.contains("missing")

    cleaned = run_command("s clean")
    expect cleaned.exit_code == 0
      and cleaned.stdout == "kept strays/1/.next-frame\ndeleted 0 stray files\n"

    // It needs the shot's extension before an edit takes it.
    expect run_command("s reshoot 5-6 s/strays/1/.next-frame").exit_code == 1
    write_file("kept.jpg", studio.read_link("s/strays/1/.next-frame"))
    expect conform("reshoot 5-6 kept.jpg")
      == "edit 3 (reshoot 5-6): 6 frames\nlinked 2, removed 0\n"
    expect audit() == finished("aaaabb")
  })
}

test "what's at .next-frame is counted with the other strays, unless it's a spare link"
    with scenarios {
  (is_spare, other, moved) = each(
    (true, "x", "moved 1 stray file to strays/1\n"),
    (false, "x", "moved 2 stray files to strays/1\n"),
    (false, ".next-frame", "moved 1 stray file to strays/1\nmoved 1 stray file to strays/2\n"),
  )
  with_shot(() => {
    _ = conform("capture a.jpg b.jpg")
    if is_spare { link_b(".next-frame") } else { write_file("s/.next-frame", "b") }
    write_file("s/playback/{other}", "x")
    expect conform("sync") == "edit 1 (capture): 2 frames\n{moved}linked 0, removed 0\n"
    expect (read_file("s/strays/1/.next-frame") == "b") == not is_spare
    expect not names_in("s").has(".next-frame") and audit() == finished("ab")
  })
}

test "an altered picture's frames aren't ready until it's captured again" with scenarios {
  is_decay = each(false, true)
  with_shot(() => {
    _ = conform("capture a.jpg b.jpg c.jpg")
    tamper(Tampering { keeps_time: is_decay })
    if is_decay { expect run_command("s verify").exit_code == 3 }
    expect conform("status").contains("ready: 1, 3\n")

    outcome = run_command("s capture d.jpg")
    expect outcome.exit_code == 4
      and outcome.stderr.contains("missing, altered or unreadable: {picture_b}")
    expect conform("status").contains("ready: 1, 3-4\n")

    _ = conform("reshoot 2 b.jpg")
    expect contents_of("s/playback") == "abcd" and contents_of("s/pictures") == "abcd"
    expect contents_of("s/strays/1") == "x"
  })
}

test "a file that takes a picture's place, with its size and time, isn't played" with scenarios {
  with_shot(() => {
    _ = conform("capture a.jpg b.jpg c.jpg")
    tamper(Tampering { is_new_file: true, keeps_time: true })
    expect run_command("s sync").exit_code == 4
    expect audit(lost: "b").ready_count == 2
    expect contents_of("s/playback") == "ac" and contents_of("s/strays/1") == "b"
  })
}

test "however a picture's file is changed, the next update marks none of its frames"
    with scenarios {
  how = Tampering {
    contents: each("x", "xx"),
    is_new_file: each(false, true),
    keeps_time: each(false, true),
  }

  (defer, command) = (each("", "--defer"), each("sync", "hold 2 1", "move 2 1", "capture d.jpg"))
  with_shot(() => {
    _ = conform("capture a.jpg b.jpg c.jpg {defer}")
    tamper(how)

    // Decay changes nothing but the bytes, so it takes `verify` to find it.
    if how == Tampering { keeps_time: true } { expect run_command("s verify").exit_code == 3 }
    expect run_command("s {command}").exit_code == 4
    state = audit(lost: "b")
    expect state.ready_count == state.letters.size - state.letters.count("b")
  })
}

test "a shot whose stamps have no inode has its pictures read again" with scenarios {
  with_shot(() => {
    _ = conform("capture a.jpg b.jpg")
    [first, between, last] = (read_file("s/shot.json") else "").split_text(`,"inode":`)
        .list() else {
      panic("it hasn't two stamps")
    }

    write_file("s/shot.json", first + between.trim_chars(digits) + last.trim_chars(digits))
    tamper(Tampering { keeps_time: true })
    expect conform("status").contains("ready: 1\nnot ready: 2\n")
  })
}

test "a picture that can't be read isn't ready, and doesn't hide an altered one" with scenarios {
  with_shot(() => {
    _ = conform("capture a.jpg b.jpg c.jpg")
    tamper(Tampering { keeps_time: true })
    make_unreadable("s/playback/000003.jpg")
    expect run_command("s verify").exit_code == 3
    expect audit(lost: "bc").ready_count == 1

    _ = conform("insert 2 b.jpg c.jpg --cut 2-3")
    expect audit() == finished("abc")
  })
}

// From now on, the disk fails to look up just these files of the shot's.
fn break_lookups(paths: [Str]) {
  main_host().edit_disk(disk => { disk.denied = paths.map(path => "s/{path}") })
}

test "a picture that can't be looked up counts as unreadable" with scenarios {
  with_shot(() => {
    _ = conform("capture b.jpg a.jpg --on 2")
    first = "pictures/000001-3e23e8160039594a.jpg"
    break_lookups([first])
    expect run_command("s verify") == stopped(3, "failed: missing, altered or unreadable: {first}")
    expect audits.read_shot().ready == [3, 4]
    expect conform("status").ends_with("ready: 3-4\nnot ready: 1-2\nunfinished: run sync\n")
    expect run_command("s capture c.jpg").exit_code == 4
    expect audit(lost: "b").ready_count == 3
    _ = conform("cut 1-2")
    expect audit(lost: "b") == finished("aac")
  })
}

test "a file in playback/ that can't be looked up is left, and named" with scenarios {
  with_shot(() => {
    _ = conform("capture a.jpg b.jpg")
    break_lookups(["playback/000001.jpg"])
    expect run_command("s reshoot 1-2 c.jpg") == scenarios.CommandResult {
      exit_code: 4,
      stdout: "edit 2 (reshoot 1-2): 2 frames\nlinked 1, removed 0\n",
      stderr: "conform: unfinished: s/playback/000001.jpg: access is denied. "
        + "The edit is saved: mend that, and run sync\n",
    }

    expect audits.read_shot().ready == [2] and not audit().is_finished
    break_lookups([])
    expect contents_of("s/playback") == "ac"
  })
}

// Each kind of file that a command may meet in the shot "aabb", and the picture that it is.
table Spot | path: Str | letter: Str = "" {
  picture  | picture_b | "b"
  draft    | "pictures/.000009-0.jpg.0123456789abcdef.saving~"
  frame_1  | "playback/000001.jpg"
  frame_4  | "playback/000004.jpg"
  frame_5  | "playback/000005.jpg"
  junk     | "playback/Thumbs.db"
  staged   | ".next-frame"
  stray    | "strays/1"
}

test "whichever files can't be looked up, they're left as they are, and just the rest get ready"
    with scenarios {
  bad = [each(Spot.all), each(Spot.all)]
  (command, letters) = each(
    ("sync", "aabb"),
    ("capture c.jpg b.jpg", "aabbcb"),
    ("move 1-2 3", "bbaa"),
    ("cut 1", "abb"),
    ("undo", ""),
  )
  if Int(bad[0]) > Int(bad[1]) { return }
  with_shot(() => {
    _ = conform("capture a.jpg b.jpg --on 2")
    for spot in [Spot.draft, :frame_5, :junk, :staged, :stray] { write_file("s/{spot.path}", "x") }
    before = bad.map(spot => studio.read_link(system.any_path("s/{spot.path}")))
    paths = bad.map(spot => spot.path)
    break_lookups(paths)

    expect run_command("s verify").exit_code == if bad.has(:picture) { 3 } else { 0 }
    expect audits.read_shot().ready == sound_frames("aabb", bad)
    expect conform("status").ends_with("unfinished: run sync\n")

    outcome = run_command("s {command}")
    in_the_way = bad.filter(spot => {
      spot.path.starts_with("playback/") or (spot == :picture and letters.contains("b"))
    })

    expect outcome.exit_code == if in_the_way.is_empty() { 0 } else { 4 }
    expect in_the_way.all(spot => outcome.stderr.contains(spot.path))
    expect audits.read_shot().ready == sound_frames(letters, bad)

    break_lookups([])
    state = audit()
    expect state.letters == letters and state.is_finished == in_the_way.is_empty()
    expect bad.map(spot => studio.read_link(system.any_path("s/{spot.path}"))) == before
    _ = conform("sync")
    expect audit() == finished(letters)
  })
}

// The frames of an edit whose picture and file can both be looked up.
fn sound_frames(letters: Str, bad: [Spot]) -> List<Int> {
  List.filled_by(letters.size, at => at + 1).filter(frame => {
    bad.all(spot => {
      spot.letter != letters[frame - 1..frame] and spot.path != "playback/{frame.zero_pad(6)}.jpg"
    })
  })
}

test "a read error means that a picture isn't intact"
    with Fs, Disk, FileInfo, FileControl = FakeDisk.new() {
  Fs.files["s/a.jpg"] = ['a']
  folder = io.Folder.open_to_read("s")
  Fs.read.answer_next(:failed(:other))
  expect not is_intact(folder, "a.jpg", digest_of("a"))
  expect is_intact(folder, "a.jpg", digest_of("a"))
}

// `leaves` is what reading frame 2 gives afterward.
table Harm   | leaves: Str {
  removed    | "b"
  painted    | "x"
  decayed    | "x"
  unreadable | "access is denied"
}

// Makes the shot "abc", and then harms picture b behind the tool's back.
fn with_harmed_shot(harm: Harm, scene: fn()) {
  with_shot(() => {
    _ = conform("capture a.jpg b.jpg c.jpg")
    match harm {
      :removed => remove(picture_b)
      :painted => tamper(Tampering {})
      :decayed => tamper(Tampering { keeps_time: true })
      :unreadable => make_unreadable("s/playback/000002.jpg")
    }

    scene()
  })
}

test "whatever the harm, verify withdraws those frames, and the rest can be edited" with scenarios {
  (harm, other) = (each(Harm.all), each(none, 1, 3))
  with_harmed_shot(harm, () => {
    if other is some(frame) { make_unreadable("s/playback/{frame.zero_pad(6)}.jpg") }
    sound = [1, 3].filter(frame => other != frame)
    expect run_command("s verify").exit_code == 3
    expect audits.read_shot().ready == sound
    expect conform("status").ends_with("unfinished: run sync\n")
    expect run_command("s capture d.jpg").exit_code == 4
    expect audits.read_shot().ready == sound + [4]

    _ = conform("insert 1 a.jpg b.jpg c.jpg --cut 1-3")
    expect audit() == finished("abcd")
  })
}

fn is_set_aside(letter: Str) -> Bool {
  names_in("s/strays").any(number => contents_of("s/strays/{number}").contains(letter))
}

// An error that passes looks just like a bad sector or inode, so each may cost one picture its
// marks.
fn read_errors() -> Int {
  Fs.read.calls.count(call => call.result is :failed(:other)) + FileInfo.stat.calls.count(call => {
    call.result is :failed(:other)
      and call.args.at is :below(_, path)
      and path.starts_with("pictures/")
  })
}

test "whatever fails, verify leaves a sound shot as it was, but for what it can't read"
    with scenarios {
  with_shot(() => {
    _ = conform("capture a.jpg b.jpg c.jpg")
    before = read_file("s/shot.json")
    outcome = simulate(() => run_command("s verify"))
    if outcome.exit_code == 0 { expect outcome.stdout == "3 pictures intact\n" }
    if read_errors() > 0 {
      expect audit().ready_count >= 3 - read_errors()
      _ = conform("verify")
    }

    expect read_file("s/shot.json") == before and audit() == finished("abc")
  })
}

test "whatever fails, verify never passes a harmed picture, and unmarks only its frames"
    with scenarios {
  with_harmed_shot(each(Harm.all), () => {
    before = read_file("s/shot.json")
    outcome = simulate(() => run_command("s verify"))
    expect outcome.exit_code != 0
    if outcome.stderr.contains("missing, altered or unreadable")
        or read_file("s/shot.json") != before {
      state = audit(lost: "b")
      expect state.letters == "abc" and not state.is_finished
      expect 2 - read_errors() <= state.ready_count <= 2
    }

    expect run_command("s verify")
      == stopped(3, "failed: missing, altered or unreadable: {picture_b}")
    power_loss()
    expect conform("status").ends_with("ready: 1, 3\nnot ready: 2\nunfinished: run sync\n")
  })
}

test "whatever fails, restoring a picture loses nothing, and can be tried again" with scenarios {
  set_time_limit(120s)
  (harm, is_known) = (each(Harm.all), each(true, false))
  with_harmed_shot(harm, () => {
    if is_known { expect run_command("s verify").exit_code == 3 }
    before = read_file("s/shot.json")
    exit_code = simulate(() => run_command("s reshoot 2 b.jpg").exit_code)

    // Until the tool has seen the harm, shot.json still marks frame 2.
    if is_known or read_file("s/shot.json") != before { expect audit(lost: "b").letters == "abc" }
    if exit_code == 0 { expect audit() == finished("abc") } else { _ = conform("reshoot 2 b.jpg") }

    power_loss()
    expect audit() == finished("abc")
    expect is_set_aside(harm.leaves)
  })
}

test "a run doesn't trust a picture that a killed restore left unsynced" with scenarios {
  (harm, next) = (each(Harm.removed, :painted), each("verify", "sync"))
  with_harmed_shot(harm, () => {
    _ = kill_anywhere(:change, "reshoot 2 b.jpg")
    is_restored = run_command("s {next}").exit_code == 0
    power_loss()
    _ = audit(lost: if is_restored { "" } else { "b" })

    // The last copy of the picture, or the painted one, is still somewhere.
    in_place = contents_of("s/pictures") + contents_of("s/playback")
    expect in_place.contains(harm.leaves) or is_set_aside(harm.leaves)
  })
}

// Whether any file of the shot's holds picture b, whatever its name.
fn has_b() -> Bool {
  by_hand(() => {
    shot = io.Folder.open_to_read("s")
    shot
      .walk("", _ => true)
      .any(entry => entry.stat.kind == :file and shot.read_text(entry.name) == "b")
  })
}

test "wherever an update is killed, no command deletes what's left of a lost picture"
    with scenarios {
  (killed, next) = (each("reshoot 2 b.jpg", "sync"), each("sync", "cut 2"))
  with_shot(() => {
    _ = conform("capture a.jpg b.jpg --defer")
    if killed != "sync" { remove(picture_b) }
    _ = kill_anywhere(:change, killed)
    remove(picture_b)
    had_b = has_b()
    for command in [next, "verify", "clean"] {
      _ = run_command("s {command}")
      expect has_b() == had_b
    }
  })
}

test "whatever fails, a last copy at .next-frame isn't lost" with scenarios {
  with_shot(() => {
    _ = conform("capture a.jpg b.jpg --defer")
    link_b(".next-frame")
    _ = conform("sync --defer")  // This syncs the link, which a power cut would otherwise take.
    remove(picture_b)
    _ = simulate(() => run_command("s sync"))
    expect run_command("s sync").exit_code == 4
    power_loss()
    expect has_b()
  })
}

test "the draft of a killed capture is deleted once no picture is lost" with scenarios {
  with_shot(() => {
    _ = conform("capture a.jpg")
    _ = kill_anywhere(:change, "capture b.jpg")
    _ = conform("capture c.jpg")
    expect names_in("s/pictures").all(name => name.ends_with(".jpg"))
  })
}

test "a picture that's put back by hand outlasts a power cut once it's marked" with scenarios {
  with_harmed_shot(:removed, () => {
    // This copies it back from a backup as `cp` does, with no sync.
    by_hand(() => {
      io.Folder.open_to_edit("s").open_to_write(picture_b, durable: false).write_at(0, "b")
    })

    _ = conform("sync")
    power_loss()
    expect audit() == finished("abc")
  })
}

test "status works while a picture is being restored" with scenarios {
  with_harmed_shot(:painted, () => {
    (during, _) = pause_anywhere(:status, () => conform("status"), () => conform("reshoot 2 b.jpg"))
    expect during.contains("ready: 1, 3\n") or during.contains("ready: 1-3\n")
  })
}

test "status takes a picture that's set aside just as it's read for a missing one" with scenarios {
  with_harmed_shot(:painted, () => {
    (during, _) = pause_anywhere(:status, () => conform("status"), () => remove(picture_b))
    expect during.contains("ready: 1, 3\n")
  })
}

test "a frame whose picture is missing is withdrawn without a new revision" with scenarios {
  with_harmed_shot(:removed, () => {
    reading = audits.read_shot()
    expect run_command("s sync").exit_code == 4

    // So a player has to read shot.json again if it can't open a frame.
    expect audits.read_shot().revision == reading.revision
    expect names_in("s/playback") == ["000001.jpg", "000003.jpg"]
    expect audits.read_shot().ready == [1, 3]
  })
}

test "a file that the camera rewrites during its capture isn't kept under the wrong digest"
    with scenarios {
  with_shot(() => {
    (outcome, _) =
      pause_anywhere(:change, () => run_command("s capture a.jpg"), () => write_file("a.jpg", "z"))
    if outcome.exit_code == 0 {
      expect contents_of("s/playback") is "a" | "z"
      expect conform("verify") == "1 picture intact\n"
    } else {
      expect outcome.exit_code == 3 and outcome.stderr.contains("changed")
      expect audit() == finished("") and contents_of("s/pictures") == ""
    }
  })
}

test "status doesn't call a shot finished once a file is added by hand" with scenarios {
  name = each("000003.jpg", "000001.jpeg", "1.jpg", ".hidden")
  with_shot(() => {
    _ = conform("capture a.jpg b.jpg")
    link_b("playback/{name}")
    expect conform("status").ends_with("ready: 1-2\nunfinished: run sync\n")
    _ = conform("sync")
    expect audit() == finished("ab")
  })
}

test "status doesn't mark a frame that's right, but that no update has synced" with scenarios {
  with_shot(() => {
    _ = conform("capture a.jpg")
    _ = conform("capture b.jpg --defer")
    link_b("playback/000002.jpg")
    expect conform("status").ends_with("ready: 1\nnot ready: 2\nunfinished: run sync\n")
  })
}

test "whatever the harm, clean keeps a stray that has the picture's bytes" with scenarios {
  (harm, is_known) = (each(Harm.all), each(true, false))
  with_harmed_shot(harm, () => {
    if is_known { expect run_command("s verify").exit_code == 3 }
    for letter in ["a", "b", "x"] { write_file("s/strays/{letter}", letter) }
    outcome = run_command("s clean")
    expect (outcome.exit_code, outcome.stdout) == (0, "kept strays/b\ndeleted 2 stray files\n")
    expect contents_of("s/strays") == "b"
  })
}
