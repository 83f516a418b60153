// Pictures that are lost or altered, and capturing them again.
import system { FakeDisk }
import server/scenarios { power_loss, read_file, run_command, write_file }
import ./audits { audit, finished }
import ./harms { Harm, Tampering, has_b, make_unreadable, tamper, with_harmed_shot }
import ./studio { by_hand, conform, contents_of, names_in, picture_b, remove, stopped, with_shot }
import ./sweeps { kill_anywhere, pause_anywhere }

const digits = ascii_set("0123456789")

test "a frame that's the last link to its picture is set aside, and can be recaptured"
    with scenarios {
  with_shot(() => {
    _ = conform("capture a.jpg b.jpg")
    remove(picture_b)
    _ = conform("cut 2")
    expect run_command("s verify")
      == stopped(3, "failed: missing, altered or unreadable: {picture_b}")
    _ = conform("capture s/strays/1/000002.jpg")
    expect conform("verify") == "2 pictures intact\n"
  })
}

test "an altered picture's frames aren't ready until it's captured again" with scenarios {
  is_decay = each(false, true)
  with_shot(() => {
    _ = conform("capture a.jpg b.jpg c.jpg")
    tamper(Tampering { keeps_time: is_decay })
    if is_decay { expect run_command("s verify").exit_code == 3 }
    expect conform("status").contains("ready: 1, 3\n")

    outcome = run_command("s capture d.jpg")
    expect outcome.exit_code == 4
      and outcome.stderr.contains("missing, altered or unreadable: {picture_b}")
    expect conform("status").contains("ready: 1, 3-4\n")

    _ = conform("reshoot 2 b.jpg")
    expect contents_of("s/playback") == "abcd" and contents_of("s/pictures") == "abcd"
    expect contents_of("s/strays/1") == "x"
  })
}

test "a file that takes a picture's place, with its size and time, isn't played" with scenarios {
  with_shot(() => {
    _ = conform("capture a.jpg b.jpg c.jpg")
    tamper(Tampering { is_new_file: true, keeps_time: true })
    expect run_command("s sync").exit_code == 4
    expect audit(lost: "b").ready_count == 2
    expect contents_of("s/playback") == "ac" and contents_of("s/strays/1") == "b"
  })
}

test "however a picture's file is changed, the next update marks none of its frames"
    with scenarios {
  how = Tampering {
    contents: each("x", "xx"),
    is_new_file: each(false, true),
    keeps_time: each(false, true),
  }

  (defer, command) = (each("", "--defer"), each("sync", "hold 2 1", "move 2 1", "capture d.jpg"))
  with_shot(() => {
    _ = conform("capture a.jpg b.jpg c.jpg {defer}")
    tamper(how)

    // Decay changes nothing but the bytes, so it takes `verify` to find it.
    if how == Tampering { keeps_time: true } { expect run_command("s verify").exit_code == 3 }
    expect run_command("s {command}").exit_code == 4
    state = audit(lost: "b")
    expect state.ready_count == state.letters.size - state.letters.count("b")
  })
}

test "a shot whose stamps have no inode has its pictures read again" with scenarios {
  with_shot(() => {
    _ = conform("capture a.jpg b.jpg")
    [first, between, last] = (read_file("s/shot.json") else "").split_text(`,"inode":`)
        .list() else {
      panic("it hasn't two stamps")
    }

    write_file("s/shot.json", first + between.trim_chars(digits) + last.trim_chars(digits))
    tamper(Tampering { keeps_time: true })
    expect conform("status").contains("ready: 1\nnot ready: 2\n")
  })
}

test "a picture that can't be read isn't ready, and doesn't hide an altered one" with scenarios {
  with_shot(() => {
    _ = conform("capture a.jpg b.jpg c.jpg")
    tamper(Tampering { keeps_time: true })
    make_unreadable("s/playback/000003.jpg")
    expect run_command("s verify").exit_code == 3
    expect audit(lost: "bc").ready_count == 1

    _ = conform("insert 2 b.jpg c.jpg --cut 2-3")
    expect audit() == finished("abc")
  })
}

test "a read error means that a picture isn't intact"
    with Fs, Disk, FileInfo, FileControl = FakeDisk.new() {
  Fs.files["s/a.jpg"] = ['a']
  folder = io.Folder.open_to_read("s")
  Fs.read.answer_next(:failed(:other))
  expect not is_intact(folder, "a.jpg", digest_of("a"))
  expect is_intact(folder, "a.jpg", digest_of("a"))
}

fn is_set_aside(letter: Str) -> Bool {
  names_in("s/strays").any(number => contents_of("s/strays/{number}").contains(letter))
}

test "whatever fails, recapturing a picture loses nothing, and can be tried again" with scenarios {
  set_time_limit(120s)
  (harm, is_known) = (each(Harm.all), each(true, false))
  with_harmed_shot(harm, () => {
    if is_known { expect run_command("s verify").exit_code == 3 }
    before = read_file("s/shot.json")
    exit_code = simulate(() => run_command("s reshoot 2 b.jpg").exit_code)

    // Until the tool has seen the harm, shot.json still marks frame 2.
    if is_known or read_file("s/shot.json") != before { expect audit(lost: "b").letters == "abc" }
    if exit_code == 0 { expect audit() == finished("abc") } else { _ = conform("reshoot 2 b.jpg") }

    power_loss()
    expect audit() == finished("abc")
    expect is_set_aside(harm.leaves)
  })
}

test "a run doesn't trust a picture that a killed recapture left unsynced" with scenarios {
  (harm, next) = (each(Harm.removed, :painted), each("verify", "sync"))
  with_harmed_shot(harm, () => {
    _ = kill_anywhere(:change, "reshoot 2 b.jpg")
    is_recaptured = run_command("s {next}").exit_code == 0
    power_loss()
    _ = audit(lost: if is_recaptured { "" } else { "b" })

    // The last copy of the picture, or the painted one, is still somewhere.
    in_place = contents_of("s/pictures") + contents_of("s/playback")
    expect in_place.contains(harm.leaves) or is_set_aside(harm.leaves)
  })
}

test "wherever an update is killed, no command deletes what's left of a lost picture"
    with scenarios {
  (killed, next) = (each("reshoot 2 b.jpg", "sync"), each("sync", "cut 2"))
  with_shot(() => {
    _ = conform("capture a.jpg b.jpg --defer")
    if killed != "sync" { remove(picture_b) }
    _ = kill_anywhere(:change, killed)
    remove(picture_b)
    had_b = has_b()
    for command in [next, "verify", "clean"] {
      _ = run_command("s {command}")
      expect has_b() == had_b
    }
  })
}

test "the draft of a killed capture is deleted once no picture is lost" with scenarios {
  with_shot(() => {
    _ = conform("capture a.jpg")
    _ = kill_anywhere(:change, "capture b.jpg")
    _ = conform("capture c.jpg")
    expect names_in("s/pictures").all(name => name.ends_with(".jpg"))
  })
}

test "a picture that's put back by hand outlasts a power cut once it's marked" with scenarios {
  with_harmed_shot(:removed, () => {
    // This copies it back from a backup as `cp` does, with no sync.
    by_hand(() => {
      io.Folder.open_to_edit("s").open_to_write(picture_b, durable: false).write_at(0, "b")
    })

    _ = conform("sync")
    power_loss()
    expect audit() == finished("abc")
  })
}

test "a frame whose picture is missing is withdrawn without a new revision" with scenarios {
  with_harmed_shot(:removed, () => {
    reading = audits.read_shot()
    expect run_command("s sync").exit_code == 4

    // So a player has to read shot.json again if it can't open a frame.
    expect audits.read_shot().revision == reading.revision
    expect names_in("s/playback") == ["000001.jpg", "000003.jpg"]
    expect audits.read_shot().ready == [1, 3]
  })
}

test "a file that the camera rewrites during its capture isn't kept under the wrong digest"
    with scenarios {
  with_shot(() => {
    (outcome, _) =
      pause_anywhere(:change, () => run_command("s capture a.jpg"), () => write_file("a.jpg", "z"))
    if outcome.exit_code == 0 {
      expect contents_of("s/playback") is "a" | "z"
      expect conform("verify") == "1 picture intact\n"
    } else {
      expect outcome.exit_code == 3 and outcome.stderr.contains("changed")
      expect audit() == finished("") and contents_of("s/pictures") == ""
    }
  })
}
