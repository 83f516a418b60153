// `verify`, on damaged shots and failing disks.
import server/scenarios { power_loss, read_file, run_command }
import ./audits { audit, finished }
import ./harms { Harm, make_unreadable, with_harmed_shot }
import ./studio { conform, picture_b, stopped, with_shot }

test "whatever the harm, verify withdraws those frames, and the rest can be edited" with scenarios {
  (harm, other) = (each(Harm.all), each(none, 1, 3))
  with_harmed_shot(harm, () => {
    if other is some(frame) { make_unreadable("s/playback/{frame.zero_pad(6)}.jpg") }
    sound = [1, 3].filter(frame => other != frame)
    expect run_command("s verify").exit_code == 3
    expect audits.read_shot().ready == sound
    expect conform("status").ends_with("unfinished: run sync\n")
    expect run_command("s capture d.jpg").exit_code == 4
    expect audits.read_shot().ready == sound + [4]

    _ = conform("insert 1 a.jpg b.jpg c.jpg --cut 1-3")
    expect audit() == finished("abcd")
  })
}

// An error that passes looks just like a bad sector or inode, so each may cost one picture its
// marks.
fn read_errors() -> Int {
  Fs.read.calls.count(call => call.result is :failed(:other)) + FileInfo.stat.calls.count(call => {
    call.result is :failed(:other)
      and call.args.at is :below(_, path)
      and path.starts_with("pictures/")
  })
}

test "whatever fails, verify leaves a sound shot as it was, but for what it can't read"
    with scenarios {
  with_shot(() => {
    _ = conform("capture a.jpg b.jpg c.jpg")
    before = read_file("s/shot.json")
    outcome = simulate(() => run_command("s verify"))
    if outcome.exit_code == 0 { expect outcome.stdout == "3 pictures intact\n" }
    if read_errors() > 0 {
      expect audit().ready_count >= 3 - read_errors()
      _ = conform("verify")
    }

    expect read_file("s/shot.json") == before and audit() == finished("abc")
  })
}

test "whatever fails, verify never passes a harmed picture, and unmarks only its frames"
    with scenarios {
  with_harmed_shot(each(Harm.all), () => {
    before = read_file("s/shot.json")
    outcome = simulate(() => run_command("s verify"))
    expect outcome.exit_code != 0
    if outcome.stderr.contains("missing, altered or unreadable")
        or read_file("s/shot.json") != before {
      state = audit(lost: "b")
      expect state.letters == "abc" and not state.is_finished
      expect 2 - read_errors() <= state.ready_count <= 2
    }

    expect run_command("s verify")
      == stopped(3, "failed: missing, altered or unreadable: {picture_b}")
    power_loss()
    expect conform("status").ends_with("ready: 1, 3\nnot ready: 2\nunfinished: run sync\n")
  })
}
