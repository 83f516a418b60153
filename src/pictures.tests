// Pictures and frames that something other than the tool has changed.
import server/scenarios { main_host, run_command }
import ./studio { conform, contents_of, stopped, with_shot }

const picture_b = "pictures/000002-3e23e8160039594a.jpg"

fn remove(path: Str) {
  main_host().run_function(() => {
    io.Folder.open_to_edit("s").remove(path) catch _ { panic("can't remove it") }
  })
}

// Writes "x" over a file in place, as a paint program might. Decay leaves its time as it was.
fn overwrite(path: Path, is_decay: Bool) {
  before = io.stat(path) else panic("it's missing")
  file_details.chmod(path, 0o644)
  io.open_to_write(path).write_at(0, "x")
  if is_decay {
    file_details.set_times(path, before.modified, before.modified)
  }
}

fn alter_frame_2(is_decay: Bool) {
  main_host().run_function(() => {
    overwrite("s/playback/000002.jpg", is_decay) catch _ { panic("can't write it") }
  })
}

test "a frame that's deleted by hand isn't ready until it's linked again" with scenarios {
  with_shot(() => {
    _ = conform("capture a.jpg b.jpg c.jpg")
    remove("playback/000002.jpg")
    expect conform("status").ends_with("ready: 1, 3\nnot ready: 2\nunfinished: run sync\n")
    expect conform("sync").ends_with("linked 1, removed 0\n")
  })
}

test "a frame that's the last link to its picture is set aside, and restores it" with scenarios {
  with_shot(() => {
    _ = conform("capture a.jpg b.jpg")
    remove(picture_b)
    _ = conform("cut 2")
    expect run_command("s verify") == stopped(3, "failed: missing or altered: {picture_b}")
    _ = conform("capture s/strays/1/000002.jpg")
    expect conform("verify") == "2 pictures intact\n"
  })
}

test "an altered picture's frames aren't ready until it's captured again" with scenarios {
  is_decay = each(false, true)
  with_shot(() => {
    _ = conform("capture a.jpg b.jpg c.jpg")
    alter_frame_2(is_decay)
    if is_decay { expect run_command("s verify").exit_code == 3 }
    expect conform("status").contains("ready: 1, 3\n")

    outcome = run_command("s capture d.jpg")
    expect outcome.exit_code == 4 and outcome.stderr.contains("missing or altered: {picture_b}")
    expect conform("status").contains("ready: 1, 3-4\n")

    _ = conform("reshoot 2 b.jpg")
    expect contents_of("s/playback") == "abcd" and contents_of("s/pictures") == "abcd"
    expect contents_of("s/strays/1") == "x"
  })
}
