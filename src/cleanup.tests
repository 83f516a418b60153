// `clean`, through the real main.
import file_details
import server/scenarios { CommandResult, power_loss, read_file, run_command, write_file }
import ./audits { audit, finished }
import ./harms { Harm, with_harmed_shot }
import ./studio { by_hand, conform, contents_of, names_in, picture_b, remove, stopped, with_shot }
import ./sweeps { kill_anywhere }

test "clean empties strays/, leaves playback/ alone, and stops at a damaged shot.json"
    with scenarios {
  with_shot(() => {
    write_file("s/playback/000001.jpg", "a")
    write_file("s/playback/Thumbs.db", "thumbnails\n")
    expect conform("capture a.jpg b.jpg --on 2")
      == "edit 1 (capture): 4 frames\nmoved 2 stray files to strays/1\nlinked 4, removed 0\n"
    write_file("s/strays/2/thumbs/.index", "index\n")
    expect conform("clean") == "deleted 3 stray files\n"
    expect conform("undo --defer") == "edit 2 (undo 1): 0 frames\n"
    write_file("s/playback/Thumbs.db", "more thumbnails\n")
    expect conform("clean") == "deleted 0 stray files\n"
    expect conform("redo")
      == "edit 3 (redo 1): 4 frames\nmoved 1 stray file to strays/1\nlinked 0, removed 0\n"
    expect conform("clean") == "deleted 1 stray file\n"
    expect names_in("s") == ["pictures", "playback", "shot.json"] and audit() == finished("aabb")

    write_file("s/shot.json", "\{\n")
    write_file("s/strays/1/Thumbs.db", "thumbnails\n")
    outcome = run_command("s clean")
    expect (outcome.exit_code, outcome.stdout) == (3, "") and outcome.stderr.contains("damaged")
    expect contents_of("s/strays/1") == "thumbnails\n"
  })
}

test "clean is in the help, takes no arguments, and needs a shot" with scenarios {
  with_shot(() => {
    expect run_command("--help").stdout.contains("clean")
    expect run_command("s clean 1").exit_code == 2
    expect run_command("t clean") == stopped(3, "failed: t: no such file or folder")
    write_file("t/strays/x", "x")
    expect run_command("t clean") == stopped(3, "failed: t/shot.json: no such file or folder")
    expect contents_of("t/strays") == "x"
  })
}

test "a symbolic link counts as one file, and isn't followed" with scenarios {
  with_shot(() => {
    _ = conform("capture a.jpg")
    before = read_file("s/shot.json")
    by_hand(() => {
      io.make_folders("s/strays/1/empty")
      file_details.make_symlink("../pictures", "s/strays/folder")
      file_details.make_symlink("../shot.json", "s/strays/file")
      file_details.make_symlink("nowhere", "s/strays/1/dangling")
    })

    expect conform("clean") == "deleted 3 stray files\n"
    expect names_in("s") == ["pictures", "playback", "shot.json"]
    expect read_file("s/shot.json") == before and audit() == finished("a")
  })
}

test "a strays folder that's really a link or a file is left alone" with scenarios {
  target: Path? = each(none, "pictures", "nowhere")
  with_shot(() => {
    _ = conform("capture a.jpg")
    if target is some(name) {
      by_hand(() => file_details.make_symlink(name, "s/strays"))
    } else {
      write_file("s/strays", "x")
    }

    expect run_command("s clean") == stopped(3, "failed: s/strays: it isn't a folder")
    expect names_in("s").has("strays") and audit() == finished("a")
  })
}

test "what the disk won't delete is named in order of path, and the rest goes" with scenarios {
  mode = each(0o555, 0o444)
  with_shot(() => {
    for path in ["1/a", "10/two\nlines", "2/Thumbs.db", "3/a"] {
      write_file("s/strays/{path}", "x")
    }

    by_hand(() => {
      file_details.chmod("s/strays/10", 0o555)
      file_details.chmod("s/strays/2", mode)
    })

    outcome = run_command("s clean")
    expect outcome.stdout.lines()
      == ["kept strays/10/two\u{fffd}lines", "kept strays/2/Thumbs.db", "deleted 2 stray files"]
    expect outcome.exit_code == 3 and outcome.stderr.contains("Thumbs.db: access is denied")
    expect names_in("s/strays") == ["10", "2"]
  })
}

test "a folder that can't be listed or removed is a failure if it's left" with scenarios {
  with_shot(() => {
    write_file("s/strays/a", "x")
    by_hand(() => {
      io.make_folders("s/strays/1/empty")
      file_details.chmod("s/strays/1/empty", 0)
    })

    for (mode, left, count) in [(0, "1", "1 stray file"), (0o555, "1/empty", "0 stray files")] {
      by_hand(() => file_details.chmod("s/strays/1", mode))
      expect run_command("s clean") == CommandResult {
        exit_code: 3,
        stdout: "deleted {count}\n",
        stderr: "conform: s/strays/{left}: access is denied\n"
          + "conform: failed: the strays folder couldn't be emptied\n",
      }
    }

    by_hand(() => file_details.chmod("s/strays/1", 0o755))
    expect conform("clean") == "deleted 0 stray files\n" and not names_in("s").has("strays")
  })
}

// The shot is "aa". Picture b is listed, but only its two old frames in strays/1 still hold it.
fn with_stranded_picture(scene: fn()) {
  with_shot(() => {
    _ = conform("capture a.jpg b.jpg --on 2")
    remove(picture_b)
    write_file("s/playback/old.jpg", "a")
    _ = conform("cut 3-4")
    scene()
  })
}

test "the last copy of a captured picture is kept until the picture is recaptured" with scenarios {
  with_stranded_picture(() => {
    for deleted in [2, 0] {
      expect run_command("s clean") == CommandResult {
        stdout: "kept strays/1/000003.jpg\ndeleted {deleted} stray files\n",
        stderr: "conform: strays/1/000003.jpg may be the last good copy of {picture_b}\n",
      }
    }

    _ = conform("capture s/strays/1/000003.jpg")
    expect conform("clean") == "deleted 1 stray file\n" and audit() == finished("aab")
  })
}

test "a stray that can't be read is kept if it could be a lost picture" with scenarios {
  with_stranded_picture(() => {
    by_hand(() => file_details.chmod("s/strays/1/000003.jpg", 0))
    outcome = run_command("s clean")
    expect outcome.exit_code == 3
    expect outcome.stdout.lines()
      == ["kept strays/1/000003.jpg", "kept strays/1/000004.jpg", "deleted 1 stray file"]
  })
}

test "whatever the harm, clean keeps a stray that has the picture's bytes" with scenarios {
  (harm, is_known) = (each(Harm.all), each(true, false))
  with_harmed_shot(harm, () => {
    if is_known { expect run_command("s verify").exit_code == 3 }
    for letter in ["a", "b", "x"] { write_file("s/strays/{letter}", letter) }
    outcome = run_command("s clean")
    expect (outcome.exit_code, outcome.stdout) == (0, "kept strays/b\ndeleted 2 stray files\n")
    expect contents_of("s/strays") == "b"
  })
}

test "whatever fails, clean loses no picture, and running it again finishes the job"
    with scenarios {
  with_stranded_picture(() => {
    write_file("s/strays/2/thumbs/.index", "index")
    before = read_file("s/shot.json")
    _ = simulate(() => run_command("s clean"))
    expect contents_of("s/strays/1").contains("b")
    expect run_command("s clean").exit_code == 0
    expect names_in("s/strays") == ["1"] and contents_of("s/strays/1") == "b"

    power_loss()
    expect contents_of("s/strays/1").contains("b")
    expect read_file("s/shot.json") == before and audit(lost: "b") == finished("aa")
  })
}

test "a copy that was made by hand outlasts a power cut once the others are deleted"
    with scenarios {
  path = each(picture_b, "strays/0/b.jpg")
  with_stranded_picture(() => {
    by_hand(() => {
      shot = io.Folder.open_to_edit("s")
      shot.make_folders("strays/0", durable: false)
      shot.open_to_write(path, durable: false).write_at(0, "b")
    })

    _ = kill_anywhere(:change, "clean")

    // The disk may save the deletions before it saves the copy.
    by_hand(() => io.Folder.open_to_edit("s").sync_all(["strays/1", "strays", ""]))
    power_loss()
    left = contents_of("s/pictures") + contents_of("s/strays/0") + contents_of("s/strays/1")
    expect left.contains("b")
  })
}
