// `clean`, through the real main.
import file_details
import system
import server/scenarios {
  CommandResult, check_concurrent, main_host, power_loss, read_file, run_command, write_file,
}
import ./audits { audit, finished }
import ./harms { Harm, with_harmed_shot }
import ./studio { by_hand, conform, contents_of, names_in, picture_b, remove, stopped, with_shot }
import ./sweeps { kill_anywhere }

test "the ticket's cases" with scenarios {
  with_shot(() => {
    write_file("s/playback/000001.jpg", "a")
    write_file("s/playback/Thumbs.db", "thumbnails\n")
    expect conform("capture a.jpg b.jpg --on 2")
      == "edit 1 (capture): 4 frames\nmoved 2 stray files to strays/1\nlinked 4, removed 0\n"
    write_file("s/strays/2/thumbs/.index", "index\n")
    expect conform("clean") == "deleted 3 stray files\n"
    expect conform("undo --defer") == "edit 2 (undo 1): 0 frames\n"
    write_file("s/playback/Thumbs.db", "more thumbnails\n")
    expect conform("clean") == "deleted 0 stray files\n"
    expect conform("redo")
      == "edit 3 (redo 1): 4 frames\nmoved 1 stray file to strays/1\nlinked 0, removed 0\n"
    expect conform("clean") == "deleted 1 stray file\n"
    expect names_in("s") == ["pictures", "playback", "shot.json"] and audit() == finished("aabb")

    write_file("s/shot.json", "\{\n")
    write_file("s/strays/1/Thumbs.db", "thumbnails\n")
    outcome = run_command("s clean")
    expect (outcome.exit_code, outcome.stdout) == (3, "") and outcome.stderr.contains("damaged")
    expect contents_of("s/strays/1") == "thumbnails\n"
  })
}

test "clean is in the help, takes no arguments, and needs a shot" with scenarios {
  with_shot(() => {
    expect run_command("--help").stdout.contains("clean")
    expect run_command("s clean 1").exit_code == 2
    expect run_command("t clean") == stopped(3, "failed: t: no such file or folder")
    write_file("t/strays/x", "x")
    expect run_command("t clean") == stopped(3, "failed: t/shot.json: no such file or folder")
    expect contents_of("t/strays") == "x"
  })
}

test "a symbolic link counts as one file, and isn't followed" with scenarios {
  with_shot(() => {
    _ = conform("capture a.jpg")
    before = read_file("s/shot.json")
    by_hand(() => {
      io.make_folders("s/strays/1/empty")
      file_details.make_symlink("../pictures", "s/strays/folder")
      file_details.make_symlink("../shot.json", "s/strays/file")
      file_details.make_symlink("nowhere", "s/strays/1/dangling")
    })

    expect conform("clean") == "deleted 3 stray files\n"
    expect names_in("s") == ["pictures", "playback", "shot.json"]
    expect read_file("s/shot.json") == before and audit() == finished("a")
  })
}

test "a strays folder that's really a link or a file is left alone" with scenarios {
  target: Path? = each(none, "pictures", "nowhere")
  with_shot(() => {
    _ = conform("capture a.jpg")
    if target is some(name) {
      by_hand(() => file_details.make_symlink(name, "s/strays"))
    } else {
      write_file("s/strays", "x")
    }

    expect run_command("s clean") == stopped(3, "failed: s/strays: it isn't a folder")
    expect names_in("s").has("strays") and audit() == finished("a")
  })
}

test "what the disk won't delete is named in order of path, and the rest goes" with scenarios {
  mode = each(0o555, 0o444)
  with_shot(() => {
    for path in ["1/a", "10/two\nlines", "2/Thumbs.db", "3/a"] {
      write_file("s/strays/{path}", "x")
    }

    by_hand(() => {
      file_details.chmod("s/strays/10", 0o555)
      file_details.chmod("s/strays/2", mode)
    })

    outcome = run_command("s clean")
    expect outcome.stdout.lines()
      == ["kept strays/10/two\u{fffd}lines", "kept strays/2/Thumbs.db", "deleted 2 stray files"]
    expect outcome.exit_code == 3 and outcome.stderr.contains("Thumbs.db: access is denied")
    expect names_in("s/strays") == ["10", "2"]
  })
}

test "a folder that can't be listed or removed is a failure if it's left" with scenarios {
  with_shot(() => {
    write_file("s/strays/a", "x")
    by_hand(() => {
      io.make_folders("s/strays/1/empty")
      file_details.chmod("s/strays/1/empty", 0)
    })

    for (mode, left, count) in [(0, "1", "1 stray file"), (0o555, "1/empty", "0 stray files")] {
      by_hand(() => file_details.chmod("s/strays/1", mode))
      expect run_command("s clean") == CommandResult {
        exit_code: 3,
        stdout: "deleted {count}\n",
        stderr: "conform: s/strays/{left}: access is denied\n"
          + "conform: failed: the strays folder couldn't be emptied\n",
      }
    }

    by_hand(() => file_details.chmod("s/strays/1", 0o755))
    expect conform("clean") == "deleted 0 stray files\n" and not names_in("s").has("strays")
  })
}

// The shot is "aa". Picture b is listed, but only its two old frames in strays/1 still hold it.
fn with_stranded_picture(scene: fn()) {
  with_shot(() => {
    _ = conform("capture a.jpg b.jpg --on 2")
    remove(picture_b)
    write_file("s/playback/old.jpg", "a")
    _ = conform("cut 3-4")
    scene()
  })
}

test "the last copy of a captured picture is kept until the picture is restored" with scenarios {
  with_stranded_picture(() => {
    for deleted in [2, 0] {
      expect run_command("s clean") == CommandResult {
        stdout: "kept strays/1/000003.jpg\ndeleted {deleted} stray files\n",
        stderr: "conform: strays/1/000003.jpg may be the last good copy of {picture_b}\n",
      }
    }

    _ = conform("capture s/strays/1/000003.jpg")
    expect conform("clean") == "deleted 1 stray file\n" and audit() == finished("aab")
  })
}

test "a stray that can't be read is kept if it could be a lost picture" with scenarios {
  with_stranded_picture(() => {
    by_hand(() => file_details.chmod("s/strays/1/000003.jpg", 0))
    outcome = run_command("s clean")
    expect outcome.exit_code == 3
    expect outcome.stdout.lines()
      == ["kept strays/1/000003.jpg", "kept strays/1/000004.jpg", "deleted 1 stray file"]
  })
}

test "whatever the harm, clean keeps a stray that has the picture's bytes" with scenarios {
  (harm, is_known) = (each(Harm.all), each(true, false))
  with_harmed_shot(harm, () => {
    if is_known { expect run_command("s verify").exit_code == 3 }
    for letter in ["a", "b", "x"] { write_file("s/strays/{letter}", letter) }
    outcome = run_command("s clean")
    expect (outcome.exit_code, outcome.stdout) == (0, "kept strays/b\ndeleted 2 stray files\n")
    expect contents_of("s/strays") == "b"
  })
}

test "whatever fails, clean loses no picture, and running it again finishes the job"
    with scenarios {
  with_stranded_picture(() => {
    write_file("s/strays/2/thumbs/.index", "index")
    before = read_file("s/shot.json")
    _ = simulate(() => run_command("s clean"))
    expect contents_of("s/strays/1").contains("b")
    expect run_command("s clean").exit_code == 0
    expect names_in("s/strays") == ["1"] and contents_of("s/strays/1") == "b"

    power_loss()
    expect contents_of("s/strays/1").contains("b")
    expect read_file("s/shot.json") == before and audit(lost: "b") == finished("aa")
  })
}

test "a copy that was made by hand outlasts a power cut once the others are deleted"
    with scenarios {
  path = each(picture_b, "strays/0/b.jpg")
  with_stranded_picture(() => {
    by_hand(() => {
      shot = io.Folder.open_to_edit("s")
      shot.make_folders("strays/0", durable: false)
      shot.open_to_write(path, durable: false).write_at(0, "b")
    })

    _ = kill_anywhere(:change, "clean")

    // The disk may save the deletions before it saves the copy.
    by_hand(() => io.Folder.open_to_edit("s").sync_all(["strays/1", "strays", ""]))
    power_loss()
    left = contents_of("s/pictures") + contents_of("s/strays/0") + contents_of("s/strays/1")
    expect left.contains("b")
  })
}

test "a shot that's the strays folder itself is left whole" with scenarios {
  with_shot(() => {
    expect run_command("s/strays init").exit_code == 0
    expect run_command("s/strays capture a.jpg").exit_code == 0
    expect run_command("s clean") == CommandResult {
      stdout: "kept strays/pictures/000001-ca978112ca1bbdca.jpg\nkept strays/playback/000001.jpg\n"
        + "kept strays/shot.json\ndeleted 0 stray files\n",
      stderr: "conform: strays is another shot, so it's left whole\n",
    }

    expect run_command("s/strays verify").stdout == "1 picture intact\n"
  })
}

test "a shot that an update has moved out of playback/ is left whole" with scenarios {
  with_shot(() => {
    expect run_command("s/playback/inner init").exit_code == 0
    expect run_command("s/playback/inner capture a.jpg").exit_code == 0
    _ = conform("sync")
    expect run_command("s clean").exit_code == 0
    expect run_command("s/strays/1/inner status").stdout.ends_with("ready: 1\nfinished\n")
  })
}

test "a shot.json beside a pictures folder makes a shot, even a damaged one" with scenarios {
  with_shot(() => {
    for path in [
      "1/Thumbs.db",
      "1/inner/shot.json",
      "1/inner/pictures/000001-3757678796a5a631.jpg",
      "1/inner/notes.txt",
      "3/pictures/x.jpg",
    ] {
      write_file("s/strays/{path}", "\{\n")
    }

    write_file("s/strays/2/shot.json", read_file("s/shot.json") else panic("it's missing"))
    outcome = run_command("s clean")
    expect outcome.exit_code == 0
      and outcome.stdout.lines() == [
        "kept strays/1/inner/notes.txt",
        "kept strays/1/inner/pictures/000001-3757678796a5a631.jpg",
        "kept strays/1/inner/shot.json",
        "deleted 3 stray files",
      ]
  })
}

test "a shot is left whole even if part of it can't be looked up or listed" with scenarios {
  (name, exit_code) = each(("shot.json", 3), ("pictures", 3), ("notes", 0), ("takes", 0))
  with_shot(() => {
    for path in ["shot.json", "pictures/a", "notes", "takes/b"] {
      write_file("s/strays/1/{path}", "x")
    }

    write_file("s/strays/junk", "x")
    if name == "takes" {
      by_hand(() => file_details.chmod("s/strays/1/takes", 0))
    } else {
      main_host().edit_disk(disk => { disk.denied = ["s/strays/1/{name}"] })
    }

    outcome = run_command("s clean")
    expect outcome.exit_code == exit_code and outcome.stdout.ends_with("deleted 1 stray file\n")
    expect outcome.stderr.contains("s/strays/1/{name}: access is denied")
    expect names_in("s/strays") == ["1"] and names_in("s/strays/1").size == 4
  })
}

table Name | text: Str {
  manifest | "shot.json"
  pictures | "pictures"
  other    | "pictures2"
}

type Kind = folder | file | copy_of_b | link_to_file | link_to_folder
type Place = List<Name> where it.size <= 2

// What to put in one folder under the two names that make a shot. `is_shot` makes it one.
data Filling { place: Place, manifest: Kind?, pictures: Kind?, is_shot: Bool }
type Fillings = List<Filling> where it.size <= 5

// What's in the strays folder, by path.
data Tree { kinds: Map<Text, Kind> = Map() }

// Adds an entry and the folders above it, as far as their names are free.
fn Tree.add(edit self, names: [Name], kind: Kind) {
  var path: Text = "strays"
  for name in names {
    if @kinds.get_or_insert(path, :folder) != :folder { return }
    path.add("/{name.text}")
  }

  _ = @kinds.get_or_insert(path, kind)
}

fn Tree.write(self) {
  for path, kind in @kinds {
    at = system.any_path("s/{path}")
    match kind {
      :folder => io.make_folders(at)
      :file => io.save(at, "x")
      :copy_of_b => io.save(at, "b")
      :link_to_file => file_details.make_symlink("/here/s/shot.json", at)
      :link_to_folder => file_details.make_symlink("/here/s/pictures", at)
    }
  }
}

fn Tree.is_of_shot(self, path: Str) -> Bool {
  (@kinds.get("{path}/shot.json") is some(:file | :copy_of_b)
      and @kinds.get("{path}/pictures") == :folder)
    or (path.contains("/") and @is_of_shot(path.cut_last('/').0))
}

test "in any tree, clean leaves just the other shots, and one copy of its own" (fillings: Fillings)
    with scenarios {
  var tree = Tree {}
  for Filling { place, manifest, pictures, is_shot } in fillings {
    if is_shot { tree.add(place + [:manifest], :file) }
    if is_shot { tree.add(place + [:pictures], :folder) }
    if manifest is some(kind) { tree.add(place + [:manifest], kind) }
    if pictures is some(kind) { tree.add(place + [:pictures], kind) }
  }

  paths = tree.kinds.keys().sorted()
  files = paths.filter(path => tree.kinds[path] != :folder)
  last_copy =
    files.first_where(path => tree.kinds[path] == :copy_of_b and not tree.is_of_shot(path))
  needed = paths.filter(path => tree.is_of_shot(path) or last_copy == path)
  kept = files.filter(path => needed.has(path))
  with_shot(() => {
    _ = conform("capture b.jpg --defer")
    by_hand(() => {
      io.remove("s/pictures/000001-3e23e8160039594a.jpg")
      tree.write()
    })

    outcome = run_command("s clean")
    count = (files.size - kept.size).with_noun("stray file", "stray files")
    expect outcome.stdout == kept.map(path => "kept {path}\n").join("") + "deleted {count}\n"
    expect outcome.exit_code == 0 and outcome.stderr.is_empty() == needed.is_empty()
    by_hand(() => {
      shot = io.Folder.open_to_read("s")
      for path in paths {
        expect shot.exists(path) == needed.any(inner => "{inner}/".starts_with("{path}/"))
      }
    })
  })
}

test "clean takes turns with other commands" with scenarios {
  other = each("s sync", "s clean", "s capture s/strays/1/x.jpg")
  (first, second) = each(("s clean", other), (other, "s clean"))
  with_shot(() => {
    _ = conform("capture a.jpg")
    for path in ["strays/1/x.jpg", "playback/y", "playback/z"] { write_file("s/{path}", "x") }
    check_concurrent(first, second, reads: ["s status", "s clean"])
  })
}
