// `clean`, when there are other shots in the strays folder.
import file_details
import system
import server/scenarios { CommandResult, read_file, run_command, write_file }
import ./harms { break_lookups }
import ./studio { by_hand, conform, names_in, with_shot }

test "a shot that's the strays folder itself is left whole" with scenarios {
  with_shot(() => {
    expect run_command("s/strays init").exit_code == 0
    expect run_command("s/strays capture a.jpg").exit_code == 0
    expect run_command("s clean") == CommandResult {
      stdout: "kept strays/pictures/000001-ca978112ca1bbdca.jpg\nkept strays/playback/000001.jpg\n"
        + "kept strays/shot.json\ndeleted 0 stray files\n",
      stderr: "conform: strays is another shot, so it's left whole\n",
    }

    expect run_command("s/strays verify").stdout == "1 picture intact\n"
  })
}

test "a shot that an update has moved out of playback/ is left whole" with scenarios {
  with_shot(() => {
    expect run_command("s/playback/inner init").exit_code == 0
    expect run_command("s/playback/inner capture a.jpg").exit_code == 0
    _ = conform("sync")
    expect run_command("s clean").exit_code == 0
    expect run_command("s/strays/1/inner status").stdout.ends_with("ready: 1\nfinished\n")
  })
}

test "a shot.json beside a pictures folder makes a shot, even a damaged one" with scenarios {
  with_shot(() => {
    for path in [
      "1/Thumbs.db",
      "1/inner/shot.json",
      "1/inner/pictures/000001-3757678796a5a631.jpg",
      "1/inner/notes.txt",
      "3/pictures/x.jpg",
    ] {
      write_file("s/strays/{path}", "\{\n")
    }

    write_file("s/strays/2/shot.json", read_file("s/shot.json") else panic("it's missing"))
    outcome = run_command("s clean")
    expect outcome.exit_code == 0
      and outcome.stdout.lines() == [
        "kept strays/1/inner/notes.txt",
        "kept strays/1/inner/pictures/000001-3757678796a5a631.jpg",
        "kept strays/1/inner/shot.json",
        "deleted 3 stray files",
      ]
  })
}

test "a shot is left whole even if part of it can't be looked up or listed" with scenarios {
  (name, exit_code) = each(("shot.json", 3), ("pictures", 3), ("notes", 0), ("takes", 0))
  with_shot(() => {
    for path in ["shot.json", "pictures/a", "notes", "takes/b"] {
      write_file("s/strays/1/{path}", "x")
    }

    write_file("s/strays/junk", "x")
    if name == "takes" {
      by_hand(() => file_details.chmod("s/strays/1/takes", 0))
    } else {
      break_lookups(["strays/1/{name}"])
    }

    outcome = run_command("s clean")
    expect outcome.exit_code == exit_code and outcome.stdout.ends_with("deleted 1 stray file\n")
    expect outcome.stderr.contains("s/strays/1/{name}: access is denied")
    expect names_in("s/strays") == ["1"] and names_in("s/strays/1").size == 4
  })
}

table Name | text: Str {
  manifest | "shot.json"
  pictures | "pictures"
  other    | "pictures2"
}

type Kind = folder | file | copy_of_b | link_to_file | link_to_folder
type Place = List<Name> where it.size <= 2

// What to put in one folder under the two names that make a shot. `is_shot` makes it one.
data Filling { place: Place, manifest: Kind?, pictures: Kind?, is_shot: Bool }
type Fillings = List<Filling> where it.size <= 5

// What's in the strays folder, by path.
data Tree { kinds: Map<Text, Kind> = Map() }

// Adds an entry and the folders above it, as far as their names are free.
fn Tree.add(edit self, names: [Name], kind: Kind) {
  var path: Text = "strays"
  for name in names {
    if @kinds.get_or_insert(path, :folder) != :folder { return }
    path.add("/{name.text}")
  }

  _ = @kinds.get_or_insert(path, kind)
}

fn Tree.write(self) {
  for path, kind in @kinds {
    at = system.any_path("s/{path}")
    match kind {
      :folder => io.make_folders(at)
      :file => io.save(at, "x")
      :copy_of_b => io.save(at, "b")
      :link_to_file => file_details.make_symlink("/here/s/shot.json", at)
      :link_to_folder => file_details.make_symlink("/here/s/pictures", at)
    }
  }
}

fn Tree.is_of_shot(self, path: Str) -> Bool {
  (@kinds.get("{path}/shot.json") is some(:file | :copy_of_b)
      and @kinds.get("{path}/pictures") == :folder)
    or (path.contains("/") and @is_of_shot(path.cut_last('/').0))
}

test "in any tree, clean leaves just the other shots, and one copy of its own" (fillings: Fillings)
    with scenarios {
  var tree = Tree {}
  for Filling { place, manifest, pictures, is_shot } in fillings {
    if is_shot { tree.add(place + [:manifest], :file) }
    if is_shot { tree.add(place + [:pictures], :folder) }
    if manifest is some(kind) { tree.add(place + [:manifest], kind) }
    if pictures is some(kind) { tree.add(place + [:pictures], kind) }
  }

  paths = tree.kinds.keys().sorted()
  files = paths.filter(path => tree.kinds[path] != :folder)
  last_copy =
    files.first_where(path => tree.kinds[path] == :copy_of_b and not tree.is_of_shot(path))
  needed = paths.filter(path => tree.is_of_shot(path) or last_copy == path)
  kept = files.filter(path => needed.has(path))
  with_shot(() => {
    _ = conform("capture b.jpg --defer")
    by_hand(() => {
      io.remove("s/pictures/000001-3e23e8160039594a.jpg")
      tree.write()
    })

    outcome = run_command("s clean")
    count = (files.size - kept.size).with_noun("stray file", "stray files")
    expect outcome.stdout == kept.map(path => "kept {path}\n").join("") + "deleted {count}\n"
    expect outcome.exit_code == 0 and outcome.stderr.is_empty() == needed.is_empty()
    by_hand(() => {
      shot = io.Folder.open_to_read("s")
      for path in paths {
        expect shot.exists(path) == needed.any(inner => "{inner}/".starts_with("{path}/"))
      }
    })
  })
}
