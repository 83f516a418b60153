// `clean`, the only command that deletes a stray.
import io
import printf
import ./last_copies
import ./manifest
import ./shots { Shot }
import ./strays { Listing, Stray }

pub data Incomplete {}

pub Incomplete is Shown {
  fn text(self) -> Text { "the strays folder couldn't be emptied" }
}

data Outcome {
  deleted: Int = 0,
  kept: List<Text> = [],
  advice: List<Text> = [],
  errors: List<io.Error> = [],
}

spec fn are_deleted(files: [Stray], spared: Map<Text, last_copies.Reason>) -> Bool {
  every file in files {
    spared.has(file.path) or io.Folder.remove(_, file.path) returned _
  }
}

// `path` is, or is inside, a folder that has a file shot.json and a folder pictures. A name that
// couldn't be looked up may be either.
spec fn may_be_of_shot(listed: Listing, path: Str) -> Bool {
  any top in listed.folders {
    (path == top or path.starts_with("{top}/"))
      and (listed.unknown.has("{top}/pictures") or listed.folders.has("{top}/pictures"))
      and (listed.unknown.has("{top}/shot.json")
        or any file in listed.files { file.path == "{top}/shot.json" and file.stat.kind == :file })
  }
}

pub fn clean(path: Path) {
  // It only deletes, and only in the strays folder of a shot that isn't damaged.
  claim never uses files except [
    files.read,
    io.Folder.open_to_edit,
    io.Folder.lock,
    io.Folder.sync,
    io.Folder.remove,
    io.Folder.remove_folder_if_empty,
  ]

  claim before io.Folder.remove(_, removed, _) {
    removed.starts_with("strays/") and manifest.load returned _
  }

  claim before io.Folder.remove_folder_if_empty(_, _, _) { manifest.load returned _ }

  // It deletes nothing of another shot's.
  claim before io.Folder.remove(_, removed, _) {
    last strays.survey returned listed and not may_be_of_shot(listed, removed)
  }

  claim before io.Folder.remove_folder_if_empty(_, removed, _) {
    last strays.survey returned listed and not may_be_of_shot(listed, removed)
  }

  // It never deletes the last copy of a picture.
  claim before io.Folder.remove(_, removed, _) {
    last manifest.load returned saved
      and last strays.survey returned listed
      and last last_copies.find returned spared
      and not spared.has(removed)
      and any file in listed.files {
        file.path == removed and last_copies.is_expendable(saved.shot, listed.files, spared, file)
      }
  }

  // If it succeeds, it has deleted every other file that it found.
  claim if succeeds {
    last strays.survey returned listed
      and last last_copies.find returned spared
      and are_deleted(listed.files, spared)
  }

  folder = io.Folder.open_to_edit(path)
  _lock = folder.lock()
  shot = manifest.load(folder).shot
  found = strays.survey(folder)
  var outcome = Outcome { kept: found.unknown.keys(), errors: found.unknown.values() }
  delete_files(folder, shot, found, edit outcome)
  for _, inner in reverse found.folders {
    finish_folder(folder, found, inner) catch e { outcome.errors.push(e) }
  }

  outcome.print()
  if not outcome.errors.is_empty() { fail Incomplete {} }
}

fn delete_files(folder: io.Folder, shot: Shot, found: Listing, edit outcome: Outcome) {
  claim if outcome.errors.is_empty() {
    last last_copies.find returned spared and are_deleted(found.files, spared)
  }

  spared = last_copies.find(folder, shot, found.files)
  for path, reason in spared {
    outcome.kept.push(path)
    match reason {
      :copy_of(picture) => outcome.advice.push("{path} may be the last good copy of {picture}")
      :unreadable(e) => outcome.errors.push(e)
    }
  }

  for done, file in found.files {
    invariant if outcome.errors.is_empty() { are_deleted(found.files[..done], spared) }

    if spared.has(file.path) { continue }
    folder.remove(file.path, durable: false) catch e {
      outcome.kept.push(file.path)
      outcome.errors.push(e)
      continue
    }

    outcome.deleted += 1
  }
}

// Removes a folder if it's empty, as even one that couldn't be listed may be. Each folder that's
// left is synced, or else the shot's own is, so that a power cut doesn't bring the strays back.
fn finish_folder(folder: io.Folder, found: Listing, path: Str) {
  if folder.remove_folder_if_empty(path, durable: path == strays.folder_name) { return }
  if found.unlisted.get(path) is some(e) { fail e }
  folder.sync(path)
}

fn Outcome.print(self) {
  for line in @advice + @errors.map(e => e.unquoted()) {
    io.print_error("conform: {printf.replace_control_chars(line)}")
  }

  for path in @kept.sorted() { Console.print("kept {printf.replace_control_chars(path)}") }
  Console.print("deleted {@deleted.with_noun("stray file", "stray files")}")
}
