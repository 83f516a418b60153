// `clean`, the only command that deletes a stray.
import io
import printf
import ./last_copies
import ./manifest
import ./shots { Shot }
import ./strays { Listing }

pub data Incomplete {}

pub Incomplete is Shown {
  fn text(self) -> Text { "the strays folder couldn't be emptied" }
}

data Outcome {
  deleted: Int = 0,
  kept: List<Text> = [],
  advice: List<Text> = [],
  errors: List<io.Error> = [],
}

pub fn clean(path: Path) {
  folder = io.Folder.open_to_edit(path)
  _lock = folder.lock()
  shot = manifest.load(folder).shot
  found = strays.survey(folder)
  var outcome = Outcome { kept: found.unknown.keys(), errors: found.unknown.values() }
  delete_files(folder, shot, found, edit outcome)
  for _, inner in reverse found.folders {
    finish_folder(folder, found, inner) catch e { outcome.errors.push(e) }
  }

  outcome.print()
  if not outcome.errors.is_empty() { fail Incomplete {} }
}

fn delete_files(folder: io.Folder, shot: Shot, found: Listing, edit outcome: Outcome) {
  spared = last_copies.find(folder, shot, found.files)
  for path, reason in spared {
    outcome.kept.push(path)
    match reason {
      :copy_of(picture) => outcome.advice.push("{path} may be the last good copy of {picture}")
      :unreadable(e) => outcome.errors.push(e)
    }
  }

  for file in found.files {
    if spared.has(file.path) { continue }
    folder.remove(file.path, durable: false) catch e {
      outcome.kept.push(file.path)
      outcome.errors.push(e)
      continue
    }

    outcome.deleted += 1
  }
}

// Removes a folder if it's empty, as even one that couldn't be listed may be. Each folder that's
// left is synced, or else the shot's own is, so that a power cut doesn't bring the strays back.
fn finish_folder(folder: io.Folder, found: Listing, path: Str) {
  if folder.remove_folder_if_empty(path, durable: path == strays.folder_name) { return }
  if found.unlisted.get(path) is some(e) { fail e }
  folder.sync(path)
}

fn Outcome.print(self) {
  for line in @advice + @errors.map(e => e.unquoted()) {
    io.print_error("conform: {printf.replace_control_chars(line)}")
  }

  for path in @kept.sorted() { Console.print("kept {printf.replace_control_chars(path)}") }
  Console.print("deleted {@deleted.with_noun("stray file", "stray files")}")
}
