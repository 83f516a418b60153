// `clean`, the only command that deletes a stray.
import cli
import io
import printf
import ./last_copies
import ./manifest
import ./other_shots { OtherShot, may_be_of_shot }
import ./report
import ./shots { Shot }
import ./strays { Inventory, Stray }
import ./turns

pub data Incomplete {}

pub Incomplete is Shown {
  fn text(self) -> Text { "the strays folder couldn't be emptied" }
}

data Outcome {
  deleted: Int = 0,
  kept: List<Text> = [],
  advice: List<Text> = [],
  errors: List<io.Error> = [],
}

spec fn are_deleted(files: [Stray], spared: Map<Text, last_copies.Reason>) -> Bool {
  every file in files {
    spared.has(file.path) or io.Folder.remove(_, file.path) returned _
  }
}

pub fn clean(place: cli.File) {
  // It only deletes, and only in the strays folder of a shot that isn't damaged.
  claim never uses files except [
    files.read,
    io.Folder.open_to_edit,
    io.Folder.lock,
    io.Folder.sync,
    io.Folder.remove,
    io.Folder.remove_folder_if_empty,
  ]

  claim before io.Folder.remove(_, removed, _) {
    removed.starts_with("strays/") and manifest.load returned _
  }

  claim before io.Folder.remove_folder_if_empty(_, _, _) { manifest.load returned _ }

  // It deletes nothing of another shot's.
  claim before io.Folder.remove(_, removed, _) {
    last strays.survey returned listed and not may_be_of_shot(listed, removed)
  }

  claim before io.Folder.remove_folder_if_empty(_, removed, _) {
    last strays.survey returned listed and not may_be_of_shot(listed, removed)
  }

  // Its own strays are all the files that it found, apart from those.
  claim before last_copies.find(_, _, own) {
    last strays.survey returned listed
      and (every file in own {
        listed.files.has(file) and not may_be_of_shot(listed, file.path)
      })
      and every file in listed.files { own.has(file) or may_be_of_shot(listed, file.path) }
  }

  // It never deletes the last copy of a picture, and only counts on a copy among its own strays.
  claim before io.Folder.remove(_, removed, _) {
    last manifest.load returned saved
      and last last_copies.find(_, _, own) returned spared
      and not spared.has(removed)
      and any file in own {
        file.path == removed and last_copies.is_expendable(saved.shot, own, spared, file)
      }
  }

  // If it succeeds, it has deleted the rest of them.
  claim if succeeds {
    last last_copies.find(_, _, own) returned spared and are_deleted(own, spared)
  }

  folder = io.Folder.open_to_edit(place.path())
  _lock = turns.wait(folder, place.text())
  shot = manifest.load(folder).shot
  found = strays.survey(folder)
  others = other_shots.find(found)
  var outcome = Outcome(found, others)
  delete_files(folder, shot, found.files.filter(file => not is_in(others, file.path)), edit outcome)
  for _, inner in reverse found.folders {
    if is_in(others, inner) { continue }
    finish_folder(folder, found, inner) catch e { outcome.errors.push(e) }
  }

  outcome.print()
  if not outcome.errors.is_empty() { fail Incomplete {} }
}

fn is_in(others: [OtherShot], path: Str) -> Bool { others.any(other => other.has(path)) }

// Starts with what's left untouched: the other shots, and the names that couldn't be looked up.
fn Outcome.new(found: Inventory, others: [OtherShot]) -> Outcome {
  var outcome = Outcome { kept: found.unknown.keys() }
  for file in found.files {
    if is_in(others, file.path) { outcome.kept.push(file.path) }
  }

  for other in others {
    verb = if other.is_certain { "is" } else { "may be" }
    outcome.advice.push("{other.folder} {verb} another shot, so it's left whole")
  }

  // Damage inside another shot is no failure, since none of it was to be deleted.
  certain = others.filter(other => other.is_certain)
  for path, e in found.unknown {
    if is_in(certain, path) { outcome.advice.push(e.unquoted()) } else { outcome.errors.push(e) }
  }

  for path, e in found.unlisted {
    if is_in(others, path) { outcome.advice.push(e.unquoted()) }
  }

  outcome
}

fn delete_files(folder: io.Folder, shot: Shot, files: [Stray], edit outcome: Outcome) {
  claim if outcome.errors.is_empty() {
    last last_copies.find(_, _, own) returned spared and are_deleted(own, spared)
  }

  spared = last_copies.find(folder, shot, files)
  for path, reason in spared {
    outcome.kept.push(path)
    match reason {
      :copy_of(picture) => outcome.advice.push("{path} may be the last good copy of {picture}")
      :unreadable(e) => outcome.errors.push(e)
    }
  }

  for done, file in files {
    invariant if outcome.errors.is_empty() { are_deleted(files[..done], spared) }

    if spared.has(file.path) { continue }
    folder.remove(file.path, durable: false) catch e {
      outcome.kept.push(file.path)
      outcome.errors.push(e)
      continue
    }

    outcome.deleted += 1
  }
}

// Removes a folder if it's empty, as even one that couldn't be listed may be. Each folder that's
// left is synced, or else the shot's own is, so that a power cut doesn't bring the strays back.
fn finish_folder(folder: io.Folder, found: Inventory, path: Str) {
  if folder.remove_folder_if_empty(path, durable: path == strays.folder_name) { return }
  if found.unlisted.get(path) is some(e) { fail e }
  folder.sync(path)
}

fn Outcome.print(self) {
  for line in @advice + @errors.map(e => e.unquoted()) { report.warn(line) }
  for path in @kept.sorted() { Console.print("kept {printf.replace_control_chars(path)}") }
  Console.print("deleted {@deleted.with_noun("stray file", "stray files")}")
}
