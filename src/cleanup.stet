// `clean`, the only command that deletes a stray.
import cli
import io
import printf
import ./last_copies
import ./manifest
import ./other_shots { Others, may_be_of_shot }
import ./report
import ./strays { Inventory, Stray }
import ./turns

pub data Incomplete {}

pub Incomplete is Shown {
  fn text(self) -> Text { "the strays folder couldn't be emptied" }
}

// What `clean` prints. Any of the `errors` makes it fail, and `advice` doesn't.
data Outcome {
  deleted: Int = 0,
  kept: List<Text> = [],
  advice: List<Text> = [],
  errors: List<io.Error> = [],
}

spec fn are_deleted(files: [Stray], spared: Map<Text, last_copies.Reason>) -> Bool {
  every file in files {
    spared.has(file.path) or io.Folder.remove(_, file.path) returned _
  }
}

pub fn clean(place: cli.File) {
  // It only deletes, and only in the strays folder of a shot that isn't damaged.
  claim never uses files except [
    files.read,
    io.Folder.open_to_edit,
    io.Folder.lock,
    io.Folder.sync,
    io.Folder.remove,
    io.Folder.remove_folder_if_empty,
  ]

  claim before io.Folder.remove(_, removed, _) {
    removed.starts_with("strays/") and manifest.load returned _
  }

  claim before io.Folder.remove_folder_if_empty(_, _, _) { manifest.load returned _ }

  // It deletes nothing of another shot's.
  claim before io.Folder.remove(_, removed, _) {
    last strays.survey returned found and not may_be_of_shot(found, removed)
  }

  claim before io.Folder.remove_folder_if_empty(_, removed, _) {
    last strays.survey returned found and not may_be_of_shot(found, removed)
  }

  // Its own strays are all the files that it found, apart from those.
  claim before last_copies.find(_, _, own) {
    last strays.survey returned found
      and (every file in own {
        found.files.has(file) and not may_be_of_shot(found, file.path)
      })
      and every file in found.files { own.has(file) or may_be_of_shot(found, file.path) }
  }

  // It never deletes the last copy of a picture, and only counts on a copy among its own strays.
  claim before io.Folder.remove(_, removed, _) {
    last manifest.load returned saved
      and last last_copies.find(_, _, own) returned spared
      and not spared.has(removed)
      and any file in own {
        file.path == removed and last_copies.is_expendable(saved.shot, own, spared, file)
      }
  }

  // If it succeeds, it has deleted the rest of them.
  claim if succeeds {
    last last_copies.find(_, _, own) returned spared and are_deleted(own, spared)
  }

  folder = io.Folder.open_to_edit(place.path())
  _lock = turns.wait(folder, place.text())
  shot = manifest.load(folder).shot
  (own, others) = other_shots.separate(strays.survey(folder))
  spared = last_copies.find(folder, shot, own.files)

  var outcome = Outcome {}
  outcome.note_other_shots(others)
  for path, e in own.unknown { outcome.note_failure(path, e) }
  outcome.note_spared(spared)
  delete_files(folder, own.files, spared, edit outcome)
  for _, inner in reverse own.folders {
    finish_folder(folder, own, inner) catch e { outcome.errors.push(e) }
  }

  outcome.print()
  if not outcome.errors.is_empty() { fail Incomplete {} }
}

fn delete_files(
  folder: io.Folder,
  files: [Stray],
  spared: Map<Text, last_copies.Reason>,
  edit outcome: Outcome,
) {
  claim if outcome.errors.is_empty() { are_deleted(files, spared) }

  for done, file in files {
    invariant if outcome.errors.is_empty() { are_deleted(files[..done], spared) }

    if spared.has(file.path) { continue }
    folder.remove(file.path, durable: false) catch e {
      outcome.note_failure(file.path, e)
      continue
    }

    outcome.deleted += 1
  }
}

// Removes a folder if it's empty, as even one that couldn't be listed may be. Each folder that's
// left is synced, or else the shot's own is, so that a power cut doesn't bring the strays back.
fn finish_folder(folder: io.Folder, found: Inventory, path: Str) {
  if folder.remove_folder_if_empty(path, durable: path == strays.folder_name) { return }
  if found.unlisted.get(path) is some(e) { fail e }
  folder.sync(path)
}

// Damage inside another shot is no failure, since none of it was to be deleted.
fn Outcome.note_other_shots(edit self, others: Others) {
  @kept.extend(others.paths)
  for other in others.shots {
    verb = if other.is_certain { "is" } else { "may be" }
    @advice.push("{other.folder} {verb} another shot, so it's left whole")
  }

  for e in others.damage { @advice.push(e.unquoted()) }
}

fn Outcome.note_spared(edit self, spared: Map<Text, last_copies.Reason>) {
  for path, reason in spared {
    match reason {
      :copy_of(picture) => {
        @kept.push(path)
        @advice.push("{path} may be the last good copy of {picture}")
      }
      :unreadable(e) => @note_failure(path, e)
    }
  }
}

fn Outcome.note_failure(edit self, path: Str, error: io.Error) {
  @kept.push(path)
  @errors.push(error)
}

fn Outcome.print(self) {
  for line in @advice + @errors.map(e => e.unquoted()) { report.warn(line) }
  for path in @kept.sorted() { Console.print("kept {printf.replace_control_chars(path)}") }
  Console.print("deleted {@deleted.with_noun("stray file", "stray files")}")
}
