// A file that the tool doesn't recognize may be somebody's only copy of a picture. So when one is
// in the way, it's moved here, and only `clean` removes it.
import io
import ./lookups

pub const folder_name = "strays"

// Moves the files into a new numbered folder, where they keep their names.
pub fn set_aside(folder: io.Folder, paths: [Text]) {
  if paths.is_empty() { return }

  // It goes by their names, since the disk may fail to look one up.
  taken = Set.of(folder.list_names(folder_name) catch io.Error { reason: :missing, .. } { [] })
  var number = 1
  while taken.has("{number}") { number += 1 }
  destination = "{folder_name}/{number}"
  folder.make_folders(destination)
  for path in paths {
    folder.rename_new(path, "{destination}/{name_of(path)}", durable: false)
  }

  folder.sync(destination)
  Console.print("moved {paths.size.with_noun("stray file", "stray files")} to {destination}")
}

// Adds a file to those that are about to be set aside together. If one of them has its name, it
// needs a folder of its own, and is moved there at once.
pub fn add_to_batch(folder: io.Folder, path: Str, edit batch: List<Text>) {
  name = name_of(path)
  if batch.any(other => name_of(other) == name) {
    set_aside(folder, [path])
  } else {
    batch.push(path)
  }
}

fn name_of(path: Str) -> Str { path.cut_last('/').1 else path }

// Anything but a folder. Its path starts at the shot's folder.
pub data Stray { path: Text, stat: io.Stat }

// What's in the strays folder, at any depth.
pub data Inventory {
  files: List<Stray> = [],                // in order of path
  folders: List<Text> = [],               // each comes after the one that it's in
  unknown: lookups.Failures = Map(),      // names that couldn't be looked up
  unlisted: Map<Text, io.Error> = Map(),  // folders that couldn't be listed
}

spec fn Inventory.is_confined(self) -> Bool {
  @files.all(file => file.path.starts_with("strays/")) and @folders.all(path => is_within(path))
}

spec fn is_within(path: Str) -> Bool { path == "strays" or path.starts_with("strays/") }

// It follows no link. It looks up each name by itself, since `Folder.walk` would give up on a whole
// folder for one that fails.
pub fn survey(folder: io.Folder) -> Inventory {
  claim if succeeds { result.is_confined() }

  var found = Inventory {}
  top = folder.stat(folder_name) else return found
  if top.kind != :folder { fail folder.error(folder_name, :not_folder) }

  var pending: List<Text> = [folder_name]
  while pending.pop() is some(parent) {
    found.folders.push(parent)
    names = folder.list_names(parent) catch e {
      found.unlisted[parent] = e
      continue
    }

    for name in names {
      invariant found.is_confined() and pending.all(path => is_within(path))

      path = "{parent}/{name}"
      match lookups.look_up(folder, path, :any_error) {
        :found(stat) if stat.kind == :folder => pending.push(path)
        :found(stat) => found.files.push(Stray { path, stat })
        :missing => {}
        :failed(e) => found.unknown[path] = e
      }
    }
  }

  found.files.sort_by(file => file.path[..])
  found
}
