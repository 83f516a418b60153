// Tells this shot's strays from the shots that lie among them, which `clean` has to leave whole.
import io
import ./manifest
import ./pictures
import ./strays { Inventory }

// It has a file shot.json and a folder pictures. A name that couldn't be looked up may be either.
spec fn may_be_shot(found: Inventory, top: Str) -> Bool {
  (found.unknown.has("{top}/pictures") or found.folders.has("{top}/pictures"))
    and (found.unknown.has("{top}/shot.json")
      or any file in found.files { file.path == "{top}/shot.json" and file.stat.kind == :file })
}

pub spec fn may_be_of_shot(found: Inventory, path: Str) -> Bool {
  any top in found.folders {
    (path == top or path.starts_with("{top}/")) and may_be_shot(found, top)
  }
}

// It isn't certain if one of the two names couldn't be looked up.
pub data OtherShot { folder: Text, is_certain: Bool }

// The other shots, the paths of their files, and what couldn't be looked up or listed in them.
pub data Others { shots: List<OtherShot>, paths: List<Text> = [], damage: List<io.Error> = [] }

// Returns this shot's own part of the inventory, and the rest. A name that couldn't be looked up
// counts as its own unless it's certainly another shot's, so that `clean` fails when it's in doubt.
pub fn separate(found: Inventory) -> (Inventory, Others) {
  claim every file in result.0.files {
    found.files.has(file) and not may_be_of_shot(found, file.path)
  }

  claim every file in found.files { result.0.files.has(file) or may_be_of_shot(found, file.path) }
  claim every path in result.0.folders {
    found.folders.has(path) and not may_be_of_shot(found, path)
  }

  shots = find(found)
  certain = shots.filter(shot => shot.is_certain)
  var own = Inventory {}, others = Others { shots }
  for file in found.files {
    if is_in(shots, file.path) { others.paths.push(file.path) } else { own.files.push(file) }
  }

  own.folders = found.folders.filter(path => not is_in(shots, path))
  for path, e in found.unknown {
    if is_in(certain, path) {
      others.paths.push(path)
      others.damage.push(e)
    } else {
      own.unknown[path] = e
    }
  }

  for path, e in found.unlisted {
    if is_in(shots, path) { others.damage.push(e) } else { own.unlisted[path] = e }
  }

  (own, others)
}

fn is_in(shots: [OtherShot], path: Str) -> Bool { shots.any(shot => shot.has(path)) }

fn OtherShot.has(self, path: Str) -> Bool {
  claim result == (path == @folder or path.starts_with("{@folder}/"))

  path.starts_with(@folder) and (path.size == @folder.size or path[@folder.size] == '/')
}

fn find(found: Inventory) -> List<OtherShot> {
  claim every path: Text {
    result.any(shot => shot.has(path)) == may_be_of_shot(found, path)
  }

  files = Set.of(found.files.filter(file => file.stat.kind == :file).map(file => file.path))
  folders = Set.of(found.folders)
  var shots = List<OtherShot>()
  for done, folder in found.folders {
    invariant every shot in shots {
      found.folders.has(shot.folder) and may_be_shot(found, shot.folder)
    }

    invariant every top in found.folders[..done] {
      not may_be_shot(found, top) or any shot in shots { shot.folder == top }
    }

    (file, inner) = ("{folder}/{manifest.file_name}", "{folder}/{pictures.folder_name}")
    (has_file, has_inner) = (files.has(file), folders.has(inner))
    if (has_file or found.unknown.has(file)) and (has_inner or found.unknown.has(inner)) {
      shots.push(OtherShot { folder, is_certain: has_file and has_inner })
    }
  }

  shots
}
