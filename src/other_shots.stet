// Finds the shots that lie in this one's strays folder, which `clean` has to leave whole.
import ./manifest
import ./pictures
import ./strays { Inventory }

// It has a file shot.json and a folder pictures. A name that couldn't be looked up may be either.
spec fn may_be_shot(listed: Inventory, top: Str) -> Bool {
  (listed.unknown.has("{top}/pictures") or listed.folders.has("{top}/pictures"))
    and (listed.unknown.has("{top}/shot.json")
      or any file in listed.files { file.path == "{top}/shot.json" and file.stat.kind == :file })
}

pub spec fn may_be_of_shot(listed: Inventory, path: Str) -> Bool {
  any top in listed.folders {
    (path == top or path.starts_with("{top}/")) and may_be_shot(listed, top)
  }
}

// `prefix` is `folder` and a slash. It isn't certain if one of the two names couldn't be looked up.
pub data OtherShot { folder: Text, prefix: Text, is_certain: Bool }

pub fn OtherShot.has(self, path: Str) -> Bool { path == @folder or path.starts_with(@prefix) }

pub fn find(found: Inventory) -> List<OtherShot> {
  claim every path: Text {
    result.any(shot => shot.has(path)) == may_be_of_shot(found, path)
  }

  files = Set.of(found.files.filter(file => file.stat.kind == :file).map(file => file.path))
  folders = Set.of(found.folders)
  var shots = List<OtherShot>()
  for done, folder in found.folders {
    invariant every shot in shots {
      found.folders.has(shot.folder)
        and may_be_shot(found, shot.folder)
        and shot.prefix == "{shot.folder}/"
    }

    invariant every top in found.folders[..done] {
      not may_be_shot(found, top) or any shot in shots { shot.folder == top }
    }

    (file, inner) = ("{folder}/{manifest.file_name}", "{folder}/{pictures.folder_name}")
    (has_file, has_inner) = (files.has(file), folders.has(inner))
    if (has_file or found.unknown.has(file)) and (has_inner or found.unknown.has(inner)) {
      shots.push(OtherShot { folder, prefix: "{folder}/", is_certain: has_file and has_inner })
    }
  }

  shots
}
