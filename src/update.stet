// Every change to a shot's folder starts here.
import cli
import io
import ./edits { PictureId }
import ./manifest
import ./pictures
import ./report
import ./shots { FileType, Shot }
import ./timeline { Timeline }

pub data Occupied { path: Text }

pub Occupied is Shown {
  fn text(self) -> Text { "{@path} exists already" }
}

pub fn create(path: Path, file_type: FileType) {
  folder = io.Folder.open_or_create(path)
  _lock = folder.lock()
  for name in [manifest.file_name] {
    if folder.exists(name) { fail Occupied { path: folder.name_of(name) } }
  }

  manifest.save(folder, manifest.describe(Shot { file_type }, Map()))
}

// Makes an edit. `revise` is given the ids of the pictures in `sources`, and if it fails, nothing
// has changed.
pub fn change<E>(
  path: Path,
  description: Str,
  sources: [cli.File],
  revise: fn(edit Timeline, [PictureId]) fails E,
) {
  folder = io.Folder.open_to_edit(path)
  _lock = folder.lock()
  var shot = manifest.load(folder).shot
  ids = shot.register(sources.map(source => pictures.identify(source, shot.file_type)))
  revise(edit shot.timeline, ids)
  shot.revision += 1
  shot.last_edit = description

  folder.make_folders(pictures.folder_name)
  pictures.keep(folder, shot, sources, ids)
  manifest.save(folder, manifest.describe(shot, Map()))
  Console.print("saved {report.headline(shot)}")
}
