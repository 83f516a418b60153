// Every change to a shot's folder starts here.
import io
import ./manifest
import ./shots { FileType, Shot }

pub data Occupied { path: Text }

pub Occupied is Shown {
  fn text(self) -> Text { "{@path} exists already" }
}

pub fn create(path: Path, file_type: FileType) {
  folder = io.Folder.open_or_create(path)
  _lock = folder.lock()
  for name in [manifest.file_name] {
    if folder.exists(name) { fail Occupied { path: folder.name_of(name) } }
  }

  manifest.save(folder, manifest.describe(Shot { file_type }, Map()))
}
