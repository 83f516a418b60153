// Looking up a file on a disk that may fail for that one file, while the rest of the shot is sound.
import io

pub type Lookup = found(io.Stat) | missing | failed(io.Error)

// The error for each path whose lookup failed.
pub type Failures = Map<Text, io.Error>

// Which errors count as a failed lookup. Any other stops the command.
pub type Tolerance =
  // A failed lookup costs frames their marks, or changes how they're linked. Trouble that isn't
  // this file's, such as running out of file descriptors, is no reason for that.
  | bad_file
  // The caller carries on with its other files and reports this one, whatever the cause.
  | any_error

// The fault is in this one file. :other is a damaged inode or a bad sector.
pub fn is_bad_file(error: io.Error) -> Bool { error.reason is :denied | :other }

pub fn look_up(folder: io.Folder, path: Str, tolerance: Tolerance) -> Lookup {
  claim if succeeds {
    match result {
      :found(file) => last io.Folder.stat(_, at) returned some(seen) and at == path and seen == file
      :missing => io.Folder.stat(_, path) returned none
      :failed(_) => io.Folder.stat(_, path) failed
    }
  }

  file = folder.stat(path) catch e {
    if tolerance == :any_error or is_bad_file(e) { return :failed(e) }
    fail e
  }

  :found(file else return :missing)
}
