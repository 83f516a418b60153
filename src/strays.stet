// A file that the tool doesn't recognize may be somebody's only copy of a picture. So when one is
// in the way, it's moved here, and never removed.
import io

const folder_name = "strays"

// Moves the files into a new numbered folder, where they keep their names.
pub fn set_aside(folder: io.Folder, paths: [Text]) {
  if paths.is_empty() { return }
  var number = 1
  while folder.exists("{folder_name}/{number}") { number += 1 }
  destination = "{folder_name}/{number}"
  folder.make_folders(destination)
  for path in paths {
    name = path.cut_last('/').1 else path
    folder.rename_new(path, "{destination}/{name}", durable: false)
  }

  folder.sync(destination)
  Console.print("moved {paths.size.with_noun("stray file", "stray files")} to {destination}")
}
