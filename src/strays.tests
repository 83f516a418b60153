import file_details
import system { FakeDisk }

fn disk_with(paths: [Str]) -> FakeDisk {
  var disk = FakeDisk.new()
  for path in paths { disk.files["s/{path}"] = [] }
  disk
}

with Fs, Disk, FileInfo, FileControl =
  disk_with(["pictures/a.jpg", "strays/2/a/.b", "strays/2/a.jpg", "strays/10/c", "strays/d"])

test "a survey finds the files at any depth, in order of path, and follows no link" {
  file_details.make_symlink("../pictures", "s/strays/link")
  found = survey(io.Folder.open_to_read("s"))
  expect found.files.map(file => file.path)
    == ["strays/10/c", "strays/2/a.jpg", "strays/2/a/.b", "strays/d", "strays/link"]
  expect found.folders.sorted() == ["strays", "strays/10", "strays/2", "strays/2/a"]
}

test "a survey goes on past what it can't list or look up" {
  file_details.chmod("s/strays/10", 0)
  Fs.denied = ["s/strays/2/a.jpg"]
  found = survey(io.Folder.open_to_read("s"))
  expect found.files.map(file => file.path) == ["strays/2/a/.b", "strays/d"]
  expect found.unknown.keys() == ["strays/2/a.jpg"] and found.unlisted.keys() == ["strays/10"]
}
