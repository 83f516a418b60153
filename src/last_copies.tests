import file_details
import system { FakeDisk }

const picture_a = "pictures/000001-ca978112ca1bbdca.jpg"

fn disk_with_strays() -> FakeDisk {
  var disk = FakeDisk.new()
  for (path, contents) in [("1/junk", "x"), ("1/renamed", "a"), ("2/000001.jpg", "a")] {
    disk.write_file("s/strays/{path}", contents)
  }

  disk
}

with Fs, Disk, FileInfo, FileControl = disk_with_strays()

// The strays to spare in a shot whose one picture holds "a".
fn spared_paths() -> List<Text> {
  picture = Picture { source: "a.jpg", sha256: codec.hex(sha256.sha256("a")) }
  folder = io.Folder.open_to_edit("s")
  find(folder, Shot { file_type: "jpg", pictures: [picture] }, strays.survey(folder).files).keys()
}

test "the first copy of a picture is spared, unless the picture is intact" {
  expect spared_paths() == ["strays/1/renamed"]
  Fs.write_file("s/{picture_a}", "x")
  expect spared_paths() == ["strays/1/renamed"]
  Fs.write_file("s/{picture_a}", "a")
  expect spared_paths().is_empty()
}

test "a picture that's reached through a symbolic link doesn't count as a copy" {
  if each(true, false) {
    io.make_folders("s/pictures")
    file_details.make_symlink("../strays/1/renamed", "s/pictures/000001-ca978112ca1bbdca.jpg")
  } else {
    Fs.write_file("s/strays/{picture_a}", "a")
    file_details.make_symlink("strays/pictures", "s/pictures")
  }

  expect spared_paths() == ["strays/1/renamed"]
}

test "a stray that can't be read is only spared while a picture has no other copy" {
  file_details.chmod("s/strays/1/renamed", 0)
  expect spared_paths() == ["strays/2/000001.jpg"]
  io.remove("s/strays/2/000001.jpg")
  expect spared_paths() == ["strays/1/renamed"]
  Fs.write_file("s/{picture_a}", "a")
  expect spared_paths().is_empty()
}

test "a copy that can't be synced isn't relied on" {
  Fs.failing_syncs = 1
  expect spared_paths() == ["strays/1/renamed", "strays/2/000001.jpg"]
  Fs.write_file("s/{picture_a}", "a")
  Fs.failing_syncs = 1
  expect spared_paths() == ["strays/1/renamed"]
}
