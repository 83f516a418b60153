import system { FakeDisk }

test "the disk's limit on links is named" with Fs, Disk, FileInfo, FileControl = FakeDisk.new() {
  var shot = Shot { file_type: "jpg" }, shown = Playback { ..Playback.new(), route: :staged }
  ids = shot.register([shots.Picture { source: "a.jpg", sha256: "0".repeat(64) }])
  shot.timeline.apply(:insert(1, ids, 1, none))
  FileControl.link_in.answer_next(:failed(:invalid))
  folder = io.Folder.open_or_create("s")
  folder.make_folders(pictures.folder_name)
  expect shown.link(folder, shot, 1) fails TooManyLinks { .. }
  expect shown.links.is_empty()
}
