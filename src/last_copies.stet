// Finds the strays that `clean` has to spare. A frame is set aside when its picture goes missing,
// and so is a picture that can't be read, so a stray may be all that's left of a captured picture.
import codec
import io
import sha256
import ./pictures
import ./shots { Digest, Picture, Shot }
import ./strays { Stray }

pub type Reason = copy_of(picture: Text) | unreadable(io.Error)

// Returns the strays to spare, by path. That's one for each picture that pictures/ doesn't hold
// safely, or else all that could be it.
pub fn find(folder: io.Folder, shot: Shot, files: [Stray]) -> Map<Text, Reason> {
  var wanted = at_risk(folder, shot, Set.of(files.map(file => file.stat.size)))
  var spared = Map<Text, Reason>(), unread = Map<Text, Reason>()

  // The frames of a long hold are links to one file, which is only read once.
  var digests = Map<(Int, Int), Digest>()
  for file in files {
    if wanted.is_empty() or file.stat.kind != :file { continue }
    inode = (file.stat.device, file.stat.inode)
    digest = (digests.get(inode) else read_digest(folder, file.path)) catch e {
      unread[file.path] = :unreadable(e)
      continue
    }

    digests[inode] = digest
    spared[file.path] = :copy_of(wanted.get(digest) else continue)
    if make_durable(folder, file.path) { _ = wanted.swap_remove(digest) }
  }

  if wanted.is_empty() { return spared }
  for path, reason in unread { spared[path] = reason }
  spared
}

// The pictures that deleting files of these sizes could lose, with each one's path by its digest.
fn at_risk(folder: io.Folder, shot: Shot, sizes: Set<Int>) -> Map<Text, Text> {
  var found = Map<Text, Text>()
  for id in shot.picture_ids() {
    (path, picture) = (pictures.path_of(shot, id), shot.picture(id))
    if has_other_size(folder, path, picture, sizes) { continue }

    // Its stamp isn't enough here, since decay leaves a file's size and time as they were.
    is_intact = pictures.is_intact(folder, path, picture.sha256) catch _ { false }
    if not (is_intact and make_durable(folder, path)) { found[picture.sha256] = path }
  }

  found
}

// This saves reading a whole shot in order to delete a few thumbnails.
fn has_other_size(folder: io.Folder, path: Str, picture: Picture, sizes: Set<Int>) -> Bool {
  stamp = picture.checked else return false
  file = folder.stat(path) catch _ { return false }
  file?.size == stamp.size and not sizes.has(stamp.size)
}

// A stray may be far larger than a picture, so it's read in pieces.
fn read_digest(folder: io.Folder, path: Str) -> Digest {
  var hash = sha256.Sha256.new()
  folder.open(path).read_with(chunk => hash.add(chunk))
  codec.hex(hash.digest())
}

// Syncs a file and the folders that lead to it, and returns false if it can't. It may just have
// been copied by hand, and a power cut mustn't take it once the other copies are deleted.
fn make_durable(folder: io.Folder, path: Str) -> Bool {
  var rest = path
  loop {
    folder.sync(rest) catch _ { return false }
    if rest.is_empty() { return true }
    (parent, name) = rest.cut_last('/')
    rest = if name is none { "" } else { parent }
  }
}
