// Finds the strays that `clean` has to spare. A frame is set aside when its picture goes missing,
// and so is a picture that can't be read, so a stray may be all that's left of a captured picture.
import codec
import io
import sha256
import ./edits { PictureId }
import ./pictures
import ./shots { Digest, Picture, Shot }
import ./strays { Stray }

pub type Reason = copy_of(picture: Text) | unreadable(io.Error)

// Deleting `file` can't lose a listed picture, so long as the spared strays stay.
pub spec fn is_expendable(
  shot: Shot,
  files: [Stray],
  spared: Map<Text, Reason>,
  file: Stray,
) -> Bool {
  every at, picture in shot.pictures {
    is_in_place(shot, at)
      or (picture.checked is some(stamp) and stamp.size != file.stat.size)
      or differs(files, file, picture.sha256)
      or has_copy(files, spared, picture.sha256)
  }
}

// This run has read the picture in pictures/, found its digest, and synced it.
spec fn is_in_place(shot: Shot, at: Int) -> Bool {
  path = pictures.path_of(shot, PictureId(at + 1))
  pictures.is_intact(_, path, shot.pictures[at].sha256) returned true
    and io.Folder.sync(_, path) returned _
}

spec fn is_name_of(files: [Stray], path: Str, inode: (Int, Int)) -> Bool {
  any file in files {
    file.path == path and (file.stat.device, file.stat.inode) == inode
  }
}

spec fn reads_as(files: [Stray], inode: (Int, Int), digest: Str) -> Bool {
  any read_digest(_, path) returned found { found == digest and is_name_of(files, path, inode) }
}

spec fn differs(files: [Stray], file: Stray, digest: Str) -> Bool {
  file.stat.kind != :file or any read_digest(_, path) returned found {
    found != digest and is_name_of(files, path, (file.stat.device, file.stat.inode))
  }
}

spec fn has_copy(files: [Stray], spared: Map<Text, Reason>, digest: Str) -> Bool {
  any file in files {
    spared.has(file.path)
      and reads_as(files, (file.stat.device, file.stat.inode), digest)
      and io.Folder.sync(_, file.path) returned _
  }
}

// Returns the strays to spare, by path. That's one for each picture that pictures/ doesn't hold
// safely, or else all that could be it.
pub fn find(folder: io.Folder, shot: Shot, files: [Stray]) -> Map<Text, Reason> {
  claim every file in files {
    result.has(file.path) or is_expendable(shot, files, result, file)
  }

  var wanted = at_risk(folder, shot, Set.of(files.map(file => file.stat.size)))
  spec sought = wanted
  var spared = Map<Text, Reason>(), unread = Map<Text, Reason>()

  // The frames of a long hold are links to one file, which is only read once.
  var digests = Map<(Int, Int), Digest>()
  for done, file in files {
    invariant every inode, digest in digests { reads_as(files, inode, digest) }
    invariant every digest, _ in sought { wanted.has(digest) or has_copy(files, spared, digest) }
    invariant every digest, _ in wanted {
      every seen in files[..done] {
        spared.has(seen.path) or unread.has(seen.path) or differs(files, seen, digest)
      }
    }

    if wanted.is_empty() or file.stat.kind != :file { continue }
    inode = (file.stat.device, file.stat.inode)
    digest = (digests.get(inode) else read_digest(folder, file.path)) catch e {
      unread[file.path] = :unreadable(e)
      continue
    }

    digests[inode] = digest
    spared[file.path] = :copy_of(wanted.get(digest) else continue)
    if make_durable(folder, file.path) { _ = wanted.swap_remove(digest) }
  }

  if wanted.is_empty() { return spared }
  spec copies = spared
  for path, reason in unread {
    invariant every kept, _ in copies { spared.has(kept) }
    invariant every kept, _ in unread { _rest.has(kept) or spared.has(kept) }

    spared[path] = reason
  }

  spared
}

// The pictures that deleting files of these sizes could lose, with each one's path by its digest.
fn at_risk(folder: io.Folder, shot: Shot, sizes: Set<Int>) -> Map<Text, Text> {
  claim every at, picture in shot.pictures {
    result.has(picture.sha256)
      or is_in_place(shot, at)
      or (picture.checked is some(stamp) and not sizes.has(stamp.size))
  }

  var found = Map<Text, Text>()
  for id in shot.picture_ids() {
    (path, picture) = (pictures.path_of(shot, id), shot.picture(id))
    if has_other_size(folder, path, picture, sizes) { continue }

    // Its stamp isn't enough here, since decay leaves a file's size and time as they were.
    is_intact = pictures.is_intact(folder, path, picture.sha256) catch _ { false }
    if not (is_intact and make_durable(folder, path)) { found[picture.sha256] = path }
  }

  found
}

// This saves reading a whole shot in order to delete a few thumbnails.
fn has_other_size(folder: io.Folder, path: Str, picture: Picture, sizes: Set<Int>) -> Bool {
  stamp = picture.checked else return false
  file = folder.stat(path) catch _ { return false }
  file?.size == stamp.size and not sizes.has(stamp.size)
}

// A stray may be far larger than a picture, so it's read in pieces.
fn read_digest(folder: io.Folder, path: Str) -> Digest {
  var hash = sha256.Sha256.new()
  folder.open(path).read_with(chunk => hash.add(chunk))
  codec.hex(hash.digest())
}

// Syncs a file and the folders that lead to it, and returns false if it can't. It may just have
// been copied by hand, and a power cut mustn't take it once the other copies are deleted.
fn make_durable(folder: io.Folder, path: Str) -> Bool {
  claim not result or io.Folder.sync(_, path) returned _

  var rest = path
  loop {
    folder.sync(rest) catch _ { return false }
    if rest.is_empty() { return true }
    (parent, name) = rest.cut_last('/')
    rest = if name is none { "" } else { parent }
  }
}
