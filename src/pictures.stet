// The folder of captured pictures. Each is a read-only copy and not a link to the camera's file,
// because capture software may write its next picture over that.
import cli
import codec
import file_changes
import file_details
import file_trees
import io
import sha256
import ./edits { PictureId }
import ./lookups
import ./report
import ./shots { Digest, FileType, Picture, Shot, Stamp }
import ./strays

pub const folder_name = "pictures"
const read_only = 0o444

pub type Unusable = empty(name: Text) | wrong_type(name: Text, expected: Text)

pub Unusable is Shown {
  fn text(self) -> Text {
    match self {
      :empty(name) => "{name} is empty"
      :wrong_type(name, expected) => "{name} isn't a .{expected} file, as this shot's pictures are"
    }
  }
}

pub data Lost { paths: List<Text> }

pub Lost is Shown {
  fn text(self) -> Text { "missing, altered or unreadable: {@paths.join(", ")}" }
}

// The pictures that are on the disk unaltered, by device and inode.
pub type Stock { by_inode: Map<(Int, Int), PictureId> = Map(), ids: Set<PictureId> = Set() }

pub fn Stock.has(self, id: PictureId) -> Bool { @ids.has(id) }

// Fails unless it has all of these pictures.
pub fn Stock.check_has(self, shot: Shot, wanted: [PictureId]) {
  claim succeeds == wanted.all(id => @has(id))

  absent = Set.of(wanted).difference(@ids).keys()
  if not absent.is_empty() { fail Lost { paths: absent.map(id => path_of(shot, id)) } }
}

// The picture that a file is a hard link to.
pub fn Stock.picture_at(self, file: io.Stat) -> PictureId? {
  @by_inode.get((file.device, file.inode))
}

spec fn is_stamped(picture: Picture, file: io.Stat) -> Bool {
  picture.checked is some(stamp)
    and stamp.inode == file.inode
    and stamp.size == file.size
    and stamp.modified == file.modified
}

// Writing to a playback frame writes to its picture, so a picture that looks different from when it
// was last checked is read again.
pub fn take_stock(folder: io.Folder, edit shot: Shot) -> Stock {
  // It only changes when each picture was checked.
  claim identical(shot, Shot { ..old shot, pictures: shot.pictures })
  claim shot.pictures.size == (old shot).pictures.size
  claim every at, picture in shot.pictures { picture.sha256 == (old shot).pictures[at].sha256 }

  // An inode only stands for the picture whose file was found to have it.
  claim if succeeds {
    every inode, id in result.by_inode {
      result.has(id) and any io.Folder.stat(_, path) returned some(file) {
        path == path_of(old shot, id) and inode == (file.device, file.inode)
      }
    }
  }

  // A picture is only in stock if its bytes were read and have its digest, or if its file is the
  // one that was stamped, and looks as it did.
  claim if succeeds {
    every at, picture in (old shot).pictures {
      id = PictureId(at + 1)
      if result.has(id) {
        is_intact(_, path_of(old shot, id), picture.sha256) returned true
          or any io.Folder.stat(_, path) returned some(file) {
            path == path_of(old shot, id) and is_stamped(picture, file)
          }
      }
    }
  }

  // Those pictures have a stamp, and no others do, since a later run would trust it.
  claim if succeeds {
    every at, picture in shot.pictures {
      (picture.checked is not none) == result.has(PictureId(at + 1))
    }
  }

  var stock = Stock {}
  for at, id in shot.picture_ids() {
    invariant every found in stock.ids { Int(found) <= at }

    path = path_of(shot, id)
    edit picture = shot.pictures[at]
    checked = picture.checked.take()
    :found(file) = lookups.look_up(folder, path, :bad_file) else continue
    stamp = Stamp { size: file.size, modified: file.modified, inode: file.inode }
    if checked != stamp and not is_intact(folder, path, picture.sha256) { continue }
    picture.checked = stamp
    stock.by_inode[(file.device, file.inode)] = id
    stock.ids.add(id)
  }

  stock
}

// Like `take_stock`, for a run that goes on to mark frames. A file that looks new may have been
// copied in by hand, and a power cut would empty it unless it's synced.
pub fn take_synced_stock(folder: io.Folder, edit shot: Shot) -> Stock {
  claim if succeeds { are_synced(old shot, shot) }

  earlier = shot.pictures.map(picture => picture.checked)
  stock = take_stock(folder, edit shot)
  for at, id in shot.picture_ids() {
    if stock.has(id) and shot.pictures[at].checked != earlier[at] { folder.sync(path_of(shot, id)) }
  }

  stock
}

// Each picture that has a new stamp in `now` has had its file synced.
pub spec fn are_synced(was: Shot, now: Shot) -> Bool {
  every at, picture in now.pictures {
    picture.checked is none
      or picture.checked == was.pictures.get(at)?.checked
      or io.Folder.sync(_, path_of(now, PictureId(at + 1))) returned _
  }
}

// A picture that can't be looked up counts as unreadable.
pub fn is_intact(folder: io.Folder, path: Str, digest: Str) -> Bool {
  claim if succeeds {
    result == any io.Folder.read(_, from, _) returned contents {
      from == path and digest_of(contents) == digest
    }
  }

  // It only answers without reading the file if it can't find a file to read.
  claim if succeeds {
    io.Folder.read(path: path) called
      or io.Folder.stat(path: path) failed
      or any io.Folder.stat(_, at) returned found { at == path and found?.kind != :file }
  }

  :found(file) = lookups.look_up(folder, path, :bad_file) else return false
  if file.kind != :file { return false }

  // `status` takes no lock, so an edit may have set the file aside since.
  contents = folder.read(path) catch e {
    if e.reason is :missing or lookups.is_bad_file(e) { return false }
    fail e
  }

  digest_of(contents) == digest
}

// The digest is in the name so that a picture left by a killed capture, whose number was never
// saved, isn't in the way of the next one.
pub fn path_of(shot: Shot, id: PictureId) -> Text {
  digest = shot.picture(id).sha256.first_bytes(16)
  "{folder_name}/{Int(id).zero_pad(6)}-{digest}.{shot.file_type}"
}

pub fn identify(source: cli.File, file_type: FileType) -> Picture {
  name = source.text()
  contents = read_source(source)
  (_, extension) = name.cut_last('.')
  if usual_spelling((extension else "").lower_ascii()) != usual_spelling(file_type) {
    fail Unusable.wrong_type(name, file_type)
  }

  if contents.is_empty() { fail Unusable.empty(name) }
  Picture { source: name, sha256: digest_of(contents) }
}

// Copies in each source as the picture at the same place in `ids`. That also recaptures a picture
// that's missing, altered or unreadable. They're all durable after `sync`. `saved_ids` has the
// pictures that shot.json lists already.
pub fn keep(
  folder: io.Folder,
  shot: Shot,
  sources: [cli.File],
  ids: [PictureId],
  saved_ids: [PictureId],
) {
  require sources.size == ids.size

  // Each picture's file is found right, or else is written with bytes that have its digest. Only
  // one that's listed already, and can't be looked up, may stay lost.
  claim if succeeds {
    every id in ids {
      is_intact(_, path_of(shot, id), shot.picture(id).sha256) returned true
        or (saved_ids.has(id)
          and lookups.look_up(_, path_of(shot, id), :any_error) returned :failed(_))
        or io.Folder.save_new(path: path_of(shot, id)) returned _
    }
  }

  claim before io.Folder.save_new(_, path, contents, _, _) {
    any id in ids {
      path == path_of(shot, id) and digest_of(contents) == shot.picture(id).sha256
    }
  }

  // A file is only judged by the digest of the picture whose name it has.
  claim before is_intact(_, path, digest) {
    any id in ids {
      path == path_of(shot, id) and digest == shot.picture(id).sha256
    }
  }

  // It sets aside no frame.
  claim before strays.set_aside(_, paths) {
    paths is [path] and any id in ids { path == path_of(shot, id) }
  }

  for at, id in ids {
    path = path_of(shot, id)
    digest = shot.picture(id).sha256
    if is_intact(folder, path, digest) { continue }
    contents = read_source(sources[at])
    if digest_of(contents) != digest { fail io.error(sources[at].path(), :changed) }
    occupant = lookups.look_up(folder, path, :any_error)
    if occupant is :failed(e) and not saved_ids.has(id) { fail e }

    {
      if occupant is not :missing { strays.set_aside(folder, [path]) }
      folder.save_new(path, contents, mode: read_only)
    } catch e {
      // The disk may not let a file be moved that it can't look up, and that mustn't stop the edit.
      if occupant is not :failed(_) { fail e }
      report.warn("{path} isn't restored: {e.unquoted()}")
    }
  }
}

// Deletes the hidden drafts of killed saves. One from a recapture may be its picture's last copy,
// so they stay while any picture in `saved_ids` is lost. `path` names the same folder as `folder`,
// because `remove_temps` only takes a Path, and an open Folder can't give one.
pub fn clear_drafts(folder: io.Folder, path: Path, shot: Shot, saved_ids: [PictureId]) {
  claim before file_changes.remove_temps(_) {
    last take_stock returned stock and saved_ids.all(id => stock.has(id))
  }

  if not folder.list_names(folder_name).any(name => file_trees.is_unfinished(name)) { return }
  var checked = copy shot
  stock = take_stock(folder, edit checked)
  if saved_ids.all(id => stock.has(id)) { _ = file_changes.remove_temps("{path}/{folder_name}") }
}

pub fn sync(folder: io.Folder) { folder.sync(folder_name) }

fn read_source(source: cli.File) -> List<u8> {
  file_details.open_regular_file(source.path()).read_all()
}

fn digest_of(contents: [u8]) -> Digest { codec.hex(sha256.sha256(contents)) }

fn usual_spelling(extension: Str) -> Text {
  match extension {
    "jpeg" => "jpg"
    "tiff" => "tif"
    else => extension
  }
}
