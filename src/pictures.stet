// The folder of captured pictures. Each is a read-only copy and not a link to the camera's file,
// because capture software may write its next picture over that.
import cli
import codec
import file_details
import io
import sha256
import ./edits { PictureId }
import ./shots { Digest, FileType, Picture, Shot }

pub const folder_name = "pictures"
const read_only = 0o444

pub type Unusable = empty(name: Text) | wrong_type(name: Text, expected: Text)

pub Unusable is Shown {
  fn text(self) -> Text {
    match self {
      :empty(name) => "{name} is empty"
      :wrong_type(name, expected) => "{name} isn't a .{expected} file, as this shot's pictures are"
    }
  }
}

// The pictures that are on the disk, by device and inode.
pub type Stock { by_inode: Map<(Int, Int), PictureId> = Map(), ids: Set<PictureId> = Set() }

pub fn Stock.has(self, id: PictureId) -> Bool { @ids.has(id) }

// The picture that a file is a hard link to.
pub fn Stock.picture_at(self, file: io.Stat) -> PictureId? {
  @by_inode.get((file.device, file.inode))
}

pub fn take_stock(folder: io.Folder, shot: Shot) -> Stock {
  var stock = Stock {}
  for id in shot.picture_ids() {
    file = folder.stat(path_of(shot, id)) else continue
    stock.by_inode[(file.device, file.inode)] = id
    stock.ids.add(id)
  }

  stock
}

// The digest is in the name so that a picture left by a killed capture, whose number was never
// saved, isn't in the way of the next one.
pub fn path_of(shot: Shot, id: PictureId) -> Text {
  digest = shot.picture(id).sha256.first_bytes(16)
  "{folder_name}/{Int(id).zero_pad(6)}-{digest}.{shot.file_type}"
}

pub fn identify(source: cli.File, file_type: FileType) -> Picture {
  name = source.text()
  contents = read_source(source)
  (_, extension) = name.cut_last('.')
  if usual_spelling((extension else "").lower_ascii()) != usual_spelling(file_type) {
    fail Unusable.wrong_type(name, file_type)
  }

  if contents.is_empty() { fail Unusable.empty(name) }
  Picture { source: name, sha256: digest_of(contents) }
}

// Copies in each source as the picture at the same place in `ids`, durably.
pub fn keep(folder: io.Folder, shot: Shot, sources: [cli.File], ids: [PictureId]) {
  require sources.size == ids.size

  for at, id in ids {
    path = path_of(shot, id)
    if folder.exists(path) { continue }
    contents = read_source(sources[at])
    if digest_of(contents) != shot.picture(id).sha256 {
      fail io.error(sources[at].path(), :changed)
    }

    folder.save_new(path, contents, mode: read_only)
  }

  // A picture that was here already may be from a run that was killed before it synced the name.
  folder.sync(folder_name)
}

fn read_source(source: cli.File) -> List<u8> {
  file_details.open_regular_file(source.path()).read_all()
}

fn digest_of(contents: [u8]) -> Digest { codec.hex(sha256.sha256(contents)) }

fn usual_spelling(extension: Str) -> Text {
  match extension {
    "jpeg" => "jpg"
    "tiff" => "tif"
    else => extension
  }
}
