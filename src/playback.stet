// The playback folder, whose numbered files are hard links to the captured pictures.
import file_details
import io
import ./edits { PictureId }
import ./pictures { Stock }
import ./plan { Links }
import ./shots { Shot }
import ./spans
import ./strays

pub const folder_name = "playback"

// A link is made under this name and renamed into place, so a player never finds a frame missing
// while it's replaced. It's outside the playback folder, where a kill would leave it as an extra.
const staged_link = ".next-frame"

pub data TooManyLinks { id: PictureId, picture: Text }

pub TooManyLinks is Shown {
  fn text(self) -> Text {
    "{@picture} fills more frames than this disk allows links to one file"
  }
}

// `foreign` has the path of everything that isn't a numbered link to a picture in stock.
pub type Playback { pub readonly links: Links, pub readonly foreign: List<Text> }
  claim every path in @foreign { path.starts_with("playback/") }
  claim every frame, _ in @links { frame >= 1 }

pub fn Playback.new() -> Playback { Playback { links: Map(), foreign: [] } }

spec fn is_link(entry: io.Entry, shot: Shot, stock: Stock, frame: Int, id: PictureId) -> Bool {
  "{folder_name}/{entry.name}" == path_of(shot, frame) and stock.picture_at(entry.stat) == id
}

spec fn Playback.accounts_for(self, entries: [io.Entry], shot: Shot, stock: Stock) -> Bool {
  (every frame, id in @links {
    any entry in entries { is_link(entry, shot, stock, frame, id) }
  })
    and every entry in entries {
      path = "{folder_name}/{entry.name}"
      @foreign.has(path) or any frame, _ in @links { path == path_of(shot, frame) }
    }
}

// Goes by inodes and not by a record of past work, so it's right wherever an update was cut off.
pub fn survey(folder: io.Folder, shot: Shot, stock: Stock) -> Playback {
  // Each link that it reports was listed, and all else that was listed is foreign.
  claim if succeeds {
    if io.Folder.list returned _ {
      last io.Folder.list(_, listed) returned entries
        and listed == folder_name
        and result.accounts_for(entries, shot, stock)
    } else {
      result.links.is_empty()
    }
  }

  var found = Playback.new()
  entries = folder.list(folder_name) catch io.Error { reason: :missing, .. } { [] }
  for done, entry in entries {
    invariant found.accounts_for(entries[..done], shot, stock)

    path = "{folder_name}/{entry.name}"
    number = spans.parse_frame(entry.name.cut('.').0)
    picture = stock.picture_at(entry.stat)
    if number is some(frame) and path == path_of(shot, frame) and picture is some(id) {
      found.links[frame] = id
    } else {
      found.foreign.push(path)
    }
  }

  found
}

// Clears the way for new links. The one that a killed update left may be a picture's last copy.
pub fn Playback.prepare(edit self, folder: io.Folder, stock: Stock) {
  claim before io.Folder.remove(_, path, _) { path == staged_link }
  claim before strays.set_aside(_, paths) {
    paths.all(path => path == staged_link or (old @foreign).has(path))
  }

  claim if succeeds {
    last strays.set_aside(_, paths) returned _
      and (old @foreign).all(path => paths.has(path))
      and @foreign.is_empty()
  }

  claim identical(@links, old @links)

  folder.make_folders(folder_name)
  var in_the_way = copy @foreign
  if folder.stat(staged_link) is some(file) {
    if stock.picture_at(file) is not none {
      folder.remove(staged_link, durable: false)
    } else if @foreign.has("{folder_name}/{staged_link}") {
      strays.set_aside(folder, [staged_link])  // Both keep their name, so they need a folder each.
    } else {
      in_the_way.push(staged_link)
    }
  }

  strays.set_aside(folder, in_the_way)
  @foreign.clear()
}

// Has a frame's file show the picture that the edit puts there. It's durable after `sync`.
pub fn Playback.link(edit self, folder: io.Folder, shot: Shot, frame: Int) {
  // The frame's file is replaced by a link to its picture, and it's only recorded once that's done.
  claim before io.Folder.rename(_, from, to, _, _) {
    to == path_of(shot, frame)
      and file_details.make_hard_link_in(
        _,
        pictures.path_of(shot, shot.timeline.frames[frame - 1]),
        from,
      ) returned _
  }

  claim before file_details.make_hard_link_in(_, _, at) { at == staged_link }
  claim before io.Folder.rename(_, from, to, _, _) {
    from == staged_link and to.starts_with("playback/")
  }

  claim if succeeds {
    io.Folder.rename returned _ and @links.get(frame) == shot.timeline.frames[frame - 1]
  }

  claim if fails { @links.get(frame) == (old @links).get(frame) }
  claim every other: Int {
    other == frame or @links.get(other) == (old @links).get(other)
  }

  claim @foreign == old @foreign

  id = shot.timeline.frames[frame - 1]
  picture = pictures.path_of(shot, id)
  file_details.make_hard_link_in(folder, picture, staged_link) catch e {
    // Both names are valid, so :invalid stands for EMLINK.
    if e.reason is :invalid { fail TooManyLinks { id, picture } }
    fail e
  }

  folder.rename(staged_link, path_of(shot, frame), durable: false)
  @links[frame] = id
}

// It's durable after `sync`.
pub fn Playback.unlink(edit self, folder: io.Folder, shot: Shot, frame: Int) {
  claim before io.Folder.remove(_, path, _) { path == path_of(shot, frame) }
  claim if succeeds { io.Folder.remove returned _ and not @links.has(frame) }
  claim every other: Int {
    other == frame or @links.get(other) == (old @links).get(other)
  }

  claim @foreign == old @foreign

  folder.remove(path_of(shot, frame), durable: false)
  _ = @links.swap_remove(frame)
}

pub fn sync(folder: io.Folder) { folder.sync(folder_name) }

fn path_of(shot: Shot, frame: Int) -> Text {
  "{folder_name}/{frame.zero_pad(spans.digits)}.{shot.file_type}"
}
