// The playback folder, whose numbered files are hard links to the captured pictures.
import file_details
import io
import ./edits { PictureId }
import ./lookups
import ./pictures { Stock }
import ./plan { Links }
import ./shots { Shot }
import ./spans
import ./staging { Route }
import ./strays

pub const folder_name = "playback"

pub data TooManyLinks { id: PictureId, picture: Text }

pub TooManyLinks is Shown {
  fn text(self) -> Text {
    "{@picture} fills more frames than this disk allows links to one file"
  }
}

// `unknown` has the files that couldn't be looked up. `foreign` has the path of everything else
// that isn't a numbered link to a picture in stock.
pub type Playback {
  pub readonly links: Links,
  pub readonly foreign: List<Text>,
  pub readonly unknown: lookups.Failures,
  route: Route = :direct,  // nothing is staged until `prepare` has cleared .next-frame
}
  claim every path in @foreign { path.starts_with("playback/") }
  claim every frame, _ in @links { frame >= 1 }

pub fn Playback.new() -> Playback { Playback { links: Map(), foreign: [], unknown: Map() } }

pub spec fn Playback.has_only_links(self) -> Bool { @foreign.is_empty() and @unknown.is_empty() }

// Nothing may take the place of a file that couldn't be looked up.
pub fn Playback.is_blocked(self, shot: Shot, frame: Int) -> Bool {
  claim result == @unknown.has(path_of(shot, frame))

  not @unknown.is_empty() and @unknown.has(path_of(shot, frame))
}

spec fn is_link(entry: io.Entry, shot: Shot, stock: Stock, frame: Int, id: PictureId) -> Bool {
  "{folder_name}/{entry.name}" == path_of(shot, frame) and stock.picture_at(entry.stat) == id
}

spec fn Playback.accounts_for(self, entries: [io.Entry], shot: Shot, stock: Stock) -> Bool {
  (every frame, id in @links {
    any entry in entries { is_link(entry, shot, stock, frame, id) }
  })
    and every entry in entries {
      path = "{folder_name}/{entry.name}"
      @foreign.has(path) or any frame, _ in @links { path == path_of(shot, frame) }
    }
}

// Goes by inodes and not by a record of past work, so it's right wherever an update was cut off.
pub fn survey(folder: io.Folder, shot: Shot, stock: Stock) -> Playback {
  // Each link that it reports was listed, and all else that was listed is foreign.
  claim if succeeds {
    last list returned listing
      and result.accounts_for(listing.entries, shot, stock)
      and result.unknown == listing.unknown
  }

  Listing { entries, unknown } = list(folder)
  var found = Playback { ..Playback.new(), unknown }
  for done, entry in entries {
    invariant found.accounts_for(entries[..done], shot, stock)

    path = "{folder_name}/{entry.name}"
    number = spans.parse_frame(entry.name.cut('.').0)
    picture = stock.picture_at(entry.stat)
    if number is some(frame) and path == path_of(shot, frame) and picture is some(id) {
      found.links[frame] = id
    } else {
      found.foreign.push(path)
    }
  }

  found
}

data Listing { entries: List<io.Entry> = [], unknown: lookups.Failures = Map() }

fn list(folder: io.Folder) -> Listing {
  claim if succeeds {
    if io.Folder.list returned _ {
      last io.Folder.list(_, path) returned entries
        and path == folder_name
        and result.entries == entries
    } else if look_up_each called {
      last look_up_each returned listing and identical(result, listing)
    } else {
      result.entries.is_empty()
    }
  }

  entries = folder.list(folder_name) catch e {
    if e.reason is :missing { return Listing {} }
    if lookups.is_bad_file(e) { return look_up_each(folder.subfolder(folder_name)) }
    fail e
  }

  Listing { entries }
}

// `Folder.list` gives up on a whole folder for one name that fails.
fn look_up_each(playback: io.Folder) -> Listing {
  // Each entry was looked up, and each name that couldn't be is reported.
  claim if succeeds {
    every entry in result.entries {
      any io.Folder.stat(_, name) returned some(stat) { name == entry.name and stat == entry.stat }
    }
  }

  claim if succeeds {
    last io.Folder.list_names returned names and every name in names {
      result.entries.any(entry => entry.name == name)
        or result.unknown.has("{folder_name}/{name}")
        or io.Folder.stat(_, name) returned none
    }
  }

  var found = Listing {}
  for name in playback.list_names() {
    match lookups.look_up(playback, name, :bad_file) {
      :found(stat) => found.entries.push(io.Entry { name, stat })
      :missing => {}
      :failed(e) => found.unknown["{folder_name}/{name}"] = e
    }
  }

  found
}

// Clears the way for new links.
pub fn Playback.prepare(edit self, folder: io.Folder, stock: Stock) {
  claim before io.Folder.remove(_, path, _) {
    path == staging.file_name and staging.is_spare(stock, path)
  }

  claim before strays.set_aside(_, paths) {
    paths.all(path => path == staging.file_name or (old @foreign).has(path))
  }

  claim if succeeds {
    last strays.set_aside(_, paths) returned _
      and (old @foreign).all(path => paths.has(path))
      and @foreign.is_empty()
  }

  claim identical(@links, old @links) and identical(@unknown, old @unknown)

  folder.make_folders(folder_name)
  var in_the_way = copy @foreign
  route = staging.clear(folder, stock, edit in_the_way)
  strays.set_aside(folder, in_the_way)
  @foreign.clear()
  @route = route
}

// Has a frame's file show the picture that the edit puts there. It's durable after `sync`.
pub fn Playback.link(edit self, folder: io.Folder, shot: Shot, frame: Int) {
  // The frame's file is replaced by a link to its picture, and it's only recorded once that's done.
  claim before file_details.make_hard_link_in(_, from, at) {
    from == pictures.path_of(shot, shot.timeline.frames[frame - 1])
      and at == if old @route == :staged { staging.file_name } else { path_of(shot, frame) }
  }

  claim before io.Folder.rename(_, from, to, _, _) {
    to == path_of(shot, frame) and file_details.make_hard_link_in(_, _, from) returned _
  }

  claim before io.Folder.rename(_, from, to, _, _) {
    from == staging.file_name and to.starts_with("playback/")
  }

  claim if succeeds {
    (io.Folder.rename returned _
        or file_details.make_hard_link_in(_, _, path_of(shot, frame)) returned _)
      and @links.get(frame) == shot.timeline.frames[frame - 1]
  }

  // Only the direct route takes the old file away first.
  claim before Playback.unlink(_, _, _, touched) {
    old @route == :direct and touched == frame and (old @links).has(frame)
  }

  claim if fails {
    @links.get(frame) == if Playback.unlink returned _ { none } else { (old @links).get(frame) }
  }

  claim every other: Int {
    other == frame or @links.get(other) == (old @links).get(other)
  }

  claim @foreign == old @foreign and identical(@unknown, old @unknown)

  id = shot.timeline.frames[frame - 1]
  picture = pictures.path_of(shot, id)
  path = path_of(shot, frame)
  is_staged = @route == :staged
  if not is_staged and @links.has(frame) { @unlink(folder, shot, frame) }
  file_details.make_hard_link_in(
    folder,
    picture,
    if is_staged { staging.file_name } else { path },
  ) catch e {
    // Both names are valid, so :invalid stands for EMLINK.
    if e.reason is :invalid { fail TooManyLinks { id, picture } }
    fail e
  }

  if is_staged { folder.rename(staging.file_name, path, durable: false) }
  @links[frame] = id
}

// It's durable after `sync`.
pub fn Playback.unlink(edit self, folder: io.Folder, shot: Shot, frame: Int) {
  claim before io.Folder.remove(_, path, _) {
    path == path_of(shot, frame) and path.starts_with("playback/")
  }

  claim if succeeds { io.Folder.remove returned _ and not @links.has(frame) }
  claim every other: Int {
    other == frame or @links.get(other) == (old @links).get(other)
  }

  claim @foreign == old @foreign and identical(@unknown, old @unknown)

  folder.remove(path_of(shot, frame), durable: false)
  _ = @links.swap_remove(frame)
}

pub fn sync(folder: io.Folder) { folder.sync(folder_name) }

fn path_of(shot: Shot, frame: Int) -> Text {
  "{folder_name}/{frame.zero_pad(spans.digits)}.{shot.file_type}"
}
