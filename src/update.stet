// Every change to a shot's folder starts here, apart from `clean`.
import cli
import io
import unix { FileControl }
import ./edits { PictureId }
import ./history { Entry }
import ./manifest
import ./pictures
import ./plan
import ./playback { Playback }
import ./report
import ./rules
import ./shots { FileType, Shot }
import ./staging
import ./strays
import ./turns

// Each publication syncs the disk and rewrites shot.json, so a long shot gets larger batches.
const min_batch_size = 48
const max_batches = 32

pub data Occupied { path: Text }

pub Occupied is Shown {
  fn text(self) -> Text { "{@path} exists already" }
}

// The edit is saved, so it mustn't be made again, but the playback folder doesn't match it yet.
pub data Unfinished { reason: Text }

// An update of the shot at `place`. One that's deferred leaves the playback folder for a later one.
pub data Job { place: cli.File, is_deferred: Bool }

pub fn create(place: cli.File, file_type: FileType) {
  folder = io.Folder.open_or_create(place.path())
  _lock = turns.wait(folder, place.text())
  for at, name in [
    manifest.file_name,
    pictures.folder_name,
    playback.folder_name,
    strays.folder_name,
  ] {
    invariant at == 0 or io.Folder.exists(_, manifest.file_name) returned false

    if folder.exists(name) { fail Occupied { path: folder.name_of(name) } }
  }

  sync_disk(folder)
  publish(folder, Shot { file_type }, Playback.new())
}

// The folders above a new shot may be new too, and a power cut that took one would take the shot.
// They're outside the tool's limits, so it can't sync them one by one.
fn sync_disk(folder: io.Folder) {
  match FileControl.sync_filesystem(folder.handle) {
    :done => {}
    :failed(:invalid) => {}  // This kind of disk can't be synced whole.
    :failed(reason) => fail folder.error("", reason)
    :timed_out | :canceled | :malformed => fail folder.error("", :other)
  }
}

// Makes the edit that `choose` returns, which is given the ids of the pictures in `sources`. If the
// edit is refused, nothing has changed.
pub fn Job.change(
  self,
  sources: [cli.File],
  choose: fn(Shot, [PictureId]) -> Entry fails history.Absent | history.Damage,
) {
  folder = io.Folder.open_to_edit(@place.path())
  _lock = turns.wait(folder, @place.text())
  var shot = manifest.load(folder).shot
  saved_ids = shot.picture_ids()
  ids = shot.register(sources.map(source => pictures.identify(source, shot.file_type)))
  shot.perform(choose(shot, ids)) catch history.Damage(e) {
    fail manifest.damaged(folder, e.reason)
  }

  folder.make_folders(pictures.folder_name)
  pictures.clear_drafts(folder, @place.path(), shot, saved_ids)
  pictures.keep(folder, shot, sources, ids, saved_ids)
  conform(folder, shot, @is_deferred)
}

pub fn Job.sync(self) {
  folder = io.Folder.open_to_edit(@place.path())
  _lock = turns.wait(folder, @place.text())
  conform(folder, manifest.load(folder).shot, @is_deferred)
}

// Reads every picture again, and publishes what can still be trusted. Returns how many there are.
pub fn verify(place: cli.File) -> Int {
  claim before manifest.save(_, now) {
    every manifest.load(_) returned was { rules.is_same_edit(was.shot, now.shot) }
  }

  claim before manifest.save(_, now) {
    last manifest.load returned was and pictures.are_synced(was.shot, now.shot)
  }

  // A picture is only reported lost once its marks have been withdrawn.
  claim if fails pictures.Lost(_) { manifest.save returned _ }

  claim if succeeds {
    last manifest.load returned saved
      and result == saved.shot.pictures.size
      and every at, picture in saved.shot.pictures {
        pictures.is_intact(
          _,
          pictures.path_of(saved.shot, PictureId(at + 1)),
          picture.sha256,
        ) returned true
      }
  }

  folder = io.Folder.open_to_edit(place.path())
  _lock = turns.wait(folder, place.text())
  var shot = manifest.load(folder).shot
  for edit picture in shot.pictures { picture.checked = none }
  stock = pictures.take_synced_stock(folder, edit shot)
  publish(folder, shot, playback.survey(folder, shot, stock))
  stock.check_has(shot, shot.picture_ids())
  shot.pictures.size
}

// None of this update's saves has marked the frame, or called the sequence finished.
spec fn is_unmarked(frame: Int) -> Bool {
  every manifest.save(_, saved) returned _ { not saved.marks(frame) and not saved.finished }
}

fn conform(folder: io.Folder, take shot: Shot, is_deferred: Bool) {
  claim before manifest.save(_, now) { rules.is_same_edit(old shot, now.shot) }

  // Whoever wrote a picture's file, it's synced before it gets a new stamp and can be marked.
  claim before manifest.save(_, now) { pictures.are_synced(old shot, now.shot) }

  // No link is touched until the new edit's marks have replaced the old ones.
  claim before Playback.prepare(_, _, _) { publish returned _ }
  claim before Playback.link(_, _, _, _) { publish returned _ }
  claim before Playback.unlink(_, _, _, _) { publish returned _ }

  // A frame isn't touched while shot.json marks it, so a kill at any point leaves true marks.
  claim before Playback.link(_, _, _, frame) { is_unmarked(frame) }
  claim before Playback.unlink(_, _, _, frame) { is_unmarked(frame) }

  // It deletes no stray.
  claim before io.Folder.remove(_, path, _) {
    path == ".next-frame" or path.starts_with("playback/")
  }

  // Apart from a wrong frame, it only deletes what it has just found to be a link to a sound
  // picture.
  claim before io.Folder.remove(_, path, _) {
    path.starts_with("playback/")
      or (last pictures.take_synced_stock returned sound and staging.is_spare(sound, path))
  }

  // An update that's neither deferred nor cut short leaves the sequence finished.
  claim if succeeds and not is_deferred {
    last manifest.save(_, saved) returned _ and saved.finished
  }

  stock = pictures.take_synced_stock(folder, edit shot)
  var shown = playback.survey(folder, shot, stock)

  // This saves the edit, and takes the mark off each frame that's about to be touched.
  publish(folder, shot, shown)
  Console.print(report.headline(shot))
  if is_deferred { return }

  relink(folder, shot, stock, edit shown) catch e {
    match e {
      io.Error(cause) => fail Unfinished { reason: cause.unquoted() }
      playback.TooManyLinks(cause) => fail Unfinished { reason: "{cause}" }
    }
  }

  var reasons = shown.unknown.values().map(e => e.unquoted())
  stock.check_has(shot, shot.timeline.frames) catch e { reasons.insert(0, "{e}") }
  if not reasons.is_empty() { fail Unfinished { reason: reasons.join("; ") } }
}

fn relink(folder: io.Folder, shot: Shot, stock: pictures.Stock, edit shown: Playback) {
  // A frame that was found right, and so is marked ready, is left alone.
  claim before Playback.link(_, _, _, touched) {
    1 <= touched <= shot.timeline.frames.size
      and not plan.matches(shot.timeline.frames, old shown.links, touched)
  }

  claim before Playback.unlink(_, _, _, touched) {
    (old shown.links).has(touched)
      and not plan.matches(shot.timeline.frames, old shown.links, touched)
  }

  claim before io.Folder.remove(_, path, _) {
    path.starts_with("playback/") or (path == ".next-frame" and staging.is_spare(stock, path))
  }

  // Any other file is set aside before a link can take its name.
  claim before Playback.link(_, _, _, _) { Playback.prepare returned _ }

  claim before Playback.link(_, _, _, touched) { is_unmarked(touched) }
  claim before Playback.unlink(_, _, _, touched) { is_unmarked(touched) }
  claim if succeeds and shown.unknown.is_empty() and shot.timeline.frames.all(id => stock.has(id)) {
    last manifest.save(_, saved) returned _ and saved.finished
  }

  // A file that couldn't be looked up isn't replaced. Neither that nor a lost picture holds up
  // another frame.
  claim before Playback.link(_, _, _, touched) { not (old shown).is_blocked(shot, touched) }
  claim if succeeds {
    last manifest.save(_, saved) returned _ and every at, id in shot.timeline.frames {
      saved.marks(at + 1) or not stock.has(id) or (old shown).is_blocked(shot, at + 1)
    }
  }

  // It only gives up on a picture's links if the edit needs every one that it has.
  claim if fails playback.TooManyLinks(full) {
    every at, id in shown.links {
      id != full.id or plan.matches(shot.timeline.frames, shown.links, at)
    }
  }

  frames = shot.timeline.frames
  stale = plan.stale(frames, shown.links).filter(frame => {
    stock.has(frames[frame - 1]) and not shown.is_blocked(shot, frame)
  })

  leftovers = plan.leftovers(frames, shown.links)

  prove every i in 0..stale.size {
    every j in i + 1..stale.size { stale[i] < stale[j] }
  }

  shown.prepare(folder, stock)
  unlink_each(folder, shot, edit shown, leftovers)

  batch_size = max(min_batch_size, frames.size.ceil_div(max_batches))
  for done, frame in stale {
    invariant shown.foreign.is_empty() and identical(shown.unknown, old shown.unknown)
    invariant every at, _ in shown.links { at <= frames.size }
    invariant every at in 1..frames.size + 1 {
      plan.matches(frames, shown.links, at)
        == (plan.matches(frames, old shown.links, at) or stale[..done].has(at))
    }

    invariant every at, _ in shown.links {
      (old shown.links).has(at) or plan.matches(frames, shown.links, at)
    }

    invariant every at in 1..frames.size + 1 {
      plan.matches(frames, shown.links, at) or is_unmarked(at)
    }

    if done > 0 and done % batch_size == 0 {
      publish(folder, shot, shown)
      Console.print("linked {done} of {stale.size}")
    }

    // The frames that a picture is leaving may be using up its links. None of them is marked.
    shown.link(folder, shot, frame) catch playback.TooManyLinks(full) {
      unlink_each(folder, shot, edit shown, plan.misplaced(frames, shown.links, full.id))
      shown.link(folder, shot, frame)
    }
  }

  publish(folder, shot, shown)
  Console.print("linked {stale.size}, removed {leftovers.size}")
}

fn unlink_each(folder: io.Folder, shot: Shot, edit shown: Playback, frames: [Int]) {
  claim before Playback.unlink(_, _, _, touched) { frames.has(touched) }
  claim shown.foreign == old shown.foreign and identical(shown.unknown, old shown.unknown)
  claim if succeeds {
    every at: Int {
      shown.links.get(at) == if frames.has(at) { none } else { (old shown.links).get(at) }
    }
  }

  for done, frame in frames {
    invariant shown.foreign == old shown.foreign and identical(shown.unknown, old shown.unknown)
    invariant every at: Int {
      shown.links.get(at) == if frames[..done].has(at) { none } else { (old shown.links).get(at) }
    }

    shown.unlink(folder, shot, frame)
  }
}

// The pictures and links are synced first, even those that were found right, since a killed run may
// have made them. Otherwise a power cut could keep a frame's mark and lose its picture or its link.
fn publish(folder: io.Folder, shot: Shot, shown: Playback) {
  claim before manifest.save(_, _) { io.Folder.sync(_, pictures.folder_name) returned _ }
  claim before manifest.save(_, _) { io.Folder.sync(_, playback.folder_name) returned _ }
  claim before manifest.save(_, saved) { saved == manifest.describe(shot, shown) }
  claim if succeeds { io.Folder.save(path: manifest.file_name) returned _ }

  pictures.sync(folder)
  playback.sync(folder)
  manifest.save(folder, manifest.describe(shot, shown))
}
