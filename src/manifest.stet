// shot.json holds the edit and its ready ranges together. One rename replaces both, so no reader
// and no crash can pair an edit with another edit's ranges.
import io
import json { Json }
import ./pictures
import ./plan { Links }
import ./playback { Playback }
import ./shots { Shot }
import ./spans { Span, max_frames }

pub const file_name = "shot.json"

pub data Manifest { finished: Bool, ready: List<Span>, shot: Shot }

pub Manifest is Json { is_saved = true }

pub spec fn Manifest.marks(self, frame: Int) -> Bool { covers(@ready, frame) }

spec fn covers(runs: [Span], frame: Int) -> Bool {
  any span in runs { span.first <= frame <= span.last }
}

pub data Damaged { path: Text, reason: Text }

pub Damaged is Shown {
  fn text(self) -> Text { "{@path} is damaged: {@reason}" }
}

pub fn damaged(folder: io.Folder, reason: Str) -> Damaged {
  Damaged { path: folder.name_of(file_name), reason }
}

pub fn load(folder: io.Folder) -> Manifest {
  // It repairs nothing, so the rules on what's saved compare with what the file really said.
  claim if succeeds {
    last io.Folder.read(_, from, _) returned contents
      and from == file_name
      and last json.decode_saved<Manifest>(contents) returned saved
      and result == saved
  }

  claim if succeeds { result.shot.is_recorded() }

  contents = folder.read(file_name)
  saved = json.decode_saved<Manifest>(contents) catch e { fail damaged(folder, "{e}") }
  frames = saved.shot.timeline.frames
  if frames.size > max_frames { fail damaged(folder, "it has too many frames") }
  if not frames.all(id => 1 <= Int(id) <= saved.shot.pictures.size) {
    fail damaged(folder, "a frame's picture isn't listed")
  }

  saved.shot.check_history() catch e { fail damaged(folder, e.reason) }
  saved
}

// Like `load`, without the marks that the disk no longer bears out, as after a frame is deleted by
// hand. It needs no lock, since an update that's under way can only make it report less.
pub fn load_confirmed(folder: io.Folder) -> Manifest {
  claim never uses files except [files.read]
  claim if succeeds {
    last load returned saved
      and last playback.survey returned shown
      and is_confirmed(saved, shown, result)
  }

  saved = load(folder)
  var shot = copy saved.shot
  stock = pictures.take_stock(folder, edit shot)
  confirm(saved, playback.survey(folder, shot, stock))
}

// A frame is ready in `confirmed` exactly if it was marked and still matches the edit. It's
// finished exactly if it was marked so, and still has no gap, no leftover and no other file.
pub spec fn is_confirmed(saved: Manifest, shown: Playback, confirmed: Manifest) -> Bool {
  frames = saved.shot.timeline.frames
  confirmed.shot == saved.shot
    and confirmed.finished
      == (saved.finished and shown.has_only_links() and plan.is_complete(frames, shown.links))
    and every frame: Int {
      confirmed.marks(frame) == (saved.marks(frame) and plan.matches(frames, shown.links, frame))
    }
}

fn confirm(take saved: Manifest, shown: Playback) -> Manifest {
  claim is_confirmed(old saved, shown, result)

  var marked: Links = Map()
  for done, span in saved.ready {
    for frame in span.first..span.last + 1 {
      invariant every at: Int {
        marked.get(at)
          == if covers(saved.ready[..done], at) or span.first <= at < frame {
            shown.links.get(at)
          } else {
            none
          }
      }

      if shown.links.get(frame) is some(id) { marked[frame] = id }
    }
  }

  finished = saved.finished and describe(saved.shot, shown).finished
  Manifest { finished, ready: plan.ready(saved.shot.timeline.frames, marked), shot: saved.shot }
}

// The marks are worked out afresh at each save, and never carried over from an earlier one.
pub fn describe(shot: Shot, shown: Playback) -> Manifest {
  claim every span in result.ready {
    every frame in span.first..span.last + 1 {
      plan.matches(result.shot.timeline.frames, shown.links, frame)
    }
  }

  claim result.ready == plan.ready(shot.timeline.frames, shown.links)
  claim result.shot == shot
  claim result.finished
    == (shown.has_only_links() and plan.is_complete(shot.timeline.frames, shown.links))

  frames = shot.timeline.frames
  finished =
    shown.foreign.is_empty() and shown.unknown.is_empty() and plan.is_finished(frames, shown.links)
  Manifest { finished, ready: plan.ready(frames, shown.links), shot }
}

pub fn save(folder: io.Folder, manifest: Manifest) {
  claim before io.Folder.save(_, _, contents, _, _) {
    contents.ends_with("\n") and json.spells(contents[..contents.size - 1], manifest)
  }

  folder.save(file_name, json.encode(manifest) + "\n")
}
