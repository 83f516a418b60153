// shot.json holds the edit and its ready ranges together. One rename replaces both, so no reader
// and no crash can pair an edit with another edit's ranges.
import io
import json { Json }
import ./pictures
import ./plan { Links }
import ./playback { Playback }
import ./shots { Shot }
import ./spans { Span, max_frames }

pub const file_name = "shot.json"

pub data Manifest { finished: Bool, ready: List<Span>, shot: Shot }

pub Manifest is Json { is_saved = true }

pub data Damaged { path: Text, reason: Text }

pub Damaged is Shown {
  fn text(self) -> Text { "{@path} is damaged: {@reason}" }
}

pub fn load(folder: io.Folder) -> Manifest {
  path = folder.name_of(file_name)
  contents = folder.read(file_name)
  saved = json.decode_saved<Manifest>(contents) catch e { fail Damaged { path, reason: "{e}" } }
  frames = saved.shot.timeline.frames
  if frames.size > max_frames { fail Damaged { path, reason: "it has too many frames" } }
  if not frames.all(id => 1 <= Int(id) <= saved.shot.pictures.size) {
    fail Damaged { path, reason: "a frame's picture isn't listed" }
  }

  saved
}

// Like `load`, without the marks that the disk no longer bears out, as after a frame is deleted by
// hand. It needs no lock, since an update that's under way can only make it report less.
pub fn load_confirmed(folder: io.Folder) -> Manifest {
  saved = load(folder)
  var shot = saved.shot
  stock = pictures.take_stock(folder, edit shot)
  shown = playback.survey(folder, shot, stock)
  var marked: Links = Map()
  for span in saved.ready {
    for frame in span.first..=span.last {
      if shown.links.get(frame) is some(id) { marked[frame] = id }
    }
  }

  finished = saved.finished and describe(shot, shown).finished
  Manifest { finished, ready: plan.ready(shot.timeline.frames, marked), shot }
}

// The marks are worked out afresh at each save, and never carried over from an earlier one.
pub fn describe(shot: Shot, shown: Playback) -> Manifest {
  claim every span in result.ready {
    every frame in span.first..span.last + 1 {
      plan.matches(result.shot.timeline.frames, shown.links, frame)
    }
  }

  claim result.ready == plan.ready(shot.timeline.frames, shown.links)
  claim if result.finished {
    shown.foreign.is_empty() and plan.is_finished(result.shot.timeline.frames, shown.links)
  }

  frames = shot.timeline.frames
  finished = shown.foreign.is_empty() and plan.is_finished(frames, shown.links)
  Manifest { finished, ready: plan.ready(frames, shown.links), shot }
}

pub fn save(folder: io.Folder, manifest: Manifest) {
  folder.save(file_name, json.encode(manifest) + "\n")
}
