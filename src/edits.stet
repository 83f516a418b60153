// Translates an animator's edit into a list of which picture fills each moment.
import ./spans { FrameCount, FrameNumber, Span, max_frames }

// Pictures are numbered from 1, in the order in which they were captured.
pub type PictureId = distinct Int

// All of an edit's frame numbers are those from before it, apart from where a move ends up.
pub type Edit =
  // `cut` is taken out in the same edit, so that the frames after both can stay where they are.
  | insert(at: Int, pictures: List<PictureId>, exposures: FrameCount, cut: Span?)
  | hold(frame: FrameNumber, extra: FrameCount, cut: Span?)
  | reshoot(span: Span, picture: PictureId)
  | cut(span: Span)
  | move(span: Span, to: FrameNumber)

// A frame of the edited sequence. `was` is its number before the edit, or none if it's new.
pub data Slot { picture: PictureId, was: Int? = none }

pub type Misfit = no_such_frame(frame: Int, length: Int) | too_long

pub Misfit is Shown {
  fn text(self) -> Text {
    match self {
      :no_such_frame(frame, length) =>
        "there's no frame {frame}: the shot has {length.with_noun("frame", "frames")}"
      :too_long => "playback files can't be numbered past {max_frames}"
    }
  }
}

// Where an edit puts a frame, by counting what's added and cut in front of it. It's none if the
// frame is cut.
pub spec fn destination(change: Edit, frame: Int) -> Int? {
  match change {
    :insert(at, pictures, exposures, cut) =>
      shifted(frame, if at <= frame { pictures.size * exposures } else { 0 }, cut)
    :hold(held, extra, cut) => shifted(frame, if held < frame { extra } else { 0 }, cut)
    :reshoot(_, _) => frame
    :cut(span) => shifted(frame, 0, span)
    :move(span, to) => {
      if span.first <= frame <= span.last { return to + frame - span.first }
      length = span.last - span.first + 1
      closed_up = if frame > span.last { frame - length } else { frame }
      if closed_up >= to { closed_up + length } else { closed_up }
    }
  }
}

spec fn shifted(frame: Int, added: Int, cut: Span?) -> Int? {
  span = cut else return frame + added
  if frame < span.first { return frame + added }
  if frame > span.last { frame + added - (span.last - span.first + 1) } else { none }
}

// How many of the first `count` frames a cut leaves.
spec fn left_of(count: Int, cut: Span?) -> Int {
  span = cut else return count
  min(count, span.first - 1) + max(count - span.last, 0)
}

pub spec fn length_after(change: Edit, length: Int) -> Int {
  match change {
    :insert(_, pictures, exposures, cut) => left_of(length, cut) + pictures.size * exposures
    :hold(_, extra, cut) => left_of(length, cut) + extra
    :cut(span) => left_of(length, span)
    :reshoot(_, _) | :move(_, _) => length
  }
}

// Every frame that the edit names exists, and the result can be numbered.
pub spec fn fits(change: Edit, length: Int) -> Bool {
  has_room = length_after(change, length) <= max_frames
  match change {
    :insert(at, _, _, cut) => 1 <= at <= length + 1 and is_within(cut, length) and has_room
    :hold(frame, _, cut) => frame <= length and is_within(cut, length) and has_room
    :reshoot(span, _) => span.last <= length
    :cut(span) => span.last <= length and has_room
    :move(span, to) => span.last <= length and to + span.last - span.first <= length
  }
}

spec fn is_within(cut: Span?, length: Int) -> Bool {
  if cut is some(span) { span.last <= length } else { true }
}

// All that an edit does to the pictures in the frames.
pub spec fn is_outcome(before: [PictureId], change: Edit, after: [PictureId]) -> Bool {
  after.size == length_after(change, before.size)
    and has_old_frames(before, change, after)
    and has_new_frames(before, change, after)
}

// Each old frame that isn't cut takes its picture with it, unless it's reshot.
spec fn has_old_frames(before: [PictureId], change: Edit, after: [PictureId]) -> Bool {
  every frame in 1..before.size + 1 {
    if destination(change, frame) is some(to) {
      after.get(to - 1)
        == if change is :reshoot(span, picture) and span.first <= frame <= span.last {
          picture
        } else {
          before[frame - 1]
        }
    }
  }
}

// The new frames come straight after what's left of the old ones in front of them.
spec fn has_new_frames(before: [PictureId], change: Edit, after: [PictureId]) -> Bool {
  match change {
    :insert(at, pictures, exposures, cut) => every n in 0..pictures.size * exposures {
      after.get(left_of(at - 1, cut) + n) == pictures.get(n / exposures)
    }
    :hold(frame, extra, cut) => every n in 0..extra {
      after.get(left_of(frame, cut) + n) == before.get(frame - 1)
    }
    :reshoot(_, _) | :cut(_) | :move(_, _) => true
  }
}

pub fn rearrange(frames: [PictureId], change: Edit) -> List<Slot> {
  claim succeeds == fits(change, frames.size)
  claim if succeeds { is_outcome(frames, change, result.map(slot => slot.picture)) }

  // Each old frame that isn't cut is at its destination, and nowhere else.
  claim if succeeds {
    every frame in 1..frames.size + 1 {
      if destination(change, frame) is some(to) {
        1 <= to <= result.size and result[to - 1].was == frame
      }
    }
  }

  claim if succeeds {
    every at, slot in result {
      if slot.was is some(frame) { destination(change, frame) == at + 1 }
    }
  }

  slots = List.filled_by(frames.size, at => Slot { picture: frames[at], was: at + 1 })
  match change {
    :insert(at, pictures, exposures, cut) => {
      if at != frames.size + 1 { check_frame(at, frames.size) }
      if pictures.size > max_frames / exposures { fail Misfit.too_long }
      added = List.filled_by(pictures.size * exposures, n => pictures[n / exposures])
      splice(slots, at - 1, added, cut)
    }
    :hold(frame, extra, cut) => {
      check_frame(frame, frames.size)
      splice(slots, frame, List.filled(extra, frames[frame - 1]), cut)
    }
    :reshoot(span, picture) => {
      check_frame(span.last, frames.size)
      slots.map(slot => if slot.was_in(span) { Slot { ..slot, picture } } else { slot })
    }
    :cut(span) => splice(slots, 0, [], span)
    :move(span, to) => {
      check_frame(span.last, frames.size)
      check_frame(to + span.length() - 1, frames.size)
      others = slots[..span.first - 1] + slots[span.last..]
      others[..to - 1] + slots[span.first - 1..span.last] + others[to - 1..]
    }
  }
}

pub fn check_frame(frame: Int, length: Int) {
  if not (1 <= frame <= length) { fail Misfit.no_such_frame(frame, length) }
}

// Puts new frames behind the first `after` slots, and takes out the old frames in `cut`.
fn splice(slots: [Slot], after: Int, added: [PictureId], cut: Span?) -> List<Slot> {
  require 0 <= after <= slots.size

  if cut is some(span) { check_frame(span.last, slots.size) }
  (start, end) = if cut is some(span) { (span.first - 1, Int(span.last)) } else { (0, 0) }
  kept = slots[..start] + slots[end..]
  if kept.size + added.size > max_frames { fail Misfit.too_long }

  at = if after <= end { min(after, start) } else { after - (end - start) }
  kept[..at] + added.map(picture => Slot { picture }) + kept[at..]
}

fn Slot.was_in(self, span: Span) -> Bool { @was is some(frame) and span.has(frame) }
