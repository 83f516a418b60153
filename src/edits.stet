// Translates an animator's edit into a list of which picture fills each moment.
import ./spans { FrameCount, FrameNumber, Span, max_frames }

// Pictures are numbered from 1, in the order in which they were captured.
pub type PictureId = distinct Int

// All of an edit's frame numbers are those from before it, apart from where a move ends up.
pub type Edit =
  // `cut` is taken out in the same edit, so that the frames after both can stay where they are.
  | insert(at: Int, pictures: List<PictureId>, exposures: FrameCount, cut: Span?)
  | hold(frame: FrameNumber, extra: FrameCount, cut: Span?)
  | reshoot(span: Span, picture: PictureId)
  | cut(span: Span)
  | move(span: Span, to: FrameNumber)

// Tells one frame from another, wherever it's moved and whichever picture it shows. It's the nth
// frame, counting from 0, that an edit added.
pub data FrameId { added_by: Size, nth: Size }

// Why an edit is refused for its frame numbers.
pub type OutOfRange = no_such_frame(frame: Int, length: Int) | too_long

pub OutOfRange is Shown {
  fn text(self) -> Text {
    match self {
      :no_such_frame(frame, length) =>
        "there's no frame {frame}: the shot has {length.with_noun("frame", "frames")}"
      :too_long => "playback files can't be numbered past {max_frames}"
    }
  }
}

// Where an edit puts a frame, by counting what's added and cut in front of it. It's none if the
// frame is cut.
pub spec fn destination(change: Edit, frame: Int) -> Int? {
  match change {
    :insert(at, pictures, exposures, cut) =>
      shifted(frame, if at <= frame { pictures.size * exposures } else { 0 }, cut)
    :hold(held, extra, cut) => shifted(frame, if held < frame { extra } else { 0 }, cut)
    :reshoot(_, _) => frame
    :cut(span) => shifted(frame, 0, span)
    :move(span, to) => {
      if span.first <= frame <= span.last { return to + frame - span.first }
      length = span.last - span.first + 1
      closed_up = if frame > span.last { frame - length } else { frame }
      if closed_up >= to { closed_up + length } else { closed_up }
    }
  }
}

spec fn shifted(frame: Int, added: Int, cut: Span?) -> Int? {
  span = cut else return frame + added
  if frame < span.first { return frame + added }
  if frame > span.last { frame + added - (span.last - span.first + 1) } else { none }
}

// How many of the first `count` frames a cut leaves.
spec fn left_of(count: Int, cut: Span?) -> Int {
  span = cut else return count
  min(count, span.first - 1) + max(count - span.last, 0)
}

pub spec fn length_after(change: Edit, length: Int) -> Int {
  match change {
    :insert(_, pictures, exposures, cut) => left_of(length, cut) + pictures.size * exposures
    :hold(_, extra, cut) => left_of(length, cut) + extra
    :cut(span) => left_of(length, span)
    :reshoot(_, _) | :move(_, _) => length
  }
}

// Every frame that the edit names exists, and the result can be numbered.
pub spec fn fits(change: Edit, length: Int) -> Bool {
  has_room = length_after(change, length) <= max_frames
  match change {
    :insert(at, _, _, cut) => 1 <= at <= length + 1 and is_within(cut, length) and has_room
    :hold(frame, _, cut) => frame <= length and is_within(cut, length) and has_room
    :reshoot(span, _) => span.last <= length
    :cut(span) => span.last <= length and has_room
    :move(span, to) => span.last <= length and to + span.last - span.first <= length
  }
}

spec fn is_within(cut: Span?, length: Int) -> Bool {
  if cut is some(span) { span.last <= length } else { true }
}

// All that an edit does to the pictures in the frames.
pub spec fn is_outcome(before: [PictureId], change: Edit, after: [PictureId]) -> Bool {
  after.size == length_after(change, before.size)
    and has_old_frames(before, change, after)
    and has_new_frames(before, change, after)
}

// Each old frame that isn't cut takes its picture with it, unless it's reshot.
spec fn has_old_frames(before: [PictureId], change: Edit, after: [PictureId]) -> Bool {
  every frame in 1..before.size + 1 {
    if destination(change, frame) is some(to) {
      after.get(to - 1)
        == if change is :reshoot(span, picture) and span.first <= frame <= span.last {
          picture
        } else {
          before[frame - 1]
        }
    }
  }
}

// The new frames come straight after what's left of the old ones in front of them.
spec fn has_new_frames(before: [PictureId], change: Edit, after: [PictureId]) -> Bool {
  match change {
    :insert(at, pictures, exposures, cut) => every n in 0..pictures.size * exposures {
      after.get(left_of(at - 1, cut) + n) == pictures.get(n / exposures)
    }
    :hold(frame, extra, cut) => every n in 0..extra {
      after.get(left_of(frame, cut) + n) == before.get(frame - 1)
    }
    :reshoot(_, _) | :cut(_) | :move(_, _) => true
  }
}

// The pictures in the frames after an edit, as a value that a history can build on.
pub spec fn edited(frames: [PictureId], change: Edit) -> [PictureId] {
  if not fits(change, frames.size) { return frames }
  match change {
    :insert(_, pictures, exposures, _) => {
      added = range_list(0, pictures.size * exposures).map(n => pictures[n / exposures])
      rearranged(frames, change, added)
    }
    :hold(frame, extra, _) =>
      rearranged(frames, change, range_list(0, extra).map(_ => frames[frame - 1]))
    :reshoot(span, picture) => frames[..span.first - 1]
      + range_list(span.first - 1, span.last).map(_ => picture)
      + frames[span.last..]
    :cut(_) | :move(_, _) => rearranged(frames, change, [])
  }
}

// The same for their ids.
pub spec fn followed(ids: [FrameId], change: Edit, number: Size) -> [FrameId] {
  if not fits(change, ids.size) { return ids }
  rearranged(ids, change, match change {
    :insert(_, pictures, exposures, _) => numbered(number, pictures.size * exposures)
    :hold(_, extra, _) => numbered(number, extra)
    :reshoot(_, _) | :cut(_) | :move(_, _) => []
  })
}

pub spec fn numbered(added_by: Size, count: Int) -> [FrameId] {
  range_list(0, count).map(nth => FrameId { added_by, nth: Size.of(nth) else 0 })
}

// They all differ, and none is from an edit later than `number`.
pub spec fn are_distinct(ids: [FrameId], number: Int) -> Bool {
  every at, id in ids {
    id.added_by <= number and every later in at + 1..ids.size { ids[later] != id }
  }
}

pub proof fn stay_distinct(ids: [FrameId], change: Edit, number: Size) {
  require are_distinct(ids, number - 1)

  claim are_distinct(followed(ids, change, number), number)
}

spec fn rearranged<T: Exact>(row: [T], change: Edit, added: [T]) -> [T] {
  if not fits(change, row.size) { return row }
  match change {
    :insert(at, _, _, cut) => spliced(row, at - 1, added, cut)
    :hold(frame, _, cut) => spliced(row, frame, added, cut)
    :reshoot(_, _) => row
    :cut(span) => spliced(row, 0, [], span)
    :move(span, to) => {
      others = row[..span.first - 1] + row[span.last..]
      others[..to - 1] + row[span.first - 1..span.last] + others[to - 1..]
    }
  }
}

spec fn spliced<T: Exact>(row: [T], after: Int, added: [T], cut: Span?) -> [T] {
  require 0 <= after <= row.size and is_within(cut, row.size)

  kept = if cut is some(span) { row[..span.first - 1] + row[span.last..] } else { row }
  kept[..left_of(after, cut)] + added + kept[left_of(after, cut)..]
}

// Makes an edit in place, so that its cost depends on the frames that it shifts.
pub fn apply(edit frames: List<PictureId>, change: Edit) {
  claim succeeds == fits(change, (old frames).size)
  claim if succeeds { is_outcome(old frames, change, frames) }
  claim if succeeds { frames == edited(old frames, change) }
  claim if fails { frames == old frames }

  _ = new_length(change, frames.size)
  added: List<PictureId> = match change {
    :insert(_, pictures, exposures, _) =>
      List.filled_by(pictures.size * exposures, n => pictures[n / exposures])
    :hold(frame, extra, _) => List.filled(extra, frames[frame - 1])
    :reshoot(_, _) | :cut(_) | :move(_, _) => []
  }

  rearrange(edit frames, change, added)
  if change is :reshoot(span, picture) { frames[span.first - 1..span.last].fill(picture) }
}

// Does to the frames' ids what `apply` does to their pictures. `number` is this edit's.
pub fn follow(edit ids: List<FrameId>, change: Edit, number: Size) {
  claim succeeds == fits(change, (old ids).size)
  claim if succeeds { ids == followed(old ids, change, number) }

  // Each old frame that isn't cut is at its destination.
  claim if succeeds {
    every frame in 1..(old ids).size + 1 {
      if destination(change, frame) is some(to) {
        1 <= to <= ids.size and ids[to - 1] == (old ids)[frame - 1]
      }
    }
  }

  // Any other frame is new.
  claim if succeeds {
    every at, id in ids {
      id.added_by == number or any frame in 1..(old ids).size + 1 {
        destination(change, frame) == at + 1 and id == (old ids)[frame - 1]
      }
    }
  }

  _ = new_length(change, ids.size)
  rearrange(edit ids, change, new_ids(number, added_count(change)))
}

pub fn new_ids(added_by: Size, count: Size) -> List<FrameId> {
  claim result == numbered(added_by, count)

  List.filled_by(count, nth => FrameId { added_by, nth })
}

// How many frames an edit leaves. It fails if the edit doesn't fit.
pub fn new_length(change: Edit, length: Size) -> Size {
  claim succeeds == fits(change, length)
  claim if succeeds { result == length_after(change, length) }

  match change {
    :insert(at, pictures, exposures, cut) => {
      if at != length + 1 { check_frame(at, length) }
      if pictures.size > max_frames / exposures { fail OutOfRange.too_long }
      spliced_length(length, added_count(change), cut)
    }
    :hold(frame, extra, cut) => {
      check_frame(frame, length)
      spliced_length(length, extra, cut)
    }
    :reshoot(span, _) => {
      check_frame(span.last, length)
      length
    }
    :cut(span) => spliced_length(length, 0, span)
    :move(span, to) => {
      check_frame(span.last, length)
      check_frame(to + span.length() - 1, length)
      length
    }
  }
}

fn spliced_length(length: Size, added: Size, cut: Span?) -> Size {
  if cut is some(span) { check_frame(span.last, length) }
  total = length + added - (cut?.length() else 0)
  if total > max_frames { fail OutOfRange.too_long }
  total
}

pub fn check_frame(frame: Int, length: Int) {
  if not (1 <= frame <= length) { fail OutOfRange.no_such_frame(frame, length) }
}

fn added_count(change: Edit) -> Size {
  match change {
    :insert(_, pictures, exposures, _) => pictures.size * exposures
    :hold(_, extra, _) => extra
    :reshoot(_, _) | :cut(_) | :move(_, _) => 0
  }
}

// `row` has an item for each frame, and `added` has one for each frame that the edit adds.
fn rearrange<T>(edit row: List<T>, change: Edit, take added: List<T>) {
  proved require fits(change, row.size)

  match change {
    :insert(at, _, _, cut) => splice(edit row, at - 1, added, cut)
    :hold(frame, _, cut) => splice(edit row, frame, added, cut)
    :reshoot(_, _) => {}
    :cut(span) => splice(edit row, 0, [], span)
    :move(span, to) => if to < span.first {
      row[to - 1..span.last].rotate_right(span.length())
    } else {
      row[span.first - 1..to - 1 + span.length()].rotate_left(span.length())
    }
  }
}

// Puts new items behind the first `after`, and takes out the old ones in `cut`.
fn splice<T>(edit row: List<T>, after: Int, take added: List<T>, cut: Span?) {
  require 0 <= after <= row.size

  (start, end) = if cut is some(span) { (span.first - 1, Int(span.last)) } else { (0, 0) }
  row.remove_range(start, end)
  at = if after <= end { min(after, start) } else { after - (end - start) }
  row.replace_range(at, at, added)
}
