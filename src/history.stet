// Every saved edit of a shot. An entry holds what was asked for and not its outcome, so it's small
// however long the shot is, and an earlier version is found by making its edits again.
import json { Json }
import ./edits { Edit, PictureId }
import ./spans { FrameNumber, max_frames }
import ./timeline { Pin, Timeline }

pub type Action = change(Edit) | pin(Pin) | unpin(FrameNumber)

pub data Entry { description: Text, action: Action }

// The edit that a history starts with. It's `init`, unless the shot is older than its history.
pub data Origin { revision: Size, description: Text, timeline: Timeline }

// Each entry has the next revision.
pub type History { pub readonly origin: Origin, pub readonly entries: List<Entry> = [] }
  claim @origin.revision + @entries.size <= 1 << 56

pub History is Json

// The history can't be this shot's.
pub data Damage { reason: Text }

pub type Absent = no_such_edit(Size)

pub Absent is Shown {
  fn text(self) -> Text {
    match self {
      :no_such_edit(revision) => "there's no edit {revision}"
    }
  }
}

pub fn History.new(origin: Origin) -> History { History { origin } }

pub fn History.latest(self) -> Size { @origin.revision + @entries.size }

pub fn History.check_has(self, revision: Size) {
  if not (@origin.revision <= revision <= @latest()) { fail Absent.no_such_edit(revision) }
}

fn History.entry(self, revision: Int) -> read Entry { @entries[revision - @origin.revision - 1] }

pub fn History.description(self, revision: Size) -> Str {
  if revision == @origin.revision { @origin.description } else { @entry(revision).description }
}

pub fn History.record(edit self, take entry: Entry) {
  if Size.of(@latest() + 1) is none { fail Damage { reason: "its revision is too high" } }
  @entries.push(entry)
}

// The frames and pins just after an edit.
pub fn History.timeline_at(self, revision: Size) -> Timeline {
  require @origin.revision <= revision <= @latest()

  Timeline.of(@pins_at(revision), @frames_at(revision)) else fail misfit(revision)
}

fn History.frames_at(self, revision: Size) -> List<PictureId> {
  var frames = copy @origin.timeline.frames
  for step in @origin.revision + 1..revision + 1 {
    if @entry(step).action is :change(change) {
      edits.apply(edit frames, change) catch _ { fail misfit(step) }
    }
  }

  frames
}

fn History.pins_at(self, revision: Size) -> List<Pin> {
  var pins = copy @origin.timeline.pins
  for step in @origin.revision + 1..revision + 1 {
    match @entry(step).action {
      :pin(pin) => timeline.add_pin(edit pins, pin) catch _ { fail misfit(step) }
      :unpin(frame) => timeline.remove_pin(edit pins, frame) catch _ { fail misfit(step) }
      :change(_) => {}
    }
  }

  pins
}

// Fails unless each edit only names frames that were there, and pictures that are listed.
pub fn History.check(self, picture_count: Size) {
  start = @origin.timeline.frames
  if start.size > max_frames or not are_listed(start, picture_count) {
    fail misfit(@origin.revision)
  }

  lengths = @lengths()
  for at, entry in @entries {
    is_sound = match entry.action {
      :change(:insert(_, pictures, _, _)) => are_listed(pictures, picture_count)
      :change(:reshoot(_, picture)) => are_listed([picture], picture_count)
      :change(:hold(_, _, _) | :cut(_) | :move(_, _)) => true
      :pin(Pin { frame, .. }) | :unpin(frame) => frame <= lengths[at]
    }

    if not is_sound { fail misfit(@origin.revision + at + 1) }
  }
}

fn are_listed(pictures: [PictureId], picture_count: Size) -> Bool {
  pictures.all(id => 1 <= Int(id) <= picture_count)
}

// How many frames each edit left, starting with the origin.
pub fn History.lengths(self) -> List<Size> {
  var lengths: List<Size> = [@origin.timeline.frames.size]
  for at, entry in @entries {
    length = lengths[at]
    lengths.push(match entry.action {
      :change(change) => edits.new_length(change, length) catch _ {
        fail misfit(@origin.revision + at + 1)
      }
      :pin(_) | :unpin(_) => length
    })
  }

  lengths
}

fn misfit(revision: Int) -> Damage {
  Damage { reason: "edit {revision} in its history doesn't fit" }
}
