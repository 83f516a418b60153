// Every saved edit of a shot. An entry holds what was asked for and not its outcome, so it's small
// however long the shot is, and an earlier version is found by making its edits again.
import json { Json }
import ./edits { Edit, FrameId, PictureId }
import ./spans { FrameNumber, max_frames }
import ./timeline { Pin, Timeline }

// The last three hold the revision of the edit that they act on.
pub type Action =
  | change(Edit)
  | pin(Pin)
  | unpin(FrameNumber)
  | undo(Size)
  | redo(Size)
  | restore(Size)

pub data Entry { description: Text, action: Action }

// The edit that a history starts with. It's `init`, unless the shot is older than its history.
pub data Origin { revision: Size, description: Text, timeline: Timeline }

// Each entry has the next revision.
pub type History { pub readonly origin: Origin, pub readonly entries: List<Entry> = [] }
  claim @origin.revision + @entries.size <= 1 << 56
  claim every at, entry in @entries {
    entry.action.looks_back(@origin.revision, @origin.revision + at)
  }

pub History is Json

// It names no edit but those from `first` to `last`, and doesn't take back the first.
fn Action.looks_back(self, first: Int, last: Int) -> Bool {
  match self {
    :undo(revision) | :redo(revision) => first < revision <= last
    :restore(revision) => first <= revision <= last
    :change(_) | :pin(_) | :unpin(_) => true
  }
}

// The history can't be this shot's.
pub data Damage { reason: Text }

pub type Absent = no_such_edit(Size) | nothing_to_undo | nothing_to_redo

pub Absent is Shown {
  fn text(self) -> Text {
    match self {
      :no_such_edit(revision) => "there's no edit {revision}"
      :nothing_to_undo => "there's nothing to undo"
      :nothing_to_redo => "there's nothing to redo"
    }
  }
}

pub fn History.new(origin: Origin) -> History { History { origin } }

pub fn History.latest(self) -> Size { @origin.revision + @entries.size }

pub fn History.check_has(self, revision: Size) {
  if not (@origin.revision <= revision <= @latest()) { fail Absent.no_such_edit(revision) }
}

fn History.entry(self, revision: Int) -> read Entry { @entries[revision - @origin.revision - 1] }

pub fn History.description(self, revision: Size) -> Str {
  if revision == @origin.revision { @origin.description } else { @entry(revision).description }
}

pub fn History.record(edit self, take entry: Entry) {
  require entry.action.looks_back(@origin.revision, @latest())

  if Size.of(@latest() + 1) is none { fail Damage { reason: "its revision is too high" } }
  @entries.push(entry)
}

// The newest edit that still stands.
pub fn History.next_undo(self) -> Size {
  @stacks().standing.last() else fail Absent.nothing_to_undo
}

// The edit that was undone most recently.
pub fn History.next_redo(self) -> Size { @stacks().undone.last() else fail Absent.nothing_to_redo }

// The edits that can be undone, and those that can be redone. The next of each is last.
data Stacks { standing: List<Size>, undone: List<Size> }

fn History.stacks(self) -> Stacks {
  var standing = List<Size>(), undone = List<Size>()
  for revision in @origin.revision + 1..@latest() + 1 {
    match @entry(revision).action {
      :undo(target) => {
        if standing.pop() != target { fail misfit(revision) }
        undone.push(target)
      }
      :redo(target) => {
        if undone.pop() != target { fail misfit(revision) }
        standing.push(target)
      }
      :change(_) | :pin(_) | :unpin(_) | :restore(_) => {
        standing.push(revision)
        undone.clear()
      }
    }
  }

  Stacks { standing, undone }
}

// The frames and pins just after an edit.
pub fn History.timeline_at(self, revision: Size) -> Timeline {
  require @origin.revision <= revision <= @latest()

  Timeline.of(@pins_at(revision), @frames_at(revision)) else fail misfit(revision)
}

fn History.frames_at(self, revision: Size) -> List<PictureId> {
  var frames = copy @origin.timeline.frames
  for step in reverse @lineage(:frames, revision) {
    if @entry(step).action is :change(change) {
      edits.apply(edit frames, change) catch _ { fail misfit(step) }
    }
  }

  frames
}

fn History.pins_at(self, revision: Size) -> List<Pin> {
  var pins = copy @origin.timeline.pins
  for step in reverse @lineage(:pins, revision) {
    match @entry(step).action {
      :pin(pin) => timeline.add_pin(edit pins, pin) catch _ { fail misfit(step) }
      :unpin(frame) => timeline.remove_pin(edit pins, frame) catch _ { fail misfit(step) }
      :change(_) | :undo(_) | :redo(_) | :restore(_) => {}
    }
  }

  pins
}

// Which frame has each number. A frame gets the same id whenever its edit is made again.
pub fn History.ids_at(self, revision: Size) -> List<FrameId> {
  require @origin.revision <= revision <= @latest()

  var ids = edits.new_ids(@origin.revision, @origin.timeline.frames.size)
  for step in reverse @lineage(:frames, revision) {
    if @entry(step).action is :change(change) {
      edits.follow(edit ids, change, step) catch _ { fail misfit(step) }
    }
  }

  ids
}

// A restore takes its frames from one edit, and its pins from another.
type Part = frames | pins

// The edits that lead from the origin to this one, newest first. It skips what was taken back.
fn History.lineage(self, part: Part, revision: Size) -> List<Size> {
  var steps = List<Size>(), step = revision
  while step > @origin.revision {
    steps.push(step)
    step = @basis(part, step)
  }

  steps
}

// The earlier edit whose outcome this one starts from.
fn History.basis(self, part: Part, revision: Size) -> Size {
  match @entry(revision).action {
    :undo(target) => target - 1
    :redo(target) => target
    :restore(target) => if part == :frames { target } else { revision - 1 }
    :change(_) | :pin(_) | :unpin(_) => revision - 1
  }
}

// Fails unless each edit only names frames that were there and pictures that are listed, and each
// undo and redo acts on the edit that was next.
pub fn History.check(self, picture_count: Size) {
  start = @origin.timeline.frames
  if start.size > max_frames or not are_listed(start, picture_count) {
    fail misfit(@origin.revision)
  }

  _ = @stacks()
  lengths = @lengths()
  for at, entry in @entries {
    is_sound = match entry.action {
      :change(:insert(_, pictures, _, _)) => are_listed(pictures, picture_count)
      :change(:reshoot(_, picture)) => are_listed([picture], picture_count)
      :change(:hold(_, _, _) | :cut(_) | :move(_, _)) => true
      :pin(Pin { frame, .. }) | :unpin(frame) => frame <= lengths[at]
      :undo(_) | :redo(_) | :restore(_) => true
    }

    if not is_sound { fail misfit(@origin.revision + at + 1) }
  }
}

fn are_listed(pictures: [PictureId], picture_count: Size) -> Bool {
  pictures.all(id => 1 <= Int(id) <= picture_count)
}

// How many frames each edit left, starting with the origin.
pub fn History.lengths(self) -> List<Size> {
  var lengths: List<Size> = [@origin.timeline.frames.size]
  for revision in @origin.revision + 1..@latest() + 1 {
    length = lengths[@basis(:frames, revision) - @origin.revision]
    lengths.push(
      if @entry(revision).action is :change(change) {
        edits.new_length(change, length) catch _ { fail misfit(revision) }
      } else {
        length
      }
    )
  }

  lengths
}

pub fn misfit(revision: Int) -> Damage {
  Damage { reason: "edit {revision} in its history doesn't fit" }
}
