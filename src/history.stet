// Every saved edit of a shot. An entry holds what was asked for and not its outcome, so it's small
// however long the shot is, and an earlier version is found by making its edits again.
import json { Json }
import ./edits { Edit, FrameId, PictureId }
import ./spans { FrameNumber, max_frames }
import ./timeline { Pin, Timeline }

// The last three hold the revision of the edit that they act on.
pub type Action =
  | change(Edit)
  | pin(Pin)
  | unpin(FrameNumber)
  | undo(Size)
  | redo(Size)
  | restore(Size)

pub data Entry { description: Text, action: Action }

// The edit that a history starts with. It's `init`, unless the shot is older than its history.
pub data Origin { revision: Size, description: Text, timeline: Timeline }

// Each entry has the next revision.
pub type History { pub readonly origin: Origin, pub readonly entries: List<Entry> = [] }
  // The latest revision has to be a Size too, and the largest Size is 1 << 56.
  claim @origin.revision + @entries.size <= 1 << 56

  claim every at, entry in @entries {
    entry.action.looks_back(@origin.revision, @origin.revision + at)
  }

pub History is Json

// It names no edit but those from `first` to `last`, and doesn't take back the first.
fn Action.looks_back(self, first: Int, last: Int) -> Bool {
  match self {
    :undo(revision) | :redo(revision) => first < revision <= last
    :restore(revision) => first <= revision <= last
    :change(_) | :pin(_) | :unpin(_) => true
  }
}

// The history can't be this shot's.
pub data Damage { reason: Text }

pub type Absent = no_such_edit(Size) | nothing_to_undo | nothing_to_redo

pub Absent is Shown {
  fn text(self) -> Text {
    match self {
      :no_such_edit(revision) => "there's no edit {revision}"
      :nothing_to_undo => "there's nothing to undo"
      :nothing_to_redo => "there's nothing to redo"
    }
  }
}

// What a history means: the frames just after each edit, by their pictures and by their ids, and
// the pins. The replay below is proved to find these.
pub spec fn History.frames_after(self, revision: Int) -> [PictureId] {
  decreases revision - @origin.revision

  action = @action(revision) else return @origin.timeline.frames
  match action {
    :change(change) => edits.edited(@frames_after(revision - 1), change)
    :pin(_) | :unpin(_) => @frames_after(revision - 1)
    :undo(target) => @frames_after(target - 1)
    :redo(target) | :restore(target) => @frames_after(target)
  }
}

pub spec fn History.ids_after(self, revision: Int) -> [FrameId] {
  decreases revision - @origin.revision

  action =
    @action(revision) else return edits.numbered(@origin.revision, @origin.timeline.frames.size)
  match action {
    :change(change) => edits.followed(@ids_after(revision - 1), change, revision)
    :pin(_) | :unpin(_) => @ids_after(revision - 1)
    :undo(target) => @ids_after(target - 1)
    :redo(target) | :restore(target) => @ids_after(target)
  }
}

pub spec fn History.pins_after(self, revision: Int) -> [Pin] {
  decreases revision - @origin.revision

  action = @action(revision) else return @origin.timeline.pins
  match action {
    :pin(pin) => timeline.pinned(@pins_after(revision - 1), pin)
    :unpin(frame) => timeline.unpinned(@pins_after(revision - 1), frame)
    :change(_) | :restore(_) => @pins_after(revision - 1)
    :undo(target) => @pins_after(target - 1)
    :redo(target) => @pins_after(target)
  }
}

pub spec fn History.action(self, revision: Int) -> Action? {
  @entries.get(revision - @origin.revision - 1)?.action
}

// These are the frames and pins just after that edit.
pub spec fn History.gives(self, revision: Int, version: Timeline) -> Bool {
  version.frames == @frames_after(revision) and version.pins == @pins_after(revision)
}

// It has every edit of `earlier`, with the same frames and pins.
pub spec fn History.keeps(self, earlier: History) -> Bool {
  @origin == earlier.origin
    and earlier.entries.is_prefix_of(@entries)
    and every revision in earlier.origin.revision..earlier.latest() + 1 {
      @frames_after(revision) == earlier.frames_after(revision)
        and @ids_after(revision) == earlier.ids_after(revision)
        and @pins_after(revision) == earlier.pins_after(revision)
    }
}

// Once edit `until` was saved, this one had been made or redone, and not undone since.
spec fn History.stands(self, revision: Int, until: Int) -> Bool {
  decreases until - @origin.revision

  action = @action(until) else return false
  match action {
    :undo(target) => target != revision and @stands(revision, until - 1)
    :redo(target) => target == revision or @stands(revision, until - 1)
    :change(_) | :pin(_) | :unpin(_) | :restore(_) =>
      until == revision or @stands(revision, until - 1)
  }
}

// The undo that took this edit back, if it could still be redone once edit `until` was saved.
spec fn History.undone_by(self, revision: Int, until: Int) -> Int? {
  decreases until - @origin.revision

  claim if result is some(undo) { undo <= until }

  match try @action(until) {
    :undo(target) => if target == revision { until } else { @undone_by(revision, until - 1) }
    :redo(target) => if target == revision { none } else { @undone_by(revision, until - 1) }
    :change(_) | :pin(_) | :unpin(_) | :restore(_) => none
  }
}

pub spec fn History.is_newest_standing(self, revision: Int) -> Bool {
  @stands(revision, @latest()) and every other: Int {
    if @stands(other, @latest()) { other <= revision }
  }
}

pub spec fn History.is_last_undone(self, revision: Int) -> Bool {
  @undone_by(revision, @latest()) is some(last) and every other: Int {
    if @undone_by(other, @latest()) is some(undo) { undo <= last }
  }
}

// No two frames have the same id, so a pin can't be satisfied by a frame that only looks like its
// own.
pub proof fn ids_are_distinct(past: History, revision: Size) {
  require past.origin.revision <= revision <= past.latest()
  decreases revision - past.origin.revision

  claim edits.are_distinct(past.ids_after(revision), revision)

  if revision > past.origin.revision {
    earlier = past.basis(:frames, revision)
    ids_are_distinct(past, earlier)
    if past.action(revision) is some(:change(change)) {
      edits.stay_distinct(past.ids_after(earlier), change, revision)
    }
  }
}

pub fn History.new(origin: Origin) -> History { History { origin } }

pub fn History.latest(self) -> Size { @origin.revision + @entries.size }

pub fn History.check_has(self, revision: Size) {
  if not (@origin.revision <= revision <= @latest()) { fail Absent.no_such_edit(revision) }
}

fn History.entry(self, revision: Int) -> read Entry { @entries[revision - @origin.revision - 1] }

pub fn History.description(self, revision: Size) -> Str {
  if revision == @origin.revision { @origin.description } else { @entry(revision).description }
}

pub fn History.record(edit self, take entry: Entry) {
  require entry.action.looks_back(@origin.revision, @latest())

  claim if succeeds { @entries == old @entries + [old entry] and @keeps(old self) }

  if Size.of(@latest() + 1) is none { fail Damage { reason: "its revision is too high" } }
  @entries.push(entry)
}

pub fn History.next_undo(self) -> Size {
  claim if succeeds {
    @is_newest_standing(result) and @origin.revision < result <= @latest()
  }

  claim if fails Absent(_) {
    every revision: Int { not @stands(revision, @latest()) }
  }

  @stacks().standing.last() else fail Absent.nothing_to_undo
}

pub fn History.next_redo(self) -> Size {
  claim if succeeds {
    @is_last_undone(result) and @origin.revision < result <= @latest()
  }

  claim if fails Absent(_) {
    every revision: Int { @undone_by(revision, @latest()) is none }
  }

  @stacks().undone.last() else fail Absent.nothing_to_redo
}

// The edits that can be undone, and those that can be redone. The next of each is last.
data Stacks { standing: List<Size>, undone: List<Size> }

spec fn History.are_stacks(self, standing: [Size], undone: [Size], until: Int) -> Bool {
  (every revision: Int {
    @stands(revision, until) == any item in standing { item == revision }
  })
    and (every revision: Int {
      (@undone_by(revision, until) is not none) == any item in undone { item == revision }
    })
    and (every item in standing { @origin.revision < item <= until })
    and (every item in undone { @origin.revision < item <= until })
    and (every kept in standing {
      every taken in undone { kept < taken }
    })
    and (every i in 0..standing.size {
      every j in i + 1..standing.size { standing[i] < standing[j] }
    })
    and every i in 0..undone.size {
      every j in i + 1..undone.size {
        undone[i] > undone[j]
          and @undone_by(undone[i], until) is some(earlier)
          and @undone_by(undone[j], until) is some(later)
          and earlier < later
      }
    }
}

fn History.stacks(self) -> Stacks {
  claim if succeeds { @are_stacks(result.standing, result.undone, @latest()) }

  var standing = List<Size>(), undone = List<Size>()
  for revision in @origin.revision + 1..@latest() + 1 {
    match @entry(revision).action {
      :undo(target) => {
        if standing.pop() != target { fail damage_at(revision) }
        undone.push(target)
      }
      :redo(target) => {
        if undone.pop() != target { fail damage_at(revision) }
        standing.push(target)
      }
      :change(_) | :pin(_) | :unpin(_) | :restore(_) => {
        standing.push(revision)
        undone.clear()
      }
    }
  }

  Stacks { standing, undone }
}

// The frames and pins just after an edit.
pub fn History.timeline_at(self, revision: Size) -> Timeline {
  require @origin.revision <= revision <= @latest()

  claim if succeeds { @gives(revision, result) }

  Timeline.of(@pins_at(revision), @frames_at(revision)) else fail damage_at(revision)
}

fn History.frames_at(self, revision: Size) -> List<PictureId> {
  require @origin.revision <= revision <= @latest()

  claim if succeeds { result == @frames_after(revision) }

  var frames = copy @origin.timeline.frames
  steps = @lineage(:frames, revision)
  for at, step in reverse steps {
    invariant frames == @frames_after(steps.get(at) else @origin.revision)

    if @entry(step).action is :change(change) {
      edits.apply(edit frames, change) catch _ { fail damage_at(step) }
    }
  }

  frames
}

fn History.pins_at(self, revision: Size) -> List<Pin> {
  require @origin.revision <= revision <= @latest()

  claim if succeeds { result == @pins_after(revision) }

  var pins = copy @origin.timeline.pins
  steps = @lineage(:pins, revision)
  for at, step in reverse steps {
    invariant pins == @pins_after(steps.get(at) else @origin.revision)

    match @entry(step).action {
      :pin(pin) => timeline.add_pin(edit pins, pin) catch _ { fail damage_at(step) }
      :unpin(frame) => timeline.remove_pin(edit pins, frame) catch _ { fail damage_at(step) }
      :change(_) | :undo(_) | :redo(_) | :restore(_) => {}
    }
  }

  pins
}

// Which frame has each number. A frame gets the same id whenever its edit is made again.
pub fn History.ids_at(self, revision: Size) -> List<FrameId> {
  require @origin.revision <= revision <= @latest()

  claim if succeeds { result == @ids_after(revision) }

  var ids = edits.new_ids(@origin.revision, @origin.timeline.frames.size)
  steps = @lineage(:frames, revision)
  for at, step in reverse steps {
    invariant ids == @ids_after(steps.get(at) else @origin.revision)

    if @entry(step).action is :change(change) {
      edits.follow(edit ids, change, step) catch _ { fail damage_at(step) }
    }
  }

  ids
}

// A restore takes its frames from one edit, and its pins from another.
type Part = frames | pins

// The edits that lead from the origin to this one, newest first. It skips what was taken back.
fn History.lineage(self, part: Part, revision: Size) -> List<Size> {
  require @origin.revision <= revision <= @latest()

  claim revision == (result.first() else @origin.revision)
  claim every at, step in result {
    @origin.revision < step <= @latest()
      and @basis(part, step) == (result.get(at + 1) else @origin.revision)
  }

  var steps = List<Size>(), step = revision
  while step > @origin.revision {
    steps.push(step)
    step = @basis(part, step)
  }

  steps
}

// The earlier edit whose outcome this one starts from.
fn History.basis(self, part: Part, revision: Size) -> Size {
  match @entry(revision).action {
    :undo(target) => target - 1
    :redo(target) => target
    :restore(target) => if part == :frames { target } else { revision - 1 }
    :change(_) | :pin(_) | :unpin(_) => revision - 1
  }
}

// Fails unless each edit only names frames that were there and pictures that are listed, and each
// undo and redo acts on the edit that was next.
pub fn History.check(self, picture_count: Size) {
  start = @origin.timeline.frames
  if start.size > max_frames or not are_listed(start, picture_count) {
    fail damage_at(@origin.revision)
  }

  _ = @stacks()
  lengths = @lengths()
  for at, entry in @entries {
    is_sound = match entry.action {
      :change(:insert(_, pictures, _, _)) => are_listed(pictures, picture_count)
      :change(:reshoot(_, picture)) => are_listed([picture], picture_count)
      :change(:hold(_, _, _) | :cut(_) | :move(_, _)) => true
      :pin(Pin { frame, .. }) | :unpin(frame) => frame <= lengths[at]
      :undo(_) | :redo(_) | :restore(_) => true
    }

    if not is_sound { fail damage_at(@origin.revision + at + 1) }
  }
}

fn are_listed(pictures: [PictureId], picture_count: Size) -> Bool {
  pictures.all(id => 1 <= Int(id) <= picture_count)
}

// How many frames each edit left, starting with the origin.
pub fn History.lengths(self) -> List<Size> {
  claim if succeeds {
    result.size == @entries.size + 1
      and every at, length in result { length == @frames_after(@origin.revision + at).size }
  }

  var lengths: List<Size> = [@origin.timeline.frames.size]
  for revision in @origin.revision + 1..@latest() + 1 {
    length = lengths[@basis(:frames, revision) - @origin.revision]
    lengths.push(
      if @entry(revision).action is :change(change) {
        edits.new_length(change, length) catch _ { fail damage_at(revision) }
      } else {
        length
      }
    )
  }

  lengths
}

pub fn damage_at(revision: Int) -> Damage {
  Damage { reason: "edit {revision} in its history doesn't fit" }
}
