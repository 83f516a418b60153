// Every saved edit of a shot. An entry holds what was asked for and not its outcome, so it's small
// however long the shot is, and an earlier version is found by making its edits again.
import json { Json }
import ./edits { Edit }
import ./spans { FrameNumber }
import ./timeline { Pin, Timeline }

pub type Action = change(Edit) | pin(Pin) | unpin(FrameNumber)

pub data Entry { description: Text, action: Action }

// The edit that a history starts with. It's `init`, unless the shot is older than its history.
pub data Origin { revision: Size, description: Text, timeline: Timeline }

// Each entry has the next revision.
pub type History { pub readonly origin: Origin, pub readonly entries: List<Entry> = [] }
  claim @origin.revision + @entries.size <= 1 << 56

pub History is Json

// The history can't be this shot's.
pub data Damage { reason: Text }

pub fn History.new(origin: Origin) -> History { History { origin } }

pub fn History.latest(self) -> Size { @origin.revision + @entries.size }

fn History.entry(self, revision: Int) -> read Entry { @entries[revision - @origin.revision - 1] }

pub fn History.description(self, revision: Size) -> Str {
  if revision == @origin.revision { @origin.description } else { @entry(revision).description }
}

pub fn History.record(edit self, take entry: Entry) {
  if Size.of(@latest() + 1) is none { fail Damage { reason: "its revision is too high" } }
  @entries.push(entry)
}

// How many frames each edit left, starting with the origin.
pub fn History.lengths(self) -> List<Size> {
  var lengths: List<Size> = [@origin.timeline.frames.size]
  for at, entry in @entries {
    length = lengths[at]
    lengths.push(match entry.action {
      :change(change) => edits.new_length(change, length) catch _ {
        fail misfit(@origin.revision + at + 1)
      }
      :pin(_) | :unpin(_) => length
    })
  }

  lengths
}

fn misfit(revision: Int) -> Damage {
  Damage { reason: "edit {revision} in its history doesn't fit" }
}
