// What a command may do to the saved shot. Only claims use this, and it calls none of the code that
// it judges.
import ./command_line { Command }
import ./edits { Edit, PictureId }
import ./shots { Shot }
import ./timeline { Pin, Timeline }

pub spec fn only_reads(command: Command) -> Bool {
  command is :status | :sheet(_) | :history | :pictures
}

pub spec fn goes_back(command: Command) -> Bool { command is :undo | :redo | :restore(_) }

// Each listed picture keeps its number and its digest, and so its file's name.
pub spec fn keeps_pictures(was: Shot, now: Shot) -> Bool {
  now.file_type == was.file_type
    and now.pictures.size >= was.pictures.size
    and every at, picture in was.pictures { now.pictures[at].sha256 == picture.sha256 }
}

// They differ only in when their pictures were checked.
pub spec fn is_same_edit(was: Shot, now: Shot) -> Bool {
  keeps_pictures(was, now)
    and now.pictures.size == was.pictures.size
    and now.timeline == was.timeline
    and now.revision == was.revision
    and now.last_edit == was.last_edit
    and now.history == was.history
}

// Every saved edit stays in the history, with the same frames and pins.
pub spec fn keeps_history(was: Shot, now: Shot) -> Bool { now.past().keeps(was.past()) }

// Dialogue stays on its frame until that's unpinned, and meets the same picture until it's reshot.
// Going back can reverse either of those, or a `pin`, so it has rules of its own.
pub spec fn keeps_pins(was: Timeline, command: Command, now: Timeline) -> Bool {
  goes_back(command) or every pin in was.pins {
    is_unpinned = command is :unpin(frame) and frame == pin.frame
    is_reshot = command is :reshoot(frames, _) and frames.span.has(pin.frame)
    (is_unpinned or now.pins.has(pin))
      and (is_reshot or now.frames.get(pin.frame - 1) == was.frames.get(pin.frame - 1))
  }
}

// A player relies on this to notice that the frames have changed.
pub spec fn counts_edit(was: Shot, now: Shot) -> Bool {
  now.revision == was.revision + 1
    or (now.revision == was.revision and now.timeline == was.timeline)
}

// `now` is what the command asks for. `ids` are the pictures that it was given.
pub spec fn obeys(was: Timeline, command: Command, ids: [PictureId], now: Timeline) -> Bool {
  match command {
    :capture(_, options) => is_edited(was, :insert(was.frames.size + 1, ids, options.on, none), now)
    :insert(frame, _, options) =>
      is_edited(was, :insert(frame, ids, options.on, options.cut?.span), now)
    :reshoot(frames, _) => ids is [id] and is_edited(was, :reshoot(frames.span, id), now)
    :hold(frame, extra, options) => is_edited(was, :hold(frame, extra, options.cut?.span), now)
    :cut(frames) => is_edited(was, :cut(frames.span), now)
    :move(frames, to) => is_edited(was, :move(frames.span, to), now)
    :pin(frame, dialogue) => now.frames == was.frames
      and now.pins.has(Pin { frame, dialogue })
      and now.pins.size == was.pins.size + 1
    :unpin(frame) => now.frames == was.frames
      and every pin in now.pins { pin.frame != frame and was.pins.has(pin) }
    :undo | :redo | :restore(_) => false
    :init(_) | :sync | :verify | :status | :sheet(_) | :history | :pictures | :clean => false
  }
}

// `now` is just what the history had before or after the edit that the command acts on.
pub spec fn went_back(was: Shot, command: Command, now: Shot) -> Bool {
  past = was.past()
  action = now.past().action(now.revision) else return false
  match command {
    :undo => action is :undo(target)
      and past.is_newest_standing(target)
      and past.gives(target - 1, now.timeline)
    :redo =>
      action is :redo(target) and past.is_last_undone(target) and past.gives(target, now.timeline)
    :restore(target) => action == :restore(target)
      and now.timeline.frames == past.frames_after(target)
      and now.timeline.pins == was.timeline.pins
    else => false
  }
}

spec fn is_edited(was: Timeline, change: Edit, now: Timeline) -> Bool {
  edits.is_outcome(was.frames, change, now.frames)
    and now.pins == was.pins
    and every pin in was.pins { edits.destination(change, pin.frame) == pin.frame }
}
