// The current edit: which picture fills each frame, and which frames are pinned to dialogue.
import json { Json }
import ./edits { Edit, FrameId, PictureId, destination }
import ./spans { FrameNumber }

pub data Pin { frame: FrameNumber, dialogue: Text }

pub type Timeline { pub readonly pins: List<Pin> = [], pub readonly frames: List<PictureId> = [] }
  // A pin is always on a frame that exists.
  claim every pin in @pins { pin.frame <= @frames.size }

pub Timeline is Json

pub type Refusal =
  | moves_pin(pin: Pin, to: Int)
  | cuts_pin(pin: Pin)
  | already_pinned(pin: Pin)
  | not_pinned(frame: FrameNumber)

pub Refusal is Shown {
  fn text(self) -> Text {
    match self {
      :moves_pin(pin, to) => "{pin.describe()}, and this would move it to {to}"
      :cuts_pin(pin) => "{pin.describe()}, and this would cut it"
      :already_pinned(pin) => "{pin.describe()} already"
      :not_pinned(frame) => "frame {frame} isn't pinned"
    }
  }
}

pub fn Pin.describe(self) -> Text { "frame {@frame} is pinned to \"{@dialogue}\"" }

pub fn Timeline.new() -> Timeline { Timeline {} }

// It's none if a pin is on a frame that isn't there.
pub fn Timeline.of(take pins: List<Pin>, take frames: List<PictureId>) -> Timeline? {
  if pins.all(pin => pin.frame <= frames.size) { Timeline { pins, frames } } else { none }
}

pub fn Timeline.apply(edit self, change: Edit) {
  // An edit that would move or cut a pinned frame is refused, and a pin refuses no other.
  claim if succeeds {
    every pin in @pins { destination(change, pin.frame) == pin.frame }
  }

  claim if fails Refusal(_) {
    any pin in @pins { destination(change, pin.frame) != pin.frame }
  }

  // Any other edit that fits the shot is made.
  claim (fails edits.OutOfRange(_)) == not edits.fits(change, (old @frames).size)
  claim if succeeds { edits.is_outcome(old @frames, change, @frames) }
  claim if succeeds { @frames == edits.edited(old @frames, change) }

  // The dialogue meets the picture that it met before, unless that very frame was reshot.
  claim @pins == old @pins
  claim every pin in @pins {
    @frames[pin.frame - 1] == (old @frames)[pin.frame - 1]
      or (change is :reshoot(span, _) and span.first <= pin.frame <= span.last)
  }

  claim if fails { @frames == old @frames }

  // These ids only have to tell the old frames from the new ones, so any two revisions will do.
  (earlier_edit, this_edit) = (0, 1)
  before = edits.new_ids(earlier_edit, @frames.size)
  var after = copy before
  edits.follow(edit after, change, this_edit)
  check_pins(@pins, before, after)
  edits.apply(edit @frames, change)
}

pub spec fn stays(pin: Pin, before: [FrameId], after: [FrameId]) -> Bool {
  before.get(pin.frame - 1) is some(id) and after.get(pin.frame - 1) == id
}

// Fails unless each pinned frame is where it was. This follows the frame and not its picture, which
// a hold may repeat on both sides of a pin.
pub fn check_pins(pins: [Pin], before: [FrameId], after: [FrameId]) {
  require pins.all(pin => pin.frame <= before.size)

  claim succeeds == every pin in pins { stays(pin, before, after) }

  // It names the first pin that doesn't stay, and says what becomes of its frame.
  claim if fails Refusal(refusal) {
    any at, pin in pins {
      id = before[pin.frame - 1]
      is_true = match refusal {
        :moves_pin(named, to) => named == pin and to != pin.frame and after.get(to - 1) == id
        :cuts_pin(named) => named == pin and not after.has(id)
        :already_pinned(_) | :not_pinned(_) => false
      }

      is_true and every earlier in pins[..at] { stays(earlier, before, after) }
    }
  }

  for pin in pins {
    id = before[pin.frame - 1]
    if after.get(pin.frame - 1) == id { continue }
    at = after.find(id) else fail Refusal.cuts_pin(pin)
    fail Refusal.moves_pin(pin, at + 1)
  }
}

pub fn Timeline.pin(edit self, frame: FrameNumber, dialogue: Str) {
  // Any frame that exists can be pinned once. The frames and the other pins stay as they are.
  claim succeeds == (frame <= @frames.size and not (old @pins).any(pin => pin.frame == frame))
  claim if succeeds {
    @pins.has(Pin { frame, dialogue }) and @pins.size == (old @pins).size + 1
  }

  claim if succeeds { @pins == pinned(old @pins, Pin { frame, dialogue }) }
  claim every pin in old @pins { @pins.has(pin) }
  claim if fails { @pins == old @pins }
  claim @frames == old @frames

  edits.check_frame(frame, @frames.size)
  add_pin(edit @pins, Pin { frame, dialogue })
}

pub fn Timeline.unpin(edit self, frame: FrameNumber) {
  // It takes off this frame's pin, and no other.
  claim succeeds == (old @pins).any(pin => pin.frame == frame)
  claim if succeeds { @pins == unpinned(old @pins, frame) }
  claim every pin in old @pins { pin.frame == frame or @pins.has(pin) }
  claim every pin in @pins { pin.frame != frame and (old @pins).has(pin) }
  claim if fails { @pins == old @pins }
  claim @frames == old @frames

  remove_pin(edit @pins, frame)
}

pub spec fn pinned(pins: [Pin], added: Pin) -> [Pin] {
  at = pins.count(pin => pin.frame < added.frame)
  pins[..at] + [added] + pins[at..]
}

pub spec fn unpinned(pins: [Pin], frame: FrameNumber) -> [Pin] {
  pins.filter(pin => pin.frame != frame)
}

pub fn add_pin(edit pins: List<Pin>, added: Pin) {
  if pins.first_where(pin => pin.frame == added.frame) is some(taken) {
    fail Refusal.already_pinned(taken)
  }

  pins.insert(pins.count(pin => pin.frame < added.frame), added)
}

pub fn remove_pin(edit pins: List<Pin>, frame: FrameNumber) {
  if not pins.any(pin => pin.frame == frame) { fail Refusal.not_pinned(frame) }
  pins.retain(pin => pin.frame != frame)
}
