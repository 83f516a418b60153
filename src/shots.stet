// What the tool knows about one shot.
import system { FileTime }
import ./edits { FrameId, PictureId }
import ./history { Entry, History, Origin }
import ./timeline { Refusal, Timeline }

// The extension of every picture and playback file.
pub type FileType = Text
  where is_extension(it), "has to be lower-case letters and digits, such as png"

pub type Digest = Text where it.size == 64 and it.bytes.all(byte => byte is 'a'..='f' | '0'..='9')

// It has no device, since a disk's number can change each time that it's mounted.
pub data Stamp {
  size: Int,
  modified: FileTime,
  inode: Int? = none,  // none if an earlier version saved it, and then it matches no file
}

pub data Picture {
  source: Text,  // the file that it was first captured from
  sha256: Digest,
  checked: Stamp? = none,  // how its file looked when its bytes were last found right
}

pub data Shot {
  file_type: FileType,
  revision: Size = 0,  // counts the edits that have been saved
  last_edit: Text = "init",
  timeline: Timeline = Timeline.new(),
  pictures: List<Picture> = [],
  history: History? = none,  // none if it has just the current edit, as in a new shot or an old one
}

pub fn Shot.past(self) -> History {
  @history
    else History(Origin { revision: @revision, description: @last_edit, timeline: @timeline })
}

// The history's last line is the current edit.
pub spec fn Shot.is_recorded(self) -> Bool {
  past = @history else return true
  past.latest() == @revision
    and past.description(@revision) == @last_edit
    and past.gives(@revision, @timeline)
}

// Each pinned frame is the one that `ids` has under the same number.
pub spec fn Shot.pins_stay(self, ids: [FrameId]) -> Bool {
  every pin in @timeline.pins { timeline.stays(pin, @past().ids_after(@revision), ids) }
}

// Fails unless the history leads to the current edit.
pub fn Shot.check_history(self) {
  claim if succeeds { @is_recorded() }

  past = @history else return
  past.check(@pictures.size)
  if past.latest() != @revision
      or past.description(@revision) != @last_edit
      or past.timeline_at(@revision) != @timeline {
    fail history.Damage { reason: "its history doesn't end with its edit" }
  }
}

// Makes an edit, and adds it to the history.
pub fn Shot.perform(edit self, entry: Entry) {
  proved require @is_recorded()

  claim if succeeds { @is_recorded() and @past().keeps((old self).past()) }
  claim if succeeds { @revision == old @revision + 1 }
  claim if succeeds { @past().action(@revision) == entry.action }

  // Going back never moves a pinned frame, and a pin refuses no other restore.
  claim if succeeds and entry.action is :undo(_) | :redo(_) | :restore(_) {
    (old self).pins_stay(@past().ids_after(@revision))
  }

  claim if fails Refusal(_) and entry.action is :restore(target) {
    not (old self).pins_stay((old self).past().ids_after(target))
  }

  claim @file_type == old @file_type and identical(@pictures, old @pictures)

  var past = @past()
  past.record(entry)
  match entry.action {
    :change(change) => @timeline.apply(change)
    :pin(pin) => @timeline.pin(pin.frame, pin.dialogue)
    :unpin(frame) => @timeline.unpin(frame)
    :restore(_) => @timeline = @go_back(past)

    // Only a damaged history has an edit that moved a pinned frame.
    :undo(target) | :redo(target) => {
      @timeline = @go_back(past) catch Refusal(_) { fail history.damage_at(target) }
    }
  }

  @revision = past.latest()
  @last_edit = entry.description
  @history = past
}

// The outcome of the entry that has just been added to `past`, unless it moves a pinned frame.
fn Shot.go_back(self, past: History) -> Timeline {
  timeline.check_pins(@timeline.pins, past.ids_at(@revision), past.ids_at(past.latest()))
  past.timeline_at(past.latest())
}

pub fn Shot.picture(self, id: PictureId) -> read Picture { @pictures[Int(id) - 1] }

pub fn Shot.picture_ids(self) -> List<PictureId> {
  List.filled_by(@pictures.size, at => PictureId(at + 1))
}

spec fn Shot.lists(self, id: PictureId, digest: Str) -> Bool {
  1 <= Int(id) <= @pictures.size and @pictures[Int(id) - 1].sha256 == digest
}

// Returns each picture's id. One with the same bytes as an earlier picture gets that one's id.
pub fn Shot.register(edit self, captured: [Picture]) -> List<PictureId> {
  claim result.size == captured.size
  claim every at, id in result { @lists(id, captured[at].sha256) }

  // It only adds to the list, and only pictures that it returns.
  claim every at in (old @pictures).size..@pictures.size { result.has(PictureId(at + 1)) }
  claim (old @pictures).is_prefix_of(@pictures)
  claim identical(self, Shot { ..old self, pictures: @pictures })

  var known = Map<Text, PictureId>(), ids = List<PictureId>()
  for at, picture in @pictures { known[picture.sha256] = PictureId(at + 1) }

  for done, picture in captured {
    invariant every digest, id in known { @lists(id, digest) }
    invariant ids.size == done and every at, id in ids { @lists(id, captured[at].sha256) }

    id = copy known.get_or_insert(picture.sha256, PictureId(@pictures.size + 1))
    if Int(id) > @pictures.size { @pictures.push(picture) }
    ids.push(id)
  }

  ids
}

fn is_extension(text: Str) -> Bool {
  not text.is_empty() and text.bytes.all(byte => byte is 'a'..='z' | '0'..='9')
}
