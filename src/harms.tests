// Helpers that damage the shot in the folder s, as another program or a failing disk would.
import file_details
import io
import system
import server/scenarios { main_host }
import ./studio { by_hand, conform, picture_b, remove, with_shot }

// A change to picture b. A paint program writes over its frame, `exiftool -P` puts a new file in
// its place, and decay leaves its size and time as they were.
pub data Tampering { contents: Text = "x", is_new_file: Bool = false, keeps_time: Bool = false }

pub fn tamper(how: Tampering) {
  by_hand(() => {
    picture = system.any_path("s/{picture_b}")
    before = io.stat(picture) else panic("it's missing")
    file_details.chmod(picture, 0o644)
    if how.is_new_file {
      io.save(picture, how.contents)
    } else {
      io.open_to_write(picture).write_at(0, how.contents)
    }

    if how.keeps_time {
      file_details.set_times(picture, before.modified, before.modified)
    }

    io.sync(picture)
  })
}

pub fn make_unreadable(frame: Path) {
  by_hand(() => {
    file = io.open(frame)
    file_details.chmod(frame, 0)
    file.sync()
  })
}

// `leaves` is what reading frame 2 gives afterward.
pub table Harm | leaves: Str {
  removed      | "b"
  painted      | "x"
  decayed      | "x"
  unreadable   | "access is denied"
}

// Makes the shot "abc", and then harms picture b behind the tool's back.
pub fn with_harmed_shot(harm: Harm, scene: fn()) {
  with_shot(() => {
    _ = conform("capture a.jpg b.jpg c.jpg")
    match harm {
      :removed => remove(picture_b)
      :painted => tamper(Tampering {})
      :decayed => tamper(Tampering { keeps_time: true })
      :unreadable => make_unreadable("s/playback/000002.jpg")
    }

    scene()
  })
}

// From now on, the disk fails to look up just these files of the shot's.
pub fn break_lookups(paths: [Str]) {
  main_host().edit_disk(disk => { disk.denied = paths.map(path => "s/{path}") })
}

// Whether any file of the shot's holds picture b, whatever its name.
pub fn has_b() -> Bool {
  by_hand(() => {
    shot = io.Folder.open_to_read("s")
    shot
      .walk("", _ => true)
      .any(entry => entry.stat.kind == :file and shot.read_text(entry.name) == "b")
  })
}
