// Reading shot.json back, and a player that follows README.md's advice and takes no lock.
import sim
import system { FakeDisk, FileTime }
import tasks
import server/scenarios { run_command }
import ./audits { Reading, read_shot }
import ./studio { conform, conform_in_turn, with_shot }
import ./sweeps { pause_anywhere }

type Nanos = Int where 0 <= it < 1_000_000_000

test "what's saved is loaded as it was" (
  source: Text,
  dialogue: Text,
  seconds: Int,
  nanos: Nanos?,
  inode: Int?,
  ready: List<Span>,
  finished: Bool,
) with Fs, Disk, FileInfo, FileControl = FakeDisk.new() {
  checked = nanos.map(part => shots.Stamp {
    size: 1,
    modified: FileTime.from_seconds(seconds, part),
    inode,
  })

  var shot = Shot { file_type: "jpg", revision: 2, last_edit: dialogue }
  ids = shot.register([shots.Picture { source, sha256: "0".repeat(64), checked }])
  shot.timeline.apply(:insert(1, ids, 3, none))
  shot.timeline.pin(2, dialogue)
  written = Manifest { finished, ready, shot }
  folder = io.Folder.open_or_create("s")
  save(folder, written)
  expect load(folder) == written
}

// The rest of the advice, once shot.json has been read: open the ready frames, and check that the
// revision hasn't changed. Returns false if it has. Otherwise the frames have to be right.
fn play(reading: Reading) -> Bool {
  opened = reading.open_frames()
  if read_shot().revision != reading.revision { return false }
  expect opened == reading.promised()
  true
}

test "a player gets the right frames, wherever an edit has got to" with scenarios {
  command = each("insert 2 d.jpg", "cut 2-3", "reshoot 3-4 d.jpg", "move 5-6 1", "sync")
  with_shot(() => {
    _ = conform("capture a.jpg b.jpg c.jpg --on 2")
    _ = conform("reshoot 6 a.jpg --defer")
    early = read_shot()
    (_, paused) = pause_anywhere(
      :change,
      () => conform(command),
      () => {
        midway = read_shot()
        expect play(midway)
        expect play(early) or command != "sync"
        midway
      },
    )

    if paused is some(midway) { _ = play(midway) }
  })
}

test "a player notices an edit that's undone before it looks again" with scenarios {
  with_shot(() => {
    _ = conform("capture a.jpg b.jpg")
    reading = read_shot()
    _ = conform("reshoot 1 b.jpg")
    expect reading.open_frames() != reading.promised()
    _ = conform("reshoot 1 a.jpg")
    expect read_shot().revision != reading.revision
  })
}

// Plays the shot again and again, up to this revision's finished sequence, which it returns.
fn watch(revision: Int) -> Text {
  loop {
    reading = read_shot()
    if play(reading) and reading.revision == revision and reading.is_finished {
      return reading.letters.join("")
    }

    sim.sleep(1ms)
  }
}

test "a player keeps up with two animators who edit at once" with scenarios {
  with_shot(() => {
    _ = conform("capture a.jpg b.jpg c.jpg")
    (seen, _, _) = simulate(
      only: [],
      () => tasks.all(
        () => watch(4),
        () => conform_in_turn("insert 1 d.jpg") + conform_in_turn("cut 2"),
        () => conform_in_turn("capture e.jpg"),
      ),
    )
    expect seen == "dbce"
  })
}
