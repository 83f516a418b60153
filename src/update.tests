// Updates that are killed, lose power, meet a failing disk or run at the same time.
import json
import sim
import tasks
import server/scenarios {
  check_concurrent, kill, power_loss, read_file, run_command, start_command, write_file,
}
import ./studio { contents_of, names_in, read_link, with_shot }

// The edit in shot.json, with a letter for each frame, and how much of it is marked.
data Published { letters: Text, ready_count: Int, is_finished: Bool }

// Reads shot.json as playback software would, with none of the tool's code, and expects the disk to
// bear it out. A picture holds the first letter of its source's name.
fn audit() -> Published {
  saved = json.parse(read_file("s/shot.json") else panic("shot.json is lost"))
  captured = saved
    .at("shot")
    .at("pictures")
    .items()
    .map(picture => { "{picture.at("source").text().first_bytes(1)}" })

  kept = contents_of("s/pictures")
  for letter in captured { expect kept.contains(letter) }

  wanted = saved.at("shot").at("timeline").at("frames").items().map(id => captured[id.int() - 1])
  var ready_count = 0
  for range in saved.at("ready").items() {
    for frame in range.at("first").int()..=range.at("last").int() {
      expect read_link("s/playback/{frame.zero_pad(6)}.jpg") == wanted[frame - 1]
      ready_count += 1
    }
  }

  is_finished = saved.at("finished").bool()
  if is_finished {
    expect ready_count == wanted.size
    expect names_in("s/playback") == List.filled_by(wanted.size, at => "{(at + 1).zero_pad(6)}.jpg")
  }

  Published { letters: wanted.join(""), ready_count, is_finished }
}

fn finished(letters: Str) -> Published {
  Published { letters, ready_count: letters.size, is_finished: true }
}

// Edits of the shot "aabbcc".
table Trial | command: Str        | outcome: Str {
  grow      | "insert 2 d.jpg"    | "adabbcc"
  shrink    | "cut 2-3"           | "abcc"
  reshoot   | "reshoot 3-4 d.jpg" | "aaddcc"
}

test "whatever fails, the marks are true, and the edit is saved whole or not at all"
    with scenarios {
  trial = each(Trial.all)
  with_shot(() => {
    _ = studio.conform("capture a.jpg b.jpg c.jpg --on 2")
    exit_code = simulate(() => run_command("s {trial.command}").exit_code)
    letters = audit().letters
    expect letters == trial.outcome or (letters == "aabbcc" and exit_code is not 0 | 4)
    if exit_code == 0 { expect audit() == finished(trial.outcome) }

    _ = studio.conform("insert 1 e.jpg")
    power_loss()
    expect audit() == finished("e{letters}")
  })
}

// Kills a command just before its nth file operation. Returns false if it didn't make that many.
fn kill_at(operation: Int, command: Str) -> Bool {
  (_, killed) = sim.pause_at_file_operation(
    operation,
    1m,
    () => run_command("s {command}"),
    _ => {
      kill()
      true
    },
  )

  killed is not none
}

const more_operations_than_an_edit = 160

test "a run doesn't mark what a killed one left unsynced" with scenarios {
  operation = each(1..=more_operations_than_an_edit)
  with_shot(() => {
    _ = studio.conform("capture a.jpg b.jpg c.jpg --on 2")
    if kill_at(operation, "insert 2 d.jpg") { expect operation < more_operations_than_an_edit }
    letters = audit().letters
    _ = studio.conform("capture d.jpg --defer")
    power_loss()
    expect audit().letters == "{letters}d"
  })
}

test "after a kill, a newer edit links only the frames that differ from the disk" with scenarios {
  operation = each(1..=more_operations_than_an_edit)
  with_shot(() => {
    _ = studio.conform("capture a.jpg b.jpg c.jpg d.jpg")
    if kill_at(operation, "hold 1 1") { expect operation < more_operations_than_an_edit }
    wanted = "{audit().letters[1..]}"
    shown = contents_of("s/playback")
    wrong =
      List.filled_by(wanted.size, at => wanted.get(at) != shown.get(at)).count(differs => differs)
    expect studio.conform("cut 1").ends_with("linked {wrong}, removed {shown.size - wanted.size}\n")
    expect audit() == finished(wanted)
  })
}

fn marked_count() -> Int {
  saved = json.parse(read_file("s/shot.json") else panic("shot.json is lost"))
  saved.at("ready").items().map(range => range.at("last").int() - range.at("first").int() + 1).sum()
}

test "a long update marks each batch as it goes" with scenarios {
  with_shot(() => {
    _ = studio.conform("capture a.jpg --on 150 --defer")
    var seen = List<Int>()
    sync = start_command("s sync")
    while sync.wait_for_exit(1ms) is none { _ = seen.push_unique(marked_count()) }
    _ = seen.push_unique(audit().ready_count)
    expect seen == [0, 48, 96, 144, 150]
  })
}

test "a power cut between or within batches leaves true marks" with scenarios {
  operation = each(1..=90) * 5
  with_shot(() => {
    _ = studio.conform("capture a.jpg --on 100")
    if kill_at(operation, "reshoot 1-100 b.jpg") { expect operation < 450 }
    power_loss()
    _ = audit()
  })
}

test "whatever fails, a stray file isn't lost" with scenarios {
  with_shot(() => {
    _ = studio.conform("capture a.jpg")
    _ = studio.conform("hold 1 1 --defer")
    write_file("s/playback/000002.jpg", "x")
    _ = simulate(() => run_command("s sync"))
    _ = audit()
    _ = studio.conform("sync")
    power_loss()
    expect audit().is_finished
    expect names_in("s/strays").any(number => contents_of("s/strays/{number}") == "x")
  })
}

test "two edits at once act as if one came after the other" with scenarios {
  (first, second) = each(
    ("capture c.jpg", "capture d.jpg"),
    ("hold 1 1", "pin 2 oh"),
    ("pin 2 oh", "cut 1"),
    ("sync", "cut 1"),
  )
  with_shot(() => {
    _ = studio.conform("capture a.jpg b.jpg --defer")
    check_concurrent("s {first}", "s {second}", reads: ["s status"])
  })
}

test "three captures at once all get in" with scenarios {
  with_shot(() => {
    _ = simulate(
      only: [],
      () => tasks.map(["a", "b", "c"], name => studio.conform("capture {name}.jpg")),
    )
    state = audit()
    expect state.is_finished and state.letters.bytes.sorted() == "abc".bytes
  })
}
