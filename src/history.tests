// Looking back, and going back, through the real main.
import server/scenarios { check_concurrent, power_loss, read_file, run_command, write_file }
import ./audits { audit, finished }
import ./studio {
  conform, contents_of, expect_no_crash, picture_b, remove, stopped, with_old_shot, with_shot,
}
import ./sweeps { pause_anywhere }

test "history prints the headline of each saved edit, oldest first" with scenarios {
  with_shot(() => {
    expect conform("history") == "edit 0 (init): 0 frames\n"
    _ = conform("capture a.jpg b.jpg c.jpg --on 2")
    _ = conform("pin 1 oh")
    expect run_command("s cut 1").exit_code == 1
    _ = conform("cut 2-6 --defer")
    _ = conform("sync")
    _ = conform("verify")
    before = read_file("s/shot.json")
    expect conform("history").lines() == [
      "edit 0 (init): 0 frames",
      "edit 1 (capture): 6 frames",
      "edit 2 (pin 1): 6 frames",
      "edit 3 (cut 2-6): 1 frame",
    ]

    expect read_file("s/shot.json") == before
  })
}

test "sheet --at prints the sheet as it was just after each edit" with scenarios {
  with_shot(() => {
    commands = [
      "capture a.jpg b.jpg --on 3",
      "pin 2 Oh!",
      "reshoot 2 c.jpg",
      "move 3 6",
      "unpin 2",
      "cut 1",
    ]

    var sheets: List<Text> = [conform("sheet")]
    for command in commands {
      _ = conform(command)
      sheets.push(conform("sheet"))
    }

    before = read_file("s/shot.json")
    for revision, sheet in sheets { expect conform("sheet --at {revision}") == sheet }
    expect sheets[2].contains("2: Oh!")
    expect run_command("s sheet --at 7") == stopped(1, "refused: there's no edit 7")
    expect read_file("s/shot.json") == before
  })
}

test "undo goes back as far as the empty shot, and redo comes forward again" with scenarios {
  with_shot(() => {
    for command in ["capture a.jpg b.jpg", "reshoot 1 c.jpg", "cut 2"] { _ = conform(command) }
    for (command, headline, shown) in [
      ("undo", "edit 4 (undo 3): 2 frames", "cb"),
      ("undo", "edit 5 (undo 2): 2 frames", "ab"),
      ("redo", "edit 6 (redo 2): 2 frames", "cb"),
      ("undo", "edit 7 (undo 2): 2 frames", "ab"),
      ("undo", "edit 8 (undo 1): 0 frames", ""),
    ] {
      expect conform(command).lines()[0] == headline
      expect contents_of("s/playback") == shown
    }

    before = read_file("s/shot.json")
    expect run_command("s undo") == stopped(1, "refused: there's nothing to undo")
    expect read_file("s/shot.json") == before
    expect conform("pictures").count("unused") == 3

    for _ in 0..3 { _ = conform("redo") }
    expect contents_of("s/playback") == "c"
    expect run_command("s redo") == stopped(1, "refused: there's nothing to redo")
  })
}

test "undoing a pin takes it off, and undoing an unpin puts it back" with scenarios {
  with_shot(() => {
    for command in ["capture a.jpg b.jpg", "pin 2 Oh!", "unpin 2", "undo"] { _ = conform(command) }
    expect run_command("s cut 1")
      == stopped(1, `refused: frame 2 is pinned to "Oh!", and this would move it to 1`)
    _ = conform("undo")
    _ = conform("cut 1")
  })
}

test "only a saved edit leaves nothing to redo" with scenarios {
  (command, can_redo) = each(
    ("sync", true),
    ("verify", true),
    ("cut 9", true),
    ("restore 9", true),
    ("restore 3", false),
    ("move 1 1", false),
    ("pin 1 oh --defer", false),
  )
  with_shot(() => {
    for step in ["capture a.jpg", "capture b.jpg", "undo"] { _ = conform(step) }
    _ = run_command("s {command}")
    expect run_command("s redo").exit_code == if can_redo { 0 } else { 1 }
  })
}

test "restore brings back any edit's frames, and leaves today's pins" with scenarios {
  (revision, shown) = each((1, "ab"), (2, "ab"), (4, "cb"), (5, "cbd"), (6, "cb"), (8, "cbb"))
  with_shot(() => {
    for step in ["capture a.jpg b.jpg", "pin 2 old", "unpin 2", "reshoot 1 c.jpg"] {
      _ = conform(step)
    }

    for step in ["capture d.jpg", "undo", "hold 2 1", "pin 1 new"] { _ = conform(step) }
    expect conform("restore {revision}")
      .starts_with("edit 9 (restore {revision}): {shown.size} frames\n")
    expect contents_of("s/playback") == shown
    expect conform("sheet").contains("1: new") and not conform("sheet").contains("old")

    expect conform("undo").starts_with("edit 10 (undo 9): 3 frames\n")
    expect contents_of("s/playback") == "cbb"
    expect run_command("s restore 11") == stopped(1, "refused: there's no edit 11")
  })
}

test "restore follows a pinned frame, and not its picture" with scenarios {
  (steps, refusal) = each(
    ("move 1 2,pin 1 oh", "would move it to 2"),
    ("cut 1,pin 3 no,pin 1 oh", "would move it to 2"),
    ("hold 1 1 --cut 1,pin 1 oh", "would cut it"),
    ("insert 1 a.jpg --cut 1,pin 2 no,pin 1 oh", "would cut it"),
    ("undo,capture a.jpg --on 4,pin 1 oh", "would cut it"),
    ("move 1 2,move 1 2,pin 1 oh", none),
    ("cut 1,undo,pin 1 oh", none),
    ("undo,redo,pin 1 oh", none),
    ("restore 0,restore 1,pin 1 oh", none),
    ("pin 1 oh,reshoot 1 b.jpg", none),
  )
  with_shot(() => {
    _ = conform("capture a.jpg --on 4")
    for step in steps.split(',') { _ = conform(step) }
    before = read_file("s/shot.json")
    if refusal is some(words) {
      expect run_command("s restore 1")
        == stopped(1, "refused: frame 1 is pinned to \"oh\", and this {words}")
      expect read_file("s/shot.json") == before
    } else {
      _ = conform("restore 1")
      expect contents_of("s/playback") == "aaaa"
    }
  })
}

test "going back to a lost picture saves the edit, and says that it's unfinished" with scenarios {
  with_shot(() => {
    for step in ["capture a.jpg b.jpg", "cut 2"] { _ = conform(step) }
    remove(picture_b)
    outcome = run_command("s {each("undo", "restore 1")}")
    expect outcome.exit_code == 4 and outcome.stderr.contains("The edit is saved")
    expect conform("status").ends_with("ready: 1\nnot ready: 2\nunfinished: run sync\n")
  })
}

test "an old shot can be edited, undone, restored and redone, and its history lists each step"
    with scenarios {
  with_old_shot(() => {
    expect conform("cut 3-4") == "edit 2 (cut 3-4): 4 frames\nlinked 4, removed 0\n"
    expect conform("pin 3 Oh!") == "edit 3 (pin 3): 4 frames\nlinked 0, removed 0\n"
    expect run_command("s restore 1")
      == stopped(1, `refused: frame 3 is pinned to "Oh!", and this would move it to 5`)
    expect conform("undo") == "edit 4 (undo 3): 4 frames\nlinked 0, removed 0\n"
    expect conform("restore 1") == "edit 5 (restore 1): 6 frames\nlinked 4, removed 0\n"
    expect conform("undo --defer") == "edit 6 (undo 5): 4 frames\n"
    expect conform("redo") == "edit 7 (redo 5): 6 frames\nlinked 0, removed 0\n"
    expect conform("history").lines() == [
      "edit 1 (capture): 6 frames",
      "edit 2 (cut 3-4): 4 frames",
      "edit 3 (pin 3): 4 frames",
      "edit 4 (undo 3): 4 frames",
      "edit 5 (restore 1): 6 frames",
      "edit 6 (undo 5): 4 frames",
      "edit 7 (redo 5): 6 frames",
    ]

    expect run_command("s restore 0") == stopped(1, "refused: there's no edit 0")
  })
}

test "an undo or a redo that names the wrong edit is damage" with scenarios {
  (sound, damaged) = each((`"undo":2`, `"undo":1`), (`"redo":2`, `"redo":1`))
  with_shot(() => {
    for step in ["capture a.jpg", "move 1 1", "undo", "redo"] { _ = conform(step) }
    expect_damage("undo", sound, damaged)
  })
}

test "undo doesn't move a pinned frame, even if a damaged history says that an edit did"
    with scenarios {
  with_shot(() => {
    for step in ["capture a.jpg --on 3", "pin 1 oh", "move 2 3"] { _ = conform(step) }
    expect_damage("undo", `"move":[{"first":2,"last":2}`, `"move":[{"first":1,"last":1}`)
  })
}

test "a history that doesn't fit the shot is damage, and is left as it is" with scenarios {
  (sound, damaged) = each(
    (`"frames":[1,2,3]`, `"frames":[1,3,2]`),
    (`"frames":[1,2,3]`, `"frames":[1,2]`),
    (`"pins":[{"frame":1,"dialogue":"oh"}]`, `"pins":[]`),
    (`"revision":5`, `"revision":4`),
    (`"revision":5`, `"revision":6`),
    (`"revision":0`, `"revision":1`),
    (`"last_edit":"cut 4"`, `"last_edit":"cut 3"`),
    (`"insert":[1,[1,2,2]`, `"insert":[1,[1,2,9]`),
    (`"insert":[1,[1,2,2]`, `"insert":[2,[1,2,2]`),
    (`"pin":{"frame":1`, `"pin":{"frame":2`),
  )
  command = each("status", "history", "sheet --at 1", "sync", "hold 2 1")
  with_shot(() => {
    for step in ["capture a.jpg b.jpg b.jpg", "reshoot 3 c.jpg", "pin 1 oh", "hold 3 1", "cut 4"] {
      _ = conform(step)
    }

    expect_damage(command, sound, damaged)
  })
}

fn expect_damage(command: Str, sound: Str, damaged: Str) {
  saved = read_file("s/shot.json") else panic("it's missing")
  expect saved.contains(sound)
  write_file("s/shot.json", saved.replace(sound, damaged))
  outcome = run_command("s {command}")
  expect (outcome.exit_code, outcome.stdout) == (3, "")
  expect outcome.stderr.contains("s/shot.json is damaged") and outcome.stderr.contains("history")
  expect read_file("s/shot.json") == saved.replace(sound, damaged)
}

test "no number in the history makes a command crash" with scenarios {
  field = each(
    `"origin":{"revision":`,
    `"insert":[`,
    `"insert":[1,[`,
    `"insert":[1,[1,2,3],`,
    `"pin":{"frame":`,
    `"cut":{"first":3,"last":`,
    `"reshoot":[{"first":2,"last":2},`,
    `"undo":`,
    `"redo":`,
    `"restore":`,
  )
  number = each(Int.min_value(), -1, 0, 2, 4, 9, 999_999, 1 << 56, Int.max_value())
  command = each("history", "sheet --at 4", "undo", "restore 6")
  with_edited_shot(() => {
    for step in ["redo", "restore 1"] { _ = conform(step) }
    expect_no_crash(field, number, command)
  })
}

test "an old shot's history starts with the edit that it has" with scenarios {
  with_old_shot(() => {
    expect conform("history") == "edit 1 (capture): 6 frames\n"
    expect run_command("s undo") == stopped(1, "refused: there's nothing to undo")
    _ = conform("hold 1 1")
    expect conform("history") == "edit 1 (capture): 6 frames\nedit 2 (hold 1 1): 7 frames\n"
    expect conform("sheet --at 1").lines()[1..]
      == ["1-2            1", "3-4            2", "5-6            3"]
    expect run_command("s sheet --at 0") == stopped(1, "refused: there's no edit 0")
    expect conform("undo").starts_with("edit 3 (undo 2): 6 frames\n")
    expect run_command("s undo") == stopped(1, "refused: there's nothing to undo")
  })
}

test "an old shot whose revision can't be raised is damaged" with scenarios {
  with_old_shot(() => {
    saved = read_file("s/shot.json") else panic("it's missing")
    write_file("s/shot.json", saved.replace(`"revision":1`, `"revision":72057594037927936`))
    expect run_command("s cut 1")
      == stopped(3, "failed: s/shot.json is damaged: its revision is too high")
  })
}

// Edits of the shot "ab", which has a pin, and an edit to redo.
table Trial | command: Str    | headline: Str                  | outcome: Str {
  undo      | "undo"          | "edit 6 (undo 3): 3 frames"    | "abc"
  redo      | "redo"          | "edit 6 (redo 4): 2 frames"    | "ad"
  restore   | "restore 1"     | "edit 6 (restore 1): 3 frames" | "abc"
  unpin     | "unpin 1"       | "edit 6 (unpin 1): 2 frames"   | "ab"
  capture   | "capture e.jpg" | "edit 6 (capture): 3 frames"   | "abe"
}

fn with_edited_shot(scene: fn()) {
  with_shot(() => {
    for step in ["capture a.jpg b.jpg c.jpg", "pin 1 oh", "cut 3", "reshoot 2 d.jpg", "undo"] {
      _ = conform(step)
    }

    scene()
  })
}

fn first_six_sheets() -> List<Text> { List.filled_by(6, at => conform("sheet --at {at}")) }

test "whatever fails, the history keeps every edit, and ends with the current one" with scenarios {
  set_time_limit(120s)
  trial = each(Trial.all)
  with_edited_shot(() => {
    (before, sheets) = (conform("history"), first_six_sheets())
    outcome = simulate(() => run_command("s {trial.command}"))
    _ = audit()
    is_saved = outcome.exit_code is 0 | 4 or outcome.stdout.contains(trial.headline)
    seen = conform("history")
    expect seen == "{before}{trial.headline}\n" or (seen == before and not is_saved)

    // A save that didn't finish can be seen before it's synced, and then a power cut may take it.
    current = conform("sync --defer").lines()[0]
    if current == trial.headline {
      expect seen != before and audit().letters == trial.outcome
      _ = conform("sync")
    } else {
      expect not is_saved and conform("history") == before and audit().letters == "ab"
      _ = conform(trial.command)
    }

    power_loss()
    expect conform("history") == "{before}{trial.headline}\n"
    expect conform("status").lines()[0] == trial.headline
    expect first_six_sheets() == sheets and audit() == finished(trial.outcome)
  })
}

test "whatever fails, an old shot's first edit keeps the one that it had" with scenarios {
  with_old_shot(() => {
    sheet = conform("sheet")
    exit_code = simulate(() => run_command("s cut 3-4 --defer").exit_code)
    after = conform("history")
    expect after == "edit 1 (capture): 6 frames\nedit 2 (cut 3-4): 4 frames\n"
      or (after == "edit 1 (capture): 6 frames\n" and exit_code != 0)
    expect conform("sheet --at 1") == sheet
  })
}

test "history and sheet --at don't wait for an edit, wherever it has got to" with scenarios {
  with_edited_shot(() => {
    (before, sheets) = (conform("history"), first_six_sheets())
    (_, paused) =
      pause_anywhere(:change, () => conform("undo"), () => (conform("history"), first_six_sheets()))
    if paused is some((during, sheets_during)) {
      expect during == before or during == conform("history")
      expect sheets_during == sheets
    }
  })
}

test "going back takes its turn with other edits" with scenarios {
  (first, second) = each(
    ("undo", "undo"),
    ("redo", "redo"),
    ("undo", "redo"),
    ("redo", "capture e.jpg"),
    ("restore 0", "unpin 1"),
  )
  with_edited_shot(() => {
    check_concurrent("s {first}", "s {second}", reads: ["s history", "s sheet", "s status"])
  })
}
