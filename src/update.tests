// Updates that are killed, lose power or meet a failing disk.
import server/scenarios { power_loss, read_file, run_command, start_command, write_file }
import ./audits { audit, finished, read_shot }
import ./studio { by_hand, contents_of, names_in, with_camera, with_shot }
import ./sweeps { kill_anywhere }

// Edits of the shot "aabbcc".
table Trial | command: Str        | outcome: Str {
  grow      | "insert 2 d.jpg"    | "adabbcc"
  shrink    | "cut 2-3"           | "abcc"
  reshoot   | "reshoot 3-4 d.jpg" | "aaddcc"
}

test "whatever fails, the marks are true, and the edit is saved whole or not at all"
    with scenarios {
  trial = each(Trial.all)
  with_shot(() => {
    _ = studio.conform("capture a.jpg b.jpg c.jpg --on 2")
    exit_code = simulate(() => run_command("s {trial.command}").exit_code)
    letters = audit().letters
    expect letters == trial.outcome or (letters == "aabbcc" and exit_code is not 0 | 4)
    if exit_code == 0 { expect audit() == finished(trial.outcome) }

    _ = studio.conform("insert 1 e.jpg")
    power_loss()
    expect audit() == finished("e{letters}")
  })
}

test "a run doesn't mark what a killed one left unsynced" with scenarios {
  with_shot(() => {
    _ = studio.conform("capture a.jpg b.jpg c.jpg --on 2")
    _ = kill_anywhere(:change, "insert 2 d.jpg")
    letters = audit().letters
    _ = studio.conform("capture d.jpg --defer")
    power_loss()
    expect audit().letters == "{letters}d"
  })
}

test "after a kill, a newer edit links only the frames that differ from the disk" with scenarios {
  with_shot(() => {
    _ = studio.conform("capture a.jpg b.jpg c.jpg d.jpg")
    _ = kill_anywhere(:change, "hold 1 1")
    wanted = "{audit().letters[1..]}"
    shown = contents_of("s/playback")
    wrong =
      List.filled_by(wanted.size, at => wanted.get(at) != shown.get(at)).count(differs => differs)
    expect studio.conform("cut 1").ends_with("linked {wrong}, removed {shown.size - wanted.size}\n")
    expect audit() == finished(wanted)
  })
}

test "a long update marks each batch as it goes" with scenarios {
  with_shot(() => {
    _ = studio.conform("capture a.jpg --on 150 --defer")
    var seen = List<Int>()
    sync = start_command("s sync")
    while sync.wait_for_exit(1ms) is none { _ = seen.push_unique(read_shot().ready.size) }
    _ = seen.push_unique(audit().ready_count)
    expect seen == [0, 48, 96, 144, 150]
  })
}

test "a power cut between or within batches leaves true marks" with scenarios {
  with_shot(() => {
    _ = studio.conform("capture a.jpg --on 100")
    _ = kill_anywhere(:batches, "reshoot 1-100 b.jpg")
    power_loss()
    _ = audit()
  })
}

test "an update that's killed while it frees a picture's links leaves true marks" with scenarios {
  with_shot(() => {
    _ = studio.conform("capture a.jpg b.jpg --on 3")

    // Frame 2 finds b at the disk's limit. Frame 4 is to keep its link to b, and 5 and 6 aren't.
    FileControl.link_in.answer_next(:failed(:invalid))
    if not kill_anywhere(:change, "move 1-2 5") { expect audit() == finished("abbbaa") }
    _ = audit()
    power_loss()
    _ = audit()
  })
}

test "whatever fails, a stray file isn't lost" with scenarios {
  with_shot(() => {
    _ = studio.conform("capture a.jpg")
    _ = studio.conform("hold 1 1 --defer")
    write_file("s/playback/000002.jpg", "x")
    _ = simulate(() => run_command("s sync"))
    _ = audit()
    _ = studio.conform("sync")
    power_loss()
    expect audit().is_finished
    expect names_in("s/strays").any(number => read_file("s/strays/{number}/000002.jpg") == "x")
  })
}

test "whatever fails, init leaves no shot or an empty one, and can be run again" with scenarios {
  with_camera(() => {
    exit_code = simulate(() => run_command("s init").exit_code)
    if read_file("s/shot.json") is none {
      expect exit_code != 0
      _ = studio.conform("init")
    }

    expect audit() == finished("")

    _ = studio.conform("capture a.jpg")
    power_loss()
    expect audit() == finished("a")
  })
}

test "a shot isn't lost with a folder that a killed init left unsynced" with scenarios {
  shot = each("s", "film/scene/s")
  with_camera(() => {
    _ = kill_anywhere(:init, "init", shot)
    if read_file("{shot}/shot.json") is none { expect run_command("{shot} init").exit_code == 0 }
    expect run_command("{shot} capture a.jpg").exit_code == 0
    power_loss()
    expect run_command("{shot} verify").stdout == "1 picture intact\n"
  })
}

test "a shot isn't lost with the folders that were made for it by hand" with scenarios {
  made: Path = each("film", "film/act", "film/act/scene", "film/act/scene/s")
  with_camera(() => {
    by_hand(() => io.make_folders(made, durable: false))  // Like `mkdir -p`, it syncs nothing.
    expect run_command("film/act/scene/s init").exit_code == 0
    expect run_command("film/act/scene/s capture a.jpg").exit_code == 0
    power_loss()
    expect run_command("film/act/scene/s verify").stdout == "1 picture intact\n"
  })
}

test "init doesn't start over a shot that has lost its shot.json" with scenarios {
  with_shot(() => {
    _ = studio.conform("capture a.jpg")
    scenarios.remove_file("s/shot.json")
    expect run_command("s init") == studio.stopped(1, "refused: s/pictures exists already")
    expect contents_of("s/pictures") == "a"
  })
}
