// Commands that wait for the lock, or run at the same time.
import tasks
import server/scenarios {
  CommandResult, check_concurrent, main_host, run_command, start_command, write_file,
}
import ./audits { audit }
import ./studio { conform, conform_in_turn, with_camera, with_shot }

// Runs a command while the shot's lock is held for this long.
fn run_after_waiting(line: Str, time: Duration) -> CommandResult {
  waiter = main_host().run_function(() => {
    _lock = io.lock("s/") catch e { panic("{e}") }
    started = start_command(line)
    expect started.wait_for_exit(time) is none
    started
  })

  exit_code = waiter.wait_for_exit(1m) else panic("it's still waiting")
  CommandResult { exit_code, stdout: waiter.stdout(), stderr: waiter.stderr() }
}

test "a command that waits says so once, and gives no advice" with scenarios {
  with_shot(() => {
    expect run_after_waiting("s clean", 30s) == CommandResult {
      stdout: "deleted 0 stray files\n",
      stderr: "conform: waiting for another command on s to finish\n",
    }
  })
}

test "whatever waits, and however long, it only adds one line after two seconds" with scenarios {
  command = each("capture b.jpg", "undo", "sync", "verify", "clean", "init")
  (shot, time) = each(("s", 1900ms), ("s/", 2200ms), ("./s/./", 11s), ("s", 3h))
  with_shot(() => {
    expect run_command("t init").exit_code == 0
    for name in ["s", "t"] { expect run_command("{name} capture a.jpg").exit_code == 0 }
    at_once = run_command("t {command}")
    waited = run_after_waiting("{shot} {command}", time)
    expect (waited.exit_code, waited.stdout) == (at_once.exit_code, at_once.stdout)

    notice = "conform: waiting for another command on {shot} to finish"
    lines = waited.stderr.lines().filter(line => not line.starts_with("conform: refused"))
    expect lines.join("\n") == if time < 2s { "" } else { notice }
  })
}

test "two edits at once act as if one came after the other" with scenarios {
  (first, second) = each(
    ("capture c.jpg", "capture d.jpg"),
    ("hold 1 1", "pin 2 oh"),
    ("pin 2 oh", "cut 1"),
    ("sync", "cut 1"),
    ("verify", "capture c.jpg"),
  )
  with_shot(() => {
    _ = conform("capture a.jpg b.jpg --defer")
    check_concurrent("s {first}", "s {second}", reads: ["s status"])
  })
}

test "three captures at once all get in" with scenarios {
  with_shot(() => {
    _ = simulate(
      only: [],
      () => tasks.map(["a", "b", "c"], name => conform_in_turn("capture {name}.jpg")),
    )
    state = audit()
    expect state.is_finished and state.letters.bytes.sorted() == "abc".bytes
  })
}

test "of two inits at once, one is refused" with scenarios {
  with_camera(() => {
    check_concurrent("s init --type png", "s init --type jpg", reads: ["s capture a.jpg"])
  })
}

test "clean takes turns with other commands" with scenarios {
  other = each("s sync", "s clean", "s capture s/strays/1/x.jpg")
  (first, second) = each(("s clean", other), (other, "s clean"))
  with_shot(() => {
    _ = conform("capture a.jpg")
    for path in ["strays/1/x.jpg", "playback/y", "playback/z"] { write_file("s/{path}", "x") }
    check_concurrent(first, second, reads: ["s status", "s clean"])
  })
}
