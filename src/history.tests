// Looking back, and going back, through the real main.
import server/scenarios { read_file, run_command, write_file }
import ./studio { conform, stopped, with_old_shot, with_shot }

test "history prints the headline of each saved edit, oldest first" with scenarios {
  with_shot(() => {
    expect conform("history") == "edit 0 (init): 0 frames\n"
    _ = conform("capture a.jpg b.jpg c.jpg --on 2")
    _ = conform("pin 1 oh")
    expect run_command("s cut 1").exit_code == 1
    _ = conform("cut 2-6 --defer")
    _ = conform("sync")
    _ = conform("verify")
    before = read_file("s/shot.json")
    expect conform("history").lines() == [
      "edit 0 (init): 0 frames",
      "edit 1 (capture): 6 frames",
      "edit 2 (pin 1): 6 frames",
      "edit 3 (cut 2-6): 1 frame",
    ]

    expect read_file("s/shot.json") == before
  })
}

test "an old shot's history starts with the edit that it has" with scenarios {
  with_old_shot(() => {
    expect conform("history") == "edit 1 (capture): 6 frames\n"
    _ = conform("hold 1 1")
    expect conform("history") == "edit 1 (capture): 6 frames\nedit 2 (hold 1 1): 7 frames\n"
  })
}

test "an old shot whose revision can't be raised is damaged" with scenarios {
  with_old_shot(() => {
    saved = read_file("s/shot.json") else panic("it's missing")
    write_file("s/shot.json", saved.replace(`"revision":1`, `"revision":72057594037927936`))
    expect run_command("s cut 1")
      == stopped(3, "failed: s/shot.json is damaged: its revision is too high")
  })
}
