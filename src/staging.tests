// What an update does with whatever it finds at .next-frame.
import server/scenarios { power_loss, read_file, run_command, write_file }
import ./audits { audit, finished }
import ./harms { has_b }
import ./studio { conform, link_b, names_in, picture_b, remove, with_shot }

test "a killed update's link that's the last copy of a picture is set aside" with scenarios {
  with_shot(() => {
    _ = conform("capture a.jpg --on 4 --defer")
    _ = conform("capture b.jpg --on 2 --defer")
    link_b(".next-frame")
    remove(picture_b)
    outcome = run_command("s sync")
    expect outcome.stdout
      == "edit 2 (capture): 6 frames\nmoved 1 stray file to strays/1\nlinked 4, removed 0\n"
    expect outcome.exit_code == 4 and outcome.stderr.contains("missing")

    cleaned = run_command("s clean")
    expect cleaned.exit_code == 0
      and cleaned.stdout == "kept strays/1/.next-frame\ndeleted 0 stray files\n"

    // It needs the shot's extension before an edit takes it.
    expect run_command("s reshoot 5-6 s/strays/1/.next-frame").exit_code == 1
    write_file("kept.jpg", studio.read_link("s/strays/1/.next-frame"))
    expect conform("reshoot 5-6 kept.jpg")
      == "edit 3 (reshoot 5-6): 6 frames\nlinked 2, removed 0\n"
    expect audit() == finished("aaaabb")
  })
}

test "what's at .next-frame is counted with the other strays, unless it's a spare link"
    with scenarios {
  (is_spare, other, moved) = each(
    (true, "x", "moved 1 stray file to strays/1\n"),
    (false, "x", "moved 2 stray files to strays/1\n"),
    (false, ".next-frame", "moved 1 stray file to strays/1\nmoved 1 stray file to strays/2\n"),
  )
  with_shot(() => {
    _ = conform("capture a.jpg b.jpg")
    if is_spare { link_b(".next-frame") } else { write_file("s/.next-frame", "b") }
    write_file("s/playback/{other}", "x")
    expect conform("sync") == "edit 1 (capture): 2 frames\n{moved}linked 0, removed 0\n"
    expect (read_file("s/strays/1/.next-frame") == "b") == not is_spare
    expect not names_in("s").has(".next-frame") and audit() == finished("ab")
  })
}

test "whatever fails, a last copy at .next-frame isn't lost" with scenarios {
  with_shot(() => {
    _ = conform("capture a.jpg b.jpg --defer")
    link_b(".next-frame")
    _ = conform("sync --defer")  // This syncs the link, which a power cut would otherwise take.
    remove(picture_b)
    _ = simulate(() => run_command("s sync"))
    expect run_command("s sync").exit_code == 4
    power_loss()
    expect has_b()
  })
}
