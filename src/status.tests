// `status`, after changes that were made by hand and during other commands.
import server/scenarios
import ./audits { audit, finished }
import ./harms { with_harmed_shot }
import ./studio { conform, link_b, picture_b, remove, with_shot }
import ./sweeps { pause_anywhere }

test "a frame that's deleted by hand isn't ready until it's linked again" with scenarios {
  with_shot(() => {
    _ = conform("capture a.jpg b.jpg c.jpg")
    remove("playback/000002.jpg")
    expect conform("status").ends_with("ready: 1, 3\nnot ready: 2\nunfinished: run sync\n")
    expect conform("sync").ends_with("linked 1, removed 0\n")
  })
}

test "status doesn't call a shot finished once a file is added by hand" with scenarios {
  name = each("000003.jpg", "000001.jpeg", "1.jpg", ".hidden")
  with_shot(() => {
    _ = conform("capture a.jpg b.jpg")
    link_b("playback/{name}")
    expect conform("status").ends_with("ready: 1-2\nunfinished: run sync\n")
    _ = conform("sync")
    expect audit() == finished("ab")
  })
}

test "status doesn't mark a frame that's right, but that no update has synced" with scenarios {
  with_shot(() => {
    _ = conform("capture a.jpg")
    _ = conform("capture b.jpg --defer")
    link_b("playback/000002.jpg")
    expect conform("status").ends_with("ready: 1\nnot ready: 2\nunfinished: run sync\n")
  })
}

test "status works while a picture is being recaptured" with scenarios {
  with_harmed_shot(:painted, () => {
    (during, _) = pause_anywhere(:status, () => conform("status"), () => conform("reshoot 2 b.jpg"))
    expect during.contains("ready: 1, 3\n") or during.contains("ready: 1-3\n")
  })
}

test "status takes a picture that's set aside just as it's read for a missing one" with scenarios {
  with_harmed_shot(:painted, () => {
    (during, _) = pause_anywhere(:status, () => conform("status"), () => remove(picture_b))
    expect during.contains("ready: 1, 3\n")
  })
}

test "an edit during status can only make it report less" with scenarios {
  (command, kept) = each(("reshoot 3-4 d.jpg", "1-2, 5-6"), ("cut 2-3", "1"), ("cut 1-6", "none"))
  with_shot(() => {
    _ = conform("capture a.jpg b.jpg c.jpg --on 2")
    before = conform("status")
    (during, _) = pause_anywhere(:status, () => conform("status"), () => conform(command))
    headline = before.lines()[0]
    expect during == before
      or during == conform("status")
      or (during.starts_with("{headline}\nready: {kept}\n")
        and during.ends_with("unfinished: run sync\n"))
  })
}
