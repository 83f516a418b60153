// Each command, through the real main.
import server/scenarios { main_host, read_file, run_command, write_file }
import ./studio {
  conform, contents_of, expect_no_crash, names_in, picture_b, stopped, with_camera, with_shot,
  write_old_shot,
}

test "a new shot is empty and finished, and can't be started twice" with scenarios {
  with_shot(() => {
    expect conform("status") == "edit 0 (init): 0 frames\nready: none\nfinished\n"
    expect run_command("s init") == stopped(1, "refused: s/shot.json exists already")
    expect run_command("t status") == stopped(3, "failed: t: no such file or folder")
    expect run_command("t init --type ../x").exit_code == 2
  })
}

test "init refuses a folder that has something under a name that a shot uses" with scenarios {
  name = each("pictures", "playback", "strays")
  with_shot(() => {
    write_file("film/{name}/notes.txt", "my notes\n")
    expect run_command("film init") == stopped(1, "refused: film/{name} exists already")
    expect names_in("film") == [name]
  })
}

test "a capture keeps a copy of each different picture" with scenarios {
  with_shot(() => {
    expect conform("capture a.jpg b.jpg a.jpg --on 2").starts_with("edit 1 (capture): 6 frames")
    write_file("a.jpg", "z")
    write_file("Y.JPEG", "y")
    _ = conform("capture a.jpg Y.JPEG")
    expect contents_of("s/pictures") == "abzy"
  })
}

test "one unusable file stops a whole capture" with scenarios {
  with_shot(() => {
    write_file("x.png", "x")
    write_file("x.jpg", "")
    expect run_command("s capture a.jpg x.png")
      == stopped(1, "refused: x.png isn't a .jpg file, as this shot's pictures are")
    expect run_command("s capture a.jpg x.jpg") == stopped(1, "refused: x.jpg is empty")
    expect run_command("s capture a.jpg y.jpg")
      == stopped(3, "failed: ./y.jpg: no such file or folder")
    expect contents_of("s/pictures") == ""
  })
}

test "an option that's given twice is a wrong command line" with scenarios {
  (line, option) = each(
    ("s hold 1 2 --cut 4 --cut 6", "--cut"),
    ("s capture a.jpg --on 2 c.jpg --on 3", "--on"),
    ("s insert 1 d.jpg --on 2 --on=2", "--on"),
    ("s insert 1 d.jpg --cut 1 --cut 1", "--cut"),
    ("s cut 1 --defer --defer", "--defer"),
    ("--defer s cut 1 --defer", "--defer"),
    ("s sheet --at 0 --at 1", "--at"),
    ("t init --type png --type png", "--type"),
  )
  with_shot(() => {
    _ = conform("capture a.jpg b.jpg --on 3")
    before = (read_file("s/shot.json"), names_in("."))
    outcome = run_command(line)
    expect (outcome.exit_code, outcome.stdout) == (2, "")
    expect outcome.stderr.contains("{option} was given twice")
    expect (read_file("s/shot.json"), names_in(".")) == before
    expect contents_of("s/pictures") == "ab" and contents_of("s/playback") == "aaabbb"
  })
}

test "an operand that's spelled like an option doesn't repeat it" with scenarios {
  with_shot(() => {
    _ = conform("capture a.jpg")
    expect conform("pin --defer 1 -- --defer") == "edit 2 (pin 1): 1 frame\n"
  })
}

test "a damaged shot.json is reported and left as it is" with scenarios {
  with_shot(() => {
    _ = conform("capture a.jpg")
    saved = read_file("s/shot.json") else panic("it's missing")
    damaged = each(
      "",
      saved.replace(`"frames":[1]`, `"frames":[2]`),
      saved.replace(`"pins":[]`, `"pins":[{"frame":2,"dialogue":"oh"}]`),
      saved.replace(`"jpg"`, `"../x"`),
      saved.replace(`"revision":1`, `"revision":72057594037927936`),
    )
    write_file("s/shot.json", damaged)
    outcome = run_command("s capture b.jpg")
    expect outcome.exit_code == 3 and outcome.stderr.contains("s/shot.json is damaged")
    expect read_file("s/shot.json") == damaged
  })
}

test "no number in shot.json makes a command crash" with scenarios {
  field =
    each(`"first":`, `"last":`, `"revision":`, `"frame":`, `"frames":[`, `"size":`, `"inode":`)
  number = each(Int.min_value(), -1, 0, 3, 999_999, 1_000_000, 1 << 56, Int.max_value())
  command = each("status", "sheet", "pictures", "verify", "sync", "hold 2 1", "unpin 1")
  with_shot(() => {
    _ = conform("capture a.jpg --on 2")
    _ = conform("pin 1 oh")
    expect_no_crash(field, number, command)
  })
}

test "the playback folder follows a capture, at once or when it's asked to" with scenarios {
  with_shot(() => {
    expect conform("capture a.jpg b.jpg --on 2")
      == "edit 1 (capture): 4 frames\nlinked 4, removed 0\n"
    _ = conform("capture c.jpg --defer")
    expect contents_of("s/playback") == "aabb"
    expect conform("status").ends_with("ready: 1-4\nnot ready: 5\nunfinished: run sync\n")
    expect conform("sync").ends_with("linked 1, removed 0\n")
    expect contents_of("s/playback") == "aabbc"
    expect conform("status").ends_with("ready: 1-5\nfinished\n")
  })
}

test "other files in the playback folder are set aside, and never replaced" with scenarios {
  with_shot(() => {
    _ = conform("capture a.jpg")
    write_file("s/playback/000002.jpg", "x")
    write_file("s/playback/notes.txt", "y")
    expect conform("capture b.jpg").contains("moved 2 stray files to strays/1\n")
    write_file("s/playback/notes.txt", "z")
    _ = conform("sync")
    expect names_in("s/playback") == ["000001.jpg", "000002.jpg"]
    expect contents_of("s/playback") == "ab"
    expect contents_of("s/strays/1") == "xy" and contents_of("s/strays/2") == "z"
  })
}

test "an update that can't make links says that the edit is saved" with scenarios {
  with_shot(() => {
    main_host().edit_disk(disk => { disk.supports_links = false })
    outcome = run_command("s capture a.jpg")
    expect outcome.exit_code == 4 and outcome.stderr.contains("The edit is saved")
    expect conform("status").contains("ready: none\nnot ready: 1\n")
  })
}

test "each edit touches only the frames that it changes" with scenarios {
  (command, shown, work) = each(
    ("reshoot 3-4 d.jpg", "aaddcc", "linked 2, removed 0"),
    ("insert 3 d.jpg", "aadbbcc", "linked 3, removed 0"),
    ("insert 1 d.jpg e.jpg --on 2 --cut 1-4", "ddeecc", "linked 4, removed 0"),
    ("hold 6 1", "aabbccc", "linked 1, removed 0"),
    ("cut 2-3", "abcc", "linked 3, removed 2"),
    ("cut 1-6", "", "linked 0, removed 6"),
    ("move 5-6 3", "aaccbb", "linked 4, removed 0"),
  )
  with_shot(() => {
    _ = conform("capture a.jpg b.jpg c.jpg --on 2")
    expect conform(command).ends_with("{work}\n")
    expect contents_of("s/playback") == shown
    expect contents_of("s/pictures").starts_with("abc")
  })
}

test "an edit that would move a pinned frame changes nothing" with scenarios {
  with_shot(() => {
    _ = conform("capture a.jpg b.jpg c.jpg --on 2")
    _ = conform("pin 5 'Oh!'")
    before = read_file("s/shot.json")
    expect run_command("s insert 1 d.jpg")
      == stopped(1, `refused: frame 5 is pinned to "Oh!", and this would move it to 6`)
    expect run_command("s cut 5-6")
      == stopped(1, `refused: frame 5 is pinned to "Oh!", and this would cut it`)
    expect run_command("s cut 7")
      == stopped(1, "refused: there's no frame 7: the shot has 6 frames")
    expect read_file("s/shot.json") == before
    expect contents_of("s/pictures") == "abc" and contents_of("s/playback") == "aabbcc"

    _ = conform("hold 1 1 --cut 4")
    expect contents_of("s/playback") == "aaabcc"
    _ = conform("unpin 5")
    _ = conform("cut 1-2")
    expect contents_of("s/playback") == "abcc"
  })
}

test "the sheet shows holds and pins, and a picture that was cut can come back" with scenarios {
  with_shot(() => {
    _ = conform("capture a.jpg b.jpg --on 3")
    _ = conform("pin 2 'Oh!'")
    _ = conform("cut 4-6")
    expect conform("pictures").lines() == [
      "pictures/000001-ca978112ca1bbdca.jpg  3 frames   from a.jpg",
      "{picture_b}  unused     from b.jpg",
    ]

    _ = conform("capture s/{picture_b}")
    expect conform("sheet").lines() == [
      "frames         picture    dialogue",
      "1              1",
      "2-3            1          2: Oh!",
      "4              2",
    ]
  })
}

test "a shot with an altered picture and two files named .next-frame is synced, mended and edited"
    with scenarios {
  with_camera(() => {
    write_old_shot("png", revision: 2, last_edit: "pin 5", pins: `{"frame":5,"dialogue":"Oh!"}`)
    write_file("s/pictures/000002-958393573c0189ba.png", "painted over\n")
    write_file("s/.next-frame", "picture b\n")
    write_file("s/playback/.next-frame", "junk\n")
    outcome = run_command("s sync")
    expect outcome.exit_code == 4 and outcome.stderr.contains("altered")
    expect outcome.stdout
      == "edit 2 (pin 5): 6 frames\nmoved 1 stray file to strays/1\n"
        + "moved 1 stray file to strays/2\nlinked 4, removed 0\n"
    expect conform("status")
      == "edit 2 (pin 5): 6 frames\nready: 1-2, 5-6\nnot ready: 3-4\nunfinished: run sync\n"

    write_file("again.PNG", "picture b\n")
    expect conform("insert 2 again.PNG --cut 4")
      == "moved 1 stray file to strays/3\nedit 3 (insert 2): 6 frames\nlinked 3, removed 0\n"
    expect contents_of("s/playback").replace("picture ", "").lines().join("") == "ababcc"
    expect conform("move 1 3 --defer") == "edit 4 (move 1 3): 6 frames\n"
    expect conform("sheet").lines() == [
      "frames         picture    dialogue",
      "1              2",
      "2-3            1",
      "4              2",
      "5-6            3          5: Oh!",
    ]

    write_file("d.png", "picture d\n")
    expect run_command("s capture d.png e.jpg")
      == stopped(1, "refused: e.jpg isn't a .png file, as this shot's pictures are")
    expect conform("pictures").lines() == [
      "pictures/000001-3757678796a5a631.png  2 frames   from a.png",
      "pictures/000002-958393573c0189ba.png  2 frames   from b.png",
      "pictures/000003-383fd558a3f94ab6.png  2 frames   from c.png",
    ]

    expect conform("verify") == "3 pictures intact\n"
  })
}

type Position = Int where 1 <= it <= 7
type Amount = Int where 1 <= it <= 3
type Letter = a | b | c | d | e
type Verb = capture | insert | reshoot | hold | cut | move | pin | unpin
data Step { verb: Verb, frame: Position, amount: Amount, to: Position, letter: Letter, defer: Bool }
type Steps = List<Step> where it.size <= 14

// The model is a row of cards. A pinned card remembers where it was pinned. A card that's just been
// added has no serial number yet.
data Card { letter: Letter, pinned_at: Int? = none, serial: Int? = none }

fn Step.command(self) -> Text {
  range = "{@frame}-{@frame + @amount - 1}"
  match @verb {
    :capture => "capture {@letter}.jpg --on {@amount}"
    :insert => "insert {@frame} {@letter}.jpg --on {@amount}"
    :reshoot => "reshoot {range} {@letter}.jpg"
    :hold => "hold {@frame} {@amount}"
    :cut => "cut {range}"
    :move => "move {range} {@to}"
    :pin => "pin {@frame} oh"
    :unpin => "unpin {@frame}"
  }
}

// Returns none if the step has to be refused.
fn Step.on_cards(self, before: [Card]) -> List<Card>? {
  var cards = copy before
  at = @frame - 1
  match @verb {
    :capture => cards.grow_by(@amount, Card { letter: @letter })
    :insert => {
      if at > cards.size { return none }
      for _ in 0..@amount { cards.insert(at, Card { letter: @letter }) }
    }
    :reshoot => {
      if at + @amount > cards.size { return none }
      for index in at..at + @amount { cards[index].letter = @letter }
    }
    :hold => for _ in 0..@amount {
      cards.insert(at + 1, Card { letter: (try before.get(at)).letter })
    }
    :cut => {
      if at + @amount > cards.size { return none }
      cards.remove_range(at, at + @amount)
    }
    :move => {
      if max(at, @to - 1) + @amount > cards.size { return none }
      cards.remove_range(at, at + @amount)
      for offset in 0..@amount { cards.insert(@to - 1 + offset, before[at + offset]) }
    }
    :pin | :unpin => {
      if ((try before.get(at)).pinned_at is none) != (@verb == :pin) { return none }
      cards[at].pinned_at = if @verb == :pin { at } else { none }
      return cards
    }
  }

  for index, card in before {
    if card.pinned_at is not none and (try cards.get(index)).pinned_at != index { return none }
  }

  cards
}

test "any run of edits agrees with a row of cards" (steps: Steps) with scenarios {
  with_shot(() => {
    _ = conform("capture a.jpg b.jpg c.jpg --on 2")
    var cards = [Letter.a, :a, :b, :b, :c, :c].map(letter => Card { letter })
    var kept = "abc", shown = "aabbcc"
    for step in steps {
      outcome = run_command("s {step.command()} {if step.defer { "--defer" } else { "" }}")
      if step.on_cards(cards) is some(after) {
        expect outcome.exit_code == 0
        cards = after
        if not step.defer { shown = cards.map(card => "{card.letter}").join("") }
        if step.verb is :capture | :insert | :reshoot and not kept.contains(step.letter.name) {
          kept.add(step.letter.name)
        }
      } else {
        expect outcome.exit_code == 1
      }

      expect contents_of("s/playback") == shown and contents_of("s/pictures") == kept
    }
  })
}

// It keeps a whole copy of the cards after each edit.
data Album {
  versions: List<List<Card>> = [[]],
  standing: List<Int> = [],
  undone: List<Int> = [],
  serials: Int = 0,
}

fn Album.cards(self) -> [Card] { @versions[@versions.size - 1] }

fn Album.add(edit self, take cards: List<Card>) {
  for edit card in cards {
    @serials += 1
    if card.serial is none { card.serial = @serials }
  }

  @standing.push(@versions.size)
  @undone.clear()
  @versions.push(cards)
}

type Revision = Int where 0 <= it <= 12
type Turn = make(Step) | pin(Position) | undo | redo | restore(Revision)
type Turns = List<Turn> where it.size <= 24

// Takes a turn in the album, and expects the tool to do the same. Returns its headline, if it's
// saved.
fn Album.take_turn(edit self, turn: Turn) -> Text? {
  match turn {
    :make(step) => {
      outcome = run_command("s {step.command()}")
      after = step.on_cards(@cards())
      expect outcome.exit_code == if after is none { 1 } else { 0 }
      @add(try after)
      outcome.stdout.lines()[0]
    }
    :pin(frame) =>
      @take_turn(:make(Step { verb: :pin, frame, amount: 1, to: 1, letter: :a, defer: false }))
    :undo => {
      target = @standing.pop() else return expect_refusal("undo", "there's nothing to undo")
      @undone.push(target)
      @versions.push(copy @versions[target - 1])
      @expect_headline("undo", "undo {target}")
    }
    :redo => {
      target = @undone.pop() else return expect_refusal("redo", "there's nothing to redo")
      @standing.push(target)
      @versions.push(copy @versions[target])
      @expect_headline("redo", "redo {target}")
    }
    :restore(target) => {
      command = "restore {target}"
      then = @versions.get(target) else return expect_refusal(command, "there's no edit {target}")
      var cards = then.map(card => Card { ..card, pinned_at: none })
      for at, card in @cards() {
        if card.pinned_at is none { continue }
        refusal = "frame {at + 1} is pinned to \"oh\", and this would"
        was = cards.find_where(other => other.serial == card.serial)
          else return expect_refusal(command, "{refusal} cut it")
        if was != at {
          return expect_refusal(command, "{refusal} move it to {was + 1}")
        }

        cards[at].pinned_at = at
      }

      @add(cards)
      @expect_headline(command, command)
    }
  }
}

fn expect_refusal(command: Str, message: Str) -> Text? {
  expect run_command("s {command}") == stopped(1, "refused: {message}")
  none
}

fn Album.expect_headline(self, command: Str, description: Str) -> Text {
  length = @cards().size.with_noun("frame", "frames")
  headline = "edit {@versions.size - 1} ({description}): {length}"
  expect conform(command).lines()[0] == headline
  headline
}

test "any run of edits, undos, redos and restores agrees with an album of cards" (turns: Turns)
    with scenarios {
  with_shot(() => {
    var album = Album {}, headlines = conform("history"), sheets: List<Text> = [conform("sheet")]
    start = [Letter.a, :b].map(letter => {
      Turn.make(Step { verb: :capture, frame: 1, amount: 3, to: 1, letter, defer: false })
    })

    for turn in start + turns {
      headline = album.take_turn(turn) else continue
      headlines.add("{headline}\n")
      sheet = conform("sheet")
      sheets.push(sheet)

      expect contents_of("s/playback") == album.cards().map(card => "{card.letter}").join("")
      pinned = album.cards().filter_map(card => card.pinned_at)
      expect sheet.count("oh") == pinned.size and pinned.all(at => sheet.contains(" {at + 1}: oh"))
    }

    expect conform("history") == headlines
    for revision, sheet in sheets { expect conform("sheet --at {revision}") == sheet }
  })
}
