// What each command does.
import cli
import io
import ./cleanup
import ./command_line { Command }
import ./edits { Edit }
import ./history { Entry }
import ./manifest
import ./pictures
import ./report
import ./rules
import ./shots { Shot }
import ./timeline { Pin, Refusal }
import ./update { Job }

pub fn run(place: cli.File, command: Command, is_deferred: Bool) {
  // Only `init` saves a shot that it hasn't loaded, and only where there's none.
  claim before manifest.save(_, _) {
    if command is :init(_) {
      io.Folder.exists(_, manifest.file_name) returned false
    } else {
      manifest.load returned _
    }
  }

  // The lock is taken before the shot is loaded, so that two edits at once don't undo each other.
  claim before manifest.load(_) {
    rules.only_reads(command) or io.Folder.lock(shared: false) returned _
  }

  // Whatever the command, what's saved keeps these rules.
  claim before manifest.save(_, now) {
    every manifest.load(_) returned was {
      rules.keeps_pictures(was.shot, now.shot) and rules.counts_edit(was.shot, now.shot)
    }
  }

  claim before manifest.save(_, now) {
    every manifest.load(_) returned was {
      rules.keeps_pins(was.shot.timeline, command, now.shot.timeline)
    }
  }

  claim before manifest.save(_, now) {
    every manifest.load(_) returned was {
      not rules.goes_back(command)
        or was.shot.pins_stay(now.shot.past().ids_after(now.shot.revision))
    }
  }

  // The history loses nothing, and its last line is the edit that's saved with it.
  claim before manifest.save(_, now) { now.shot.is_recorded() }
  claim before manifest.save(_, now) {
    every manifest.load(_) returned was { rules.keeps_history(was.shot, now.shot) }
  }

  // An edit saves just what it was asked to. No other command changes the frames or the pins.
  claim before manifest.save(_, now) {
    every manifest.load(_) returned was {
      if command is :sync | :verify {
        now.shot.timeline == was.shot.timeline
      } else if rules.goes_back(command) {
        rules.went_back(was.shot, command, now.shot)
      } else {
        last Shot.register returned ids
          and rules.obeys(was.shot.timeline, command, ids, now.shot.timeline)
      }
    }
  }

  // A picture isn't listed until its file is in place.
  claim before manifest.save(_, now) {
    every manifest.load(_) returned was {
      now.shot.pictures.size == was.shot.pictures.size
        or any pictures.keep(_, shot, _, ids, saved_ids) returned _ {
          rules.is_same_edit(shot, now.shot)
            and saved_ids.all(id => Int(id) <= was.shot.pictures.size)
            and every at in was.shot.pictures.size..shot.pictures.size {
              ids.has(edits.PictureId(at + 1))
            }
        }
    }
  }

  claim if succeeds and not rules.only_reads(command) and command is not :clean {
    manifest.save returned _
  }

  // A refused edit saves nothing, and captures nothing.
  claim if fails Refusal(_) | edits.OutOfRange(_) | pictures.Unusable(_) | history.Absent(_) {
    manifest.save never called and pictures.keep never called
  }

  // `clean` deletes nothing but strays, and no other command deletes one. Only these two remove
  // files.
  claim before cleanup.clean(_) { command is :clean }
  claim before update.conform(_, _, _) { command is not :clean }

  claim before report.status(state) {
    last manifest.load_confirmed returned confirmed and state == confirmed
  }

  path = place.path()
  job = Job { place, is_deferred }
  match command {
    :init(options) => update.create(place, options.file_type)
    :capture(files, options) => job.change(files, (shot, ids) => {
      edit_entry("capture", :insert(shot.timeline.frames.size + 1, ids, options.on, none))
    })
    :insert(frame, files, options) => job.change(files, (_, ids) => {
      edit_entry("insert {frame}", :insert(frame, ids, options.on, options.cut?.span))
    })
    :reshoot(frames, file) =>
      job.change([file], (_, ids) => edit_entry("reshoot {frames}", :reshoot(frames.span, ids[0])))
    :hold(frame, extra, options) => job.change([], (_, _) => {
      edit_entry("hold {frame} {extra}", :hold(frame, extra, options.cut?.span))
    })
    :cut(frames) => job.change([], (_, _) => edit_entry("cut {frames}", :cut(frames.span)))
    :move(frames, to) =>
      job.change([], (_, _) => edit_entry("move {frames} {to}", :move(frames.span, to)))
    :pin(frame, dialogue) => job.change([], (_, _) => {
      Entry { description: "pin {frame}", action: :pin(Pin { frame, dialogue }) }
    })
    :unpin(frame) =>
      job.change([], (_, _) => Entry { description: "unpin {frame}", action: :unpin(frame) })
    :undo => job.change([], (shot, _) => {
      target = shot.past().next_undo()
      Entry { description: "undo {target}", action: :undo(target) }
    })
    :redo => job.change([], (shot, _) => {
      target = shot.past().next_redo()
      Entry { description: "redo {target}", action: :redo(target) }
    })
    :restore(target) => job.change([], (shot, _) => {
      shot.past().check_has(target)
      Entry { description: "restore {target}", action: :restore(target) }
    })
    :sync => job.sync()
    :status => print(report.status(manifest.load_confirmed(io.Folder.open_to_read(path))))
    :sheet(options) => look_back(path, shot => {
      revision = options.at else return report.sheet(shot.timeline)
      past = shot.past()
      past.check_has(revision)
      report.sheet(past.timeline_at(revision))
    })
    :history => look_back(path, shot => report.history(shot.past()))
    :pictures => print(report.catalog(manifest.load(io.Folder.open_to_read(path)).shot))
    :verify => Console.print("{update.verify(place).with_noun("picture", "pictures")} intact")
    :clean => cleanup.clean(place)
  }
}

fn edit_entry(description: Str, change: Edit) -> Entry {
  Entry { description, action: :change(change) }
}

// Prints a report that may replay the shot's history.
fn look_back(path: Path, describe: fn(Shot) -> List<Text> fails history.Absent | history.Damage) {
  folder = io.Folder.open_to_read(path)
  shot = manifest.load(folder).shot
  print(describe(shot) catch history.Damage(e) { fail manifest.damaged(folder, e.reason) })
}

fn print(lines: [Text]) {
  for line in lines { Console.print(line) }
}
