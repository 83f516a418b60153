// What each command does.
import io
import ./command_line { Command }
import ./edits
import ./manifest
import ./pictures
import ./report
import ./rules
import ./shots { Shot }
import ./timeline { Refusal }
import ./update { Job }

pub fn run(path: Path, command: Command, is_deferred: Bool) {
  // Only `init` saves a shot that it hasn't loaded, and only where there's none.
  claim before manifest.save(_, _) {
    if command is :init(_) {
      io.Folder.exists(_, manifest.file_name) returned false
    } else {
      manifest.load returned _
    }
  }

  // The lock is taken before the shot is loaded, so that two edits at once don't undo each other.
  claim before manifest.load(_) {
    rules.only_reads(command) or io.Folder.lock(shared: false) returned _
  }

  // Whatever the command, what's saved keeps these rules.
  claim before manifest.save(_, now) {
    every manifest.load(_) returned was {
      rules.keeps_pictures(was.shot, now.shot) and rules.counts_edit(was.shot, now.shot)
    }
  }

  claim before manifest.save(_, now) {
    every manifest.load(_) returned was {
      rules.keeps_pins(was.shot.timeline, command, now.shot.timeline)
    }
  }

  // An edit saves just what it was asked to. No other command changes the frames or the pins.
  claim before manifest.save(_, now) {
    every manifest.load(_) returned was {
      if command is :sync | :verify {
        now.shot.timeline == was.shot.timeline
      } else {
        last Shot.register returned ids
          and rules.obeys(was.shot.timeline, command, ids, now.shot.timeline)
      }
    }
  }

  // A picture isn't listed until its file is in place.
  claim before manifest.save(_, now) {
    every manifest.load(_) returned was {
      now.shot.pictures.size == was.shot.pictures.size
        or any pictures.keep(_, shot, _, ids) returned _ {
          rules.is_same_edit(shot, now.shot)
            and every at in was.shot.pictures.size..shot.pictures.size {
              ids.has(edits.PictureId(at + 1))
            }
        }
    }
  }

  claim if succeeds and not rules.only_reads(command) { manifest.save returned _ }

  // A refused edit saves nothing, and captures nothing.
  claim if fails Refusal(_) | edits.Misfit(_) | pictures.Unusable(_) {
    manifest.save never called and pictures.keep never called
  }

  claim before report.status(state) {
    last manifest.load_confirmed returned confirmed and state == confirmed
  }

  job = Job { path, is_deferred }
  match command {
    :init(options) => update.create(path, options.file_type)
    :capture(files, options) => job.change("capture", files, (edit timeline, ids) => {
      timeline.apply(:insert(timeline.frames.size + 1, ids, options.on, none))
    })
    :insert(frame, files, options) => job.change("insert {frame}", files, (edit timeline, ids) => {
      timeline.apply(:insert(frame, ids, options.on, options.cut?.span))
    })
    :reshoot(frames, file) => job.change("reshoot {frames}", [file], (edit timeline, ids) => {
      timeline.apply(:reshoot(frames.span, ids[0]))
    })
    :hold(frame, extra, options) => job.change("hold {frame} {extra}", [], (edit timeline, _) => {
      timeline.apply(:hold(frame, extra, options.cut?.span))
    })
    :cut(frames) =>
      job.change("cut {frames}", [], (edit timeline, _) => { timeline.apply(:cut(frames.span)) })
    :move(frames, to) => job.change("move {frames} {to}", [], (edit timeline, _) => {
      timeline.apply(:move(frames.span, to))
    })
    :pin(frame, dialogue) =>
      job.change("pin {frame}", [], (edit timeline, _) => timeline.pin(frame, dialogue))
    :unpin(frame) => job.change("unpin {frame}", [], (edit timeline, _) => timeline.unpin(frame))
    :sync => job.sync()
    :status => print(report.status(manifest.load_confirmed(io.Folder.open_to_read(path))))
    :sheet => print(report.sheet(manifest.load(io.Folder.open_to_read(path)).shot))
    :pictures => print(report.catalog(manifest.load(io.Folder.open_to_read(path)).shot))
    :verify => Console.print("{update.verify(path).with_noun("picture", "pictures")} intact")
  }
}

fn print(lines: [Text]) {
  for line in lines { Console.print(line) }
}
