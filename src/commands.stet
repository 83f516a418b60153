// What each command does.
import io
import ./command_line { Command }
import ./manifest
import ./report
import ./update { Job }

pub fn run(path: Path, command: Command, is_deferred: Bool) {
  job = Job { path, is_deferred }
  match command {
    :init(options) => update.create(path, options.file_type)
    :capture(files, options) => job.change("capture", files, (edit timeline, ids) => {
      timeline.apply(:insert(timeline.frames.size + 1, ids, options.on, none))
    })
    :insert(frame, files, options) => job.change("insert {frame}", files, (edit timeline, ids) => {
      timeline.apply(:insert(frame, ids, options.on, options.cut?.span))
    })
    :reshoot(frames, file) => job.change("reshoot {frames}", [file], (edit timeline, ids) => {
      timeline.apply(:reshoot(frames.span, ids[0]))
    })
    :hold(frame, extra, options) => job.change("hold {frame} {extra}", [], (edit timeline, _) => {
      timeline.apply(:hold(frame, extra, options.cut?.span))
    })
    :cut(frames) =>
      job.change("cut {frames}", [], (edit timeline, _) => { timeline.apply(:cut(frames.span)) })
    :move(frames, to) => job.change("move {frames} {to}", [], (edit timeline, _) => {
      timeline.apply(:move(frames.span, to))
    })
    :pin(frame, dialogue) =>
      job.change("pin {frame}", [], (edit timeline, _) => timeline.pin(frame, dialogue))
    :unpin(frame) => job.change("unpin {frame}", [], (edit timeline, _) => timeline.unpin(frame))
    :sync => job.sync()
    :status => print(report.status(manifest.load_confirmed(io.Folder.open_to_read(path))))
    :sheet => print(report.sheet(manifest.load(io.Folder.open_to_read(path)).shot))
    :pictures => print(report.catalog(manifest.load(io.Folder.open_to_read(path)).shot))
    :verify => Console.print("{update.verify(path).with_noun("picture", "pictures")} intact")
  }
}

fn print(lines: [Text]) {
  for line in lines { Console.print(line) }
}
