// conform SHOT COMMAND
import cli
import io
import printf
import ./command_line { Command, Options }
import ./edits
import ./manifest
import ./pictures
import ./report
import ./timeline { Refusal }
import ./update

table Exit | code: u8 {
  refused  | 1
  failed   | 3
}

fn run(path: Path, command: Command) {
  match command {
    :init(options) => update.create(path, options.file_type)
    :capture(files, options) => update.change(path, "capture", files, (edit current, ids) => {
      current.apply(:insert(current.frames.size + 1, ids, options.on, none))
    })
    :status => print(report.status(manifest.load(io.Folder.open_to_read(path))))
  }
}

fn print(lines: [Text]) {
  for line in lines { Console.print(line) }
}

fn stop(exit: Exit, message: Str) -> u8 {
  io.print_error("conform: {exit.name}: {printf.replace_control_chars(message)}")
  exit.code
}

fn main() -> u8 {
  options = cli.read<Options>("conform") catch e { return cli.report(e) }
  run(options.shot.path(), options.command) catch e {
    return match e {
      update.Occupied(reason) => stop(:refused, "{reason}")
      Refusal(reason) => stop(:refused, "{reason}")
      edits.Misfit(reason) => stop(:refused, "{reason}")
      pictures.Unusable(reason) => stop(:refused, "{reason}")
      manifest.Damaged(reason) => stop(:failed, "{reason}")
      io.Error(reason) => stop(:failed, reason.unquoted())
    }
  }

  0
}
