// conform SHOT COMMAND
import cli
import io
import printf
import ./command_line { Options }
import ./commands
import ./edits
import ./manifest
import ./pictures
import ./timeline { Refusal }
import ./update

// Nothing writes shot.json without syncing the links that it marks.
claim never uses manifest.save except [update.publish]

table Exit   | code: u8 {
  refused    | 1
  failed     | 3
  unfinished | 4
}

fn stop(exit: Exit, message: Str) -> u8 {
  io.print_error("conform: {exit.name}: {printf.replace_control_chars(message)}")
  exit.code
}

pub fn main() -> u8 {
  options = cli.read<Options>("conform") catch e { return cli.report(e) }
  commands.run(options.shot.path(), options.command, options.defer) catch e {
    return match e {
      update.Occupied(reason) => stop(:refused, "{reason}")
      Refusal(reason) => stop(:refused, "{reason}")
      edits.Misfit(reason) => stop(:refused, "{reason}")
      pictures.Unusable(reason) => stop(:refused, "{reason}")
      manifest.Damaged(reason) => stop(:failed, "{reason}")
      pictures.Lost(reason) => stop(:failed, "{reason}")
      io.Error(reason) => stop(:failed, reason.unquoted())
      update.Unfinished(problem) =>
        stop(:unfinished, "{problem.reason}. The edit is saved: mend that, and run sync")
    }
  }

  0
}
