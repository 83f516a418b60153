// conform SHOT COMMAND
import cli
import file_changes
import file_details
import io
import unix
import ./cleanup
import ./command_line
import ./commands
import ./edits
import ./history
import ./manifest
import ./pictures
import ./playback
import ./report
import ./strays
import ./timeline { Refusal }
import ./update

// Nothing writes shot.json without syncing the links that it marks, or outside the claims on `run`.
claim never uses io.Folder.save except [manifest.save]
claim never uses manifest.save except [update.publish]
claim never uses update.publish except [commands.run]

// Nothing touches a frame outside the claims on `conform`.
claim never uses io.Folder.rename except [playback.Playback.link]

claim never uses io.Folder.remove except [
  playback.Playback.unlink,
  playback.Playback.prepare,
  cleanup.clean,
]

claim never uses file_details.make_hard_link_in except [playback.Playback.link]
claim never uses io.Folder.rename_new except [strays.set_aside]
claim never uses strays.set_aside except [playback.Playback.prepare, pictures.keep]
claim never uses playback.Playback.link except [update.conform]
claim never uses playback.Playback.unlink except [update.conform]
claim never uses playback.Playback.prepare except [update.conform]

// Nothing empties the strays folder outside the claims on `run`.
claim never uses io.Folder.remove_folder_if_empty except [cleanup.clean]
claim never uses cleanup.clean except [commands.run]

// A draft is only deleted under the claim on `clear_drafts`.
claim never uses file_changes.remove_temps except [pictures.clear_drafts]

// Only `init` takes the playback folder for empty without listing it.
claim never uses playback.Playback.new except [playback.survey, update.create]

// These are the only ways to change a file. The first group can't alter or lose one, apart from the
// hidden draft of a save that was killed. Each of the second group has a rule below.
claim never uses files except [
  files.read,
  io.Folder.open_to_edit,
  io.Folder.open_or_create,
  io.Folder.lock,
  io.Folder.make_folders,
  io.Folder.sync,
  unix.FileControl.sync_filesystem,
  file_details.make_hard_link_in,
  file_changes.remove_temps,

  io.Folder.save,
  io.Folder.save_new,
  io.Folder.remove,
  io.Folder.remove_folder_if_empty,
  io.Folder.rename,
  io.Folder.rename_new,
]

// No file in pictures/ is written over or removed, and none in strays/ is written over. The claims
// on `run` say when a stray may be removed.
claim before io.Folder.save(_, path, _, _, durable) { path == "shot.json" and durable }

claim before io.Folder.remove(_, path, _) {
  path == ".next-frame" or path.starts_with("playback/") or path.starts_with("strays/")
}

claim before io.Folder.remove_folder_if_empty(_, path, _) {
  path == "strays" or path.starts_with("strays/")
}

claim before io.Folder.rename(_, from, to, _, _) {
  from == ".next-frame" and to.starts_with("playback/")
}

// A picture only leaves pictures/ for strays/, and only if it has just failed to read as captured.
claim before io.Folder.rename_new(_, from, to, _, into) {
  to.starts_with("strays/")
    and into is none
    and (from == ".next-frame"
      or from.starts_with("playback/")
      or last pictures.is_intact(path: from) returned false)
}

// A wait with no end makes the library advise the user to kill whatever has the lock.
claim before io.Folder.lock(_, wait, _) { wait != forever }

// A new picture is read-only.
claim before io.Folder.save_new(_, path, _, mode, durable) {
  path.starts_with("pictures/") and mode == 0o444 and durable
}

table Exit   | code: u8 {
  refused    | 1
  failed     | 3
  unfinished | 4
}

fn stop(exit: Exit, message: Str) -> u8 {
  report.warn("{exit.name}: {message}")
  exit.code
}

pub fn main() -> u8 {
  options = command_line.read() catch e { return cli.report(e) }
  commands.run(options.shot, options.command, options.defer) catch e {
    return match e {
      update.Occupied(reason) => stop(:refused, "{reason}")
      Refusal(reason) => stop(:refused, "{reason}")
      edits.OutOfRange(reason) => stop(:refused, "{reason}")
      history.Absent(reason) => stop(:refused, "{reason}")
      pictures.Unusable(reason) => stop(:refused, "{reason}")
      manifest.Damaged(reason) => stop(:failed, "{reason}")
      pictures.Lost(reason) => stop(:failed, "{reason}")
      cleanup.Incomplete(reason) => stop(:failed, "{reason}")
      io.Error(reason) => stop(:failed, reason.unquoted())
      update.Unfinished(problem) =>
        stop(:unfinished, "{problem.reason}. The edit is saved: mend that, and run sync")
    }
  }

  0
}
