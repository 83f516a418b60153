import cli
import ./shots { FileType }
import ./spans { FrameCount }

// Keeps a stop-motion shot's numbered playback folder matching your edits.
pub data Options { shot: cli.File, command: Command }

pub Options is cli.Cli { shot as "SHOT", command as "COMMAND" }

pub type Command =
  | init(InitOptions)                      // start a shot in the folder SHOT
  | capture(files: Files, CaptureOptions)  // add pictures at the end
  | status                                 // say which frames can be trusted

pub data InitOptions {
  file_type: FileType = "jpg",  // the extension of the shot's pictures
}

pub InitOptions is cli.Cli { file_type as "--type EXTENSION" }

pub type Files = List<cli.File> where it.size > 0

pub data CaptureOptions {
  on: FrameCount = 1,  // show each picture for N frames
}
