import cli
import ./shots { FileType }
import ./spans { FrameCount, FrameNumber, Span }

// Keeps a stop-motion shot's numbered playback folder matching your edits.
// FRAMES is one frame or a range, such as 7 or 7-12.
pub data Options {
  shot: cli.File,  // the shot's folder
  command: Command,
  defer: Bool,  // save an edit, and leave the playback folder for a later command
}

pub Options is cli.Cli { shot as "SHOT", command as "COMMAND" }

// No option may be given twice. `reject_repeats` only covers those that take a value, so the one
// flag is counted here. Everything after `--` is an operand.
pub fn read() -> Options {
  options = cli.read<Options>("conform", reject_repeats: true)
  words = Env.args().map(word => word.text())
  if words[..words.find("--") else words.size].count(word => word == "--defer") > 1 {
    fail cli.invalid("conform", "--defer was given twice")
  }

  options
}

pub type Command =
  | init(InitOptions)  // start a shot
  | capture(files: Files, CaptureOptions)  // add pictures at the end
  | insert(frame: FrameNumber, files: Files, InsertOptions)  // add pictures before a frame
  | reshoot(frames: Frames, file: cli.File)  // show another picture in these frames
  | hold(frame: FrameNumber, extra: FrameCount, HoldOptions)  // show a frame for EXTRA more
  | cut(frames: Frames)  // take frames out, and close the gap
  | move(frames: Frames, to: FrameNumber)  // move frames, so that they start at frame TO
  | pin(frame: FrameNumber, dialogue: Text)  // refuse any edit that would move a frame
  | unpin(frame: FrameNumber)  // let it move again
  | undo  // take back the newest edit that still stands
  | redo  // make the edit that was undone last stand again
  | restore(revision: Size)  // bring back the frames of an earlier edit, and keep today's pins
  | sync  // bring the playback folder up to the current edit
  | status  // say which frames can be trusted
  | sheet(SheetOptions)  // list which picture fills each frame, and the pins
  | history  // list every saved edit
  | pictures  // list every picture that has been captured
  | verify  // read every picture, and check that it is as it was captured
  | clean  // empty the strays folder, but keep the last copy of a captured picture

pub data InitOptions {
  file_type: FileType = "jpg",  // the extension of the shot's pictures
}

pub InitOptions is cli.Cli { file_type as "--type EXTENSION" }

pub data CaptureOptions {
  on: FrameCount = 1,  // show each picture for N frames
}

pub data InsertOptions {
  on: FrameCount = 1,  // show each picture for N frames
  cut: Frames?,        // make room by cutting these frames, as they're numbered now
}

pub InsertOptions is cli.Cli { cut as "--cut FRAMES" }

pub data HoldOptions {
  cut: Frames?,  // make room by cutting these frames, as they're numbered now
}

pub HoldOptions is cli.Cli { cut as "--cut FRAMES" }

pub data SheetOptions {
  at: Size?,  // show the sheet as it was just after edit N
}

pub SheetOptions is cli.Cli { at as "--at N" }

pub type Files = List<cli.File> where it.size > 0

// A Span as it's typed. In shot.json, a Span is two numbers.
pub data Frames { span: Span }

pub Frames is Shown, FromText {
  misfit = "must be a frame or a range, such as 7 or 7-12"
  fn text(self) -> Text { "{@span}" }
  fn read(text: Str) -> Frames? { Frames { span: try spans.parse(text) } }
}
