// What the tool knows about one shot.
import ./timeline { Timeline }

// The extension of every picture and playback file.
pub type FileType = Text
  where is_extension(it), "has to be lower-case letters and digits, such as png"

pub data Shot {
  file_type: FileType,
  revision: Size = 0,  // counts the edits that have been saved
  last_edit: Text = "init",
  timeline: Timeline = Timeline.new(),
}

fn is_extension(text: Str) -> Bool {
  not text.is_empty() and text.bytes.all(byte => byte is 'a'..='z' | '0'..='9')
}
