// Checks shot.json against the simulated disk.
import json
import server/scenarios { read_file }
import ./studio { names_in, read_link }

// The edit in shot.json, with a letter for each frame, and how much of it is marked.
pub data Published { letters: Text, ready_count: Int, is_finished: Bool }

// Reads shot.json as playback software would, with none of the tool's code, and expects the disk to
// bear it out. A picture holds the first letter of its source's name. `lost` has those whose files
// the test itself has removed or altered.
pub fn audit(lost: Str = "") -> Published {
  saved = json.parse(read_file("s/shot.json") else panic("shot.json is lost"))
  var captured = List<Text>()
  for at, picture in saved.at("shot").at("pictures").items() {
    letter = "{picture.at("source").text().first_bytes(1)}"
    name = "{(at + 1).zero_pad(6)}-{picture.at("sha256").text().first_bytes(16)}.jpg"
    if not lost.contains(letter) { expect read_link("s/pictures/{name}") == letter }
    captured.push(letter)
  }

  wanted = saved.at("shot").at("timeline").at("frames").items().map(id => captured[id.int() - 1])
  var ready_count = 0
  for range in saved.at("ready").items() {
    for frame in range.at("first").int()..=range.at("last").int() {
      expect read_link("s/playback/{frame.zero_pad(6)}.jpg") == wanted[frame - 1]
      ready_count += 1
    }
  }

  is_finished = saved.at("finished").bool()
  if is_finished {
    expect ready_count == wanted.size
    expect names_in("s/playback") == List.filled_by(wanted.size, at => "{(at + 1).zero_pad(6)}.jpg")
  }

  Published { letters: wanted.join(""), ready_count, is_finished }
}

pub fn finished(letters: Str) -> Published {
  Published { letters, ready_count: letters.size, is_finished: true }
}
