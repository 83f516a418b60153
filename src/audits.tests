// Reads shot.json as playback software would, with none of the tool's code, and checks it against
// the simulated disk.
import json
import server/scenarios { read_file }
import ./studio { names_in, read_link }

// A picture holds the first letter of its source's name.
pub data Listed { name: Text, letter: Text }

// One reading of shot.json. `letters` has the picture that the edit puts in each frame.
pub data Reading {
  revision: Int,
  pictures: List<Listed>,
  letters: List<Text>,
  ready: List<Int>,
  is_finished: Bool,
}

pub fn read_shot() -> Reading {
  saved = json.parse(read_file("s/shot.json") else panic("shot.json is lost"))
  shot = saved.at("shot")
  var pictures = List<Listed>(), ready = List<Int>()
  for at, picture in shot.at("pictures").items() {
    name = "{(at + 1).zero_pad(6)}-{picture.at("sha256").text().first_bytes(16)}.jpg"
    pictures.push(Listed { name, letter: picture.at("source").text().first_bytes(1) })
  }

  for range in saved.at("ready").items() {
    for frame in range.at("first").int()..=range.at("last").int() { ready.push(frame) }
  }

  letters = shot.at("timeline").at("frames").items().map(id => pictures[id.int() - 1].letter)
  Reading {
    revision: shot.at("revision").int(),
    pictures,
    letters,
    ready,
    is_finished: saved.at("finished").bool(),
  }
}

// What the ready frames should show.
pub fn Reading.promised(self) -> List<Text> { @ready.map(frame => @letters[frame - 1]) }

// What they show now.
pub fn Reading.open_frames(self) -> List<Text> {
  @ready.map(frame => read_link("s/playback/{frame.zero_pad(6)}.jpg"))
}

// The edit in shot.json, with a letter for each frame, and how much of it is marked.
pub data Published { letters: Text, ready_count: Int, is_finished: Bool }

// Expects the disk to bear shot.json out. `lost` has the pictures whose files the test itself has
// removed or altered.
pub fn audit(lost: Str = "") -> Published {
  saved = read_shot()
  for picture in saved.pictures {
    if lost.contains(picture.letter) { continue }
    expect read_link("s/pictures/{picture.name}") == picture.letter
  }

  expect saved.open_frames() == saved.promised()
  if saved.is_finished {
    length = saved.letters.size
    expect saved.ready.size == length
    expect names_in("s/playback") == List.filled_by(length, at => "{(at + 1).zero_pad(6)}.jpg")
  }

  Published {
    letters: saved.letters.join(""),
    ready_count: saved.ready.size,
    is_finished: saved.is_finished,
  }
}

pub fn finished(letters: Str) -> Published {
  Published { letters, ready_count: letters.size, is_finished: true }
}
