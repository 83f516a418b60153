// The text that the commands print.
import io
import printf
import ./edits { PictureId }
import ./history { History }
import ./manifest { Manifest }
import ./pictures
import ./shots { Shot }
import ./spans { Span }
import ./timeline { Timeline }

// Prints a line on standard error.
pub fn warn(message: Str) {
  io.print_error("conform: {printf.replace_control_chars(message)}")
}

pub fn headline(shot: Shot) -> Text {
  headline_of(shot.revision, shot.last_edit, shot.timeline.frames.size)
}

fn headline_of(revision: Int, description: Str, length: Int) -> Text {
  frames = length.with_noun("frame", "frames")
  "edit {revision} ({printf.replace_control_chars(description)}): {frames}"
}

pub fn history(past: History) -> List<Text> {
  lengths = past.lengths()
  List.filled_by(lengths.size, at => {
    revision = past.origin.revision + at
    headline_of(revision, past.description(revision), lengths[at])
  })
}

pub fn status(state: Manifest) -> List<Text> {
  var lines: List<Text> = [headline(state.shot), "ready: {span_list(state.ready)}"]
  waiting = gaps(state.ready, state.shot.timeline.frames.size)
  if not waiting.is_empty() { lines.push("not ready: {span_list(waiting)}") }
  lines.push(if state.finished { "finished" } else { "unfinished: run sync" })
  lines
}

// An exposure sheet, with a row for each run of one picture. A pinned frame starts a new row.
pub fn sheet(version: Timeline) -> List<Text> {
  frames = version.frames
  dialogue = Map.of(version.pins, pin => (Int(pin.frame), pin.dialogue))
  var lines: List<Text> = [row("frames", "picture", "dialogue")], first = 1
  for at, id in frames {
    last = at + 1
    if frames.get(at + 1) == id and not dialogue.has(last + 1) { continue }
    cue = if dialogue.get(first) is some(words) { "{first}: {words}" } else { "" }
    lines.push(row("{Span { first, last }}", "{Int(id)}", cue))
    first = last + 1
  }

  lines
}

pub fn catalog(shot: Shot) -> List<Text> {
  var exposures = Map<PictureId, Int>()
  for id in shot.timeline.frames { exposures.increment(id) }
  shot.picture_ids().map(id => {
    usage = if exposures.get(id) is some(count) {
      count.with_noun("frame", "frames")
    } else {
      "unused"
    }

    row(pictures.path_of(shot, id), usage, "from {shot.picture(id).source}")
  })
}

fn row(left: Str, middle: Str, right: Str) -> Text {
  line = "{left.pad_end(13)}  {middle.pad_end(9)}  {printf.replace_control_chars(right)}"
  line.trim_end()
}

fn span_list(runs: [Span]) -> Text {
  if runs.is_empty() { "none" } else { runs.map(run => "{run}").join(", ") }
}

fn gaps(runs: [Span], length: Int) -> List<Span> {
  var between = List<Span>(), next = 1
  for run in runs {
    if next < run.first { between.push(Span { first: next, last: run.first - 1 }) }
    next = run.last + 1
  }

  if next <= length { between.push(Span { first: next, last: length }) }
  between
}

expect span_list(gaps([Span { first: 2, last: 3 }, Span { first: 6, last: 6 }], 8)) == "1, 4-5, 7-8"
