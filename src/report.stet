// The text that the commands print.
import printf
import ./manifest { Manifest }
import ./shots { Shot }
import ./spans { Span }

pub fn headline(shot: Shot) -> Text {
  length = shot.timeline.frames.size.with_noun("frame", "frames")
  "edit {shot.revision} ({printf.replace_control_chars(shot.last_edit)}): {length}"
}

pub fn status(state: Manifest) -> List<Text> {
  var lines: List<Text> = [headline(state.shot), "ready: {span_list(state.ready)}"]
  waiting = gaps(state.ready, state.shot.timeline.frames.size)
  if not waiting.is_empty() { lines.push("not ready: {span_list(waiting)}") }
  lines.push(if state.finished { "finished" } else { "unfinished: run sync" })
  lines
}

fn span_list(runs: [Span]) -> Text {
  if runs.is_empty() { "none" } else { runs.map(run => "{run}").join(", ") }
}

fn gaps(runs: [Span], length: Int) -> List<Span> {
  var between = List<Span>(), next = 1
  for run in runs {
    if next < run.first { between.push(Span { first: next, last: run.first - 1 }) }
    next = run.last + 1
  }

  if next <= length { between.push(Span { first: next, last: length }) }
  between
}

expect span_list(gaps([Span { first: 2, last: 3 }, Span { first: 6, last: 6 }], 8)) == "1, 4-5, 7-8"
