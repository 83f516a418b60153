// Compares the edit with what the playback folder shows. Nothing here knows of earlier edits, so
// an interrupted update leaves no work that the next one has to finish first.
import ./edits { PictureId }
import ./spans { Span, max_frames }

// The picture that each numbered playback file is a link to.
pub type Links = Map<Int, PictureId>

pub spec fn matches(frames: [PictureId], links: Links, frame: Int) -> Bool {
  1 <= frame <= frames.size and links.get(frame) == frames[frame - 1]
}

// It has no gaps and no leftover frames.
pub spec fn is_complete(frames: [PictureId], links: Links) -> Bool {
  (every frame in 1..frames.size + 1 { matches(frames, links, frame) })
    and (every frame, _ in links { frame <= frames.size })
}

pub fn ready(frames: [PictureId], links: Links) -> List<Span> {
  require frames.size <= max_frames

  // Every frame in a ready range matches the edit, and every frame that matches is in one.
  claim every span in result {
    every frame in span.first..span.last + 1 { matches(frames, links, frame) }
  }

  claim every frame in 1..frames.size + 1 {
    if matches(frames, links, frame) {
      any span in result { span.has(frame) }
    }
  }

  // They're in order, with a gap between each and the next.
  claim every at in 1..result.size { result[at - 1].last + 1 < result[at].first }

  var runs = List<Span>()
  for frame in 1..frames.size + 1 {
    if links.get(frame) != frames[frame - 1] { continue }
    if runs.last() is some(run) and run.last == frame - 1 {
      runs[runs.size - 1] = Span { first: run.first, last: frame }
    } else {
      runs.push(Span { first: frame, last: frame })
    }
  }

  runs
}

// The frames that need a new link, in playing order.
pub fn stale(frames: [PictureId], links: Links) -> List<Int> {
  // No frame that's right is touched, and none that's wrong is left out.
  claim every frame in result {
    1 <= frame <= frames.size and not matches(frames, links, frame)
  }

  claim every frame in 1..frames.size + 1 { matches(frames, links, frame) or result.has(frame) }

  claim every at in 0..result.size {
    every later in at + 1..result.size { result[at] < result[later] }
  }

  var wrong = List<Int>()
  for frame in 1..frames.size + 1 {
    if links.get(frame) != frames[frame - 1] { wrong.push(frame) }
  }

  wrong
}

// The links past the end of the edit. The highest is first, so that removing them opens no gap.
pub fn leftovers(frames: [PictureId], links: Links) -> List<Int> {
  claim every frame in result { frame > frames.size and links.has(frame) }
  claim every frame, _ in links { frame <= frames.size or result.has(frame) }

  links.keys().filter(frame => frame > frames.size).sorted().reversed()
}

// The frames that are links to this picture, and shouldn't be.
pub fn misplaced(frames: [PictureId], links: Links, picture: PictureId) -> List<Int> {
  claim every frame in result {
    links.get(frame) == picture and not matches(frames, links, frame)
  }

  claim every frame, id in links {
    id != picture or matches(frames, links, frame) or result.has(frame)
  }

  links.keys().filter(frame => links.get(frame) == picture and frames.get(frame - 1) != picture)
}

pub fn is_finished(frames: [PictureId], links: Links) -> Bool {
  claim result == is_complete(frames, links)

  stale(frames, links).is_empty() and leftovers(frames, links).is_empty()
}
