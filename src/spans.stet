// Frame numbers, which count from 1, and unbroken runs of them.
import json { Json }

// Playback files have six digits, so that they sort by name.
pub const digits = 6
pub const max_frames = 999_999

pub type FrameNumber = Int where 1 <= it <= max_frames
pub type FrameCount = Int where 1 <= it <= max_frames

// Both ends are included.
pub data Span { first: FrameNumber, last: FrameNumber } where first <= last

pub Span is Json

pub Span is Shown {
  fn text(self) -> Text {
    if @first == @last { "{@first}" } else { "{@first}-{@last}" }
  }
}

pub fn Span.has(self, frame: Int) -> Bool { @first <= frame <= @last }

pub fn Span.length(self) -> Int { @last - @first + 1 }

pub fn parse_frame(text: Str) -> FrameNumber? { FrameNumber.of(try text.parse_digits(10)) }

// Reads "7" or "7-12".
pub fn parse(text: Str) -> Span? {
  (start, end) = text.cut('-')
  first = try parse_frame(start)
  last = try parse_frame(end else start)
  if first <= last { Span { first, last } } else { none }
}

test "a span reads back from its text" (span: Span) { expect parse("{span}") == span }

test "what isn't a span is rejected" {
  expect parse(each("", "0", "-3", "3-", "5-4", "1-2-3", "1000000", "+1", "x")) is none
}
