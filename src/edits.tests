import ./spans

// Each letter stands for a picture.
fn ids(letters: Str) -> List<PictureId> { letters.bytes.map(letter => PictureId(Int(letter))) }

fn span(text: Str) -> Span { spans.parse(text) else panic("not a span") }

fn applied(letters: Str, change: Edit) -> Text {
  var frames = ids(letters)
  apply(edit frames, change)
  frames.map(picture => "{Char(u8(Int(picture)))}").join("")
}

test applied {
  "", :insert(1, ids("ab"), 1, none)           => "ab"
  "abc", :insert(4, ids("xy"), 2, none)        => "abcxxyy"
  "abc", :insert(2, ids("x"), 1, none)         => "axbc"
  "abcd", :insert(2, ids("x"), 1, span("3"))   => "axbd"
  "abcd", :insert(3, ids("x"), 1, span("2-3")) => "axd"
  "abc", :hold(2, 2, none)                     => "abbbc"
  "abcd", :hold(3, 2, span("1-2"))             => "cccd"
  "abbc", :reshoot(span("2-3"), ids("x")[0])   => "axxc"
  "abc", :cut(span("1-3"))                     => ""
  "abcde", :move(span("1-2"), 4)               => "cdeab"
  "abcde", :move(span("4"), 2)                 => "adbce"
}

test "a hold's extra frames are new, and come after the frame that's held" {
  var frames = new_ids(0, 2)
  follow(edit frames, :hold(1, 1, none), 7)
  expect frames.map(id => (id.added_by, id.nth)) == [(0, 0), (7, 0), (0, 1)]
}

test "an edit can't name a frame past the end" {
  change: Edit = each(
    :insert(5, ids("x"), 1, none),
    :hold(5, 1, none),
    :hold(1, 9, span("5")),
    :reshoot(span("2-5"), PictureId(1)),
    :cut(span("5")),
    :move(span("5"), 1),
    :move(span("1-3"), 3),
  )
  expect applied("abc", change) fails OutOfRange.no_such_frame(5, 3)
}

test "the last six-digit frame is allowed, and no more" {
  expect applied("a", :hold(1, 999_998, none)).size == 999_999
  expect applied("a", :hold(1, 999_999, none)) fails OutOfRange.too_long
  expect applied("", :insert(1, ids("ab"), 500_000, none)) fails OutOfRange.too_long
}
