import ./spans { Span }

fn span(first: FrameNumber, last: FrameNumber) -> Span { Span { first, last } }

// Frames 1 to 5 show pictures 1 to 5.
fn pinned_at(frame: FrameNumber) -> Timeline {
  var timeline = Timeline.new()
  timeline.apply(:insert(1, List.filled_by(5, at => PictureId(at + 1)), 1, none))
  timeline.pin(frame, "oh")
  timeline
}

test "a refusal says what would happen to the pinned frame" {
  var timeline = pinned_at(3)
  expect timeline.apply(:hold(1, 2, none)) fails Refusal.moves_pin(_, 5)
  expect timeline.apply(:cut(span(3, 5))) fails Refusal.cuts_pin(_)
}

test "a pinned frame can't slide along a hold" {
  var timeline = pinned_at(1)
  timeline.apply(:hold(1, 4, none))
  timeline.pin(3, "no")
  expect timeline.apply(:cut(span(2, 2))) fails Refusal.moves_pin(Pin { frame: 3, .. }, 2)
}

test "pins are kept in order, one to a frame, until they're taken off" {
  var timeline = pinned_at(3)
  timeline.pin(1, "ah")
  expect timeline.pins.map(pin => pin.dialogue) == ["ah", "oh"]
  expect timeline.pin(3, "no") fails Refusal.already_pinned(_)
  expect timeline.pin(6, "no") fails edits.OutOfRange.no_such_frame(6, 5)
  expect timeline.unpin(2) fails Refusal.not_pinned(2)
  timeline.unpin(3)
  expect timeline.apply(:cut(span(2, 3))) succeeds
}

// The model is a row of cards on a table, numbered 1 to 5. A card that's added has the number 0.
// An edit is allowed exactly when the pinned card still lies in its place.
fn expect_like_cards(change: Edit, cards: [Int], added_picture: Int) {
  for frame in 1..=5 {
    var timeline = pinned_at(frame)
    if cards.get(frame - 1) == frame {
      timeline.apply(change)
      expect timeline.frames
        == cards.map(card => PictureId(if card == 0 { added_picture } else { card }))
    } else {
      expect timeline.apply(change) fails Refusal.moves_pin(_, _) | Refusal.cuts_pin(_)
      expect timeline == pinned_at(frame)
    }
  }
}

test "every small insert and hold, with every cut, agrees with a row of cards" {
  (after, count, first, last) = (each(0..=5), each(1..=2), each(1..=5), each(1..=5))
  cut = if first <= last { span(first, last) } else { none }
  var cards: List<Int> = [1, 2, 3, 4, 5]
  for _ in 0..count { cards.insert(after, 0) }
  cards.retain(card => card < first or card > last)

  expect_like_cards(:insert(after + 1, [PictureId(9)], count, cut), cards, 9)
  if after > 0 { expect_like_cards(:hold(after, count, cut), cards, after) }
}

test "every small cut and move agrees with a row of cards" {
  first = each(1..=5)
  last = each(first..=5)
  var cards: List<Int> = [1, 2, 3, 4, 5]
  cards.retain(card => card < first or card > last)
  expect_like_cards(:cut(span(first, last)), cards, 0)

  to = each(1..=cards.size + 1)
  for card in reverse first..last + 1 { cards.insert(to - 1, card) }
  expect_like_cards(:move(span(first, last), to), cards, 0)
}

test "a pinned frame can be reshot" {
  var timeline = pinned_at(3)
  timeline.apply(:reshoot(span(2, 3), PictureId(9)))
  expect timeline.frames.map(picture => Int(picture)) == [1, 9, 9, 4, 5]
}
