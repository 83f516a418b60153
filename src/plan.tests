// Each letter stands for a picture, and a dot for a file that's missing.
fn compare(wanted: Str, shown: Str) -> Text {
  frames = wanted.bytes.map(letter => PictureId(Int(letter)))
  var links: Links = Map()
  for at, letter in shown.bytes {
    if letter != '.' { links[at + 1] = PictureId(Int(letter)) }
  }

  work = "link {stale(frames, links)} remove {leftovers(frames, links)}"
  "ready {ready(frames, links)} {if is_finished(frames, links) { "finished" } else { work }}"
}

test compare {
  "", ""           => "ready [] finished"
  "abc", "abc"     => "ready [1-3] finished"
  "abcde", "ab.dx" => "ready [1-2, 4] link [3, 5] remove []"
  "ab", "abc.e"    => "ready [1-2] link [] remove [5, 3]"
  "", "a"          => "ready [] link [] remove [1]"
}

test "a picture is misplaced only where the edit doesn't put it" {
  (a, b) = (PictureId(1), PictureId(2))
  expect misplaced([a, b, a], Map.of_pairs([(1, a), (2, a), (3, b), (4, a)]), a) == [2, 4]
}

test "when holds shift, only their edges are linked again" {
  expect compare("xaaaabbbb", "aaaabbbb") == "ready [2-4, 6-8] link [1, 5, 9] remove []"
}
