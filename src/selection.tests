import ./diagram { shoal_in }

fn picked(picture: Str, ids: [FishId]) -> Selection {
  var selection = Selection.new()
  for id in ids { selection.pick(shoal_in(picture), id) }
  selection
}

fn followed_to(picture: Str) -> List<FishId> {
  var selection = picked("abc", [0, 2])
  selection.follow(shoal_in(picture))
  selection.ids
}

test "two ends pick the line between them, in either order" {
  expect picked(each("acb", "b/c/a"), [0, 1]).ids == [0, 1, 2]
}

test "a fish that makes no line, or a third fish, starts afresh" {
  expect picked("a.b", [0, 1]).ids == [1]
  expect picked("abc", [0, 1, 2]).ids == [2]
}

test "a line that loses its leader stays picked" { expect followed_to(".ab") == [0, 1] }

test "a line that's broken up is dropped, even if another fish fills the gap" {
  expect followed_to(each("a.c", "ab/..c", "adc/.b")).is_empty()
}
