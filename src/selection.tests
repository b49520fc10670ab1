import random
import ./testing/diagram { shoal_in }
import ./river { Square }

fn picked(picture: Str, ids: [FishId]) -> Selection {
  var selection = Selection.new()
  for id in ids { selection.pick(shoal_in(picture), id) }
  selection
}

fn followed_to(picture: Str) -> List<FishId> {
  var selection = picked("abc", [0, 2])
  selection.follow(shoal_in(picture))
  selection.ids
}

test "two ends pick the line between them, in either order" {
  expect picked(each("acb", "b/c/a"), [0, 1]).ids == [0, 1, 2]
}

test "a fish that makes no line, or a third fish, starts afresh" {
  expect picked("a.b", [0, 1]).ids == [1]
  expect picked("abc", [0, 1, 2]).ids == [2]
}

test "a line that loses its leader stays picked" { expect followed_to(".ab") == [0, 1] }

test "a line that's broken up is dropped, even if another fish fills the gap" {
  expect followed_to(each("a.c", "ab/..c", "adc/.b")).is_empty()
}

test "any two letters pick the line between them if there is one, or else the second" (seed: u32) {
  // Twelve fish on sixteen squares make many lines, and some gaps.
  var squares = List.filled_by(16, at => Square { column: at / 4, lane: at % 4 })
  var rng = random.new(seed), crowd = Shoal.new()
  rng.shuffle(edit squares)
  for id in 0..size { crowd.fish[id] = :swimming(squares[id]) }

  var selection = Selection.new()
  (one, other) = (rng.below(size), rng.below(size))
  selection.pick(crowd, one)
  selection.pick(crowd, other)

  span = steps(squares[one], squares[other])
  between = List.filled_by(size, id => id).filter(id => {
    steps(squares[one], squares[id]) + steps(squares[id], squares[other]) == span
  })

  is_straight =
    squares[one].column == squares[other].column or squares[one].lane == squares[other].lane
  expected: List<Int> = if is_straight and between.size == span + 1 { between } else { [other] }
  expect selection.ids.map(id => Int(id)) == expected
  expect selection.line(crowd) is some(line) and line.is_touching(crowd)
}

fn steps(from: Square, to: Square) -> Int {
  (from.column - to.column).abs() + (from.lane - to.lane).abs()
}
