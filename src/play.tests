import codec
import sha256

fn as_hunter() -> Play {
  var play = Play.new(:hunter, :easy, 1)
  play.move_computer()
  play
}

test "a line stays picked, so it can swim again after the computer's stroke" {
  var play = Play.new(:shoal, :easy, 1)
  play.pick(0)
  play.pick(2)
  play.swim(:south)
  play.move_computer()
  play.swim(:north)
  expect play.history.news().size == 2 and play.history.news()[1] == "The line ABC swims north."
}

test "a refused move says why, and doesn't use up the turn" {
  var play = Play.new(:shoal, :easy, 1)
  start = play.contest().game
  play.swim(:upstream)
  expect play.notice == "Pick a fish first, by its letter."
  play.pick(0)
  play.swim(:north)
  expect play.notice == "The only way out of the river is upstream."
    and play.contest().game == start
}

test "the player can't move for the computer" {
  var play = Play.new(:hunter, :easy, 1)
  start = play.contest().game
  play.wait()
  play.try_stroke(:paddle)
  play.confirm()
  expect play.contest().game == start
}

test "a stroke is previewed first, and then goes exactly as shown" {
  var play = as_hunter()
  (start, stroke) = (play.contest().game, each(Stroke.all))
  play.try_stroke(stroke)
  shown = play.preview?.game
  expect play.contest().game == start
  play.try_stroke(stroke)
  expect play.contest().game == shown and play.preview is none
}

test "a canceled preview can't be confirmed" {
  var play = as_hunter()
  play.try_stroke(:lunge)
  play.cancel()
  play.confirm()
  expect play.contest().to_move() == :human
}

test "arrows steer by the screen, and not by the hunter's left and right" {
  var play = as_hunter()
  strokes = Direction.all.map(direction => {
    play.steer(direction)
    play.preview?.stroke else panic("there's room for every stroke")
  })

  expect strokes == [:back, :turn_left, :paddle, :turn_right]
}

test "the computer makes the move that its level chooses" {
  level = each(Level.all)
  var play = Play.new(each(Side.all), level, 1)
  for _ in 0..8 {
    play.wait()
    play.try_stroke(:thrash)
    play.confirm()
    var rng = copy play.history.latest().rng
    expected = play.contest().game.after(computer.choose(play.contest().game, level, edit rng))
    play.move_computer()
    expect play.contest().game == expected
  }
}

test "during the computer's turn, fish can be picked but not moved" {
  var play = Play.new(:shoal, :easy, 1)
  play.wait()
  waiting = play.contest()
  play.pick(0)
  play.swim(:upstream)
  expect play.contest() == waiting and play.selection.ids == [0]

  // The line's first end is still there after the stroke.
  play.move_computer()
  play.pick(2)
  expect play.selection.ids == [0, 1, 2]
}

test "after a move, the next letter starts a new pick" {
  var play = Play.new(:shoal, :easy, 1)
  play.pick(6)
  if each(true, false) { play.wait() } else { play.swim(:north) }
  play.pick(7)
  expect play.selection.ids == [7]
}

test "a fish that has left the river is dropped, and can't be picked again" {
  var play = Play.new(:shoal, :easy, 1)
  while not play.contest().game.is_over() {
    for id, fish in copy play.contest().game.shoal.fish {
      if fish is :swimming(_) { continue }
      expect not play.selection.ids.has(id)
      play.pick(id)
      expect play.notice == "Fish {report.letter(id)} has left the river."
    }

    if play.selection.ids.is_empty()
        and play.contest().game.shoal.fish.find_where(fish => fish is :swimming(_)) is some(id) {
      play.pick(id)
    }

    play.swim(:upstream)
    play.wait()
    if play.contest().to_move() == :computer { play.move_computer() }
  }

  expect play.contest().game.shoal.escaped() > 0
}

test "nothing stays picked after the swap" {
  var play = Play.new(:shoal, :easy, 1)
  while not play.contest().game.is_over() {
    play.wait()
    play.move_computer()
  }

  play.pick(
    play.contest().game.shoal.fish.find_where(fish => fish is :swimming(_))
      else panic("some fish are left")
  )
  play.swap_sides()
  expect play.selection.ids.is_empty() and play.glide is none
}

// A digest of all the computer's moves in a match against a player who only waits and thrashes.
fn replies_digest(level: Level) -> Text {
  var play = Play.new(:shoal, level, 3), said = ""
  while play.contest().outcome() is none {
    if play.contest().can_swap() { play.swap_sides() }
    play.wait()
    play.try_stroke(:thrash)
    play.confirm()
    if play.contest().to_move() == :computer {
      play.move_computer()
      said.add(play.history.news().last() else panic("the computer has moved"))
    }
  }

  codec.hex(sha256.sha256(said)[..8])
}

// A saved match only opens if the computer would still make the same moves.
test "the computer's play for a seed is the same as in earlier versions" {
  expect Level.all.map(replies_digest)
    == ["91bfec3a26c84922", "119fd086028c200c", "4ad99abe273dd517"]
}
