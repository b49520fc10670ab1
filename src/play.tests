fn as_hunter() -> Play {
  var play = Play.new(:hunter, :easy, 1)
  play.move_computer()
  play
}

test "a line stays picked, so it can swim again after the computer's stroke" {
  var play = Play.new(:shoal, :easy, 1)
  play.pick(0)
  play.pick(2)
  play.swim(:south)
  play.move_computer()
  play.swim(:north)
  expect play.news.size == 2 and play.news[1] == "The line ABC swims north."
}

test "a refused move says why, and doesn't use up the turn" {
  var play = Play.new(:shoal, :easy, 1)
  start = play.contest.game
  play.swim(:upstream)
  expect play.notice == "Pick a fish first, by its letter."
  play.pick(0)
  play.swim(:north)
  expect play.notice == "The only way out of the river is upstream." and play.contest.game == start
}

test "the player can't move for the computer" {
  var play = Play.new(:hunter, :easy, 1)
  start = play.contest.game
  play.wait()
  play.try_stroke(:paddle)
  play.confirm()
  expect play.contest.game == start
}

test "a stroke is previewed first, and then goes exactly as shown" {
  var play = as_hunter()
  (start, stroke) = (play.contest.game, each(Stroke.all))
  play.try_stroke(stroke)
  shown = play.preview?.game
  expect play.contest.game == start
  play.try_stroke(stroke)
  expect play.contest.game == shown and play.preview is none
}

test "a canceled preview can't be confirmed" {
  var play = as_hunter()
  play.try_stroke(:lunge)
  play.cancel()
  play.confirm()
  expect play.contest.to_move() == :human
}

test "arrows steer by the screen, and not by the hunter's left and right" {
  var play = as_hunter()
  strokes = Direction.all.map(direction => {
    play.steer(direction)
    play.preview?.stroke else panic("there's room for every stroke")
  })

  expect strokes == [:back, :turn_left, :paddle, :turn_right]
}

test "the computer makes the move that its level chooses" {
  level = each(Level.all)
  var play = Play.new(each(Side.all), level, 1)
  for _ in 0..8 {
    play.wait()
    play.try_stroke(:thrash)
    play.confirm()
    var rng = copy play.rng
    expected = play.contest.game.after(computer.choose(play.contest.game, level, edit rng))
    play.move_computer()
    expect play.contest.game == expected
  }
}
