import ./swim { Line }

// Plays these moves from the start, and describes the last.
fn last_of(moves: [Move]) -> Text {
  var game = Game.new(3), text = ""
  for move in moves {
    next = game.after(move)
    text = describe(game, move, next)
    game = next
  }

  text
}

fn unopposed(strokes: [Stroke]) -> List<Move> {
  var moves = List<Move>()
  for stroke in strokes { moves.extend([:wait, :stroke(stroke)]) }
  moves
}

test "a swim names its fish" {
  first = Square { column: 1, lane: 0 }
  last = Square { column: 1, lane: 2 }
  expect last_of([:swim(Line { first, last }, :south)]) == "The line ABC swims south."
  expect last_of([:swim(Line { first, last: first }, :upstream)]) == "Fish A swims upstream."
  expect last_of([:wait]) == "The shoal waits."
}

test "a stroke says who is caught and who jams" {
  expect last_of(unopposed([:lunge])) == "The spinosaurus lunges."
  expect last_of(unopposed([:turn_right, :paddle, :turn_left, :paddle, :lunge, :lunge]))
    == "The spinosaurus lunges. C is caught!"
  expect last_of(unopposed([:lunge, :turn_left, :thrash, :turn_left, :paddle]))
    == "The spinosaurus paddles. C, D jam and stay put."
}

test "a ride is followed by a push and a pull" {
  c = Square { column: 1, lane: 2 }
  var moves = unopposed([:lunge, :turn_left, :thrash, :turn_left])
  moves.push(:swim(Line { first: c, last: c }, :ride))
  expect last_of(moves) == "Fish C rides the wake."
  moves.push(:stroke(:thrash))
  expect last_of(moves) == "The spinosaurus thrashes. C is pushed aside. D is pulled along."
}

test "a fish that swims out of the river gets through" {
  var moves = List<Move>()
  for column in 1..=10 {
    at = Square { column, lane: 0 }
    moves.extend([:swim(Line { first: at, last: at }, :upstream), :stroke(:thrash)])
  }

  expect last_of(moves[..19]) == "Fish A swims upstream. A gets through!"
}
