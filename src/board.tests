import random
import ./computer
import ./game { Move, StartingLane }
import ./testing/marks { jaw_reach, marked_squares }

fn opening() -> Scene {
  game = Game.new(3)
  Scene { game, flow_of: game.hunter, shows_danger: true }
}

// The two rows of a square, with a slash between them.
fn text_at(scene: Scene, column: Int, lane: Int) -> Text {
  var frame = Frame.new((width, height))
  draw(edit frame, scene)
  screen = frame.text()
  rows = screen.lines()[1 + 2 * lane..3 + 2 * lane].map(row => {
    row.pad_end(3 * width).char_list()[7 * column..7 * column + 7].map(char => "{char}").join("")
  })

  rows.join("/")
}

test "a fish shows its letter" {
  expect text_at(opening(), 1, 0) == "><A>┼┼ /       "
  expect text_at(opening(), 0, 6) == "><L>┼┼ /       "
}

test "the water shows where it will flow, and which of it is the wake" {
  expect text_at(opening(), 6, 2) == "       /   ↑   "
  expect text_at(opening(), 9, 2) == "       / ~ ↙ ~ "
  expect text_at(opening(), 10, 3) == "       / ~ ← ~ "
}

test "squares that the jaw can reach are marked" {
  expect text_at(opening(), each(4, 5), 3) == "       / !   ! "
  expect text_at(opening(), 7, 4) == "       / ! ↓ ! "
  expect text_at(opening(), 3, 3) == "       /       "
}

test "just after a turn, the hunter lies across the river and its flanks are safe" {
  game = Game.new(3).after(:wait).after(:stroke(each(:turn_left, :turn_right)))
  scene = Scene { game, flow_of: game.hunter, shows_danger: true }
  expect text_at(scene, 6, 3) == "       /   ←   "
  expect text_at(scene, 7, each(2, 3, 4)).contains("█")
}

test "halfway through a lunge, the hunter has gone one square" {
  start = opening().game.after(:wait)
  halfway = Scene {
    game: start.after(:stroke(:lunge)),
    flow_of: start.hunter,
    glide: Glide { from: start, frame: 3 },
  }

  paddled = Scene { game: start.after(:stroke(:paddle)), flow_of: start.hunter }
  for column in 0..columns {
    expect text_at(halfway, column, 3) == text_at(paddled, column, 3)
  }
}

test "all through a game, the marks go by the jaw's reach alone" (lane: StartingLane, seed: u32) {
  set_time_limit(120s)
  var game = Game.new(lane), rng = random.new(seed)
  while not game.is_over() {
    game = game.after(computer.choose(game, :easy, edit rng))
    if game.is_over() or game.to_move is :shoal { continue }

    var frame = Frame.new((width, height))
    draw(edit frame, Scene { game, flow_of: game.hunter, shows_danger: true })
    expect marked_squares(frame.text().lines()) == jaw_reach(game)
  }
}

// The hunter after none to three left turns in midstream.
fn turned_left(turns: Int) -> Scene {
  var game = Game.new(3).after(:wait).after(:stroke(:lunge))
  for _ in 0..turns {
    game = game.after(:wait).after(:stroke(:turn_left)).after(:wait).after(:stroke(:thrash))
  }

  Scene { game, flow_of: game.hunter }
}

test "every arrow points where its water goes" {
  scene = turned_left(each(0..4))
  ways = Map.of_pairs([
    ("←", (-1, 0)),
    ("→", (1, 0)),
    ("↑", (0, -1)),
    ("↓", (0, 1)),
    ("↖", (-1, -1)),
    ("↗", (1, -1)),
    ("↙", (-1, 1)),
    ("↘", (1, 1)),
  ])
  for column in 0..columns {
    for lane in 0..lanes {
      to = scene.flow_of.flow(Square { column, lane }) else continue
      mark = text_at(scene, column, lane).char_list()[11]
      expect ways.get("{mark}") == (to.column - column, to.lane - lane)
    }
  }
}

test "the hunter's red eyes are drawn on the jaw's square" {
  scene = turned_left(each(0..4))
  var frame = Frame.new((width, height)), eyes = Set<Square>()
  draw(edit frame, scene)
  for y, row in frame.runs() {
    var x = 0
    for run in row {
      if run.style.color == :numbered(196) or run.style.background == :numbered(196) {
        eyes.add(Square { column: x / 7, lane: (y - 1) / 2 })
      }

      x += run.text.char_count()
    }
  }

  expect eyes.keys() == [scene.game.hunter.jaw()]
}

// Random strokes take the hunter to the banks and the ends, where the computer seldom goes.
test "any move can be drawn partway, clear of the banks" (lane: StartingLane, seed: u32) {
  set_time_limit(120s)
  var game = Game.new(lane), rng = random.new(seed)
  empty_banks = banks(opening())
  while not game.is_over() {
    move: Move = match game.to_move {
      :shoal => computer.choose(game, :easy, edit rng)
      :hunter => :stroke(Stroke.all[rng.below(Stroke.all.size)])
    }

    next = game.after(move) catch _ { continue }
    motion = Glide { from: game, frame: 1 + rng.below(glide.frames - 1) }
    expect banks(Scene { game: next, flow_of: game.hunter, glide: motion }) == empty_banks
    game = next
  }
}

fn banks(scene: Scene) -> Text {
  var frame = Frame.new((width, height))
  draw(edit frame, scene)
  screen = frame.text()
  "{screen.lines()[0]}/{screen.lines()[height - 1]}"
}
