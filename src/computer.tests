import ./game { StartingLane }

fn after_random_moves(lane: StartingLane, seed: u32, count: Int) -> Game {
  var game = Game.new(lane), rng = random.new(seed)
  for _ in 0..count {
    if rng.choice(legal_choices(game)) is some(choice) { game = choice.next }
  }

  game
}

// An illegal choice would fail here.
fn escapes(shoal_level: Level, hunter_level: Level) -> Int {
  var total = 0
  for lane in 1..=5 {
    var game = Game.new(lane), rng = random.new(lane)
    while not game.is_over() {
      level = if game.to_move is :shoal { shoal_level } else { hunter_level }
      game = game.after(choose(game, level, edit rng))
    }

    total += game.shoal.escaped()
  }

  total
}

fn worth_without_cutoffs(choice: Choice, depth: Int) -> Int {
  side = choice.move.side()
  if depth == 0 or choice.next.is_over() { return for_side(side, choice.score) }
  replies = legal_choices(choice.next).sorted_by(reply => for_side(side, reply.score))
  outcomes =
    replies.first_items(search_width).map(reply => -worth_without_cutoffs(reply, depth - 1))
  outcomes.min() else panic("there's always a move")
}

test "it considers every touching line, once" (lane: StartingLane, seed: u32) {
  game = after_random_moves(lane, seed, 20)
  var count = 0
  for one in game.shoal.fish {
    for other in game.shoal.fish {
      (:swimming(first), :swimming(last)) = (one, other) else continue
      line = Line { first, last }
      expect lines(game.shoal).has(line) == line.is_touching(game.shoal)
      if line.is_touching(game.shoal) { count += 1 }
    }
  }

  expect lines(game.shoal).size == count
}

test "cutting the search short doesn't change what a move is worth" {
  game = after_random_moves(3, 7, each(30, 31, 77))
  for choice in legal_choices(game).first_items(6) {
    expect worth(choice, 3, -beyond_any_score, beyond_any_score) == worth_without_cutoffs(choice, 3)
  }
}

test "a higher level wins its matches against a lower one" {
  set_time_limit(120s)
  expect escapes(:normal, :easy) > escapes(:easy, :normal)
  expect escapes(:hard, :normal) > escapes(:normal, :hard)
}

test "between equals, a third to two thirds of the fish get through" {
  expect 20 <= escapes(:normal, :normal) <= 40
}

test "each level picks the best move that it can see, at its own depth" {
  set_time_limit(120s)
  (level, shoal_depth, hunter_depth) =
    each((Level.easy, 1, 1), (Level.normal, 2, 3), (Level.hard, 4, 5))
  game = after_random_moves(3, 7, each(20..60))
  depth = if game.to_move is :shoal { shoal_depth } else { hunter_depth }
  worths = Map.of(
    legal_choices(game),
    choice => (choice.move, worth(choice, depth - 1, -beyond_any_score, beyond_any_score)),
  )
  var rng = random.new(1)
  expect worths.get(choose(game, level, edit rng)) == worths.values().max()
}

test "the last fish swim out as soon as they can, however far away the hunter is" {
  var game = Game.new(3), rng = random.new(2)
  while not game.is_over() {
    can_finish = legal_choices(game).any(choice => choice.next.shoal.swimming() == 0)
    game = game.after(choose(game, :easy, edit rng))
    expect game.is_over() == can_finish
    if can_finish { return }

    // The hunter goes to the downstream end, and stays there.
    game = game.after(:stroke(if game.turns_left > 37 { :lunge } else { :thrash }))
    expect not game.is_over()
  }
}
