import ./testing/diagram { hunter_in, shoal_in }

fn after_stroke_in(picture: Str, stroke: Stroke) -> Game {
  start = Game { shoal: shoal_in(picture), hunter: hunter_in(picture), to_move: :hunter }
  start.after(:stroke(stroke))
}

test "twelve fish start swimming, and they move first" {
  game = Game.new(each(1..=5))
  expect game.shoal.swimming() == 12
  expect game.after(:stroke(:paddle)) fails Refusal.out_of_turn
  expect game.after(:wait).after(:wait) fails Refusal.out_of_turn
}

test "the game ends when the last fish is caught" {
  game = after_stroke_in("TSJ.a", :lunge)
  expect game.shoal.caught() == 1 and game.is_over()
  expect game.after(:wait) fails Refusal.out_of_turn
}

test "a lunge can't pass over a fish" {
  expect after_stroke_in("TSJab", :lunge) fails Refusal.fish_in_the_way
}

test "a fish that can't be pushed aside stops the tail from swinging" {
  expect after_stroke_in(each(".a/TSJ", ".b/.a/TSJ"), :turn_right) fails Refusal.fish_in_the_way
  expect after_stroke_in("/.a/TSJ", :turn_right).shoal == shoal_in(".a")
}

test "the hunter can't turn twice running, or leave the river" {
  turned = after_stroke_in("/TSJ..a", :turn_left).after(:wait)
  expect turned.after(:stroke(:turn_right)) fails Refusal.too_slow
  expect turned.after(:stroke(:paddle)) fails Refusal.aground
}

test "night falls after forty turns" {
  var game = Game.new(3)
  for _ in 0..40 { game = game.after(:wait).after(:stroke(:thrash)) }
  expect game.is_over() and game.shoal.swimming() == 12
}
