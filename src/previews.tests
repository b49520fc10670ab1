// What the hunter sees of a stroke before making it, and the words that tell of it.
import random
import ./computer
import ./game { Game }
import ./hunter { Stroke }
import ./report
import ./testing/keystrokes { keys_for, left, letter_at }
import ./testing/places { screen_at }
import ./testing/screen { Screen }

test "a preview draws the position after the stroke, and Esc drops it" {
  var seen = Screen.new()
  seen.press("1s", until: :at_rest)
  before = seen.pieces()
  seen.press("l", until: :at_rest)
  previewed = seen.pieces()
  seen.press("\x1b", until: :replied)
  expect seen.pieces() == before and previewed != before

  seen.press("l", until: :at_rest)
  seen.press("l", until: :handled)
  expect seen.contest().game.turns_left == 39 and seen.pieces() == previewed
}

test "a preview's prompt says that Esc drops it" {
  prompt = Screen.after(["s", "l"]).text.lines()[21]
  expect prompt == "Press the same key again, or Enter, to make this stroke. Esc drops it."
}

test "a preview tells of a catch, and then so does the news" {
  var seen = Screen.after(["s", "ll", "ll", left])
  expect seen.news() == "Preview: The spinosaurus paddles. B is caught!"
  seen.press("\r", until: :at_rest)
  expect seen.news().starts_with("The spinosaurus paddles. B is caught!")
  expect seen.text.contains("Caught 1")
}

// What a stroke does, worked out from the two positions without the code that words it.
fn stroke_in_words(before: Game, stroke: Stroke) -> Text {
  after = before.after(:stroke(stroke))
  var caught = List<Text>(), pushed = List<Text>(), pulled = List<Text>(), jammed = List<Text>()
  for id, fish in before.shoal.fish {
    :swimming(from) = fish else continue
    name = "{letter_at(before, from)}"
    if after.shoal.fish[id] is :caught {
      caught.push(name)
    } else if after.shoal.fish[id] != fish {
      if before.hunter.is_beside(from) { pushed.push(name) } else { pulled.push(name) }
    } else if before.hunter.flow(from) is some(to)
        and before.shoal.fish.count(
          other => other is :swimming(at) and before.hunter.flow(at) == to
        ) > 1 {
      jammed.push(name)
    }
  }

  verb = match stroke {
    :paddle => "paddles"
    :lunge => "lunges"
    :turn_left => "turns left"
    :turn_right => "turns right"
    :back => "backs up"
    :thrash => "thrashes"
  }

  "The spinosaurus {verb}."
    + sentence(caught, "is caught!", "are caught!")
    + sentence(pushed, "is pushed aside.", "are pushed aside.")
    + sentence(pulled, "is pulled along.", "are pulled along.")
    + sentence(jammed, "stays put.", "jam and stay put.")
}

fn sentence(names: [Text], one: Str, many: Str) -> Text {
  if names.is_empty() {
    ""
  } else {
    " {names.join(", ")} {if names.size == 1 { one } else { many }}"
  }
}

// Types all of the stroke's keys but the one that makes it, and returns that one.
fn preview(edit seen: Screen, stroke: Stroke) -> Text {
  typed = keys_for(seen.contest().game, :stroke(stroke))
  seen.press(typed[..typed.size - 1], until: :replied)
  typed.last_bytes(1)
}

// Previews every legal stroke, one after another, and makes each on a copy of the screen. Then it
// makes the chosen one, or thrashes if that's illegal. Returns what the previews said.
fn check_previews(edit seen: Screen, chosen: Stroke) -> List<Text> {
  game = seen.contest().game
  var said = List<Text>(), next = Stroke.thrash
  for stroke in Stroke.all {
    _ = game.after(:stroke(stroke)) catch _ { continue }
    if stroke == chosen { next = stroke }
    words = stroke_in_words(game, stroke)
    last_key = preview(edit seen, stroke)
    expect seen.news() == "Preview: {words}"
    said.push(words)

    var made = copy seen
    made.press(last_key, until: :handled)
    expect made.news().ends_with(words) and not made.news().contains("Preview")
  }

  // The words last after the pieces have arrived, and after the computer's reply.
  seen.press("\x1b", until: :replied)
  last_key = preview(edit seen, next)
  seen.wait_until(:at_rest)
  expect seen.news() == "Preview: {stroke_in_words(game, next)}"
  seen.press(last_key, until: :replied)

  // A reply that ends the game has the news to itself, since the scores need the room.
  has_reply_ended_it = seen.contest().game.is_over() and seen.contest().game.to_move is :hunter
  expect seen.news().starts_with(stroke_in_words(game, next)) == not has_reply_ended_it
  said
}

// Plays the opening, and then hunts to the end of the game as the computer would.
fn hunt_checking_previews(edit seen: Screen, opening: [Stroke]) -> List<Text> {
  var rng = random.new(1), said = List<Text>()
  while not seen.contest().game.is_over() {
    game = seen.contest().game
    :stroke(hunting) = computer.choose(game, :easy, edit rng) else panic("it's the hunter's turn")
    said.append(check_previews(edit seen, opening.get(40 - game.turns_left) else hunting))
  }

  said
}

test "all through a game, a preview says what the stroke does, and the news agrees" (
  seed: u64,
  opening: List<Stroke>,
) {
  set_time_limit(120s)
  var seen = Screen.new(seed)
  seen.press("1s", until: :replied)
  _ = hunt_checking_previews(edit seen, opening)
}

test "in the second game too, previews tell in full of catches, pushes, pulls and jams" {
  set_time_limit(120s)
  var seen = screen_at(:first_game_over)
  seen.press("s", until: :replied)

  // This opening turns the wake toward the shoal.
  said = hunt_checking_previews(edit seen, [:lunge, :turn_left, :thrash, :turn_left])
  expect said.any(words => words.size > 80)
  for event in ["is caught!", "is pushed", "is pulled", "jam and"] {
    expect said.any(words => words.contains(event))
  }
}

// The computer's fish keep their distance, so a stroke seldom moves several of them.
test "a stroke through a crowd of waiting fish is put in the right words" {
  var rng = random.new(1), said = ""
  for _ in 0..50 {
    var game = Game.new(3).after(:wait).after(:stroke(:lunge)).after(:wait).after(:stroke(:lunge))
    while not game.is_over() {
      before = game.after(:wait)
      stroke = Stroke.all[rng.below(Stroke.all.size)]
      game = before.after(:stroke(stroke)) catch _ { continue }
      words = report.describe(before, :stroke(stroke), game)
      expect words == stroke_in_words(before, stroke)
      said.add(words)
    }
  }

  expect said.contains("are pushed") and said.contains("are pulled")
}
