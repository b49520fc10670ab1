import random

const first_move =
  `{"swim":[{"first":{"column":1,"lane":0},"last":{"column":1,"lane":2}},"upstream"]}`

fn file_with(moves: Str, taken_back: Str = "0") -> Text {
  `{"setup":{"side":"shoal","level":"normal","seed":3},"moves":[`
    + moves
    + `],"taken_back":`
    + taken_back
    + `}`
}

// Makes the next move or the swap. The player chooses as the easy level would.
fn History.advance(edit self, edit rng: random.Rng) {
  contest = @latest().contest
  match contest.to_move() {
    some(:human) => @play(computer.choose(contest.game, :easy, edit rng))
    some(:computer) => @reply()
    none => if contest.can_swap() { @swap_sides() }
  }
}

fn whole_match(side: Side) -> History {
  var history = History.new(Start { side, seed: u64.max_value() }, :easy)
  var rng = random.new(1)
  while history.latest().contest.outcome() is none { history.advance(edit rng) }
  history
}

test "a file in the first version's format opens, and is written the same again" {
  contents = file_with(first_move + `,{"stroke":"lunge"},"wait"`, "2")
  history = decode(contents) else panic("it didn't open")
  expect history.news() == ["The spinosaurus lunges.", "The shoal waits."]
  expect history.taken_back == 2 and encode(history) == contents
}

test "a match with take-backs reopens as it was, wherever it was left" (
  side: Side,
  seed: u64,
  steps: u8,
) {
  var history = History.new(Start { side, seed }, :easy), rng = random.new(seed)
  for _ in 0..steps {
    if rng.below(12) == 0 { _ = history.take_back() } else { history.advance(edit rng) }
    if history.latest().contest.can_swap() { history.choose_second_level(Level.all[rng.below(3)]) }
  }

  opened = decode(encode(history)) else panic("it didn't open")
  expect opened.start == history.start and opened.taken_back == history.taken_back
  expect opened.levels == history.levels
  expect opened.positions.map(one => (one.contest, one.rng.stand_in(), one.words))
    == history.positions.map(one => (one.contest, one.rng.stand_in(), one.words))
}

test "a file that's cut short anywhere is refused" {
  contents = encode(whole_match(each(Side.all)))
  expect decode(contents) is not none
  for size in 0..contents.size { expect decode(contents[..size]) is none }
}

test "a match that wasn't legally played is refused" {
  moves: Text = each(
    `{"stroke":"lunge"}`,  // out of turn
    `"wait","wait"`,
    `"wait",{"stroke":"back"}`,  // not the computer's choice
    `null`,                      // a swap in mid-game
    `"wait",null`,
    first_move.replace("upstream", "north"),     // onto the bank
    first_move.replace(`"lane":2`, `"lane":4`),  // not a touching line
    first_move.replace(`"lane":2`, `"lane":7`),  // outside the river
  )

  expect decode(file_with(moves)) is none
}

test "nothing can follow the end of a match" {
  extra = each(`null`, `"wait"`, `{"stroke":"thrash"}`)
  contents = encode(whole_match(:shoal)).replace(`],"taken_back"`, ",{extra}],\"taken_back\"")
  expect json.try_decode<Record>(contents) is not none and decode(contents) is none
}

test "no count in a file can crash a take-back" {
  expect decode(file_with(`"wait"`, each("-1", "4294967296", "1e99"))) is none
  var history = decode(file_with(`"wait"`, "4294967295")) else panic("it didn't open")
  expect history.take_back()
  expect decode(encode(history)) is not none
}

fn with_second_level(contents: Str, name: Str) -> Text {
  contents.trim_suffix(`}`) + `,"second_level":"` + name + `"}`
}

test "each reply is at its own game's level, and the match reopens with both levels" {
  set_time_limit(120s)
  (first, second) = (each(Level.all), each(Level.all))
  var history = History.new(Start { side: each(Side.all), seed: 3 }, first)
  var rng = random.new(1), level = first
  while history.latest().contest.outcome() is none {
    contest = history.latest().contest
    if contest.can_swap() {
      history.choose_second_level(second)
      level = second
    }

    var reply_rng = copy history.latest().rng
    history.advance(edit rng)
    if contest.to_move() == :computer {
      expect history.latest().move == computer.choose(contest.game, level, edit reply_rng)
    }
  }

  // At one level, the file is as the first version wrote it.
  contents = encode(history)
  expect contents.ends_with(`],"taken_back":0}`) == (first == second)
  opened = decode(contents) else panic("it didn't open")
  expect opened.level_at(0) == first and opened.level() == second
  expect opened.latest().contest == history.latest().contest
}

test "a second level is refused if it's too early, isn't a level, or isn't the one that replied" {
  expect decode(with_second_level(file_with(each("", `"wait"`)), "hard")) is none
  contents = encode(whole_match(:shoal))
  expect decode(with_second_level(contents, "easy")) is not none
  expect decode(with_second_level(contents, each("hard", "brutal"))) is none
}
