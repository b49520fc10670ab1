// Sides, moves and refusals, in words.
import ./game { Game, Move, Refusal, Side }
import ./hunter { Stroke }
import ./river { Square }
import ./shoal { Fish, FishId }
import ./swim { Swim, SwimRefusal }
import ./wash { is_contested }

// What can happen to a fish, with the words for one of them and for several.
table Event | one: Str           | many: Str {
  caught    | "is caught!"       | "are caught!"
  escaped   | "gets through!"    | "get through!"
  pushed    | "is pushed aside." | "are pushed aside."
  pulled    | "is pulled along." | "are pulled along."
  jammed    | "stays put."       | "jam and stay put."
}

pub fn letter(id: FishId) -> Char { Char(u8(Int('A') + id)) }

pub table side_name(side: Side) -> Str {
  :shoal  => "the shoal"
  :hunter => "the spinosaurus"
}

table stroke_text(stroke: Stroke) -> Str {
  :paddle     => "paddles"
  :lunge      => "lunges"
  :turn_left  => "turns left"
  :turn_right => "turns right"
  :back       => "backs up"
  :thrash     => "thrashes"
}

pub table refusal_text(refusal: Refusal) -> Str {
  :out_of_turn     => "It isn't your turn."
  :too_slow        => "You turn slowly: make another stroke before you turn again."
  :aground         => "There's no room: your whole body has to stay in the river."
  :fish_in_the_way => "A fish is in the way of your body. Only your jaw can catch it."
}

pub table swim_refusal_text(refusal: SwimRefusal) -> Str {
  :not_a_line   => "Those fish aren't a touching line."
  :no_wake      => "To ride, one of those fish has to be in the wake behind the tail."
  :out_of_river => "The only way out of the river is upstream."
  :blocked      => "Another fish, or the spinosaurus, is in the way."
}

fn event(before: Game, from: Square, now: Fish) -> Event? {
  match now {
    :caught => :caught
    :escaped => :escaped
    :swimming(_) if before.to_move is :shoal => none
    :swimming(to) if to != from => if before.hunter.has_in_wake(from) { :pulled } else { :pushed }
    :swimming(_) => if is_contested(before.shoal, before.hunter, from) { :jammed } else { none }
  }
}

fn letters_where(game: Game, is_wanted: fn(FishId, Square) -> Bool) -> List<Text> {
  var letters = List<Text>()
  for id, fish in game.shoal.fish {
    if fish is :swimming(at) and is_wanted(id, at) { letters.push("{letter(id)}") }
  }

  letters
}

fn swim_text(letters: [Text], swim: Swim) -> Text {
  who = if letters is [only] { "Fish {only}" } else { "The line {letters.join("")}" }
  if swim is :ride { "{who} rides the wake." } else { "{who} swims {swim.name}." }
}

pub fn describe(before: Game, move: Move, after: Game) -> Text {
  // The words are only ever about a legal move, and the position that it really leads to.
  proved require before.allows(move) and after == before.after(move)

  var text: Text = match move {
    :wait => "The shoal waits."
    :swim(line, swim) => swim_text(letters_where(before, (_, at) => line.has(at)), swim)
    :stroke(stroke) => "The spinosaurus {stroke_text(stroke)}."
  }

  for kind in Event.all {
    letters = letters_where(before, (id, at) => event(before, at, after.shoal.fish[id]) == kind)
    if letters.is_empty() { continue }
    text.add(" {letters.join(", ")} {if letters.size == 1 { kind.one } else { kind.many }}")
  }

  text
}
