// A match as its file holds it. There are no positions in it, only moves, and those are played
// again to open it. So no file can give a position that legal play can't reach.
import json { Json }
import ./computer { Level }
import ./game { Move }
import ./history { History, Setup, same_moves_give_the_same_match }

// `moves` has both sides' moves in order, with a none where the sides were swapped.
// `second_level` is none if it's the same as the first game's, as it is in older files.
data Record { setup: Setup, moves: List<Move?>, taken_back: u32, second_level: Level? = none }

Record is Json { is_saved = true }

fn Record.of(history: History) -> Record {
  moves = history.positions[1..].map(position => position.move)
  second_level = if history.second_level == history.setup.level {
    none
  } else {
    some(history.second_level)
  }

  Record { setup: history.setup, moves, taken_back: history.taken_back, second_level }
}

pub fn encode(history: History) -> Text { json.encode(Record.of(history)) }

// Returns none unless these bytes are the whole record of a legally played match.
pub fn decode(contents: [u8]) -> History? {
  // The computer's search has guards of its own, but it only ever gets a legal position.
  claim never panics except ["deep recursion", computer.for_side, computer.worth, computer.choose]
  claim terminates

  replay(try json.try_decode<Record>(try contents.utf8()))
}

spec fn has_moves(history: History, moves: [Move?]) -> Bool {
  history.positions.size == moves.size + 1
    and every at in 0..moves.size { history.positions[at + 1].move == moves[at] }
}

fn replay(record: Record) -> History? {
  claim if result is some(opened) {
    opened.setup == record.setup
      and opened.taken_back == record.taken_back
      and opened.second_level == (record.second_level else record.setup.level)
      and has_moves(opened, record.moves)
  }

  second_level = record.second_level else record.setup.level
  var history = History.new(record.setup, record.taken_back)
  for at, move in record.moves {
    invariant has_moves(history, record.moves[..at])

    contest = history.latest().contest
    match contest.to_move() {
      some(:human) => history.play(try move) catch _ { return none }
      some(:computer) => history.reply()
      none => if contest.can_swap() { history.swap_sides() } else { return none }
    }

    if history.latest().move != move { return none }
    if history.latest().contest.can_swap() { history.choose_second_level(second_level) }
  }

  // Nobody can choose a level before the first game is over.
  if history.second_level != second_level { return none }
  history
}

pub proof fn what_opens_is_what_was_saved(saved: History, at: Size) {
  require at < saved.positions.size

  claim if decode(encode(saved)) is some(opened) {
    opened.setup == saved.setup
      and opened.taken_back == saved.taken_back
      and opened.second_level == saved.second_level
      and opened.positions.size == saved.positions.size
      and identical(opened.positions[at], saved.positions[at])
  }

  prove json.try_decode<Record>(encode(saved)) == Record.of(saved)

  if replay(Record.of(saved)) is some(opened) { same_moves_give_the_same_match(opened, saved, at) }
}
