// A match as its file holds it. There are no positions in it, only moves, and those are played
// again to open it. So no file can give a position that legal play can't reach.
import json { Json }
import ./game { Move }
import ./history { History, Setup }

// `moves` has both sides' moves in order, with a none where the sides were swapped.
data Record { setup: Setup, moves: List<Move?>, taken_back: u32 }

Record is Json { is_saved = true }

pub fn encode(history: History) -> Text {
  moves = history.positions[1..].map(position => position.move)
  json.encode(Record { setup: history.setup, moves, taken_back: history.taken_back })
}

// Returns none unless these bytes are the whole record of a legally played match.
pub fn decode(contents: [u8]) -> History? {
  record = try json.try_decode<Record>(try contents.utf8())
  var history = History.new(record.setup, record.taken_back)
  for move in record.moves {
    contest = history.latest().contest
    match contest.to_move() {
      some(:human) => history.play(try move) catch _ { return none }
      some(:computer) => history.reply()
      none => if contest.can_swap() { history.swap_sides() } else { return none }
    }

    if history.latest().move != move { return none }
  }

  history
}
