// A match as its file holds it. There are no positions in it, only moves, and those are played
// again to open it. So no file can give a position that legal play can't reach.
import json { Json }
import ./computer { Level }
import ./game { Move, Side }
import ./history { History, Start, same_moves_give_the_same_match }
import ./levels { Levels }

// `side` is the player's in the first game, and `level` is the computer's in that game.
data Setup { side: Side, level: Level, seed: u64 }

// `moves` has both sides' moves in order, with a none where the sides were swapped.
// Older files have only one level, so the two are kept apart. Read them with `levels`.
data Record { setup: Setup, moves: List<Move?>, taken_back: u32, second_level: Level? = none }

Record is Json { is_saved = true }

fn Record.of(history: History) -> Record {
  Record {
    setup: Setup {
      side: history.start.side,
      level: history.levels.first,
      seed: history.start.seed,
    },
    moves: history.positions[1..].map(position => position.move),
    taken_back: history.taken_back,
    second_level: history.levels.other_choice(),
  }
}

fn Record.start(self) -> Start { Start { side: @setup.side, seed: @setup.seed } }
fn Record.levels(self) -> Levels { Levels.new(@setup.level, @second_level) }

pub fn encode(history: History) -> Text { json.encode(Record.of(history)) }

// Returns none unless these bytes are the whole record of a legally played match.
pub fn decode(contents: [u8]) -> History? {
  // The computer's search has guards of its own, but it only ever gets a legal position.
  claim never panics except ["deep recursion", computer.for_side, computer.worth, computer.choose]
  claim terminates

  replay(try json.try_decode<Record>(try contents.utf8()))
}

spec fn has_moves(history: History, moves: [Move?]) -> Bool {
  history.positions.size == moves.size + 1
    and every at in 0..moves.size { history.positions[at + 1].move == moves[at] }
}

fn replay(record: Record) -> History? {
  claim if result is some(opened) {
    opened.start == Start { side: record.setup.side, seed: record.setup.seed }
      and opened.taken_back == record.taken_back
      and opened.levels.first == record.setup.level
      and opened.levels.second == (record.second_level else record.setup.level)
      and has_moves(opened, record.moves)
  }

  levels = record.levels()
  var history = History.new(record.start(), levels.first, record.taken_back)
  for at, move in record.moves {
    invariant has_moves(history, record.moves[..at])

    contest = history.latest().contest
    match contest.to_move() {
      some(:human) => history.play(try move) catch _ { return none }
      some(:computer) => history.reply()
      none => if contest.can_swap() { history.swap_sides() } else { return none }
    }

    if history.latest().move != move { return none }
    if history.latest().contest.can_swap() { history.choose_second_level(levels.second) }
  }

  // Nobody can choose a level before the first game is over.
  if history.levels != levels { return none }
  history
}

pub proof fn what_opens_is_what_was_saved(saved: History, at: Size) {
  require at < saved.positions.size

  claim if decode(encode(saved)) is some(opened) {
    opened.start == saved.start
      and opened.taken_back == saved.taken_back
      and opened.levels == saved.levels
      and opened.positions.size == saved.positions.size
      and identical(opened.positions[at], saved.positions[at])
  }

  prove json.try_decode<Record>(encode(saved)) == Record.of(saved)

  if replay(Record.of(saved)) is some(opened) { same_moves_give_the_same_match(opened, saved, at) }
}
