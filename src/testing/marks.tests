// Where the `!` marks belong and where they're drawn, for tests.
import ../game { Game }
import ../hunter { Stroke }
import ../river { Square }

// The new squares that the jaw could land on, if no fish were in the way.
pub fn jaw_reach(game: Game) -> Set<Square> {
  var reach = Set<Square>()
  for stroke in Stroke.all {
    moved = game.hunter.after(stroke) else continue
    is_second_turn = game.hunter.has_just_turned and moved.facing != game.hunter.facing
    if not is_second_turn and stroke is not :thrash | :back { reach.add(moved.jaw()) }
  }

  reach
}

// `rows` is the river as text, from its north bank down.
pub fn marked_squares(rows: [Str]) -> Set<Square> {
  var marked = Set<Square>()
  for row, line in rows {
    for at, char in line.char_list() {
      if char == '!' { marked.add(Square { column: at / 7, lane: (row - 1) / 2 }) }
    }
  }

  marked
}
