import ./swim { Line }

// The hunter stays where it is, and one fish may swim past it along the north bank.
fn Contest.finish_game(edit self, lets_one_through: Bool) {
  while not @game.is_over() {
    if lets_one_through and @game.shoal.fish[0] is :swimming(at) {
      @play(:swim(Line { first: at, last: at }, :upstream))
    } else {
      @play(:wait)
    }

    @play(:stroke(:thrash))
  }
}

fn outcome_of(human_side: Side, in_first: Bool, in_second: Bool) -> Outcome? {
  var contest = Contest.new(human_side, 4)
  contest.finish_game(in_first)
  expect contest.outcome() is none and contest.to_move() is none
  contest.swap_sides()
  expect contest.outcome() is none and contest.game == Game.new(4)
  contest.finish_game(in_second)
  expect not contest.can_swap()
  contest.outcome()
}

test "whoever got more fish through wins, whichever side they took first" {
  expect outcome_of(:shoal, true, false) == :win
  expect outcome_of(:shoal, false, true) == :loss
  expect outcome_of(:hunter, true, false) == :loss
  expect outcome_of(:hunter, false, true) == :win
}

test "equal numbers draw" {
  both = each(true, false)
  expect outcome_of(each(Side.all), both, both) == :draw
}
