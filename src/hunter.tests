import ./river { square_at }

const midstream = Hunter { sail: Square { column: 5, lane: 3 }, facing: :upstream }

fn jaw_after(stroke: Stroke) -> Square? { midstream.after(stroke).map(moved => moved.jaw()) }

test "each stroke lands the jaw on a square of its own" {
  expect jaw_after(:thrash) == square_at(6, 3)
  expect jaw_after(:paddle) == square_at(7, 3)
  expect jaw_after(:lunge) == square_at(8, 3)
  expect jaw_after(:back) == square_at(5, 3)
  expect jaw_after(:turn_left) == square_at(5, 2)
  expect jaw_after(:turn_right) == square_at(5, 4)
}

test "neither the jaw nor the tail may leave the river" {
  near_bank = Square { column: 5, lane: 1 }
  expect Hunter { sail: near_bank, facing: :north }.after(:paddle) is none
  expect Hunter { sail: near_bank, facing: :south }.after(:back) is none
}

test "a turn has to be followed by some other stroke" {
  turned = midstream.after(:turn_left) else panic("there's room to turn")
  rested = turned.after(:thrash) else panic("there's always room to thrash")
  expect Stroke.all.filter(stroke => turned.is_too_slow_for(stroke)) == [:turn_left, :turn_right]
  expect not rested.is_too_slow_for(:turn_left)
}

test "water is pushed out from the flanks, and pulled in behind the tail" {
  expect midstream.flow(Square { column: 6, lane: 2 }) == square_at(6, 1)
  expect midstream.flow(Square { column: 4, lane: 4 }) == square_at(4, 5)
  expect midstream.flow(Square { column: 3, lane: each(2, 3, 4) }) == square_at(4, 3)
  expect midstream.flow(Square { column: 1, lane: 2 }) == square_at(2, 3)
  expect midstream.flow(Square { column: each(0, 7), lane: 3 }) is none
}
