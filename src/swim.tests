import ./testing/diagram { hunter_in, shoal_in }

// Moves the line from a to b, or just a if there's no b.
fn swum(picture: Str, swim: Swim) -> Shoal {
  start = shoal_in(picture)
  :swimming(first) = start.fish[0] else panic("the picture has no a")
  last = if start.fish[1] is :swimming(square) { square } else { first }
  after_swim(start, hunter_in(picture), Line { first, last }, swim)
}

test "a single fish swims one square in any direction" {
  expect swum("/.a.TSJ", :upstream) == shoal_in("/..a")
  expect swum("/.a.TSJ", :downstream) == shoal_in("/a")
  expect swum("/.a.TSJ", :north) == shoal_in(".a")
  expect swum("/.a.TSJ", :south) == shoal_in("//.a")
}

test "a line swims along itself or broadside, and may leave a neighbor behind" {
  expect swum("dacb.TSJ", :upstream) == shoal_in("d.acb")
  expect swum("dacb.TSJ", :south) == shoal_in("d/.acb")
  expect swum("a.TSJ/b", :upstream) == shoal_in(".a/.b")
}

test "a gap, a diagonal or a block isn't a line" {
  expect swum(each("a.b.TSJ", "a..TSJ/.b", "ac.TSJ/db", "ba.TSJ"), :south) fails :not_a_line
}

test "one blocked fish holds up its whole line" {
  expect swum(each("a.TSJ/bc", "a/bJST"), :upstream) fails :blocked
  expect swum("ab.TSJ", each(:north, :downstream)) fails :out_of_river
}

test "a fish escapes by swimming off the upstream end" {
  expect swum("TSJ......ab", :upstream) == shoal_in("..........a")
}

test "a line with one fish in the wake rides three squares" {
  expect swum("a/b/.TSJ", :ride) == shoal_in("...a/...b")
  expect swum("a//.TSJ", :ride) fails :no_wake
}

test "a ride can end in safety" { expect swum("....JSTacb", :ride) == shoal_in("..........a") }

test "a ride doesn't jump a fish or the hunter" {
  expect swum(each("ac/.TSJ", "aTSJ"), :ride) fails :blocked
}
