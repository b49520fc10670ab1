import ./testing/diagram { hunter_in, shoal_in }
import ./hunter { Stroke }

fn washed(picture: Str, stroke: Stroke) -> Shoal {
  before = hunter_in(picture)
  wash(shoal_in(picture), before, before.after(stroke) else panic("there's no room"))
}

test "fish beside the body are pushed aside, and those beside where it's going aren't" {
  expect washed("/a.bd/TSJ/.c", :paddle) == shoal_in("a.b/...d/.TSJ//.c")
}

test "a fish in the wake is pulled in behind the tail" {
  expect washed("..a/b..TSJ", :paddle) == shoal_in("/.b.aTSJ")
}

test "fish that are sent toward one square all stay put" {
  picture = each("a/.TSJ/b", "a/bTSJ", "a/bTSJ/c")
  expect washed(picture, :paddle) == shoal_in(picture)
}

test "a fish doesn't follow another into the square that it leaves, whichever comes first" {
  expect washed("abTSJ", :paddle) == shoal_in("a.bTSJ")
  expect washed("baTSJ", :paddle) == shoal_in("b.aTSJ")
}

test "a fish isn't washed onto a bank, another fish or the hunter" {
  picture = ".a/bTSJ/..c/..d"
  expect washed(picture, :thrash) == shoal_in(picture)
}

test "a turn catches with the jaw, and only pushes with the tail" {
  turned = washed("/.ac/TSJ/.b", :turn_left)
  expect turned.fish[0] is :caught
  expect turned.fish[1..] == shoal_in("..c/.J/.S/.T/.b").fish[1..]
}
