import ./testing/memory_file { MemoryFile }

with SaveFile = MemoryFile {}

// The lanes that the hunter starts in, over enough matches to see them all.
fn starting_lanes(start_match: fn(u64) -> Play?) -> List<Int> {
  var lanes = Set<Int>()
  for number in 0..60 {
    play = start_match(u64(number)) else panic("the match didn't start")
    lanes.add(play.contest().game.hunter.sail.lane)
  }

  lanes.keys().sorted()
}

test "the seed decides the hunter's lane, which may be any but the two along the banks" {
  side = each(Side.all)
  lanes = starting_lanes(seed => {
    var app = App.new(seed)
    app.start(side)
    app.play
  })

  expect lanes == [1, 2, 3, 4, 5]
}

test "each new match draws its lane again" {
  var app = App.new(1)
  lanes = starting_lanes(_ => {
    app.start(:shoal)
    app.play
  })

  expect lanes == [1, 2, 3, 4, 5]
}
