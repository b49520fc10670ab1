// Positions as pictures, for tests. A picture is the top left corner of the river, with a slash
// between lanes. J, S and T are the jaw, the sail and the tail, and a to l are fish. A fish that
// isn't in the picture has escaped.
import ../hunter { Hunter }
import ../river { Direction, Square }
import ../shoal { Shoal }

fn find(picture: Str, mark: u8) -> Square? {
  for lane, row in picture.split('/').list() {
    if row.bytes.find(mark) is some(column) { return Square { column, lane } }
  }

  none
}

pub fn hunter_in(picture: Str) -> Hunter {
  sail = find(picture, 'S') else panic("the picture has no sail")
  facing = Direction.all.first_where(way => sail.step(way) == find(picture, 'J'))
  Hunter { sail, facing: facing else panic("the jaw isn't next to the sail") }
}

pub fn shoal_in(picture: Str) -> Shoal {
  var found = Shoal.new()
  for id, letter in "abcdefghijkl".bytes {
    found.fish[id] = if find(picture, letter) is some(square) {
      :swimming(square)
    } else {
      :escaped
    }
  }

  found
}
