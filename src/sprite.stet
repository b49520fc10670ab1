// The spinosaurus as pixels. A character on the screen is one pixel wide and two high.
import extra/tui { Color }
import ./river { Direction }

const side_view: [Str; 4] = [
  "........SsSsS........",
  "t......SsSsSsS.hehhhh",
  ".tttttbbbbbbbbbh.w.w.",
  "...tt..bb...b...hhhh.",
]

const top_view: [Str; 12] = [
  "..whw..",
  "...h...",
  "..whw..",
  "..ehe..",
  "..bSb..",
  "bbbsbbb",
  "..bSb..",
  "..bsb..",
  ".bbbbb.",
  ".b.t.b.",
  "...tt..",
  "....t..",
]

table paint(mark: u8) -> Color? {
  'S'  => :numbered(202)
  's'  => :numbered(214)
  'b'  => :numbered(107)
  't'  => :numbered(71)
  'h'  => :numbered(149)
  'e'  => :numbered(196)
  'w'  => :numbered(231)
  else => none
}

// In characters.
pub table size(facing: Direction) -> (Int, Int) {
  :upstream or :downstream => (21, 2)
  :north or :south         => (7, 6)
}

// Returns none where the water shows through.
pub fn pixel(facing: Direction, x: Int, y: Int) -> Color? {
  paint(match facing {
    :upstream => side_view[y][x]
    :downstream => side_view[y][side_view[y].size - 1 - x]
    :north => top_view[y][x]
    :south => top_view[top_view.size - 1 - y][x]
  })
}
