// Draws the river and everything in it.
import extra/tui { Color, Frame, Style }
import ./contest { Contest }
import ./game { Game }
import ./glide { Glide }
import ./hunter { Hunter, Stroke }
import ./report { letter }
import ./river { Square, columns, lanes }
import ./shoal { FishId }
import ./sprite

const square_width = 7
const square_height = 2
const river_width = columns * square_width

// The open water is past the last column, and each bank takes a row.
pub const width = river_width + 3
pub const height = lanes * square_height + 2

const bank_style = Style { color: :numbered(187), background: :numbered(58) }
const open_water_style = Style { color: :numbered(157), background: :numbered(29) }

const selected_style = Style {
  color: :numbered(226),
  background: :numbered(16),
  bold: true,
  reverse: true,
}

const flow_color: Color = :numbered(159)
const fish_color: Color = :numbered(231)
const danger_color: Color = :numbered(203)

pub data Scene {
  game: Game,

  // The hunter whose flow is marked on the water. In a preview, it's the one before the stroke.
  flow_of: Hunter,
  selected: List<FishId> = [],
  shows_danger: Bool = false,
  glide: Glide? = none,
}

// The position at rest, with nothing picked or previewed.
pub fn Scene.of(contest: Contest) -> Scene {
  // The marks are for a player who leads the shoal, and never for one who hunts.
  claim result.shows_danger == (contest.human_side is not :hunter)

  game = contest.game
  Scene { game, flow_of: game.hunter, shows_danger: contest.human_side is :shoal }
}

pub fn draw(edit frame: Frame, scene: Scene) {
  // Only a glide holds back marks that were asked for.
  claim if scene.shows_danger and scene.glide is none { draw_danger(scene: scene) called }

  draw_edges(edit frame)
  for lane in 0..lanes {
    for column in 0..columns { draw_water(edit frame, scene, Square { column, lane }) }
  }

  if scene.shows_danger and scene.glide is none { draw_danger(edit frame, scene) }
  draw_fish(edit frame, scene)
  draw_hunter(edit frame, scene)
}

fn corner(square: Square) -> (Int, Int) {
  (square.column * square_width, 1 + square.lane * square_height)
}

fn Scene.water_color(self, x: Int, y: Int) -> Color {
  if x >= river_width { return open_water_style.background }
  square = Square { column: x / square_width, lane: (y - 1) / square_height }
  shades: [u8; 2] = if @flow_of.has_in_wake(square) { [24, 25] } else { [17, 18] }
  :numbered(shades[(square.column + square.lane) % 2])
}

fn put_on_water(edit frame: Frame, scene: Scene, x: Int, y: Int, text: Str, style: Style) {
  for at, char in text.char_list() {
    frame.put(x + at, y, "{char}", Style { ..style, background: scene.water_color(x + at, y) })
  }
}

fn draw_edges(edit frame: Frame) {
  reeds = ` \|/   .    ,  \/   `.repeat(4)
  frame.put(0, 0, reeds, bank_style)
  frame.put(0, height - 1, reeds, bank_style)
  sign = "  upstream to safety »» "
  frame.put(width - sign.char_count(), 0, sign, bank_style)
  for y in 1..height - 1 {
    frame.put(river_width, y, if y % 2 == 1 { "»» " } else { "   " }, open_water_style)
  }
}

fn arrow(from: Square, to: Square) -> Str {
  arrows: [[Str; 3]; 3] = [["↖", "↑", "↗"], ["←", " ", "→"], ["↙", "↓", "↘"]]
  arrows[to.lane - from.lane + 1][to.column - from.column + 1]
}

// A fish takes a square's upper row, so marks go on the lower one, where it can't hide them.
fn draw_water(edit frame: Frame, scene: Scene, square: Square) {
  (x, y) = corner(square)
  ripple = if scene.flow_of.has_in_wake(square) { "~" } else { " " }
  mark = if scene.flow_of.flow(square) is some(to) { arrow(square, to) } else { " " }
  style = Style { color: flow_color, background: scene.water_color(x, y) }
  frame.put(x, y, "       ", style)
  frame.put(x, y + 1, " {ripple} {mark} {ripple} ", style)
}

// Marks the squares that the jaw can reach with the next stroke.
fn draw_danger(edit frame: Frame, scene: Scene) {
  for stroke in Stroke.all {
    if scene.game.hunter.is_too_slow_for(stroke) { continue }
    moved = scene.game.hunter.after(stroke) else continue
    if scene.game.hunter.covers(moved.jaw()) { continue }
    (x, y) = corner(moved.jaw())
    for offset in [1, 5] {
      put_on_water(edit frame, scene, x + offset, y + 1, "!", Style {
        color: danger_color,
        bold: true,
      })
    }
  }
}

fn Scene.fish_corner(self, id: FishId) -> (Int, Int)? {
  fish = @game.shoal.fish[id]
  if @glide is some(motion) and motion.from.shoal.fish[id] is :swimming(from) {
    start = corner(from)
    return match fish {
      :swimming(to) => motion.between(start, corner(to))
      :escaped => motion.between(start, (river_width, start.1))
      :caught => start
    }
  }

  if fish is :swimming(square) { corner(square) } else { none }
}

fn Scene.sail_corner(self) -> (Int, Int) {
  end = corner(@game.hunter.sail)
  if @glide is some(motion) { motion.between(corner(motion.from.hunter.sail), end) } else { end }
}

fn draw_fish(edit frame: Frame, scene: Scene) {
  for id in 0..shoal.size {
    (x, y) = scene.fish_corner(id) else continue
    picture = "><{letter(id)}>┼┼"
    if scene.selected.has(id) {
      frame.put(x, y, picture, selected_style)
    } else {
      put_on_water(edit frame, scene, x, y, picture, Style { color: fish_color, bold: true })
    }
  }
}

fn draw_hunter(edit frame: Frame, scene: Scene) {
  facing = scene.game.hunter.facing
  (across, down) = sprite.size(facing)
  (sail_x, sail_y) = scene.sail_corner()
  for row in 0..down {
    for column in 0..across {
      x = sail_x + (square_width - across) / 2 + column
      y = sail_y + (square_height - down) / 2 + row
      water = scene.water_color(x, y)
      match (sprite.pixel(facing, column, 2 * row), sprite.pixel(facing, column, 2 * row + 1)) {
        (none, none) => {}
        (some(color), none) => frame.put(x, y, "▀", Style { color, background: water })
        (none, some(color)) => frame.put(x, y, "▄", Style { color, background: water })
        (some(color), some(background)) => {
          frame.put(x, y, if color == background { "█" } else { "▀" }, Style { color, background })
        }
      }
    }
  }
}
