// Draws the dartboard, with two square pixels in each cell of the terminal.
import extra/tui { Color, Frame, Style }
import ./board { Bed }
import ./geometry { Point }

// From dark to light.
table Paint | color: Color {
  wall      | :usual
  black     | :numbered(235)
  green     | :numbered(29)
  red       | :numbered(160)
  cream     | :numbered(187)
  highlight | :numbered(45)
}

// The real rings are thinner than a pixel, so the picture widens them. These pair each wire's real
// radius with its share of the picture's. The last pair is for a dart that's far off the board.
const real_radii = [
  0.0,
  geometry.bull_edge,
  geometry.outer_bull_edge,
  geometry.treble_inside,
  geometry.treble_outside,
  geometry.double_inside,
  geometry.double_outside,
  180.0,
]

const drawn_radii = [0.0, 0.06, 0.15, 0.52, 0.62, 0.9, 1.0, 1.08]

// Converts a point between the real board and the picture.
fn rescale(point: Point, from: [F64], to: [F64]) -> Point {
  radius = point.radius()
  if radius == 0.0 { return point }
  scaled = match from.find_where(wire => wire >= radius) {
    some(at) =>
      to[at - 1] + (to[at] - to[at - 1]) * (radius - from[at - 1]) / (from[at] - from[at - 1])
    none => to[to.size - 1]
  }

  Point { x: point.x * scaled / radius, y: point.y * scaled / radius }
}

// The center and radius of the picture, in pixels.
data Layout { x: F64, y: F64, radius: F64 }

// The cell for a point whose distance from the bull is a share of the picture's radius.
fn Layout.cell(self, point: Point) -> (Int, Int) {
  column = (@x + point.x * @radius).floor().to_int()
  row = ((@y - point.y * @radius) / 2.0).floor().to_int()
  (column else panic("a point is finite"), row else panic("a point is finite"))
}

fn Layout.paint(self, x: Int, y: Int, lit: Bed?) -> Paint {
  drawn = Point { x: (F64(x) + 0.5 - @x) / @radius, y: (@y - F64(y) - 0.5) / @radius }
  bed = geometry.bed_at(rescale(drawn, drawn_radii, real_radii))
  is_dark = drawn.sector() % 2 == 0
  match bed {
    :miss => :wall
    _ if lit == some(bed) => :highlight
    :single(_) => if is_dark { :black } else { :cream }
    :double(_) | :treble(_) => if is_dark { :red } else { :green }
    :outer_bull => :green
    :bull => :red
  }
}

// A smaller board has no room for its numbers, and isn't drawn.
const smallest_radius = 10.0

// Fills the frame with the board. If a dart has landed, it's marked and its bed is lit.
pub fn draw(edit frame: Frame, landing: Point?) {
  radius = F64(min(frame.columns / 2 - 3, frame.rows - 3))
  if radius < smallest_radius { return }
  layout = Layout { x: F64(frame.columns / 2), y: F64(frame.rows), radius }
  lit = landing.map(point => geometry.bed_at(point))
  for row in 0..frame.rows {
    for column in 0..frame.columns {
      (glyph, style) =
        cell(layout.paint(column, 2 * row, lit), layout.paint(column, 2 * row + 1, lit))
      frame.put(column, row, glyph, style)
    }
  }

  for number in geometry.numbers {
    label = "{number}"
    middle = Point { x: 0.0, y: 1.0 + 2.3 / radius }.rotated(geometry.angle_of(number))
    (column, row) =
      layout.cell(Point { ..middle, x: middle.x - F64(label.size - 1) / 2.0 / radius })
    frame.put(column, row, label, Style { bold: true })
  }

  if landing is some(point) {
    (column, row) = layout.cell(rescale(point, real_radii, drawn_radii))
    frame.put(column, row, "X", Style {
      color: :numbered(16),
      background: :numbered(226),
      bold: true,
    })
  }
}

// The lighter paint is always the ink, so that the beds still show on a terminal with no colors.
fn cell(top: Paint, bottom: Paint) -> (Str, Style) {
  if top == bottom {
    (
      if top is :wall | :black { " " } else { "█" },
      Style { color: top.color, background: top.color },
    )
  } else if Int(top) > Int(bottom) {
    ("▀", Style { color: top.color, background: bottom.color })
  } else {
    ("▄", Style { color: bottom.color, background: top.color })
  }
}
