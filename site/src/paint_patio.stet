// Paints the ground and the rake, in the patio's own units.
import browser
import random
import ./patio

const side = F64(patio.side)

const slab = side / 4.0

// Each speck of grit has an x, a y and a width.
const grit = scatter_grit()

fn scatter_grit() -> List<(F64, F64, F64)> {
  var rng = random.new(1)
  List.filled_by(900, _ => (rng.float() * side, rng.float() * side, 1.0 + 2.0 * rng.float()))
}

// The concrete is almost neutral, and paler than any bean, so it tints none of them and hides none.
pub fn paint_ground(pen: CanvasRenderingContext2D) {
  for row in 0..4 {
    for column in 0..4 {
      pen.fill_style = ["#e6e4e0", "#e3e1dd", "#e8e6e2"][(row * row + column * 2) % 3]
      pen.fill_rect(F64(column) * slab, F64(row) * slab, slab, slab)
    }
  }

  pen.fill_style = "#d6d4d0"
  for (x, y, width) in grit { pen.fill_rect(x, y, width, width) }
  for joint in 1..4 {
    pen.fill_rect(F64(joint) * slab - 1.5, 0, 3, side)
    pen.fill_rect(0, F64(joint) * slab - 1.5, side, 3)
  }
}

fn tine_rows() -> List<F64> { List.filled_by(25, row => 20.0 + 40.0 * F64(row)) }

// The rake is pulled to the right, so its handle leads and its tines trail. It fades in as it's
// lowered, since the handle is over the patio before the head is.
pub fn paint_rake(pen: CanvasRenderingContext2D, x: F64) {
  pen.global_alpha = (1.0 + x / 200.0).clamp(0.0, 1.0)
  paint_rake_shape(pen, x + 10.0, 14.0, "rgb(0 0 0 / 0.18)")
  paint_rake_shape(pen, x, 0.0, "#4a3326")
  pen.fill_style = "#6d4c37"
  pen.fill_rect(x + 4.0, 0, 9, side)
  pen.fill_rect(x + 30.0, side / 2.0 - 7.0, side * 1.3, 5)
  pen.global_alpha = 1
}

fn paint_rake_shape(pen: CanvasRenderingContext2D, x: F64, drop: F64, color: Str) {
  middle = side / 2.0 + drop
  pen.fill_style = color
  pen.begin_path()
  pen.rect(x, 0, 30, side)
  pen.rect(x + 30.0, middle - 11.0, side * 1.3, 22)
  for y in tine_rows() { pen.round_rect(x - 34.0, y + drop - 5.0, 40, 10, 5) }
  pen.fill()

  pen.stroke_style = color
  pen.line_width = 10
  pen.begin_path()
  pen.move_to(x + 26.0, middle - 150.0)
  pen.line_to(x + 190.0, middle)
  pen.line_to(x + 26.0, middle + 150.0)
  pen.stroke()
}
