// Paints beans. The player's bean is painted just as the batch's are, so like is compared with
// like.
import browser
import math { pi, tau }
import ./pose { Pose }
import ./shade { Shade }

// A bean's width, as a fraction of its length.
const plumpness = 0.78

// A face-down bean is a plain gray, which hints at no color.
const back_color = "#cdcdcd"

// All the shadows go down first, so that none falls across a bean.
pub fn paint_beans(pen: CanvasRenderingContext2D, poses: [Pose]) {
  for pose in poses { paint_shadow(pen, pose) }
  rim = rim_shading(pen)
  for pose in poses { paint_bean(pen, pose, rim) }
}

pub fn css(shade: Shade) -> Text {
  color = shade.color()
  "rgb({color.red()} {color.green()} {color.blue()})"
}

// A bean that's turning over is seen edge on halfway.
fn half_width(pose: Pose) -> F64 {
  pose.radius * plumpness * max((pose.face * pi).cos().abs(), 0.2)
}

fn paint_shadow(pen: CanvasRenderingContext2D, pose: Pose) {
  drop = 1.5 + pose.radius * 0.05
  pen.fill_style = if pose.face > 0.5 { "rgb(0 0 0 / 0.26)" } else { "rgb(0 0 0 / 0.12)" }
  pen.begin_path()
  pen.ellipse(pose.x + drop * 0.6, pose.y + drop, pose.radius, half_width(pose), pose.angle, 0, tau)
  pen.fill()
}

// Only the rim is shaded, so most of a bean is exactly its own color.
fn rim_shading(pen: CanvasRenderingContext2D) -> CanvasGradient {
  rim = pen.create_radial_gradient(0, 0, 0.7, 0, 0, 1)
  rim.add_color_stop(0, "rgb(0 0 0 / 0)")
  rim.add_color_stop(0.6, "rgb(0 0 0 / 0.05)")
  rim.add_color_stop(1, "rgb(0 0 0 / 0.17)")
  rim
}

// The bean is a circle of radius 1 here, which the pen's transform stretches into shape.
fn paint_bean(pen: CanvasRenderingContext2D, pose: Pose, rim: CanvasGradient) {
  shown = pose.color_shown()
  pen.save()
  pen.translate(pose.x, pose.y)
  pen.rotate(pose.angle)
  pen.scale(pose.radius, half_width(pose))
  pen.begin_path()
  pen.arc(0, 0, 1, 0, tau)
  pen.fill_style = if shown is some(shade) { css(shade) } else { back_color }
  pen.fill()
  if pose.other_half is some(shade) { paint_other_half(pen, shade) }
  pen.begin_path()
  pen.arc(0, 0, 1, 0, tau)
  pen.fill_style = rim
  pen.fill()
  if shown is not none { paint_crease(pen) }
  pen.restore()
}

// This follows the crease, and comes back round the rim.
fn paint_other_half(pen: CanvasRenderingContext2D, shade: Shade) {
  pen.fill_style = css(shade)
  pen.begin_path()
  pen.move_to(-0.94, 0.04)
  pen.bezier_curve_to(-0.33, -0.22, 0.28, 0.24, 0.94, -0.04)
  pen.arc(0, 0, 1, -0.05, pi - 0.05)
  pen.fill()
}

// The crease has a dark side and a pale lip, which between them leave the bean's color about as it
// is.
fn paint_crease(pen: CanvasRenderingContext2D) {
  paint_sliver(pen, -0.09, "rgb(255 255 255 / 0.34)")
  paint_sliver(pen, 0.0, "rgb(0 0 0 / 0.45)")
}

fn paint_sliver(pen: CanvasRenderingContext2D, shift: F64, color: Str) {
  pen.fill_style = color
  pen.begin_path()
  pen.move_to(-0.94, 0.04)
  pen.bezier_curve_to(-0.35, shift - 0.3, 0.25, shift + 0.16, 0.94, -0.04)
  pen.bezier_curve_to(0.3, shift + 0.32, -0.3, shift - 0.14, -0.94, 0.04)
  pen.fill()
}
