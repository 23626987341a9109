// The badge beside each patch, which says whether to tread it.
import browser
import math { pi, tau }
import ../rules/condition { Condition }
import ../rules/layout { angle_of }
import ../rules/potato { Patch, patch_count }
import ../rules/season { Season }
import ./camera { Camera }
import ./color { gold, ink }
import ./paint { Pen, Point, disc, label, line, stroke }

pub fn place_of(camera: Camera, patch: Patch) -> Point {
  (x, y) = camera.around(angle_of(patch), 1020.0)
  (x + 70.0 * angle_of(patch).sin(), y - 70.0 * angle_of(patch).cos())
}

pub fn draw(pen: Pen, camera: Camera, season: Season, underfoot: Patch?) {
  // Each patch gets one badge, which is its own.
  claim before draw_badge(_, condition) {
    draw_badge.calls.size < patch_count and condition == season.condition(draw_badge.calls.size)
  }

  claim draw_badge.calls.size == patch_count

  for patch in 0..patch_count {
    (x, y) = place_of(camera, patch)
    size = camera.legible(46.0, 12.0) * (if underfoot == patch { 1.25 } else { 1.0 }) / 20.0

    // In a low window, the larger badge underfoot would reach past the foot of the canvas.
    pen.save()
    pen.translate(x, min(y, camera.bottom - 22.0 * size))
    pen.scale(size, size)
    draw_badge(pen, season.condition(patch))
    pen.restore()
  }
}

// The colors are those of the legend, in style.css.
pub table color_of(condition: Condition) -> Str {
  :raw            => "#b5502f"
  :frozen(_)      => "#24508f"
  :nearly_soft(_) => "#c4f5e4"
  :soft(_)        => gold
  :wrung          => "#40362f"
  :covered        => "#7b3fb0"
}

// A badge has a radius of 20.
fn draw_badge(pen: Pen, condition: Condition) {
  // A soft patch's badge says just how many steps are safe, and no other badge has a number.
  claim before label(_, text) { condition is :soft(steps) and text == "{steps}" }
  claim label.calls.size == Int(condition is :soft(_))
  claim before draw_progress(_, percent) {
    condition == :frozen(percent) or condition == :nearly_soft(percent)
  }

  disc(pen, (0.0, 0.0), 22.0, ink)
  disc(pen, (0.0, 0.0), 20.0, color_of(condition))
  match condition {
    :raw => {
      line(pen, [(-6.0, -6.0), (6.0, 6.0)], 3.5, "white")
      line(pen, [(6.0, -6.0), (-6.0, 6.0)], 3.5, "white")
    }
    :frozen(progress) => {
      draw_snowflake(pen, "#e6f3ff")
      if progress > 0 { draw_progress(pen, progress) }
    }
    :nearly_soft(progress) => {
      draw_snowflake(pen, color_of(:frozen(progress)))
      draw_progress(pen, progress)
    }
    :soft(steps) => label(pen, "{steps}", (0.0, 1.5), 27.0, ink)
    :wrung => line(pen, [(-8.0, 0.5), (-2.5, 6.0), (8.0, -6.0)], 3.5, "#d9cdb8")
    :covered => draw_umbrella(pen)
  }
}

fn draw_umbrella(pen: Pen) {
  pen.fill_style = "white"
  pen.begin_path()
  pen.arc(0, -1.5, 11.5, pi, tau)
  pen.fill()
  line(pen, [(0.0, -2.0), (0.0, 9.0), (2.5, 11.5), (5.0, 9.0)], 2.5, "white")
}

fn draw_snowflake(pen: Pen, color: Str) {
  pen.begin_path()
  for _ in 0..6 {
    pen.move_to(0, 0)
    pen.line_to(0, -12)
    pen.move_to(-3.2, -10)
    pen.line_to(0, -7)
    pen.line_to(3.2, -10)
    pen.rotate(tau / 6.0)
  }

  stroke(pen, 1.7, color)
}

fn draw_progress(pen: Pen, percent: Int) {
  pen.begin_path()
  pen.arc(0, 0, 19.0, -pi / 2.0, -pi / 2.0 + tau * F64(percent) / 100.0)
  stroke(pen, 4.5, color_of(:soft(1)))
}
