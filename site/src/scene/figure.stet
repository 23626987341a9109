// The walker, in a wide skirt, a woven shawl and a bowler hat.
import browser
import math { pi }
import ../rules/walker { Walker, ms_per_step }
import ./camera { Camera }
import ./color { cream, gold }
import ./paint { Pen, Point, disc, line, oval, polygon, ramp }

pub const path_radius = 760.0
const skin = "#b9764a"
const hair = "#1d1416"

pub type Pose = standing | walking | poised | sitting | admiring

pub fn place_of(camera: Camera, walker: Walker) -> Point {
  camera.around(walker.angle(), path_radius)
}

pub fn draw(pen: Pen, place: Point, walker: Walker, pose: Pose) {
  (x, y) = place
  faces_east = pose == :admiring or (walker.angle().cos() > 0.0) == walker.is_clockwise
  stride = if pose == :walking and walker.pause == 0 { (walker.angle() * 24.0).sin() } else { 0.0 }

  // She sinks onto her foot as a step lands, and then lifts it for the next.
  recovery = if pose == :walking { 1.0 - F64(walker.pause) / F64(ms_per_step) } else { 1.0 }
  weight = ramp(recovery, 0.35, 0.0)
  lift = (pi * ramp(recovery, 0.2, 1.0)).sin()

  oval(pen, (x, y + 4.0), 84.0, 26.0, "rgb(30 20 20 / 0.35)")
  pen.save()
  pen.translate(x, y)
  pen.scale(if faces_east { 1.1 } else { -1.1 }, 1.1)
  if pose == :poised {
    draw_leg(pen, -14.0, 0.0, 0.0)
    draw_raised_leg(pen)

    // She leans back to keep her balance.
    pen.rotate(-0.14)
  } else if pose != :sitting {
    draw_leg(pen, -14.0, -26.0 * stride, 0.0)
    draw_leg(pen, 16.0, 26.0 * stride + 16.0 * lift, 34.0 * lift)
  }

  pen.translate(0, if pose == :sitting { 56.0 } else { 22.0 * weight - 6.0 * stride.abs() })
  draw_skirt(pen, 68.0 + 16.0 * weight + (if pose == :sitting { 20.0 } else { 0.0 }), 5.0 * stride)
  draw_body(pen, stride + weight)
  draw_head(pen)
  pen.restore()
}

fn draw_leg(pen: Pen, hip: F64, reach: F64, lift: F64) {
  line(
    pen,
    [(hip, -80.0), (hip + reach, -6.0 - lift), (hip + reach + 19.0, -3.0 - lift)],
    15.0,
    skin,
  )
}

// This has an outline, since her skin is the color of the potatoes behind it.
fn draw_raised_leg(pen: Pen) {
  leg = [(10.0, -90.0), (84.0, -116.0), (92.0, -62.0), (114.0, -66.0)]
  line(pen, leg, 25.0, hair)
  line(pen, leg, 15.0, skin)
}

fn draw_skirt(pen: Pen, flare: F64, swing: F64) {
  // Each layer is a little shorter than the one under it, which leaves a band at the hem.
  for (length, color) in [(1.0, "#16a08a"), (0.9, gold), (0.83, "#d81e5b")] {
    (half, hem) = (24.0 + (flare - 24.0) * length, -150.0 + 92.0 * length)
    pen.fill_style = color
    pen.begin_path()
    pen.move_to(-24, -150)
    pen.quadratic_curve_to(-0.9 * half, -132, swing - half, hem)
    pen.quadratic_curve_to(swing, hem + 26.0, swing + half, hem)
    pen.quadratic_curve_to(0.9 * half, -132, 24, -150)
    pen.fill()
  }
}

fn draw_body(pen: Pen, swing: F64) {
  line(pen, [(-24.0, -196.0), (-48.0, -168.0), (-50.0 - 9.0 * swing, -140.0)], 13.0, skin)
  line(pen, [(24.0, -196.0), (48.0, -168.0), (52.0 + 9.0 * swing, -142.0)], 13.0, skin)
  polygon(pen, [(-24.0, -208.0), (24.0, -208.0), (25.0, -146.0), (-25.0, -146.0)], cream)
  for (hang, color) in [(0.0, "#5b2a86"), (9.0, "#ff8c2b"), (16.0, "#16a08a"), (23.0, "#5b2a86")] {
    side = 50.0 - 0.6 * hang
    polygon(
      pen,
      [
        (-20.0, -214.0),
        (20.0, -214.0),
        (side, -176.0 - 0.6 * hang),
        (4.0, -152.0 - hang),
        (-side, -172.0 - 0.6 * hang),
      ],
      color,
    )
  }
}

fn draw_head(pen: Pen) {
  line(pen, [(-16.0, -228.0), (-30.0, -200.0), (-32.0, -164.0)], 10.0, hair)
  disc(pen, (-32.0, -158.0), 7.0, gold)
  disc(pen, (-1.0, -234.0), 26.0, hair)
  oval(pen, (7.0, -229.0), 20.0, 21.0, skin)
  disc(pen, (16.0, -233.0), 2.8, hair)
  disc(pen, (9.0, -222.0), 5.0, "#cf5f4c")
  oval(pen, (0.0, -264.0), 22.0, 21.0, "#4a3226")
  line(pen, [(-19.0, -256.0), (19.0, -256.0)], 7.0, "#d81e5b")
  oval(pen, (1.0, -248.0), 40.0, 7.0, "#382419")
}
