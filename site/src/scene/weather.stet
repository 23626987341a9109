// The rain and the wind, which are drawn over everything else.
import browser
import ../rules/daylight { is_raining }
import ./camera { Camera }
import ./color { hex }
import ./light { Light }
import ./paint { Pen, Point, noise, stroke }

pub fn draw(pen: Pen, camera: Camera, light: Light) {
  if is_raining(light.sky, light.minute) { draw_rain(pen, camera, light.seconds) }
  if light.sky == :wind { draw_gusts(pen, camera, light) }
}

// A place on the canvas, which wraps round at the edges. Each share goes from 0 to 1.
fn wrapped(camera: Camera, across: F64, down: F64) -> Point {
  (
    camera.right * (2.6 * across.floor_mod(1.0) - 1.3),
    camera.top + (camera.bottom - camera.top) * down.floor_mod(1.0),
  )
}

fn draw_rain(pen: Pen, camera: Camera, seconds: F64) {
  pen.begin_path()
  for drop in 0..260 {
    (x, y) = wrapped(camera, noise(drop, 1) + 0.17 * seconds, noise(drop, 2) + 1.4 * seconds)
    pen.move_to(x, y)
    pen.line_to(x + 13.0, y + 68.0)
  }

  stroke(pen, 4.0, "rgb(215 235 255 / 0.6)")
}

fn draw_gusts(pen: Pen, camera: Camera, light: Light) {
  pen.begin_path()
  for gust in 0..14 {
    (x, y) = wrapped(
      camera,
      noise(gust, 1) + (0.35 + 0.2 * noise(gust, 3)) * light.seconds,
      noise(gust, 2),
    )
    pen.move_to(x, y)
    pen.bezier_curve_to(x + 90.0, y - 26.0, x + 170.0, y + 26.0, x + 280.0, y - 6.0)
  }

  stroke(pen, 5.0, hex(0xffffff).css(0.4 * light.day()))
}
