// Draws one frame, from the back to the front.
import browser
import ../rules/season { Season }
import ./camera { Camera }
import ./badges
import ./crop
import ./dial
import ./effects
import ./figure
import ./land
import ./light { Light }
import ./paint { Pen }
import ./sky
import ./weather

pub fn draw(
  canvas: HTMLCanvasElement,
  pen: Pen,
  season: Season,
  night: F64,
  seconds: F64,
  steps: [effects.Step],
) {
  camera = aim(canvas, pen) else return
  hour = Light {
    minute: season.minute,
    sky: season.weather().sky,
    is_night: season.stage == :night,
    night,
    seconds,
  }

  sky.draw(pen, camera, hour)
  land.draw(pen, camera, hour)
  crop.draw_beds(pen, camera)
  light.draw_rime(pen, camera, hour)
  land.draw_farm(pen, camera, hour)
  light.draw_shadows(pen, camera, hour)
  light.tint(pen, camera, hour)
  sky.draw_moon(pen, camera, hour)

  if season.is_under_way() { mark_underfoot(pen, camera, season) }
  dial.draw(pen, camera, season)
  for step in steps { effects.draw_runoff(pen, camera, step, seconds) }
  crop.draw_potatoes(pen, camera, season.field.potatoes, hour)
  figure.draw(pen, camera, season.walker, pose_in(season))
  for step in steps { effects.draw_splash(pen, camera, step, seconds) }
  weather.draw(pen, camera, hour)
  underfoot = if season.stage == :day { some(season.walker.patch()) } else { none }
  badges.draw(pen, camera, season.field, underfoot)
  if steps.last() is some(step) { effects.draw_word(pen, camera, step, seconds) }
}

fn mark_underfoot(pen: Pen, camera: Camera, season: Season) {
  crop.trace_bed(pen, camera, season.walker.patch())
  pen.fill_style = "rgb(255 255 255 / 0.3)"
  pen.fill()
  paint.stroke(pen, 12.0, "white")
}

fn pose_in(season: Season) -> figure.Pose {
  if season.is_resting { :sitting } else if season.is_under_way() { :walking } else { :standing }
}

// Matches the canvas to its size on the screen, and sets the pen to draw in the field's units.
fn aim(canvas: HTMLCanvasElement, pen: Pen) -> Camera? {
  (width, height) = (F64(canvas.client_width), F64(canvas.client_height))
  if width < 1.0 or height < 1.0 { return none }

  density = min(window.device_pixel_ratio, 2.0)
  columns = (width * density).to_int_clamped(1, 8192)
  rows = (height * density).to_int_clamped(1, 8192)
  if (canvas.width, canvas.height) != (columns, rows) {
    canvas.width = columns
    canvas.height = rows
  }

  camera = Camera(width, height)
  scale = camera.scale * density
  pen.set_transform(scale, 0, 0, scale, camera.right * scale, -camera.top * scale)
  pen.line_cap = :round
  pen.line_join = :round
  camera
}
