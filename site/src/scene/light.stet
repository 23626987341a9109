// The color of the hour, and the shadows on the ground.
import browser
import ../rules/daylight { Minute, cloud_radius, day_length, shower_end, shower_start }
import ../rules/weather { Sky }
import ./camera { Camera }
import ./color { hex }
import ./paint { Pen, Point, oval, polygon, ramp }

// Whatever is out of the sun is multiplied by this.
const shade = hex(0x93a3d6)

pub data Light {
  minute: Minute,
  sky: Sky,
  is_night: Bool,
  // This is 1 in the dead of night and 0 by day, and takes a moment to follow `is_night`.
  night: F64,
  // The seconds since the page opened, for things that twinkle or sway.
  seconds: F64,
}

// This is 0 at sunrise and sunset, and 1 in broad day.
pub fn Light.day(self) -> F64 { ramp(F64(min(@minute, day_length - @minute)), 0.0, 130.0) }

// This is 1 during a shower, and builds up a little before it.
pub fn Light.storm(self) -> F64 {
  if @sky != :shower { return 0.0 }
  ramp(F64(min(@minute - shower_start, shower_end - @minute)), -30.0, 0.0)
}

pub fn draw_shadows(pen: Pen, camera: Camera, light: Light) {
  claim before daylight.morning_edge(minute) { minute == light.minute }
  claim before daylight.evening_edge(minute) { minute == light.minute }
  claim before daylight.cloud_shadows(minute) { minute == light.minute and light.sky == :clouds }

  strength = ramp(light.day(), 0.0, 0.2) * (1.0 - light.storm())
  pen.global_composite_operation = :multiply
  polygon(
    pen,
    beyond(camera, 1.0, y => daylight.morning_edge(light.minute, y)),
    shade.css(strength),
  )
  polygon(
    pen,
    beyond(camera, -1.0, y => daylight.evening_edge(light.minute, y)),
    shade.css(strength),
  )
  if light.sky == :clouds { draw_cloud_shadows(pen, camera, light.minute, strength) }
  pen.global_composite_operation = :source_over
}

// The ground stays white until a little after the morning sun has reached it.
pub fn draw_rime(pen: Pen, camera: Camera, light: Light) {
  // After sunset, it forms as the night deepens.
  amount = if light.is_night { light.night } else { ramp(F64(light.minute), 480.0, 380.0) }

  // At sunrise it covers the plain far to the west of the field too.
  head_start = max(90 - light.minute, 0).pow(2) / 5
  for lag in [70, 150, 230] {
    white = beyond(camera, 1.0, y => daylight.morning_edge(light.minute, y) - lag - head_start)
    polygon(pen, white, hex(0xd5ecff).css(0.24 * amount))
  }
}

// The ground between a shadow's edge and one side of the picture, where east is 1 and west is -1.
fn beyond(camera: Camera, side: F64, edge: fn(Int) -> Int) -> List<Point> {
  var points: List<Point> = [(side * 20_000.0, camera.horizon)]
  for row in -20..=16 {
    (x, y) = camera.ground(F64(edge(100 * row)), F64(100 * row))
    points.push((x, max(y, camera.horizon)))
  }

  points.push(camera.ground(side * 20_000.0, 1600.0))
  points
}

fn draw_cloud_shadows(pen: Pen, camera: Camera, minute: Minute, strength: F64) {
  for (x, y) in daylight.cloud_shadows(minute) {
    // A cloud fades before it comes round again, in case the canvas is wide enough to show that.
    color = shade.css(0.2 * strength * ramp(F64(x.abs()), 2800.0, 2200.0))
    for softness in [-45, -15, 15, 45] {
      radius = F64(cloud_radius + softness)
      oval(pen, camera.ground(F64(x), F64(y)), radius, radius * camera.foreshortening, color)
    }
  }
}

// Colors all that has been drawn so far by the hour and the weather.
pub fn tint(pen: Pen, camera: Camera, light: Light) {
  color = hex(0xffd2a8)
    .toward(hex(0xffffff), light.day())
    .toward(shade, max(ramp(light.day(), 0.2, 0.0), light.storm()))
    .toward(hex(0x4f66b0), light.night)
  pen.global_composite_operation = :multiply
  wash(pen, camera, color.css())
  pen.global_composite_operation = :source_over
  if light.sky == :haze { wash(pen, camera, hex(0xece2d2).css(0.2 * light.day())) }
}

fn wash(pen: Pen, camera: Camera, color: Str) {
  pen.fill_style = color
  pen.fill_rect(-camera.right, camera.top, 2.0 * camera.right, camera.bottom - camera.top)
}
