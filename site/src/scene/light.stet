// The color of the hour, and the shadows on the ground.
import browser
import ../rules/daylight { Minute, cloud_radius, day_length, shower_end, shower_start }
import ../rules/weather { Sky }
import ./camera { Camera }
import ./color { hex }
import ./paint { Pen, Point, oval, polygon, ramp }

pub data Light {
  minute: Minute,
  sky: Sky,
  is_night: Bool,
  // This is 1 in the dead of night and 0 by day, and takes a moment to follow `is_night`.
  night: F64,
  // The seconds since the page opened, for things that twinkle or sway.
  seconds: F64,
}

// This is 0 at sunrise and sunset, and 1 in broad day.
pub fn Light.day(self) -> F64 { ramp(F64(min(@minute, day_length - @minute)), 0.0, 130.0) }

// This is 1 during a shower, and builds up a little before it.
pub fn Light.storm(self) -> F64 {
  if @sky != :shower { return 0.0 }
  ramp(F64(min(@minute - shower_start, shower_end - @minute)), -30.0, 0.0)
}

pub fn draw_shadows(pen: Pen, camera: Camera, light: Light) {
  strength = ramp(light.day(), 0.0, 0.2) * (1.0 - light.storm())
  shade = hex(0x27306b).css(0.36 * strength)
  polygon(pen, beyond(camera, 1.0, y => daylight.morning_edge(light.minute, y)), shade)
  polygon(pen, beyond(camera, -1.0, y => daylight.evening_edge(light.minute, y)), shade)
  if light.sky == :clouds { draw_cloud_shadows(pen, camera, light.minute, strength) }
}

// The ground stays white until a little after the morning sun has reached it.
pub fn draw_rime(pen: Pen, camera: Camera, light: Light) {
  // After sunset, it forms as the night deepens.
  amount = if light.is_night { light.night } else { ramp(F64(light.minute), 480.0, 380.0) }

  // At sunrise it covers the plain far to the west of the field too.
  head_start = max(90 - light.minute, 0).pow(2) / 5
  for lag in [70, 150, 230] {
    white = beyond(camera, 1.0, y => daylight.morning_edge(light.minute, y) - lag - head_start)
    polygon(pen, white, hex(0xe6f3ff).css(0.2 * amount))
  }
}

// The ground between a shadow's edge and one side of the picture, where east is 1 and west is -1.
fn beyond(camera: Camera, side: F64, edge: fn(Int) -> Int) -> List<Point> {
  var points: List<Point> = [(side * 20_000.0, camera.horizon)]
  for row in -20..=16 {
    (x, y) = camera.ground(F64(edge(100 * row)), F64(100 * row))
    points.push((x, max(y, camera.horizon)))
  }

  points.push(camera.ground(side * 20_000.0, 1600.0))
  points
}

fn draw_cloud_shadows(pen: Pen, camera: Camera, minute: Minute, strength: F64) {
  for (x, y) in daylight.cloud_shadows(minute) {
    // A cloud fades before it comes round again, in case the canvas is wide enough to show that.
    shade = hex(0x27306b).css(0.07 * strength * ramp(F64(x.abs()), 2800.0, 2200.0))
    for softness in [-45, -15, 15, 45] {
      radius = F64(cloud_radius + softness)
      oval(pen, camera.ground(F64(x), F64(y)), radius, radius * camera.foreshortening, shade)
    }
  }
}

// Colors all that has been drawn so far by the hour and the weather.
pub fn tint(pen: Pen, camera: Camera, light: Light) {
  twilight = 1.0 - ramp(light.day(), 0.0, 0.2)
  wash(pen, camera, hex(0xff8a4a).css(0.14 * (1.0 - light.day()) * (1.0 - light.night)))
  wash(pen, camera, hex(0x27306b).css(0.36 * max(twilight, light.storm())))
  wash(pen, camera, hex(0x0c1747).css(0.3 * light.night))
  if light.sky == :haze { wash(pen, camera, hex(0xece2d2).css(0.2 * light.day())) }
}

fn wash(pen: Pen, camera: Camera, color: Str) {
  pen.fill_style = color
  pen.fill_rect(-camera.right, camera.top, 2.0 * camera.right, camera.bottom - camera.top)
}
