// All that's above the horizon.
import browser
import math { pi }
import ../rules/daylight { day_length }
import ./camera { Camera }
import ./color { Color, hex }
import ./light { Light }
import ./paint { Pen, Point, disc, noise, oval, polygon, ramp }

pub fn draw(pen: Pen, camera: Camera, light: Light) {
  gradient = pen.create_linear_gradient(0, camera.top, 0, camera.horizon)
  gradient.add_color_stop(0, air(light, hex(0x2a72cf), hex(0x41509c), hex(0x10163a)).css())
  gradient.add_color_stop(0.8, air(light, hex(0xbfe3f7), hex(0xffb877), hex(0x5a86d0)).css())
  pen.fill_style = gradient
  pen.fill_rect(-camera.right, camera.top, 2.0 * camera.right, camera.sky_height() + 2.0)

  if light.night > 0.0 { draw_stars(pen, camera, light) }
  draw_sun(pen, camera, light)
  draw_clouds(pen, camera, light)
  for peak in peaks { draw_peak(pen, camera, peak, light) }
}

fn air(light: Light, by_day: Color, at_twilight: Color, at_night: Color) -> Color {
  haze = if light.sky == :haze { 0.55 * light.day() } else { 0.0 }
  at_twilight
    .toward(by_day, light.day())
    .toward(hex(0xd9d5cb), haze)
    .toward(hex(0x8a93a0), light.storm())
    .toward(at_night, light.night)
}

// A place in the sky, from -1 in the west to 1 in the east, and from 0 at the horizon to 1 at the
// top.
fn aloft(camera: Camera, across: F64, up: F64) -> Point {
  (across * camera.right, camera.horizon - up * camera.sky_height())
}

fn draw_stars(pen: Pen, camera: Camera, light: Light) {
  for star in 0..150 {
    twinkle = 0.7 + 0.3 * (light.seconds * (1.0 + 2.0 * noise(star, 3)) + F64(star)).sin()
    place = aloft(camera, 2.0 * noise(star, 1) - 1.0, noise(star, 2))
    radius = (0.8 + 1.5 * noise(star, 4).powi(3)) / camera.scale
    disc(pen, place, radius, hex(0xffffff).css(light.night * twinkle))
  }
}

// This is drawn after the picture is tinted, so that it stays bright.
pub fn draw_moon(pen: Pen, camera: Camera, light: Light) {
  (x, y) = aloft(camera, -0.2, 0.72)
  glow(pen, (x, y), 260.0, hex(0xdfe9ff), 0.45 * light.night)
  disc(pen, (x, y), 58.0, hex(0xfffdf0).css(light.night))
  for (east, south, radius) in [(-18.0, -14.0, 14.0), (20.0, 12.0, 10.0), (-6.0, 27.0, 7.0)] {
    disc(pen, (x + east, y + south), radius, hex(0xd9dccf).css(light.night))
  }
}

fn draw_sun(pen: Pen, camera: Camera, light: Light) {
  angle = pi * F64(light.minute) / F64(day_length)
  place = aloft(camera, 0.82 * angle.cos(), 0.8 * angle.sin())
  strength = (1.0 - light.night) * (1.0 - light.storm())
  glow(pen, place, 420.0, hex(0xffe9a8), 0.8 * strength)
  disc(pen, place, 62.0, hex(0xfffbe6).css(strength))
}

fn glow(pen: Pen, center: Point, radius: F64, color: Color, alpha: F64) {
  gradient = pen.create_radial_gradient(center.0, center.1, 0, center.0, center.1, radius)
  gradient.add_color_stop(0, color.css(alpha))
  gradient.add_color_stop(0.35, color.css(alpha * 0.3))
  gradient.add_color_stop(1, color.css(0.0))
  pen.fill_style = gradient
  pen.fill_rect(center.0 - radius, center.1 - radius, 2.0 * radius, 2.0 * radius)
}

fn draw_clouds(pen: Pen, camera: Camera, light: Light) {
  count = if light.sky is :clouds | :shower { 7 } else { 2 }
  color = hex(0xffc9a3).toward(hex(0xffffff), light.day()).toward(hex(0x677080), light.storm())
  pen.fill_style = color.css(0.9 * ramp(light.day(), 0.0, 0.3))
  for cloud in 0..count {
    drift = F64(light.minute) / 700.0 + F64(cloud) * 1.07
    (x, y) = aloft(camera, drift.floor_mod(2.8) - 1.4, 0.5 + 0.38 * noise(cloud, 5))
    size = (55.0 + 35.0 * noise(cloud, 6)) * (1.0 + light.storm())
    pen.begin_path()
    for (along, puff) in [(-1.5, 0.6), (-0.6, 1.1), (0.6, 0.85), (1.5, 0.5)] {
      pen.arc(x + along * size, y, puff * size, pi, 0)
    }

    pen.fill()
  }
}

// The place and height are as for `aloft`. Distant peaks are paler.
data Peak { across: F64, height: F64, distance: F64 }

const peaks = [
  Peak { across: -0.42, height: 0.42, distance: 0.62 },
  Peak { across: 0.18, height: 0.5, distance: 0.58 },
  Peak { across: -0.1, height: 0.33, distance: 0.48 },
  Peak { across: 0.45, height: 0.56, distance: 0.3 },
  Peak { across: -0.66, height: 0.48, distance: 0.28 },
  Peak { across: -0.97, height: 0.62, distance: 0.12 },
  Peak { across: 0.82, height: 0.84, distance: 0.05 },
]

fn draw_peak(pen: Pen, camera: Camera, peak: Peak, light: Light) {
  summit = aloft(camera, peak.across, peak.height)
  drop = camera.horizon - summit.1
  spread = max(1.45 * drop, 0.5 * camera.right)
  salt = (peak.across * 100.0).to_int_clamped(-100, 100)
  west = slope(summit, -spread, drop, salt)
  east = slope(summit, spread, drop, salt + 1)
  spine = slope(summit, -0.12 * spread, drop, salt + 2)

  mist = hex(0xc9a0a8).toward(hex(0xa9c8e6), light.day()).toward(hex(0x2c4480), light.night)
  snow = hex(0xffd9c9).toward(hex(0xffffff), max(light.day(), light.night))
  polygon(pen, west.reversed() + east, hex(0x7d6b70).toward(mist, peak.distance).css())
  polygon(pen, snow_cap(west, east, salt), snow.toward(mist, 0.6 * peak.distance).css())

  // The side that's away from the sun is darker.
  afternoon = ramp(F64(light.minute), 200.0, 520.0)
  shade = 0.34 * (1.0 - peak.distance)
  polygon(pen, west.reversed() + spine, hex(0x27306b).css(shade * (1.0 - afternoon)))
  polygon(pen, east.reversed() + spine, hex(0x27306b).css(shade * afternoon))
}

// A ragged line from a summit down to the horizon.
fn slope(summit: Point, across: F64, drop: F64, salt: Int) -> List<Point> {
  List.filled_by(9, i => {
    share = F64(i) / 8.0
    jag = if i == 0 { 0.0 } else { (noise(i, salt) - 0.5) * 0.2 * drop }
    (summit.0 + across * share.pow(1.25) + jag, summit.1 + drop * share)
  })
}

fn snow_cap(west: [Point], east: [Point], salt: Int) -> List<Point> {
  (left, right) = (west[3], east[3])
  depth = left.1 - west[0].1
  hem = List.filled_by(7, i => {
    x = right.0 + (left.0 - right.0) * F64(i + 1) / 8.0
    (x, left.1 + depth * (if i % 2 == 0 { -0.22 } else { 0.3 }) * (0.4 + noise(i, salt)))
  })

  west[..4].reversed() + east[..4] + hem
}
