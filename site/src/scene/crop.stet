// The potatoes, and the beds of straw that they lie on.
import browser
import math { pi, tau }
import ../rules/condition { thaw_progress }
import ../rules/daylight { sun_at }
import ../rules/layout { angle_of, inner_radius, outer_radius }
import ../rules/potato { Patch, Potato, patch_count }
import ./camera { Camera }
import ./color { Color, hex }
import ./light { Light }
import ./paint { Pen, Point, line, noise, oval, ramp, stroke }

const half_bed = 0.243
const skins = [hex(0xd99a3e), hex(0xc2523c), hex(0x8e4a7e), hex(0xc98446)]

pub fn trace_bed(pen: Pen, camera: Camera, patch: Patch) {
  middle = angle_of(patch) - pi / 2.0
  (from, to) = (middle - half_bed, middle + half_bed)
  pen.begin_path()
  pen.ellipse(0, 0, outer_radius, outer_radius * camera.foreshortening, 0, from, to)
  pen.ellipse(0, 0, inner_radius, inner_radius * camera.foreshortening, 0, to, from, true)
  pen.close_path()
}

// The patch at this pixel of the canvas. Its badge counts too, and so does a near miss.
pub fn patch_at(camera: Camera, left: F64, top: F64) -> Patch? {
  x = left / camera.scale - camera.right
  y = (top / camera.scale + camera.top) / camera.foreshortening
  if not (inner_radius - 70.0 < x.hypot(y) < outer_radius + 340.0) { return none }
  (x.atan2(-y) / tau * F64(patch_count)).floor().to_int_clamped().floor_mod(patch_count)
}

pub fn draw_beds(pen: Pen, camera: Camera) {
  for patch in 0..patch_count {
    trace_bed(pen, camera, patch)
    pen.fill_style = "#e3c777"
    pen.fill()
    pen.begin_path()
    for stalk in 0..26 {
      angle = angle_of(patch) + 0.44 * (noise(stalk, patch) - 0.5)
      (x, y) = camera.around(angle, 535.0 + 440.0 * noise(stalk, patch + 20))
      rise = 20.0 * (noise(stalk, patch + 40) - 0.5)
      pen.move_to(x - 26.0, y - rise)
      pen.line_to(x + 26.0, y + rise)
    }

    stroke(pen, 3.0, "#c4a355")
  }
}

pub fn draw_potatoes(pen: Pen, camera: Camera, potatoes: [Potato], light: Light) {
  for potato in potatoes.sorted_by(potato => potato.spot.y) {
    (x, y) = camera.spot(potato.spot)
    radius = radius_of(potato)
    oval(pen, (x, y + 0.55 * radius), 1.05 * radius, 0.42 * radius, "rgb(40 25 25 / 0.3)")
    ice = ice_on(potato) * (if light.is_night { light.night } else { 1.0 })
    shade = 1.0 - F64(sun_at(potato.spot, light.minute, light.sky)) / 10.0
    draw_potato(pen, potato, (x, y), ice, shade)
  }
}

// A potato shrinks as it loses water.
fn radius_of(potato: Potato) -> F64 {
  (10.0 + 3.9 * F64(potato.grams).sqrt()) * (0.7 + 0.003 * F64(potato.water_percent()))
}

// It looks clearly icy for as long as it's frozen, so that nobody steps too soon.
fn ice_on(potato: Potato) -> F64 {
  progress = thaw_progress(potato) else return 0.0
  1.0 - 0.003 * F64(progress)
}

pub fn draw_potato(pen: Pen, potato: Potato, center: Point, ice: F64, shade: F64) {
  // Its weight goes with it through a swap, so that serves to give it a look of its own.
  looks = potato.grams
  radius = radius_of(potato)
  skin = skin_of(potato, looks).toward(hex(0xb4e2ff), ice).toward(hex(0x2a3f8f), 0.25 * shade)

  pen.save()
  pen.translate(center.0, center.1)
  pen.scale(radius, radius)
  pen.rotate(noise(looks, 1) - 0.5)
  oval(pen, (0.0, 0.0), 1.0, 0.76, skin.toward(hex(0x1a1226), 0.38).css())
  oval(pen, (0.0, -0.1), 0.9, 0.6, skin.css())
  if ice > 0.0 {
    draw_crystal(pen, ice)
  } else if potato.steps_left() > 0 {
    oval(pen, (-0.32, -0.36), 0.3, 0.12, "rgb(255 255 255 / 0.85)", tilt: -0.3)
    oval(pen, (0.45, 0.5), 0.17, 0.24, "#6fd3f5")
  } else {
    draw_markings(pen, potato, skin)
  }

  draw_cracks(pen, potato.damage)
  pen.restore()
}

// The bright skins darken to the near black of chuño.
fn skin_of(potato: Potato, looks: Int) -> Color {
  fresh = skins[looks.floor_mod(skins.size)]
  if not potato.has_frozen { return fresh }
  fresh.toward(hex(0x3d3436), 0.25 + 0.75 * ramp(F64(potato.water_percent()), 100.0, 15.0))
}

fn draw_crystal(pen: Pen, ice: F64) {
  pen.begin_path()
  for arm in 0..3 {
    (x, y) = (0.42 * ice * (F64(arm) * tau / 6.0).cos(), 0.36 * ice * (F64(arm) * tau / 6.0).sin())
    pen.move_to(-x, -0.12 - y)
    pen.line_to(x, -0.12 + y)
  }

  stroke(pen, 0.12, "white")
}

// A raw potato shows its eyes, and one that's wrung out is wrinkled.
fn draw_markings(pen: Pen, potato: Potato, skin: Color) {
  if not potato.has_frozen {
    eye = skin.toward(hex(0x000000), 0.4).css()
    for place in [(-0.45, -0.15), (0.1, -0.4), (0.4, 0.1)] { oval(pen, place, 0.09, 0.06, eye) }
    return
  }

  pen.begin_path()
  for x in [-0.45, -0.05, 0.35] {
    pen.move_to(x + 0.1, -0.48)
    pen.quadratic_curve_to(x - 0.15, -0.1, x + 0.08, 0.28)
  }

  stroke(pen, 0.08, skin.toward(hex(0xffffff), 0.2).css())
}

// Pale flesh shows through a split that grows with the damage.
fn draw_cracks(pen: Pen, damage: Int) {
  if damage == 0 { return }
  split = [(0.75, -0.35), (0.35, -0.05), (0.1, -0.3), (-0.2, 0.15), (-0.45, -0.1), (-0.8, 0.25)]
  line(pen, split[..min(2 + damage / 13, split.size)], 0.08 + 0.001 * F64(damage), "#f5dda0")
}
