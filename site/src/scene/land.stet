// The high plain that the crop is spread on.
import browser
import ./camera { Camera }
import ./light { Light }
import ./paint { Pen, Point, noise, oval, polygon, stroke }

pub fn draw(pen: Pen, camera: Camera, light: Light) {
  draw_foothills(pen, camera, 95.0, 1.0, "#8d7d62")
  draw_foothills(pen, camera, 48.0, 4.0, "#a38f5c")

  gradient = pen.create_linear_gradient(0, camera.horizon, 0, camera.bottom)
  gradient.add_color_stop(0, "#bca467")
  gradient.add_color_stop(1, "#9a7a3e")
  pen.fill_style = gradient
  pen.fill_rect(-camera.right, camera.horizon, 2.0 * camera.right, camera.bottom - camera.horizon)

  oval(pen, (0.0, 0.0), 1050.0, 1050.0 * camera.foreshortening, "#8a6a3c")
  oval(pen, (0.0, 0.0), 455.0, 455.0 * camera.foreshortening, "#ad9253")
  draw_grass(pen, camera, light)
}

pub fn draw_farm(pen: Pen, camera: Camera, light: Light) {
  draw_hut(pen, (-1030.0, camera.horizon + 175.0))
  draw_llama(pen, (930.0, camera.horizon + 180.0), "#f6eedd", light.seconds)
  draw_llama(pen, (1120.0, camera.horizon + 240.0), "#7a4e33", light.seconds + 4.0)
}

fn draw_foothills(pen: Pen, camera: Camera, height: F64, phase: F64, color: Str) {
  crest = List.filled_by(41, i => {
    x = camera.right * (F64(i) / 20.0 - 1.0)
    roll = 0.6 + 0.28 * (x / 310.0 + phase).sin() + 0.12 * (x / 123.0 + 2.0 * phase).sin()
    (x, camera.horizon - height * roll)
  })

  foot = camera.horizon + 4.0
  polygon(pen, crest + [(camera.right, foot), (-camera.right, foot)], color)
}

// Tufts of ichu, which lean over on a windy day.
fn draw_grass(pen: Pen, camera: Camera, light: Light) {
  wind = if light.sky == :wind { light.day() } else { 0.0 }
  for shade, color in ["#7d6a30", "#dcc47c"] {
    pen.begin_path()
    for tuft in 0..130 {
      x = camera.right * (2.0 * noise(tuft, 10 + shade) - 1.0)
      nearness = noise(tuft, 20 + shade)
      y = camera.horizon + 20.0 + nearness * (camera.bottom - camera.horizon)
      if x.hypot((y - 20.0) / camera.foreshortening) < 1130.0 { continue }
      sway = 0.1 * (light.seconds * 1.4 + x / 200.0).sin()
      gust = wind * (0.6 + 0.25 * (light.seconds * 6.0 - x / 150.0).sin())
      trace_tuft(pen, (x, y), 22.0 + 40.0 * nearness, sway + gust)
    }

    stroke(pen, 4.0, color)
  }
}

fn trace_tuft(pen: Pen, root: Point, height: F64, lean: F64) {
  (x, y) = root
  for blade in [-0.6, -0.2, 0.15, 0.55] {
    pen.move_to(x + blade * 10.0, y)
    tip = height * (1.0 - 0.4 * blade.abs())
    pen.quadratic_curve_to(x + blade * 12.0, y - 0.6 * tip, x + (blade + lean) * height, y - tip)
  }
}

fn draw_hut(pen: Pen, base: Point) {
  pen.save()
  pen.translate(base.0, base.1)
  oval(pen, (10.0, 2.0), 170.0, 16.0, "rgb(60 40 20 / 0.2)")
  polygon(pen, [(-130.0, 0.0), (-126.0, -92.0), (60.0, -92.0), (60.0, 4.0)], "#b0714a")
  polygon(
    pen,
    [(60.0, 4.0), (60.0, -92.0), (98.0, -158.0), (134.0, -92.0), (136.0, -4.0)],
    "#8f5838",
  )
  polygon(pen, [(-148.0, -80.0), (-100.0, -168.0), (102.0, -168.0), (62.0, -78.0)], "#dcbc6c")
  polygon(pen, [(102.0, -168.0), (150.0, -84.0), (134.0, -84.0), (95.0, -152.0)], "#b8964a")
  polygon(pen, [(-54.0, 2.0), (-50.0, -60.0), (-18.0, -60.0), (-14.0, 2.0)], "#3a2418")
  pen.restore()
}

fn draw_llama(pen: Pen, base: Point, wool: Str, seconds: F64) {
  pen.save()
  pen.translate(base.0, base.1)
  oval(pen, (0.0, 0.0), 62.0, 10.0, "rgb(60 40 20 / 0.2)")
  for x in [-32.0, -18.0, 22.0, 36.0] { paint.line(pen, [(x, -60.0), (x, -3.0)], 11.0, wool) }
  oval(pen, (2.0, -68.0), 52.0, 27.0, wool)
  oval(pen, (55.0, -80.0), 13.0, 8.0, wool, tilt: 0.6)

  // Now and then it lowers its head to graze.
  pen.translate(-34.0, -74.0)
  pen.rotate(-1.9 * paint.ramp((seconds * 0.6).sin(), 0.4, 0.8))
  paint.line(pen, [(0.0, 0.0), (-8.0, -66.0)], 21.0, wool)
  oval(pen, (-18.0, -70.0), 21.0, 11.0, wool)
  for x in [-10.0, -1.0] { paint.line(pen, [(x, -76.0), (x + 3.0, -96.0)], 6.0, wool) }
  paint.disc(pen, (3.0, -96.0), 5.0, "#e0347a")
  paint.disc(pen, (-19.0, -73.0), 2.5, "#241812")
  pen.restore()
}
