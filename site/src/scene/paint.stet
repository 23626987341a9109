// The few shapes that the whole picture is made of.
import browser
import math { tau }

pub type Pen = CanvasRenderingContext2D
pub type Point = (F64, F64)

pub fn oval(pen: Pen, center: Point, wide: F64, tall: F64, color: Str, tilt: F64 = 0.0) {
  pen.fill_style = color
  pen.begin_path()
  pen.ellipse(center.0, center.1, wide, tall, tilt, 0, tau)
  pen.fill()
}

pub fn disc(pen: Pen, center: Point, radius: F64, color: Str) {
  oval(pen, center, radius, radius, color)
}

pub fn outline(pen: Pen, points: [Point]) {
  pen.begin_path()
  for (x, y) in points { pen.line_to(x, y) }
}

pub fn polygon(pen: Pen, points: [Point], color: Str) {
  pen.fill_style = color
  outline(pen, points)
  pen.fill()
}

pub fn line(pen: Pen, points: [Point], width: F64, color: Str) {
  outline(pen, points)
  stroke(pen, width, color)
}

pub fn stroke(pen: Pen, width: F64, color: Str) {
  pen.stroke_style = color
  pen.line_width = width
  pen.stroke()
}

// The text is squeezed if it would be wider than `room`.
pub fn label(
  pen: Pen,
  text: Str,
  center: Point,
  size: F64,
  color: Str,
  halo: Str? = none,
  room: F64? = none,
) {
  pen.font = "700 {size.round()}px system-ui, sans-serif"
  pen.text_align = :center
  pen.text_baseline = :middle
  if halo is some(edge) {
    pen.stroke_style = edge
    pen.line_width = size * 0.26
    pen.stroke_text(text, center.0, center.1, max_width: room)
  }

  pen.fill_style = color
  pen.fill_text(text, center.0, center.1, max_width: room)
}

// A number from 0 to 1 that looks random, but is the same in every frame.
pub fn noise(index: Int, salt: Int) -> F64 {
  ((F64(index) * 12.9898 + F64(salt) * 78.233).sin() * 43758.5453).floor_mod(1.0)
}

// This rises from 0 to 1 as the value goes from `from` to `to`.
pub fn ramp(value: F64, from: F64, to: F64) -> F64 {
  ((value - from) / (to - from)).clamp(0.0, 1.0)
}
