// What's seen of a step for a moment after it: the splash, the runoff and a word.
import browser
import math { tau }
import ../rules/field { Field, Footfall }
import ../rules/layout { angle_of, downhill }
import ../rules/potato { Patch }
import ../rules/season { Outcome }
import ../words
import ./camera { Camera }
import ./color { hex, ink }
import ./crop
import ./figure { path_radius }
import ./paint { Pen, disc, label, noise, ramp, stroke }

pub const lifetime = 1.6

pub data Step {
  patch: Patch,
  outcome: Outcome,
  footfall: Footfall,
  // Where the walker stood.
  angle: F64,
  // When it was taken, on the same clock as a Light's `seconds`.
  at: F64,
}

// This goes under the potatoes.
pub fn draw_runoff(pen: Pen, camera: Camera, field: Field, step: Step, seconds: F64) {
  if step.footfall.squeezed == 0 { return }
  age = seconds - step.at
  if field.runs_onto(step.patch) is some(patch) {
    crop.trace_bed(pen, camera, patch)
    pen.fill_style = hex(0x2f9fd0).css(0.3 * ramp(age, 0.2, 0.6) * ramp(age, lifetime, 0.7))
    pen.fill()
  }

  // A ditch is halfway to the next patch.
  reach = if field.ditches.has(step.patch) { 0.5 } else { 1.0 }
  for rill in 0..5 {
    pen.begin_path()
    for point in 0..6 {
      along = ramp(age - 0.05 * F64(point) - 0.2 * noise(rill, step.patch), 0.0, 0.8)
      (x, y) = rill_point(camera, step.patch, rill, reach * along)
      pen.line_to(x + 5.0 * (along * 19.0).sin(), y)
    }

    stroke(pen, 13.0, hex(0x35b6ee).css(0.9 * ramp(age, 1.3, 0.8)))
  }
}

// A rill follows the ring down to the next patch, or from the lowest two runs off the field.
fn rill_point(camera: Camera, patch: Patch, rill: Int, along: F64) -> paint.Point {
  start = angle_of(patch)
  lower = downhill(patch)
    else return camera.around(start + 0.09 * F64(rill - 2), path_radius + 450.0 * along)

  camera.around(start + (angle_of(lower) - start) * along, 540.0 + 105.0 * F64(rill))
}

pub fn draw_splash(pen: Pen, camera: Camera, step: Step, seconds: F64) {
  age = seconds - step.at
  (x, y) = camera.around(step.angle, path_radius)
  color = hex(
    if step.footfall.harmed == 0 {
      0x6fd3f5
    } else if step.outcome == :cracked {
      0xffffff
    } else {
      0xffeeb8
    }
  )

  ring = 70.0 + 420.0 * min(age, 0.35)
  pen.begin_path()
  pen.ellipse(x, y, ring, ring * camera.foreshortening, 0, 0, tau)
  stroke(pen, 9.0, color.css(ramp(age, 0.35, 0.0)))

  salt = (step.at * 50.0).to_int_clamped() % 1000
  for drop in 0..18 {
    heading = tau * noise(drop, salt)
    reach = (220.0 + 300.0 * noise(drop, salt + 1)) * age + 30.0
    height = (420.0 + 420.0 * noise(drop, salt + 2)) * age - 1500.0 * age * age
    if height < 0.0 { continue }
    (east, south) = camera.ground(reach * heading.cos(), reach * heading.sin())
    disc(pen, (x + east, y + south - height), 6.0 + 6.0 * noise(drop, salt + 3), color.css())
  }
}

pub fn draw_word(pen: Pen, camera: Camera, step: Step, seconds: F64) {
  // One word is written, and it says what this step did.
  claim before label(_, text) { text == words.outcome(step.outcome, step.footfall) }
  claim label.calls.size == 1

  age = seconds - step.at
  (x, y) = camera.around(step.angle, path_radius)
  color = if step.footfall.harmed == 0 { "#bfeeff" } else { "#ff9d80" }
  pen.global_alpha = ramp(age, 1.0, 0.7)
  word = words.outcome(step.outcome, step.footfall)
  label(pen, word, (x, y - 360.0 - 70.0 * age), camera.legible(58.0, 15.0), color, halo: ink)
  pen.global_alpha = 1
}
