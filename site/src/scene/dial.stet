// The middle of the ring, which shows the time and the way that water runs.
import browser
import math { pi, tau }
import ../rules/daylight { day_length }
import ../rules/field { Field }
import ../rules/layout { angle_of }
import ../rules/potato { patch_count }
import ../rules/season { Season }
import ./camera { Camera }
import ./color { cream, faint_ink, gold }
import ./paint { Pen, disc, label, line, stroke }

const radius = 300.0

pub fn draw(pen: Pen, camera: Camera, season: Season) {
  // The first of its two lines is the season's own time, or else the number of the night.
  claim before label(_, text) {
    label.calls.size > 0
      or text
        == if season.stage == :night {
          "Night {season.day + 1}"
        } else {
          daylight.clock(season.minute)
        }
  }

  claim label.calls.size == 2

  draw_arrows(pen, camera, season.field)

  // The dial's sun keeps pace with the real one, from the east over to the west.
  tall = radius * camera.foreshortening
  angle = -pi * F64(season.minute) / F64(day_length)
  pen.begin_path()
  pen.ellipse(0, 0, radius, tall, 0, 0, -pi, true)
  stroke(pen, 12.0, faint_ink)
  pen.begin_path()
  pen.ellipse(0, 0, radius, tall, 0, angle, -pi, true)
  stroke(pen, 12.0, gold)
  disc(pen, (radius * angle.cos(), tall * angle.sin()), 25.0, faint_ink)
  disc(pen, (radius * angle.cos(), tall * angle.sin()), 20.0, gold)

  time = if season.stage == :night {
    "Night {season.day + 1}"
  } else {
    daylight.clock(season.minute)
  }

  label(pen, time, (0.0, -8.0), camera.legible(84.0, 17.0), cream, halo: faint_ink)
  note = if season.stage == :night {
    season.weather().frost.label
  } else if season.is_resting {
    "Resting"
  } else {
    season.weather().sky.label
  }

  label(pen, note, (0.0, 92.0), camera.legible(44.0, 11.0), cream, halo: faint_ink)
}

// There's an arrow between each patch and the one that it wets.
fn draw_arrows(pen: Pen, camera: Camera, field: Field) {
  for patch in 0..patch_count {
    lower = field.runs_onto(patch) else continue
    border = (angle_of(patch) + angle_of(lower)) / 2.0
    tail = border - F64(lower - patch) * tau / 90.0
    points = [camera.around(tail, 385.0), camera.around(border, 412.0), camera.around(tail, 439.0)]
    line(pen, points, 9.0, "#9fe3ff")
  }
}
