// What the chores leave on the ground: the ditches and the cloths.
import browser
import math { pi, tau }
import ../rules/field { Field }
import ../rules/layout { angle_of, downhill, inner_radius, outer_radius }
import ../rules/potato { Patch, patch_count }
import ../rules/season { Season }
import ./camera { Camera }
import ./paint { Pen, line, stroke }

const half_patch = tau / F64(2 * patch_count)
const weave = ["#7b3fb0", "#ff8c2b", "#5b2a86", "#e9dcc0", "#7b3fb0"]

// A ditch runs between two beds, from where the arrow was to the outside of the ring.
pub fn draw_ditches(pen: Pen, camera: Camera, field: Field) {
  for patch in field.ditches {
    lower = downhill(patch) else panic("the lowest patches have no ditch")
    border = (angle_of(patch) + angle_of(lower)) / 2.0
    ends = [camera.around(border, 420.0), camera.around(border, 1110.0)]
    width = camera.legible(14.0, 2.5)
    line(pen, ends, 3.2 * width, "#c99a5b")
    line(pen, ends, 2.0 * width, "#24160d")
    line(pen, ends, 0.6 * width, "#35b6ee")
  }
}

// A cloth is spread only in the rain, and otherwise lies rolled up along the edge of its beds.
pub fn draw_cloths(pen: Pen, camera: Camera, season: Season) {
  claim before spread_over(patch: spread) { season.is_covered(spread) }

  for patch in 0..patch_count {
    if season.is_covered(patch) {
      spread_over(pen, camera, patch)
    } else if season.field.has_cloth(patch) {
      roll_beside(pen, camera, patch)
    }
  }
}

fn spread_over(pen: Pen, camera: Camera, patch: Patch) {
  middle = angle_of(patch) - pi / 2.0
  (from, to) = (middle - half_patch, middle + half_patch)
  band = (outer_radius - inner_radius + 40.0) / F64(weave.size)
  for i, color in weave {
    inner = inner_radius - 20.0 + band * F64(i)
    pen.begin_path()
    pen.ellipse(0, 0, inner + band, (inner + band) * camera.foreshortening, 0, from, to)
    pen.ellipse(0, 0, inner, inner * camera.foreshortening, 0, to, from, true)
    pen.close_path()
    pen.fill_style = color
    pen.fill()
    stroke(pen, 4.0, color)
  }
}

fn roll_beside(pen: Pen, camera: Camera, patch: Patch) {
  middle = angle_of(patch) - pi / 2.0
  pen.begin_path()
  pen.ellipse(
    0,
    0,
    1025.0,
    1025.0 * camera.foreshortening,
    0,
    middle - 0.95 * half_patch,
    middle + 0.95 * half_patch,
  )
  width = camera.legible(44.0, 8.0)
  stroke(pen, width, weave[0])
  stroke(pen, 0.35 * width, weave[1])
}
