// The four sacks in the middle of the ring, and the potatoes on their way to them.
import browser
import ../rules/harvest { Grade, Harvest, grade_of }
import ../rules/potato { Patch, Potato }
import ./camera { Camera }
import ./color { cream, gold, ink }
import ./crop
import ./paint { Pen, Point, label, line, noise, oval, ramp }

const flight_seconds = 0.65

// The longest that a potato waits for its turn to fly.
const stagger_seconds = 0.45

// The distance from one sack to the next, and how much of that a name may take.
const spacing = 230.0
const name_room = 0.76 * spacing

// A patch that has been gathered, and when.
pub data Gathering { patch: Patch, at: F64 }

// The colors are those of the names in the table of sacks, in style.css.
table band_of(grade: Grade) -> Str {
  :fine   => gold
  :good   => "#3cc9a7"
  :damp   => "#6fd3f5"
  :broken => "#ff7a59"
}

// This rises to 1 once the last potato has landed, and the sacks then fill the bare field.
pub fn finale(harvest: Harvest, gatherings: [Gathering], seconds: F64) -> F64 {
  if not harvest.is_finished() { return 0.0 }
  since = seconds - (gatherings.map(it => it.at).max() else 0.0) - flight_seconds - stagger_seconds
  share = ramp(since, 0.0, 0.9)
  share * share * (3.0 - 2.0 * share)
}

pub fn zoom_in(finale: F64) -> F64 { 1.0 + 0.75 * finale }

pub fn base_of(grade: Grade) -> Point { (spacing * (F64(Int(grade)) - 1.5), 90.0) }

pub fn height_of(count: Int) -> F64 { 100.0 + 13.0 * F64(count).sqrt() }

pub fn draw(pen: Pen, camera: Camera, harvest: Harvest, gatherings: [Gathering], seconds: F64) {
  // A sack is only ever drawn with gathered potatoes of its own grade.
  claim before draw_sack(_, drawn, potatoes) {
    every potato in potatoes {
      harvest.is_gathered(potato.patch) and grade_of(potato) == drawn
    }
  }

  // Each of the four has its number, and nothing else is written.
  claim label.calls.size == 4

  zoom = zoom_in(finale(harvest, gatherings, seconds))
  pen.save()
  pen.scale(zoom, zoom)
  for grade in Grade.all {
    landed = harvest.sack(grade).filter(potato => progress(potato, gatherings, seconds) == 1.0)
    draw_sack(pen, grade, landed)
  }

  pen.restore()
  for grade in Grade.all {
    for potato in harvest.sack(grade) {
      flown = progress(potato, gatherings, seconds)
      if flown < 1.0 { draw_flight(pen, camera, potato, flown) }
    }
  }
}

pub fn draw_names(pen: Pen, camera: Camera, zoom: F64) {
  // Each sack has its own grade's name below it.
  claim before label(_, text, center) {
    label.calls.size < 4
      and text == Grade.all[label.calls.size].label
      and identical(center.0, base_of(Grade.all[label.calls.size]).0)
  }

  claim label.calls.size == 4

  size = camera.legible(44.0, 9.0 / zoom)
  pen.save()
  pen.scale(zoom, zoom)
  for grade in Grade.all {
    (x, y) = base_of(grade)
    label(pen, grade.label, (x, y + 56.0), size, cream, halo: ink, room: name_room)
  }

  pen.restore()
}

// How much of its flight a potato has made, from 0 to 1.
fn progress(potato: Potato, gatherings: [Gathering], seconds: F64) -> F64 {
  gathering = gatherings.first_where(it => it.patch == potato.patch) else return 1.0
  takeoff = gathering.at + stagger_seconds * noise(potato.spot.x, potato.spot.y)
  ramp(seconds - takeoff, 0.0, flight_seconds)
}

fn draw_flight(pen: Pen, camera: Camera, potato: Potato, flown: F64) {
  (from_x, from_y) = camera.spot(potato.spot)
  (to_x, ground) = base_of(grade_of(potato))
  x = from_x + (to_x - from_x) * flown
  y = from_y + (ground - 190.0 - from_y) * flown - 1500.0 * flown * (1.0 - flown)
  crop.draw_potato(pen, potato, (x, y), 0.0, 0.0)
}

// A sack is woven in the stripes of undyed llama wool, and grows as it's filled.
fn draw_sack(pen: Pen, grade: Grade, potatoes: [Potato]) {
  claim before label(_, text) { text == "{potatoes.size}" }
  claim label.calls.size == 1

  (x, y) = base_of(grade)
  height = height_of(potatoes.size)
  pen.save()
  pen.translate(x, y)
  oval(pen, (0.0, 2.0), 112.0, 24.0, "rgb(30 20 20 / 0.35)")
  for (width, wool) in [(1.0, "#d9c19a"), (0.72, "#6b4630"), (0.56, "#f3e6cc"), (0.16, "#a5764c")] {
    pen.fill_style = wool
    pen.begin_path()
    pen.move_to(-78.0 * width, -height)
    pen.bezier_curve_to(-112.0 * width, -0.4 * height, -120.0 * width, 14, -50.0 * width, 12)
    pen.line_to(50.0 * width, 12)
    pen.bezier_curve_to(120.0 * width, 14, 112.0 * width, -0.4 * height, 78.0 * width, -height)
    pen.fill()
  }

  oval(pen, (0.0, -height), 90.0, 30.0, band_of(grade))
  oval(pen, (0.0, -height - 2.0), 74.0, 19.0, "#2b1d16")
  heap = [(0.0, -34.0), (-26.0, -18.0), (27.0, -19.0), (-44.0, -3.0), (44.0, -4.0), (0.0, -1.0)]
  for i, (east, south) in heap[heap.size - min(potatoes.size, heap.size)..] {
    crop.draw_potato(pen, potatoes[i], (east, south - height), 0.0, 0.0)
  }

  line(pen, [(-30.0, -36.0), (30.0, -36.0)], 66.0, band_of(grade))
  label(pen, "{potatoes.size}", (0.0, -33.0), 50.0, ink)
  pen.restore()
}
