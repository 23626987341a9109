// Where the sun falls. The picture draws its shadows from these same functions.
import ./potato { Spot, Sun }
import ./weather { Sky }

pub const day_length = 720
pub const cloud_radius = 520
pub const shower_start = 390
pub const shower_end = 450

const sun_under_cloud = 3

// The minutes since sunrise, which is at six.
pub type Minute = Int where 0 <= it <= day_length

pub fn clock(minute: Minute) -> Text { "{6 + minute / 60}:{(minute % 60).zero_pad(2)}" }

// The eastern peaks shade all that's east of this x. It crosses the field during the morning.
pub fn morning_edge(minute: Minute, y: Int) -> Int { -1000 + 7 * minute - skyline(y) }

// The western ridge shades all that's west of this x. It crosses the field late in the afternoon.
pub fn evening_edge(minute: Minute, y: Int) -> Int {
  1000 - 14 * (day_length - minute) + skyline(y + 400)
}

// How far the summits reach beyond the rest of a shadow, as two zigzags of different lengths.
fn skyline(y: Int) -> Int {
  claim 0 <= result <= 300

  (y.floor_mod(1000) - 500).abs() * 2 / 5 + (y.floor_mod(400) - 200).abs() / 2
}

// The middle of each cloud's shadow. They drift east, and come round again.
pub fn cloud_shadows(minute: Minute) -> List<(Int, Int)> {
  [(0, -520), (1900, 560), (3700, 40)].map(((lead, y)) => ((lead + 10 * minute) % 5600 - 2800, y))
}

pub fn is_raining(sky: Sky, minute: Minute) -> Bool {
  // The forecast promises it for 12:30.
  claim result == (sky == :shower and 6 * 60 + 30 <= minute < 7 * 60 + 30)

  sky == :shower and shower_start <= minute < shower_end
}

pub fn is_behind_mountains(spot: Spot, minute: Minute) -> Bool {
  spot.x >= morning_edge(minute, spot.y) or spot.x <= evening_edge(minute, spot.y)
}

fn is_under_cloud(spot: Spot, minute: Minute) -> Bool {
  cloud_shadows(minute).any(((x, y)) => {
    (east, south) = (spot.x - x, spot.y - y)
    east * east + south * south < cloud_radius * cloud_radius
  })
}

pub fn sun_at(spot: Spot, minute: Minute, sky: Sky) -> Sun {
  claim (result == 0) == (is_behind_mountains(spot, minute) or is_raining(sky, minute))

  // Haze lets seven tenths through, a cloud three tenths, and any other sky all of it.
  claim if result > 0 {
    result
      == if sky == :haze {
        7
      } else if sky == :clouds and is_under_cloud(spot, minute) {
        3
      } else {
        10
      }
  }

  // No place on the field is in the mountains' shadow all day.
  claim if 330 <= minute < 390 { result > 0 }

  if is_behind_mountains(spot, minute) or is_raining(sky, minute) { return 0 }
  if sky == :clouds and is_under_cloud(spot, minute) { sun_under_cloud } else { sky.sun }
}

// All the sun that falls on a place from one minute until another.
pub spec fn sun_between(spot: Spot, from: Minute, until: Minute, sky: Sky) -> Int {
  if until <= from { return 0 }
  sun_between(spot, from, until - 1, sky) + sun_at(spot, until - 1, sky)
}

pub fn sun_since_sunrise(spot: Spot, until: Minute, sky: Sky) -> Int {
  claim result == sun_between(spot, 0, until, sky)

  var sun = 0
  for minute in 0..until { sun += sun_at(spot, minute, sky) }

  sun
}
