// The words and numbers on the canvas. A test sees only pixels, so it reads them by what any plain
// font has: the closed loops in their letters, and the tails that hang below the line.
import math { tau }
import test_tabs { BrowserTab, css, wait }
import ../helpers {
  angle_to, camera_of, chore, color_at, open_game, patch_of, pixel_of, reach_a_soft_patch,
  rest_until_the_sorting,
}
import ./figure { path_radius }
import ./numbers
import ./paint { Point }

with test_tabs

data Shape { loops: Int, has_tail: Bool = false }

// The text's size is sampled in this many steps, which is enough to find its thinnest strokes.
const steps = 24

const cream = 0xfff6e4

// The sacks are this much larger once all is gathered.
const zoom = 1.75

// Reads text of this size and color, which is at most `width` times as wide as its size.
fn shape_of(tab: BrowserTab, center: Point, size: F64, width: Int, ink: Int) -> Shape {
  tab.resize(2800, 2000)
  wait(250ms)
  camera = camera_of(tab)
  (reach, step) = (width * steps / 2, size / F64(steps))
  var blank = Set<(Int, Int)>(), lowest: Int? = none
  for row in -12..=12 {
    for column in -reach..=reach {
      (x, y) = pixel_of(camera, (center.0 + F64(column) * step, center.1 + F64(row) * step))
      color = tab.color_at(css("canvas"), x, y)
      difference = (color.r - ink / 0x10000).abs()
        + (color.g - ink / 0x100 % 0x100).abs()
        + (color.b - ink % 0x100).abs()
      if difference < 70 { lowest = row } else { blank.add((column, row)) }
    }
  }

  Shape { loops: count_regions(blank) - 1, has_tail: (lowest else panic("there's no text")) >= 11 }
}

// Cells that touch at a corner are of one region, since a narrow gap is sampled that way.
fn count_regions(take cells: Set<(Int, Int)>) -> Int {
  var regions = 0
  for start in copy cells {
    if cells.has(start) { regions += 1 }
    var edge: List<(Int, Int)> = [start]
    while edge.pop() is some((x, y)) {
      if not cells.swap_remove((x, y)) { continue }
      for east in -1..=1 {
        edge.extend([(x + east, y - 1), (x + east, y), (x + east, y + 1)])
      }
    }
  }

  regions
}

test "from left to right, the sacks read Fine 0, Good 0, Damp 180 and Broken 0" {
  set_time_limit(120s)
  (place, name, number) = each(
    (-1.5, Shape { loops: 1 }, Shape { loops: 1 }),
    (-0.5, Shape { loops: 3 }, Shape { loops: 1 }),
    (0.5, Shape { loops: 3, has_tail: true }, Shape { loops: 3 }),
    (1.5, Shape { loops: 4 }, Shape { loops: 1 }),
  )
  tab = open_game()
  rest_until_the_sorting(tab)
  tab.click("Gather all")
  wait(5s)
  x = zoom * 230.0 * place
  expect shape_of(tab, (x, zoom * 146.0), zoom * 44.0, 4, cream) == name
  expect shape_of(tab, (x, zoom * 57.0), zoom * 50.0, 2, 0x1d1712) == number
}

test "a step floats up Cracked! on a frozen patch, and 27 ml on a soft one" {
  set_time_limit(120s)
  (seconds, ink, word) = each((2, 0xff9d80, Shape { loops: 3 }), (12, 0xbfeeff, Shape { loops: 0 }))
  tab = open_game()
  tab.resize(2800, 2000)
  tab.click("Begin day 1")
  wait(1s * seconds)
  tab.press("space")

  // She walks a lap in nine seconds, and the word has risen for one frame when it's read.
  (x, y) = camera_of(tab).around(angle_to(12) - F64(seconds) * tau / 9.0, path_radius)
  expect shape_of(tab, (x, y - 360.0 - 70.0 * 0.25), 58.0, 5, ink) == word
}

test "a step floats up Bruised! on large potatoes that were swapped into her way" {
  set_time_limit(120s)
  tab = open_game()
  chore(tab, "Swap", [3, 8])
  tab.click("Begin day 1")
  wait(12s)
  tab.press("space")
  tab.resize(2800, 2000)
  (x, y) = camera_of(tab).around(angle_to(8), path_radius)
  expect shape_of(tab, (x, y - 360.0 - 70.0 * 0.25), 58.0, 5, 0xff9d80) == Shape { loops: 4 }
}

test "a forgiven step floats up 49 ml as it lands, and a press just too early Cracked! at once" {
  set_time_limit(120s)
  (ms, delay, age, ink, loops) =
    each((11_500, 500ms, 0.0, 0xbfeeff, 2), (11_250, 0ms, 0.25, 0xff9d80, 3))
  tab = open_game()
  tab.click("Begin day 1")
  wait(Duration.from_ms(ms))
  tab.press("space")
  wait(delay)
  tab.resize(2800, 2000)
  (x, y) = camera_of(tab).around(angle_to(12) - F64(ms) * tau / 9000.0, path_radius)
  expect shape_of(tab, (x, y - 360.0 - 70.0 * age), 58.0, 5, ink) == Shape { loops }
}

test "twelve seconds into the day, the dial reads 9:20" {
  set_time_limit(120s)
  tab = reach_a_soft_patch()
  tab.press("p")

  // 6:00 would have three loops.
  expect shape_of(tab, (0.0, -8.0), 84.0, 3, cream) == Shape { loops: 2 }
}

test "at night the beds are numbered clockwise from the top" {
  set_time_limit(120s)
  tab = open_game()
  tab.resize(2800, 2000)

  // These are the large patches, which have no ice that could be taken for ink.
  for (number, loops) in [(3, 0), (4, 1), (7, 0), (11, 0)] {
    middle = camera_of(tab).around(angle_to(number), 750.0)
    expect shape_of(tab, middle, 92.0, 2, cream).loops == loops
  }
}

test "the numbers go when the day begins" {
  tab = open_game()
  (x, y) = numbers.place_of(camera_of(tab), patch_of(1))
  for is_night in [true, false] {
    colors = List.filled_by(12, i => color_at(tab, (x + 4.0 * F64(i - 6), y)))
    expect colors.any(it => (it.r, it.g, it.b) == (0xff, 0xf6, 0xe4)) == is_night
    if is_night { tab.click("Begin day 1") }
    wait(250ms)
  }
}
