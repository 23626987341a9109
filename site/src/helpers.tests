// What the page tests share. They play season 1, whose first day is clear after a light frost.
// They number the patches from 1, as the page does, and `patch_of` gives what the code calls one.
import json
import math { tau }
import test_tabs { BoundingBox, BrowserTab, TestColor, css, open_tab, wait }
import ./rules/helpers { after_day }
import ./rules/potato { Patch }
import ./rules/season { Number }
import ./scene/badges
import ./scene/camera { Camera }
import ./scene/paint { Point }

// These are typed apart from the page's own, so that a test fails if the page changes one.
pub const progress_key = "frost-sun-footsteps"
pub const season_key = "frost-sun-footsteps-sunset"

// Four phones and a laptop.
pub const screens = [(320, 568), (360, 640), (740, 360), (568, 320), (1200, 760)]

pub fn open_game(address: Str = "/") -> BrowserTab {
  tab = open_tab(address)
  tab.resize(1200, 760)
  tab.set_frame_rate(4)
  wait(1s)
  tab
}

pub fn reload(tab: BrowserTab) {
  tab.reload()
  tab.set_frame_rate(4)
  wait(1s)
}

// Twelve seconds into the day it's 9:20, and she's in the middle of patch 8. That has 427 grams of
// small potatoes, which have thawed, so each step brings out 27.3 ml.
pub fn reach_a_soft_patch() -> BrowserTab {
  tab = open_game()
  tab.click("Begin day 1")
  wait(12s)
  tab
}

pub fn rest_until_morning(tab: BrowserTab) {
  tab.press("r")
  wait(8s)
}

pub fn underfoot(tab: BrowserTab) -> Text { tab.texts(css(".underfoot")).join("|") }

pub fn clock(tab: BrowserTab) -> Text { tab.texts(css(".clock")).join("|") }

pub fn report(tab: BrowserTab) -> Text { tab.texts(css(".report")).join("|") }

// The water that's left, and the damage.
pub fn totals(tab: BrowserTab) -> List<Text> { tab.texts(css(".totals dd:not(.bar)")) }

// The table's rows for these patches.
pub fn rows(tab: BrowserTab, numbers: [Int]) -> List<Text> {
  all = tab.texts(css(".patches tbody tr"))
  numbers.map(number => all[number - 1])
}

pub fn camera_of(tab: BrowserTab) -> Camera {
  box = tab.bounding_box(css("canvas"))
  Camera(box.width, box.height)
}

pub fn patch_of(number: Int) -> Patch { number - 1 }

// The angle of a patch's middle, clockwise from the top.
pub fn angle_to(number: Int) -> F64 { (F64(number) - 0.5) * tau / 12.0 }

// Where a point in the field's units is on the canvas.
pub fn pixel_of(camera: Camera, point: Point) -> Point {
  ((point.0 + camera.right) * camera.scale, (point.1 - camera.top) * camera.scale)
}

// The middle of a bed, in pixels of the canvas.
pub fn middle_of(tab: BrowserTab, number: Int) -> Point {
  camera = camera_of(tab)
  pixel_of(camera, camera.around(angle_to(number), 750.0))
}

// The middle of a badge, in the field's units.
pub fn badge_place(camera: Camera, number: Int) -> Point {
  badges.place_of(camera, patch_of(number))
}

// Chooses a chore by its button, and then clicks these patches on the field.
pub fn chore(tab: BrowserTab, job: Str, numbers: [Int]) {
  tab.click(job)
  for number in numbers {
    (x, y) = middle_of(tab, number)
    tab.point_at(css("canvas"), x, y)
    tab.pointer_down()
    tab.pointer_up()
  }
}

pub fn notice(tab: BrowserTab) -> Text { tab.texts(css(".notice")).join("|") }

pub fn chores_left(tab: BrowserTab) -> Text { tab.texts(css(".chores-left")).join("|") }

pub fn heading(tab: BrowserTab) -> Text { tab.texts(css("aside h2")).join("|") }

pub fn season_line(tab: BrowserTab) -> Text { tab.texts(css(".season")).join("|") }

pub fn sack_counts(tab: BrowserTab) -> List<Text> { tab.texts(css(".sacks .count")) }

// The rows of Choose season, which has to be open.
pub fn offered(tab: BrowserTab) -> List<Text> {
  tab.texts(css(".seasons tbody tr", showing: "Season"))
}

pub fn lies_within(tab: BrowserTab, target: Str, area: BoundingBox) -> Bool {
  box = tab.bounding_box(target)
  area.x <= box.x
    and area.y <= box.y
    and box.x + box.width <= area.x + area.width
    and box.y + box.height <= area.y + area.height
}

pub fn window_of(width: Int, height: Int) -> BoundingBox {
  BoundingBox { x: 0.0, y: 0.0, width: F64(width), height: F64(height) }
}

// Whether all of it shows in the panel, at least this far below the top.
pub fn is_in_view(tab: BrowserTab, target: Str, margin: F64 = 0.0) -> Bool {
  panel = tab.bounding_box(css("aside"))
  lies_within(tab, target, BoundingBox {
    ..panel,
    y: panel.y + margin,
    height: panel.height - margin,
  })
}

pub fn start_over(tab: BrowserTab) {
  tab.click("Restart")
  tab.click("Start again")
}

pub fn color_at(tab: BrowserTab, point: Point) -> TestColor {
  (x, y) = pixel_of(camera_of(tab), point)
  tab.color_at(css("canvas"), x, y)
}

// Reads a badge from the canvas, by its color beside the symbol.
pub fn badge(tab: BrowserTab, number: Int) -> Text {
  (x, y) = badge_place(camera_of(tab), number)
  color = color_at(tab, (x - 32.0, y))
  match (color.r, color.g, color.b) {
    (0xb5, 0x50, 0x2f) => "raw"
    (0x24, 0x50, 0x8f) => "frozen"
    (0xc4, 0xf5, 0xe4) => "nearly soft"
    (0xff, 0xd2, 0x3f) => "soft"
    (0x40, 0x36, 0x2f) => "wrung"
    (0x7b, 0x3f, 0xb0) => "covered"
    else => "{color}"
  }
}

// Reads a 1, 2 or 3 from a yellow badge. It goes by strokes that any plain font has: a line down
// the middle crosses a 1 once and the others three times, and only a 3 bulges right lower down.
pub fn number_on_badge(tab: BrowserTab, number: Int) -> Int? {
  camera = camera_of(tab)
  middle = pixel_of(camera, badge_place(camera, number))
  reach = (38.0 * camera.scale).to_int_clamped(0, 100)

  inked = ink_along(tab, middle, (0.0, 1.0), reach)
  strokes = inked.count(at => not inked.has(at - 1))
  if strokes == 1 { return 1 }
  if strokes != 3 { return none }

  (top, height) = (middle.1 + F64(inked[0]), F64(inked[inked.size - 1] - inked[0]))
  upper = try ink_along(tab, (middle.0, top + 0.28 * height), (1.0, 0.0), reach * 3 / 4).last()
  lower = try ink_along(tab, (middle.0, top + 0.7 * height), (1.0, 0.0), reach * 3 / 4).last()
  if upper <= 0 { none } else if lower >= upper - 1 { 3 } else { 2 }
}

// The dark pixels on a line, by their distance from its middle.
fn ink_along(tab: BrowserTab, middle: Point, way: Point, reach: Int) -> List<Int> {
  var inked = List<Int>()
  for at in -reach..=reach {
    color = tab.color_at(css("canvas"), middle.0 + F64(at) * way.0, middle.1 + F64(at) * way.1)
    if color.r < 140 { inked.push(at) }
  }

  inked
}

pub fn rest_through(tab: BrowserTab, day: Int) {
  tab.click("Begin day {day}")
  rest_until_morning(tab)
}

pub fn rest_until_the_sorting(tab: BrowserTab) {
  for day in 1..=5 { rest_through(tab, day) }
}

// What another tab would store at the sunset of this day, if it had only rested.
pub fn another_tabs_sunset(day: Int, number: Number = 1) -> Text {
  sunset = json.encode(after_day(day, number: number).sunset() else panic("the sun has set"))
  `{"id":"another tab's","sunset":` + sunset + "}"
}

// Opens the page again on a kept season, which is quicker than resting through its days.
pub fn take_up_after(tab: BrowserTab, days: Int) {
  tab.store(:local, season_key, another_tabs_sunset(days))
  reload(tab)
}

pub type Means = mouse | finger | enter | space

// Presses a button twice. A pointer stays in one place, which is this share of the way down it.
pub fn press_twice(tab: BrowserTab, means: Means, label: Str, down: F64 = 0.5) {
  tab.focus(label)
  box = tab.bounding_box(label)
  (x, y) = (box.x + box.width / 2.0, (box.y + down * box.height).floor())
  match means {
    :mouse => {
      tab.point_at(label, x - box.x, y - box.y)
      tab.double_click(label)
    }
    :finger => {
      tab.finger_down(label, x - box.x, y - box.y)
      tab.finger_up()
      tab.finger_down(css("main"), x, y)
      tab.finger_up()
    }
    :enter | :space => for _ in 0..2 {
      tab.press(means.name)
      wait(250ms)
    }
  }
}
