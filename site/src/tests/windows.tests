// How the page fits small windows, such as a phone's, or a browser's when it's zoomed.
import test_tabs { BrowserTab, css, role, wait }
import ../helpers {
  badge_place, camera_of, chore, color_at, is_in_view, lies_within, open_game, progress_key,
  reach_a_soft_patch, report, rest_until_morning, rest_until_the_sorting, rows, screens,
  take_up_after, totals, underfoot, window_of,
}

with test_tabs

fn has_room_for_the_field(tab: BrowserTab, width: Int, height: Int) -> Bool {
  box = tab.bounding_box(css("canvas"))
  box.width * box.height >= 0.4 * F64(width * height)
    and lies_within(tab, css("canvas"), window_of(width, height))
}

fn scrolls_sideways(tab: BrowserTab) -> Bool {
  tables = ".seasons, .sacks, .sacks div, .patches, .patches div"
  tab.overflows_horizontally(css("html, aside, dialog, {tables}"))
}

test "the game can be played in a browser that's zoomed to 400%" {
  set_time_limit(120s)
  (width, height) = each((320, 256), (427, 256), (500, 490))
  tab = open_game()
  tab.resize(width, height, pixel_ratio: 4.0)
  wait(250ms)
  expect has_room_for_the_field(tab, width, height) and is_in_view(tab, "Begin day 1")
  expect shows_every_badge(tab) and not scrolls_sideways(tab)
  chore(tab, "Swap", [3, 9])
  expect rows(tab, [3]) == ["3 medium 100% 0% 15 Damp"]
  tab.click("Undo")
  tab.click("Begin day 1")
  expect has_room_for_the_field(tab, width, height) and is_in_view(tab, role(:button, "Step"))
  step = tab.bounding_box(role(:button, "Step"))
  wait(12s)
  expect tab.bounding_box(role(:button, "Step")) == step
  tab.tap(css("canvas"))
  rest_until_morning(tab)
  expect report(tab) == "You trod out 27 ml, with no missteps."
}

// Whether each badge is whole and clear of the next, with its color showing on both sides.
fn shows_every_badge(tab: BrowserTab) -> Bool {
  camera = camera_of(tab)
  radius = camera.legible(46.0, 12.0)
  List.filled_by(12, i => i + 1).all(number => {
    (x, y) = badge_place(camera, number)
    (next_x, next_y) = badge_place(camera, number % 12 + 1)
    x.abs() + 1.1 * radius <= camera.right
      and y + 1.1 * radius <= camera.bottom
      and (next_x - x).hypot(next_y - y) >= 2.2 * radius
      and [-0.75, 0.75].all(side => {
        color = color_at(tab, (x + side * radius, y))
        (color.r, color.g, color.b) is (0xb5, 0x50, 0x2f) | (0x24, 0x50, 0x8f)
      })
  })
}

type Scene = first_night | day | later_night | sorting | result

// These lie on both sides of each size at which the layout changes.
fn wide_windows() -> List<(Int, Int)> {
  [320, 380, 427, 500, 533, 561, 568, 640, 641, 700, 1600]
    .flat_map(width => [256, 319, 480, 481, 577, 640].map(height => (width, height)))
    .filter(((width, height)) => width > height)
}

test "any window that's wider than it's tall shows the field, its badges and the way on" {
  set_time_limit(240s)
  scene = Scene.all[each(0..Scene.all.size)]
  tab = open_game()
  if scene == :later_night { take_up_after(tab, 2) }
  if scene is :sorting | :result { take_up_after(tab, 5) }
  if scene == :day { tab.click("Begin day 1") }
  if scene == :result { tab.click("Gather all") }
  way_on = if scene == :result { "Next season" } else { css("button.big") }
  cramped = wide_windows().filter(((width, height)) => {
    tab.resize(width, height, pixel_ratio: 2.0)
    if scene == :first_night { wait(250ms) }
    not has_room_for_the_field(tab, width, height)
      or not is_in_view(tab, way_on)
      or scrolls_sideways(tab)
      or (scene == :first_night and not shows_every_badge(tab))
  })

  expect cramped == []
}

test "in the smallest window, no dialog, picker or table of broken potatoes scrolls sideways" {
  set_time_limit(120s)
  tab = open_game()
  tab.store(:local, progress_key, `{"season":12,"best":[[1,100]]}`)
  tab.resize(320, 256)
  tab.click("Begin day 1")
  for _ in 0..9 { tab.press("space") }
  rest_until_morning(tab)
  expect rows(tab, [12])[0].ends_with("100% 15 Broken")
  for button in ["Swap", "Help", "Choose season", "Restart"] {
    tab.click(button)
    expect not scrolls_sideways(tab)
    tab.press("escape")
  }
}

test "in a low window, the larger badge underfoot is whole at the foot of the field" {
  tab = reach_a_soft_patch()
  tab.resize(568, 256, pixel_ratio: 2.0)
  wait(1s)
  tab.press("p")
  camera = camera_of(tab)
  (x, _) = badge_place(camera, 7)

  // The badge has a dark rim, which is the last thing on the canvas.
  expect underfoot(tab) == "Never frozen. Walk on."
  expect [0.5, 4.0].map(up => color_at(tab, (x, camera.bottom - up / camera.scale)).r > 150)
    == [false, true]
}

test "the field keeps its size on the screens that it already fitted" {
  tab = open_game()
  for (window, field) in [
    ((568, 320), (248.0, 320.0)),
    ((740, 360), (420.0, 360.0)),
    ((320, 568), (320.0, 284.0)),
    ((360, 640), (360.0, 320.0)),
    ((1280, 800), (896.0, 800.0)),
  ] {
    tab.resize(window.0, window.1)
    box = tab.bounding_box(css("canvas"))
    expect (box.width, box.height) == field
  }
}

test "on a phone, the field and its buttons are in view together, and a tap is one step" {
  (width, height) = each((360, 640), (740, 360))
  tab = open_game()
  tab.resize(width, height)
  for label in ["Begin day 1", "Step"] {
    for target in [css("canvas"), css("button.big")] {
      box = tab.bounding_box(target)
      expect box.y >= 0.0 and box.y + box.height <= F64(height)
    }

    expect not tab.overflows_horizontally(css("html"))
      and not tab.overflows_horizontally(css("aside"))
    tab.tap(role(:button, label))
  }

  expect totals(tab) == ["100%", "1%"]
  tab.tap(css("canvas"))
  expect totals(tab) == ["100%", "2%"]
}

test "the whole result shows on any screen, however far the panel had been scrolled" {
  set_time_limit(120s)
  (width, height) = screens[each(0..screens.size)]
  tab = open_game()
  tab.resize(width, height)
  rest_until_the_sorting(tab)
  tab.focus("Gather all")
  tab.scroll_by(css("aside"), 0.0, 2000.0)
  tab.press("enter")
  wait(1s)
  expect is_in_view(tab, css("aside h2"), margin: 8.0)
  expect is_in_view(tab, css(".score")) and is_in_view(tab, "Next season")
  expect not tab.overflows_horizontally(css("aside, .sacks, .sacks div, .patches, .patches div"))
}
