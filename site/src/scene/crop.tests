import ../helpers { pixel_of }
import ../rules/season { Number, Season }
import ./badges

fn picked_at(camera: Camera, point: Point) -> Patch? {
  (x, y) = pixel_of(camera, point)
  patch_at(camera, x, y)
}

test "a patch is picked by any of its potatoes or any side of its badge, on any screen" (
  number: Number,
) {
  for (width, height) in [(896.0, 800.0), (360.0, 320.0), (420.0, 360.0), (820.0, 590.0)] {
    camera = Camera(width, height)
    for potato in Season(number).field.potatoes {
      expect picked_at(camera, camera.spot(potato.spot)) == potato.patch
    }

    reach = camera.legible(46.0, 12.0)
    for patch in 0..patch_count {
      (x, y) = badges.place_of(camera, patch)
      for side in [(x - reach, y), (x + reach, y), (x, y - reach), (x, y + reach)] {
        expect picked_at(camera, side) == patch
      }
    }

    expect picked_at(camera, (0.0, 0.0)) is none and picked_at(camera, (0.0, camera.top)) is none
  }
}
