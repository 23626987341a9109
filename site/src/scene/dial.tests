import test_tabs
import ../helpers { camera_of, color_at, open_game }

with test_tabs

test "the arrows point down both sides of the ring" {
  tab = open_game()
  camera = camera_of(tab)

  // An arrow's tips trail four degrees behind its point. These two point at 60 and 300 degrees.
  is_painted = [56.0, 64.0, 296.0, 304.0].map(degrees => {
    color_at(tab, camera.around(degrees * tau / 360.0, 439.0)).b > 200
  })

  expect is_painted == [true, false, false, true]
}
