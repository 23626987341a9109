// The patches' numbers. A badge is a disc outside the ring, so these are bare figures on the beds.
import browser
import ../rules/layout { angle_of }
import ../rules/potato { Patch, patch_count }
import ./camera { Camera }
import ./color { cream, ink }
import ./paint { Pen, Point, label }

pub fn place_of(camera: Camera, patch: Patch) -> Point { camera.around(angle_of(patch), 750.0) }

pub fn draw(pen: Pen, camera: Camera) {
  // Each patch gets one number, which is its own.
  claim before label(_, text) { text == "{label.calls.size + 1}" }
  claim before place_of(_, patch) { patch == label.calls.size }
  claim label.calls.size == patch_count

  size = camera.legible(92.0, 17.0)
  for patch in 0..patch_count {
    label(pen, "{patch + 1}", place_of(camera, patch), size, cream, halo: ink)
  }
}
