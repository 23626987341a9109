// Fits the field to a canvas of any shape. The picture is drawn in the field's own units, with the
// middle of the field at the origin and the ground foreshortened.
import ../rules/potato { Spot }
import ./paint { Point }

pub data Camera {
  // The pixels in one of the field's units.
  scale: F64,
  // A tall canvas looks down on the field more steeply than a wide one.
  foreshortening: F64,
  // The canvas's edges. The left one is at `-right`.
  right: F64,
  top: F64,
  bottom: F64,
  horizon: F64,
}

pub fn Camera.new(width: F64, height: F64) -> Camera {
  scale = min(width / 2440.0, height / 2050.0)
  foreshortening = ((height / scale - 1100.0) / 2300.0).clamp(0.5, 0.8)
  bottom = 1110.0 * foreshortening + 130.0
  Camera {
    scale,
    foreshortening,
    right: width / scale / 2.0,
    top: bottom - height / scale,
    bottom,
    horizon: -1110.0 * foreshortening - 160.0,
  }
}

pub fn Camera.ground(self, x: F64, y: F64) -> Point { (x, y * @foreshortening) }

pub fn Camera.spot(self, spot: Spot) -> Point { @ground(F64(spot.x), F64(spot.y)) }

// The angle is clockwise from the top of the ring.
pub fn Camera.around(self, angle: F64, radius: F64) -> Point {
  @ground(radius * angle.sin(), -radius * angle.cos())
}

pub fn Camera.sky_height(self) -> F64 { @horizon - @top }

// Below this scale, things that were enlarged any further would overlap.
const crowded_scale = 0.1

// Enlarges a size if it would be too few pixels to read.
pub fn Camera.legible(self, size: F64, least_pixels: F64) -> F64 {
  max(size, least_pixels / max(@scale, crowded_scale))
}
