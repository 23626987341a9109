// The walker, who circles the crop and stops for a moment with each step.
import json { Json }
import math { tau }
import ./potato { Patch, patch_count }

pub const ms_per_patch = 750

// This is long enough to press again on the same patch without hurrying.
pub const ms_per_step = 450

const lap = patch_count * ms_per_patch

pub type Walker {
  // How far she is from the top of the ring, in milliseconds of walking clockwise.
  position: Int where 0 <= it < lap = lap - ms_per_patch / 2,
  pub readonly is_clockwise: Bool = false,
  // The milliseconds until she walks on after a step.
  pub readonly pause: Int where 0 <= it <= ms_per_step = 0,
}

pub Walker is Json

pub fn Walker.new() -> Walker { Walker {} }

pub fn Walker.patch(self) -> Patch { @position / ms_per_patch }

// Clockwise from the top.
pub fn Walker.angle(self) -> F64 { F64(@position) * tau / F64(lap) }

pub fn Walker.turn(edit self) { @is_clockwise = not @is_clockwise }

pub fn Walker.stamp(edit self) { @pause = ms_per_step }

pub fn Walker.stop_lingering(edit self) { @pause = 0 }

pub fn Walker.walk(edit self, ms: Size) {
  waited = min(ms, @pause)
  @pause -= waited
  distance = if @is_clockwise { ms - waited } else { waited - ms }
  @position = (@position + distance).floor_mod(lap)
}
