// What the tests of the rules share. Like the rules, they count patches from 0.
import ./field { Field }
import ./potato { Potato }

// Takes an ordinary step on one potato, and returns the water that comes out.
pub fn tread_on(edit potato: Potato) -> Int {
  var field = Field([potato])
  footfall = field.tread(potato.patch)
  potato = field.potatoes[0]
  footfall.squeezed
}
