// The end of the season, when the crop is gathered a patch at a time and sorted into sacks.
import ./potato { Patch, Percent, Potato, patch_count }

pub const fine_water = 15
pub const fine_damage = 12
pub const good_water = 40
pub const whole_damage = 50

pub table Grade | label: Str | worth: Percent {
  fine          | "Fine"     | 100
  good          | "Good"     | 60
  damp          | "Damp"     | 10
  broken        | "Broken"   | 0
}

fn grade_for(water_percent: Int, damage: Percent) -> Grade {
  if damage > whole_damage { return :broken }
  if water_percent > good_water { return :damp }
  if water_percent <= fine_water and damage <= fine_damage { :fine } else { :good }
}

pub fn grade_of(potato: Potato) -> Grade {
  // These give the limits in milligrams, so that rounding can't put a potato in the wrong sack.
  spec fresh = 800 * potato.grams
  spec is_fine = 100 * potato.water <= 15 * fresh and potato.damage <= 12
  spec is_dry = 100 * potato.water <= 40 * fresh
  claim (result == :fine) == is_fine
  claim (result == :good) == (not is_fine and is_dry and potato.damage <= 50)
  claim (result == :damp) == (not is_dry and potato.damage <= 50)
  claim (result == :broken) == (potato.damage > 50)

  grade_for(potato.water_percent(), potato.damage)
}

// Being drier or less damaged never puts a potato in a sack that's worth less.
pub proof fn care_is_never_punished(water: Int, damage: Percent, wetter: Int, worse: Percent) {
  require water <= wetter and damage <= worse
  claim grade_for(water, damage).worth >= grade_for(wetter, worse).worth
}

pub type Harvest { pub readonly crop: List<Potato>, is_cleared: List<Bool> }
  claim @is_cleared.size == patch_count

pub fn Harvest.new(take crop: List<Potato>) -> Harvest {
  claim result.crop == crop and every patch: Patch { not result.is_gathered(patch) }

  Harvest { crop, is_cleared: List.filled(patch_count, false) }
}

pub fn Harvest.is_gathered(self, patch: Patch) -> Bool { @is_cleared[patch] }

pub fn Harvest.is_untouched(self) -> Bool { not @is_cleared.has(true) }

pub fn Harvest.is_finished(self) -> Bool {
  claim result == every patch: Patch { @is_gathered(patch) }

  @is_cleared.all(is_cleared => is_cleared)
}

// Returns false if the patch was already bare.
pub fn Harvest.gather(edit self, patch: Patch) -> Bool {
  claim @crop == old @crop and result == not old @is_gathered(patch)
  claim every other: Patch {
    @is_gathered(other) == (other == patch or old @is_gathered(other))
  }

  not replace(edit @is_cleared[patch], true)
}

pub fn Harvest.on_the_ground(self) -> List<Potato> {
  @crop.filter(potato => not @is_gathered(potato.patch))
}

pub fn Harvest.sack(self, grade: Grade) -> List<Potato> {
  @crop.filter(potato => @is_gathered(potato.patch) and grade_of(potato) == grade)
}

// The average worth of a potato, where those on the ground count for nothing. It's rounded down.
pub fn Harvest.score(self) -> Int {
  spec total = 100 * @sack(:fine).size + 60 * @sack(:good).size + 10 * @sack(:damp).size
  claim if not @crop.is_empty() { result == total / @crop.size }
  claim 0 <= result <= 100

  proof every_potato_is_counted_once(self)
  if @crop.is_empty() { return 0 }
  Grade.all.sum(grade => grade.worth * @sack(grade).size) / @crop.size
}

// However far the sorting has got, no potato has been lost or counted twice.
pub proof fn every_potato_is_counted_once(harvest: Harvest) {
  claim harvest.crop.size
    == harvest.on_the_ground().size
      + harvest.sack(:fine).size
      + harvest.sack(:good).size
      + harvest.sack(:damp).size
      + harvest.sack(:broken).size
}

pub proof fn every_potato_ends_in_one_sack(harvest: Harvest, potato: Potato, grade: Grade) {
  require harvest.is_finished()
  claim harvest.on_the_ground().is_empty()
  claim harvest.sack(grade).has(potato) == (harvest.crop.has(potato) and grade == grade_of(potato))
}
