// How one patch is doing, as the table of patches gives it.
import ./field { Field }
import ./harvest { Grade, grade_of }
import ./layout { Kind, kind_of }
import ./potato { Patch }

pub data Survey {
  kind: Kind,
  water_percent: Int,
  damage_percent: Int,
  // How many potatoes would go to each sack, in the order of the grades.
  counts: List<Int>,
}

pub fn survey_of(field: Field, patch: Patch) -> Survey {
  spec own = field.potatoes.filter(it => it.patch == patch)
  spec fresh = own.sum(it => it.grams * 800)
  spec water = own.sum(it => it.water)
  spec damage = own.sum(it => it.damage)

  // The figures are those of this patch's potatoes alone, rounded up.
  claim if not own.is_empty() {
    (result.water_percent - 1) * fresh < 100 * water <= result.water_percent * fresh
      and (result.damage_percent - 1) * own.size < damage <= result.damage_percent * own.size
  }

  claim result.counts.size == 4 and every grade: Grade {
    result.counts[Int(grade)] == own.count(it => grade_of(it) == grade)
  }

  alone = Field(field.patch(patch))
  Survey {
    kind: kind_of(alone.potatoes.map(it => it.grams).max() else 0),
    water_percent: alone.water_percent(),
    damage_percent: alone.damage_percent(),
    counts: Grade.all.map(grade => alone.potatoes.count(it => grade_of(it) == grade)),
  }
}
