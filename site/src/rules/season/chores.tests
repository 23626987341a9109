import ../daylight { clock }
import ../helpers { after_day, rest_through_the_day, run_for, step_twice }
import ../survey { survey_of }

test "a ditch takes its own patch's runoff, and changes nothing else" {
  var plain = Season(1), ditched = Season(1), beside = Season(1)
  ditched.do_chore(:ditch(7))
  beside.do_chore(:ditch(8))
  step_twice(edit plain)
  step_twice(edit ditched)
  step_twice(edit beside)
  expect ditched.tallies == plain.tallies and ditched.field.patch(7) == plain.field.patch(7)
  expect ditched.field.patch(6).all(it => it.water == 800 * it.grams)
  expect plain.field.patch(6).all(it => it.water > 800 * it.grams)
  expect beside.field.potatoes == plain.field.potatoes
}

test "a patch that has a ditch still gets runoff from above" {
  var season = Season(1)
  season.do_chore(:ditch(7))
  season.begin_day()
  run_for(edit season, 20s)
  was = season.field.patch(7)
  expect season.press() is :trod(8, _, _)
  for i, potato in season.field.patch(7) { expect potato.water > was[i].water }
}

test "a ditch is refused below the lowest two, and where there's one from any night" {
  var season = Season(1)
  season.do_chore(:ditch(7))
  for _ in 0..2 {
    was = copy season
    for lowest in [5, 6] {
      expect season.do_chore(:ditch(lowest)) fails Refusal.nothing_below
    }

    expect season.do_chore(:ditch(7)) fails Refusal.has_ditch
    expect season == was
    rest_through_the_day(edit season)
  }
}

test "each night has time for two chores, however many the last one left" {
  var season = Season(1)
  rest_through_the_day(edit season)
  for patch in [0, 1] {
    expect season.chores_left() == 2 - patch
    season.do_chore(:ditch(patch))
  }

  expect season.do_chore(:ditch(2)) fails Refusal.no_time
  expect season.undo() == Chore.ditch(1) and season.chores_left() == 1
  season.begin_day()
  expect season.do_chore(:ditch(2)) fails Refusal.not_night
  expect season.undo() is none and season.field.ditches == [0]
  rest_through_the_day(edit season)
  expect season.undo() is none and season.chores_left() == 2
  while season.stage == :night { rest_through_the_day(edit season) }
  expect season.do_chore(:ditch(2)) fails Refusal.not_night
}

fn softens_at(take season: Season, patch: Patch) -> Text {
  season.begin_day()
  while condition_of(season.field, patch) is :frozen(_) { _ = season.advance(60) }
  clock(season.minute)
}

test "swapped potatoes thaw by their own size and the sun of their new place" {
  var season = Season(1)
  expect [8, 4].map(patch => softens_at(season, patch)) == ["9:21", "11:22"]
  season.do_chore(:swap(4, 8))
  expect [8, 4].map(patch => softens_at(season, patch)) == ["8:42", "12:04"]
}

test "a patch isn't swapped with itself" {
  var season = Season(1)
  expect season.do_chore(:swap(3, 3)) fails Refusal.same_patch
  expect season == Season(1)
}

test "a cloth keeps the rain off three patches, across the top of the ring too" {
  var bare = after_day(2), covered = after_day(2)
  covered.do_chore(:cloth(11))
  expect covered.do_chore(:cloth(11)) fails Refusal.nothing_new
  rest_through_the_day(edit bare)
  rest_through_the_day(edit covered)
  expect [10, 11, 0, 1].map(it => survey_of(covered.field, it).water_percent) == [97, 91, 92, 102]
  expect [10, 11, 0, 1].map(it => survey_of(bare.field, it).water_percent) == [105, 98, 100, 102]
  expect covered.field.cloths.is_empty()
  expect covered.do_chore(:cloth(11)) fails Refusal.no_shower
}

test "cloths may overlap, stay put through a swap, and cover for just the hour of rain" {
  (second, under) =
    each((Chore.cloth(4), [2, 3, 4, 5].list()), (Chore.swap(3, 9), [2, 3, 4].list()))
  var season = after_day(2)
  for chore in [Chore.cloth(3), second] { season.do_chore(chore) }
  season.begin_day()
  while season.stage == :day {
    is_wet = clock(season.minute).size == 5 and "12:30" <= clock(season.minute) < "13:30"
    for patch in 0..12 {
      expect (season.condition(patch) == :covered) == (is_wet and under.has(patch))
    }

    _ = season.advance(60)
  }
}

test "a press on a covered patch doesn't even end a rest, and runoff still gets under a cloth" {
  var season = after_day(2)
  season.do_chore(:cloth(3))
  season.begin_day()
  run_for(edit season, 24s)
  season.toggle_rest()
  was = copy season
  expect season.walker.patch() == 3 and season.press() == :nothing and season == was

  season = after_day(2)
  season.do_chore(:cloth(6))
  season.begin_day()
  season.turn()
  run_for(edit season, 25s)
  dry = season.field.patch(7)
  expect season.is_covered(7) and season.press() is :trod(8, _, _)
  for i, potato in season.field.patch(7) { expect potato.water > dry[i].water }
}

// A plain model of the nights, from the rules' own words. It knows nothing of the days, so it takes
// the potatoes from the season at each sunset.
data Model {
  // Each patch's potatoes, by their weight, water, loose water, damage, frost and sun.
  beds: List<List<(Int, Int, Int, Int, Bool, Int)>>,
  ditched: List<Bool> = List.filled(12, false),
  clothed: List<Bool> = List.filled(12, false),
  time: Int = 2,
}

fn beds_of(season: Season) -> List<List<(Int, Int, Int, Int, Bool, Int)>> {
  List.filled_by(12, patch => season.field.patch(patch).map(it => {
    (Int(it.grams), Int(it.water), Int(it.loose), Int(it.damage), it.has_frozen, Int(it.sun))
  }))
}

fn Model.after(self, chore: Chore, is_shower_next: Bool) -> Model? {
  if @time == 0 { return none }
  var next = Model { ..self, time: @time - 1 }
  match chore {
    :swap(a, b) => {
      if a == b { return none }
      next.beds[a] = @beds[b]
      next.beds[b] = @beds[a]
    }
    :ditch(below) => {
      if below + 1 is 6 | 7 or @ditched[below] { return none }
      next.ditched[below] = true
    }
    :cloth(middle) => {
      for step in -1..=1 { next.clothed[(middle + step).floor_mod(12)] = true }
      if not is_shower_next or next.clothed == @clothed { return none }
    }
  }

  next
}

type Move = chore(Chore) | undo | reload
type Moves = List<Move> where it.size <= 7

test "any five nights of chores, undoing and reloads agree with the model" (
  number: Number,
  nights: [Moves; 5],
) {
  var season = Season(number), model = Model { beds: beds_of(season) }
  places = season.field.potatoes.map(it => (it.patch, it.spot))
  for day, moves in nights {
    var earlier = List<(Model, Season)>()
    kept = season.sunset()
    for move in moves {
      was = copy season
      match move {
        :chore(chore) => if model.after(chore, season.forecast[day].sky == :shower) is some(next) {
          season.do_chore(chore)
          earlier.push((replace(edit model, next), was))
        } else {
          expect season.do_chore(chore) fails _
          expect season == was
        }
        :undo => {
          expect (season.undo() is none) == earlier.is_empty()
          (before, expected) = earlier.pop() else (copy model, was)
          model = before
          expect season == expected
        }
        :reload => if kept is some(sunset) {
          season = Season.resume(sunset) else panic("a real sunset is taken up")
          if earlier.first() is some((before, _)) { model = copy before }
          earlier.clear()
        }
      }

      expect beds_of(season) == model.beds and season.chores_left() == model.time
      expect season.field.potatoes.map(it => (it.patch, it.spot)) == places
      for patch in 0..12 {
        expect season.field.ditches.has(patch) == model.ditched[patch]
        expect season.field.has_cloth(patch) == model.clothed[patch]
      }
    }

    step_twice(edit season)
    rest_through_the_day(edit season)
    model = Model { beds: beds_of(season), ditched: model.ditched }
  }
}
