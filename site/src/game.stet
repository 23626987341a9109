// The game in progress, and all that the player can do to it. Whether a press counts is decided
// before it gets here, in presses.stet.
import ./picking
import ./rules/chore { Chore }
import ./rules/potato { Patch, patch_count }
import ./rules/season { Landing, Number, Season }
import ./saved_progress
import ./saved_season
import ./scene/effects { Step }
import ./scene/sacks { Gathering }
import ./scene/scene { Animation }
import ./sound

// A hidden tab gets no frames, so a long gap between two counts as this.
const longest_frame_ms = 250.0

const slow_pace = 0.625

pub var season = saved_season.take_up() else Season(saved_progress.furthest)
pub var animation = Animation { night: if @season.stage == :night { 1.0 } else { 0.0 } }
pub var is_paused = false

// This tells one season from the next, even if they have the same number.
pub var seasons_started = 0

// The rules count whole milliseconds, so this keeps the fraction for the next frame.
var spare_ms = 0.0

pub live is_playing = @season.is_under_way() and not @is_paused
pub live has_begun = @season.is_under_way() or (@season.stage == :night and @season.day > 0)
pub live has_work_to_lose = @has_begun or not @season.chores.is_empty()
pub live next_number: Number = Number.of(@season.number + 1) else 1

pub fn start(number: Number) {
  saved_season.drop()
  picking.drop()
  @season = Season(number)
  @seasons_started += 1
  @animation = Animation {}
  @is_paused = false
}

pub fn pass_time(frame_ms: F64) {
  ms = frame_ms.clamp(0.0, longest_frame_ms)
  @animation.advance(ms / 1000.0, @season.stage)
  if not @is_playing { return }

  @spare_ms += if saved_progress.is_slow { ms * slow_pace } else { ms }
  whole_ms = @spare_ms.floor()
  @spare_ms -= whole_ms
  was_day = @season.stage == :day

  // She stands still until a forgiven step lands, and sunset may move her afterward.
  angle = @season.walker.angle()
  if @season.advance(whole_ms.to_int_clamped(0, 1000)) is some(Landing { patch, footfall, .. }) {
    note_step(Step { patch, outcome: :forgiven, footfall, angle, at: @animation.seconds })
  }

  if was_day and @season.sunset() is some(sunset) {
    // The fraction goes, since a season that's taken up after a reload wouldn't have it.
    @spare_ms = 0.0

    // A score that met full storage gets any room first.
    saved_progress.catch_up()
    saved_season.keep(sunset)
    sound.sunset()
  }
}

pub fn do_chore(chore: Chore) { @season.do_chore(chore) }

pub fn undo() -> Chore? { @season.undo() }

pub fn begin_day() {
  picking.drop()
  @season.begin_day()
  sound.sunrise()
}

pub fn press() {
  if not @is_playing { return }
  at = @animation.seconds
  match @season.press() {
    :trod(patch, outcome, footfall) =>
      note_step(Step { patch, outcome, footfall, angle: @season.walker.angle(), at })
    :gathered(patch) => note_gathering(patch, at)
    :forgiven | :nothing => return
  }
}

fn note_step(step: Step) {
  @animation.steps.push(step)
  sound.step(step.patch, step.outcome)
}

// The patches are all sorted at once, but are seen to go one after another.
pub fn gather_the_rest() {
  var at = @animation.seconds
  for patch in 0..patch_count {
    if not @season.gather(patch) { continue }
    note_gathering(patch, at)
    at += 0.15
  }
}

fn note_gathering(patch: Patch, at: F64) {
  @animation.gatherings.push(Gathering { patch, at })
  sound.gather(at - @animation.seconds)
  if @season.stage is :sorting(harvest) and harvest.is_finished() {
    // Dropping comes first, so that there's room for the score.
    saved_season.drop()
    saved_progress.finish(@season.number, harvest.score())
    sound.harvest_home(at - @animation.seconds)
  }
}

pub fn turn() {
  if @is_playing { @season.turn() }
}

pub fn toggle_rest() {
  if @is_playing { @season.toggle_rest() }
}

pub fn pause() { @is_paused = @season.is_under_way() }

pub fn go_on() { @is_paused = false }

task pause_when_away {
  loop {
    await Window.wait_for(["blur"])
    pause()
  }
}
