// The game in progress, and all that the player can do to it.
import ./rules/season { Season }
import ./scene/effects { Step }

// A hidden tab gets no frames, so a long gap between two counts as this.
const longest_frame_ms = 250.0

const nightfall_seconds = 1.6

pub var season = Season(1)

// This rises to 1 after sunset, and falls to 0 after sunrise.
pub var night = 1.0

pub var seconds = 0.0
pub var is_paused = false

// The steps that are recent enough to be seen.
pub var steps = List<Step>()

// Someone who's still pressing at sunset mustn't start the next day by accident.
pub live can_begin_day = @season.stage == :night and @night == 1.0

pub live is_playing = @season.is_under_way() and not @is_paused

// The rules count whole milliseconds, so this keeps the fraction for the next frame.
var spare_ms = 0.0

pub fn pass_time(frame_ms: F64) {
  ms = frame_ms.clamp(0.0, longest_frame_ms)
  @seconds += ms / 1000.0
  @steps.retain(step => @seconds - step.at < effects.lifetime)
  fading = ms / 1000.0 / nightfall_seconds
  @night = (@night + (if @season.stage == :night { fading } else { -fading })).clamp(0.0, 1.0)

  if @is_paused { return }
  @spare_ms += ms
  whole_ms = @spare_ms.floor()
  @spare_ms -= whole_ms
  @season.advance(whole_ms.to_int_clamped(0, 1000))
}

pub fn begin_day() {
  if @can_begin_day { @season.begin_day() }
}

pub fn press() {
  if not @is_playing { return }
  was = @season.underfoot()
  if @season.press() is :trod(patch, footfall) {
    @steps.push(Step { patch, was, footfall, angle: @season.walker.angle(), at: @seconds })
  }
}

pub fn turn() {
  if @is_playing { @season.turn() }
}

pub fn toggle_rest() {
  if @is_playing { @season.toggle_rest() }
}

pub fn pause() { @is_paused = @season.is_under_way() }

pub fn toggle_pause() {
  if @is_paused { @is_paused = false } else { pause() }
}

task pause_when_away {
  loop {
    await Window.wait_for(["blur"])
    pause()
  }
}
