// Draws one frame, from the back to the front.
import browser
import ../rules/harvest { Harvest }
import ../rules/potato { Patch }
import ../rules/season { Season, Stage }
import ./badges
import ./camera { Camera }
import ./crop
import ./dial
import ./effects { Step }
import ./figure
import ./land
import ./light { Light }
import ./numbers
import ./paint { Pen }
import ./sacks { Gathering }
import ./sky
import ./weather
import ./works

// What the picture needs to know that the rules don't.
pub data Animation {
  seconds: F64 = 0.0,
  sorting_seconds: F64 = 0.0,
  // This rises to 1 after sunset, and falls to 0 after sunrise.
  night: F64 = 1.0,
  // The steps that are recent enough to be seen.
  steps: List<Step> = [],
  gatherings: List<Gathering> = [],
}

const nightfall_seconds = 1.6

pub fn Animation.advance(edit self, seconds: F64, stage: Stage) {
  @seconds += seconds
  if stage is :sorting(_) { @sorting_seconds += seconds }
  darkening = if stage == :night { seconds } else { -seconds }
  @night = (@night + darkening / nightfall_seconds).clamp(0.0, 1.0)
  now = @seconds
  @steps.retain(step => now - step.at < effects.lifetime)
}

pub fn draw(
  canvas: HTMLCanvasElement,
  pen: Pen,
  season: Season,
  animation: Animation,
  picked: [Patch],
) {
  // The badges, the shadows and the weather are those of the season's own field, time and sky.
  claim before badges.draw(season: drawn) { drawn == season }
  claim before light.draw_shadows(light: drawn) { is_light_of(drawn, season) }
  claim before weather.draw(light: drawn) { is_light_of(drawn, season) }

  camera = aim(canvas, pen) else return
  hour = light_of(season, animation)
  draw_landscape(pen, camera, hour, has_rime: season.stage is not :sorting(_))
  if season.is_under_way() { mark_underfoot(pen, camera, season) }
  for patch in picked { mark_bed(pen, camera, patch) }
  if season.stage is :sorting(harvest) {
    crop.draw_potatoes(pen, camera, harvest.on_the_ground(), hour)
    works.draw_ditches(pen, camera, season.field)
    draw_sorting(pen, camera, season, harvest, animation)
  } else {
    draw_treading(pen, camera, season, hour, animation.steps)
  }
}

spec fn is_light_of(hour: Light, season: Season) -> Bool {
  season.stage is :sorting(_)
    or (hour.minute, hour.sky) == (season.minute, season.forecast[season.day].sky)
}

fn light_of(season: Season, animation: Animation) -> Light {
  (night, seconds) = (animation.night, animation.seconds)
  if season.stage is :sorting(_) {
    // The sorting is done on the next morning, which is hurried along until the shadows have gone.
    minute = (170.0 * animation.sorting_seconds).to_int_clamped(0, 440)
    return Light { minute, sky: :clear, is_night: false, night, seconds }
  }

  is_night = season.stage == :night
  Light { minute: season.minute, sky: season.weather().sky, is_night, night, seconds }
}

fn draw_landscape(pen: Pen, camera: Camera, hour: Light, has_rime: Bool) {
  sky.draw(pen, camera, hour)
  land.draw(pen, camera, hour)
  crop.draw_beds(pen, camera)
  if has_rime { light.draw_rime(pen, camera, hour) }
  land.draw_farm(pen, camera, hour)
  light.draw_shadows(pen, camera, hour)
  light.tint(pen, camera, hour)
  sky.draw_moon(pen, camera, hour)
}

fn draw_treading(pen: Pen, camera: Camera, season: Season, hour: Light, steps: [Step]) {
  dial.draw(pen, camera, season)
  for step in steps {
    effects.draw_runoff(pen, camera, season.field, step, hour.seconds)
  }

  crop.draw_potatoes(pen, camera, season.field.potatoes, hour)
  works.draw_ditches(pen, camera, season.field)
  works.draw_cloths(pen, camera, season)
  figure.draw(pen, figure.place_of(camera, season.walker), season.walker, pose_in(season))
  for step in steps { effects.draw_splash(pen, camera, step, hour.seconds) }
  weather.draw(pen, camera, hour)
  if season.stage == :night { numbers.draw(pen, camera) }
  underfoot = if season.stage == :day { some(season.walker.patch()) } else { none }
  badges.draw(pen, camera, season, underfoot)
  if steps.last() is some(step) { effects.draw_word(pen, camera, step, hour.seconds) }
}

fn draw_sorting(pen: Pen, camera: Camera, season: Season, harvest: Harvest, animation: Animation) {
  // Neither she nor a sack is drawn over the sacks' names.
  claim sacks.draw_names.calls.size == 1
  claim before figure.draw() { sacks.draw_names.calls.size == 0 }
  claim before sacks.draw() { sacks.draw_names.calls.size == 0 }

  // In the finale she fades from where she stopped, and comes to stand beside the sacks.
  finale = sacks.finale(harvest, animation.gatherings, animation.seconds)
  place = if finale < 0.5 { figure.place_of(camera, season.walker) } else { (-930.0, 190.0) }
  is_in_front = place.1 > 0.0

  if is_in_front {
    sacks.draw(pen, camera, harvest, animation.gatherings, animation.seconds)
  }

  pen.global_alpha = (1.0 - 2.0 * finale).abs()
  figure.draw(pen, place, season.walker, if finale < 0.5 { pose_in(season) } else { :admiring })
  pen.global_alpha = 1
  if not is_in_front {
    sacks.draw(pen, camera, harvest, animation.gatherings, animation.seconds)
  }

  sacks.draw_names(pen, camera, sacks.zoom_in(finale))
}

fn mark_underfoot(pen: Pen, camera: Camera, season: Season) {
  claim before crop.trace_bed(patch: marked) { marked == season.walker.patch() }

  mark_bed(pen, camera, season.walker.patch())
}

fn mark_bed(pen: Pen, camera: Camera, patch: Patch) {
  crop.trace_bed(pen, camera, patch)
  pen.fill_style = "rgb(255 255 255 / 0.3)"
  pen.fill()
  paint.stroke(pen, 12.0, "white")
}

fn pose_in(season: Season) -> figure.Pose {
  if season.has_foot_raised() { return :poised }
  if season.is_resting { :sitting } else if season.is_under_way() { :walking } else { :standing }
}

// Matches the canvas to its size on the screen, and sets the pen to draw in the field's units.
fn aim(canvas: HTMLCanvasElement, pen: Pen) -> Camera? {
  (width, height) = (F64(canvas.client_width), F64(canvas.client_height))
  if width < 1.0 or height < 1.0 { return none }

  density = min(window.device_pixel_ratio, 2.0)
  columns = (width * density).to_int_clamped(1, 8192)
  rows = (height * density).to_int_clamped(1, 8192)
  if (canvas.width, canvas.height) != (columns, rows) {
    canvas.width = columns
    canvas.height = rows
  }

  camera = Camera(width, height)
  scale = camera.scale * density
  pen.set_transform(scale, 0, 0, scale, camera.right * scale, -camera.top * scale)
  pen.line_cap = :round
  pen.line_join = :round
  camera
}
