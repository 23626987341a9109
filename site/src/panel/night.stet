// The panel between days.
import icons { Icon }
import ../game
import ../presses
import ../words
import ./chores { Chores }
import ./forecast { SkyIcon }

pub view Night() {
  live day = game.season.day
  live weather = game.season.weather()

  <section class="stack">
    if @day == 0 {
      <p>
        "High in the Andes, potatoes are frozen by night, trodden by day and dried in the sun. "
        "That makes " <em>"chuño"</em> ", which keeps for years. You have five days."
      </p>
      <p class="how">
        "You'll circle the crop all day. " <strong>"Tap the field or press Space"</strong>
        " to tread the patch underfoot, once its badge turns yellow."
      </p>
    } else {
      <h2>"Day {@day} is done"</h2>
      <p class="report" role="status">{words.report(game.season.tallies[@day - 1])}</p>
    }
    <ul class="outlook">
      <li>
        <Icon name={icons.snowflake}/>
        <p><strong>"{@weather.frost.label}. "</strong>{words.about_frost(@weather.frost)}</p>
      </li>
      <li>
        <SkyIcon sky={@weather.sky}/>
        <p><strong>"{@weather.sky.label}. "</strong>{words.about_sky(@weather.sky)}</p>
      </li>
    </ul>
    <button
      class="primary big begin"
      disabled={not presses.is_dark}
      autofocus={presses.is_dark}
      on.click={presses.begin_day()}
    >
      "Begin day {@day + 1}"
    </button>
    <Chores/>
  </section>
}
