// The panel while the crop is being trodden.
import icons { Icon }
import ../game
import ../rules/daylight
import ../words
import ./controls { Controls }

pub view Day() {
  live time = daylight.clock(game.season.minute)
  live underfoot = words.advice(game.season.underfoot())
  live is_soft = game.season.underfoot() is :soft(_)
  live is_nearly_soft = game.season.underfoot() is :nearly_soft(_)

  <section class="stack">
    <div class="heading">
      <h2>"Day {game.season.day + 1}"</h2>
      <span class="clock">{@time}</span>
    </div>
    <p class="underfoot" class.soft={@is_soft} class.nearly-soft={@is_nearly_soft}>{@underfoot}</p>
    <Controls verb="Step">
      <button
        aria-pressed={game.season.is_resting}
        disabled={game.is_paused}
        on.click={game.toggle_rest()}
      >
        <Icon name={icons.fast_forward}/>"Rest"<kbd aria-hidden="true">"R"</kbd>
      </button>
    </Controls>
  </section>
}

pub view Totals() {
  live water = game.season.field.water_percent()
  live damage = game.season.field.damage_percent()

  <dl class="totals">
    <div>
      <dt>"Water left"</dt>
      <dd>"{@water}%"</dd>
      <dd class="bar water" aria-hidden="true"><div style.width="{min(@water, 100)}%"></div></dd>
    </div>
    <div>
      <dt>"Damage"</dt>
      <dd>"{@damage}%"</dd>
      <dd class="bar damage" aria-hidden="true"><div style.width="{@damage}%"></div></dd>
    </div>
  </dl>
}

pub view Legend() {
  <ul class="legend" aria-label="What the badges mean">
    <li>
      <span class="mark soft">"2"</span><p><strong>"Soft. "</strong>"Step this many times."</p>
    </li>
    <li>
      <span class="mark nearly-soft"><Icon name={icons.snowflake}/></span>
      <p><strong>"Nearly soft. "</strong>"Press, and she waits for the thaw."</p>
    </li>
    <li>
      <span class="mark frozen"><Icon name={icons.snowflake}/></span>
      <p><strong>"Frozen. "</strong>"A step cracks them."</p>
    </li>
    <li>
      <span class="mark raw"><Icon name={icons.x}/></span>
      <p><strong>"Never frozen. "</strong>"A step bruises them."</p>
    </li>
    <li>
      <span class="mark wrung"><Icon name={icons.check}/></span>
      <p><strong>"Wrung out. "</strong>"A step crushes them."</p>
    </li>
    if not game.season.field.cloths.is_empty() {
      <li>
        <span class="mark covered"><Icon name={icons.umbrella}/></span>
        <p><strong>"Covered. "</strong>"A step does nothing."</p>
      </li>
    }
  </ul>
}
