import widgets/dialog
import widgets/shortcuts
import ../game
import ../keys
import ../rules/harvest { fine_damage, fine_water }
import ../words

pub view Help(on.close) {
  <dialog.Dialog class="help" aria-label="How to make chuño" on.close={on.close()}>
    <div class="stack">
      <h2 tabindex="-1" autofocus>"How to make chuño"</h2>
      <p>
        "Frost bursts a potato's cells. Once it thaws, a step squeezes out the water that they held. "
        "Whatever you haven't trodden out before it freezes again soaks back in."
      </p>
      <section class="days">
        <h3>"This season's forecast"</h3>
        <ol>
          for day, weather in game.season.forecast key day {
            <li><strong>"Day {day + 1}: "</strong>{words.outlook(weather)}</li>
          }
        </ol>
      </section>
      <h3>"Treading well"</h3>
      <ul>
        <li>
          <strong>"Follow the thaw. "</strong>
          "Small potatoes soften first, and those on the right wait in the mountain's shadow."
        </li>
        <li>
          <strong>"Work downhill. "</strong>
          "A quarter of the water runs into the next patch, along the blue arrows."
        </li>
        <li>
          <strong>"Count your steps. "</strong>
          "A step on anything but a yellow badge does damage, which never heals."
        </li>
        <li>
          <strong>"Finish early. "</strong>
          "A potato dries four times as fast in the sun once all its loose water is trodden out."
        </li>
      </ul>
      <p>
        "A potato is fine chuño if it ends with at most {fine_water}% of its water and "
        "{fine_damage}% damage. Rest hurries the sun, and Slow makes the whole game gentler."
      </p>
      <shortcuts.Sheet commands={keys.commands}/>
      <button class="primary" on.click={on.close()}>"Close"</button>
    </div>
  </dialog.Dialog>
}
