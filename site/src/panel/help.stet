import widgets/dialog
import widgets/shortcuts
import ../game
import ../keys
import ../rules/harvest { fine_damage, fine_water }
import ../words

pub view Help(on.close) {
  <dialog.Dialog class="help" aria-label="How to make chuño" on.close={on.close()}>
    <div class="stack">
      <h2 tabindex="-1" autofocus>"How to make chuño"</h2>
      <p>
        "Frost bursts a potato's cells. Once it thaws, a step squeezes out the water that they held. "
        "Whatever you haven't trodden out before it freezes again soaks back in."
      </p>
      <section class="days">
        <h3>"This season's forecast"</h3>
        <ol>
          for day, weather in game.season.forecast key day {
            <li><strong>"Day {day + 1}: "</strong>{words.outlook(weather)}</li>
          }
        </ol>
      </section>
      <h3>"Treading well"</h3>
      <ul>
        <li>
          <strong>"Follow the thaw. "</strong>
          "Small potatoes soften first, and those on the right wait in the mountain's shadow."
        </li>
        <li>
          <strong>"Work downhill. "</strong>
          "A quarter of the water runs into the next patch, along the blue arrows."
        </li>
        <li>
          <strong>"Count your steps. "</strong>
          "A step on anything but a yellow badge, a nearly soft patch or a covered one does "
          "damage, which never heals."
        </li>
        <li class="about-forgiving">
          <strong>"A moment early is fine. "</strong>
          "Once its ring is 90% full, a patch is nearly soft, and its badge turns pale green. "
          "Press, and she waits with her foot raised until the snowflake goes, or for 20 minutes "
          "on the clock at most. That step harms nothing. Meanwhile you can turn or pause, but "
          "not step or rest, and sunset or a cloth drops the step."
        </li>
        <li>
          <strong>"Finish early. "</strong>
          "A potato dries four times as fast in the sun once all its loose water is trodden out."
        </li>
      </ul>
      <p>
        "A potato is fine chuño if it ends with at most {fine_water}% of its water and "
        "{fine_damage}% damage. Rest hurries the sun, and Slow makes the whole game gentler."
      </p>
      <section class="about-chores">
        <h3>"The night's chores"</h3>
        <p>
          "Each night has time for two chores, and unused ones are lost. Choose one, and pick its "
          "patches on the field, or with Tab, the arrows and Enter. Until the day begins, you can "
          "undo them. The table of patches shows where you're losing points."
        </p>
        <ul>
          <li>
            <strong>"Swap. "</strong>
            "Two patches' potatoes trade places. Large ones need the early sun on the left."
          </li>
          <li>
            <strong>"Ditch. "</strong>
            "For the rest of the season, that patch's steps wet no other. Patches 6 and 7 can't have one."
          </li>
          <li>
            <strong>"Cloth. "</strong>
            "On the night before the shower, lay one out for a patch and its two neighbors. It keeps "
            "the rain off them, but not runoff, and you can't tread them while it rains."
          </li>
        </ul>
      </section>
      <shortcuts.Sheet commands={keys.commands}/>
      <button class="primary" on.click={on.close()}>"Close"</button>
    </div>
  </dialog.Dialog>
}
