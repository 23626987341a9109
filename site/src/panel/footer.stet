// The season's number, the settings and the help.
import icons { Icon }
import widgets/dialog
import ../game
import ../saved
import ./help { Help }

pub view Footer() {
  var shows_help = false
  live number = game.season.number

  <footer>
    <p class="season">
      "Season {@number}"
      if saved.best_in(@number) is some(best) { " · best {best}" }
    </p>
    <div class="row">
      <button
        class="ghost small"
        on.click={
          game.pause()
          @shows_help = true
        }
      >
        <Icon name={icons.circle_help}/>"Help"
      </button>
      <button class="ghost small" aria-pressed={saved.has_sound} on.click={saved.toggle_sound()}>
        <Icon name={if saved.has_sound { icons.volume_2 } else { icons.volume_x }}/>"Sound"
      </button>
      <button class="ghost small" aria-pressed={saved.is_slow} on.click={saved.toggle_slow()}>
        <Icon name={icons.snail}/>"Slow"
      </button>
      <button class="ghost small" on.click={await start_over()}>
        <Icon name={icons.rotate_ccw}/>"Restart"
      </button>
    </div>
  </footer>
  if @shows_help { <Help on.close={@shows_help = false}/> }
  <dialog.ConfirmDialog/>
}

fn start_over() {
  game.pause()
  if game.has_work_to_lose {
    is_sure = await dialog.confirm(
      "Start this season again?",
      detail: "The work that you've done on this crop will be lost.",
      accept: "Start again",
      is_destructive: true,
    )
    if not is_sure { return }
  }

  game.restart()
}
