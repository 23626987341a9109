// The season's number, the choice of another, the settings and the help.
import icons { Icon }
import widgets/dialog
import ../game
import ../presses
import ../rules/season { Number }
import ../saved_progress
import ./chooser { Chooser }
import ./help { Help }

pub view Footer() {
  var shows_help = false
  var shows_seasons = false
  live number = game.season.number

  <footer>
    <div class="row">
      <p class="season">
        "Season {@number}"
        if saved_progress.best_in(@number) is some(best) { " · best {best}" }
      </p>
      <button
        class="ghost small"
        on.click={
          game.pause()
          @shows_seasons = true
        }
      >
        <Icon name={icons.calendar_days}/>"Choose season"
      </button>
    </div>
    <div class="row">
      <button
        class="ghost small"
        on.click={
          game.pause()
          @shows_help = true
        }
      >
        <Icon name={icons.circle_help}/>"Help"
      </button>
      <button
        class="ghost small"
        aria-pressed={saved_progress.has_sound}
        on.click={saved_progress.toggle_sound()}
      >
        <Icon name={if saved_progress.has_sound { icons.volume_2 } else { icons.volume_x }}/>"Sound"
      </button>
      <button
        class="ghost small"
        aria-pressed={saved_progress.is_slow}
        on.click={saved_progress.toggle_slow()}
      >
        <Icon name={icons.snail}/>"Slow"
      </button>
      <button class="ghost small" on.click={start_afresh(@number)}>
        <Icon name={icons.rotate_ccw}/>"Restart"
      </button>
    </div>
  </footer>
  if @shows_help { <Help on.close={@shows_help = false}/> }
  if @shows_seasons {
    <Chooser
      on.choose={
        @shows_seasons = false
        start_afresh(value)
      }
      on.close={@shows_seasons = false}
    />
  }
  <dialog.ConfirmDialog/>
}

action start_afresh(number: Number) {
  skip if running

  game.pause()
  if game.has_work_to_lose {
    is_again = number == game.season.number
    is_sure = await dialog.confirm(
      if is_again { "Start this season again?" } else { "Start season {number}?" },
      detail: "The work that you've done on this crop will be lost.",
      accept: if is_again { "Start again" } else { "Start season {number}" },
      is_destructive: true,
    )
    if not is_sure { return }
  }

  presses.start_season(number)
}
