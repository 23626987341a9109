// The buttons for the night's chores.
import icons { Icon }
import ../game
import ../picking
import ../rules/chore { Job }
import ../words

// Begin takes the focus once it's dark. These wait for that, so that it can't do so in mid-pick.
pub view Chores() {
  <div class="chores" role="group" aria-label="Chores">
    <p class="chores-left" aria-live="polite">{words.chores_left(game.season.chores_left())}</p>
    <div class="controls">
      for job in Job.all {
        <button
          aria-pressed={picking.job == job}
          disabled={not game.can_begin_day}
          on.click={picking.choose(job)}
        >
          <JobIcon job={job}/>{job.label}
        </button>
      }
      // A disabled button would lose the focus, and the next Space would then begin the day.
      <button aria-disabled={game.season.chores.is_empty()} on.click={picking.undo()}>
        <Icon name={icons.undo_2}/>"Undo"
      </button>
    </div>
  </div>
}

view JobIcon(job: Job) {
  match job {
    :swap => <Icon name={icons.arrow_left_right}/>
    :ditch => <Icon name={icons.shovel}/>
    :cloth => <Icon name={icons.umbrella}/>
  }
}
