// The buttons for the night's chores.
import icons { Icon }
import widgets/list_keys
import ../game
import ../picking
import ../presses
import ../rules/chore { Job }
import ../rules/potato { Patch, patch_count }
import ../words

// Begin takes the focus once it's dark. These wait for that, so that it can't do so in mid-pick.
pub view Chores() {
  <div
    class="chores"
    role="group"
    aria-label="Chores"
    on.keydown.enter={presses.enter_on_chores(event)}
  >
    <p class="chores-left" aria-live="polite">{words.chores_left(game.season.chores_left())}</p>
    <div class="controls">
      for job in Job.all {
        <button
          id="job-{job.name}"
          aria-pressed={picking.job == job}
          disabled={not presses.is_dark}
          on.click={
            picking.choose(job)

            // A click that has no count came from the keyboard or a screen reader.
            if event.click_count == 0 and picking.job == job { Window.focus("pick-0") }
          }
        >
          <JobIcon job={job}/>{job.label}
        </button>
      }
      // A disabled button would lose the focus, and the next Space would then begin the day.
      <button aria-disabled={game.season.chores.is_empty()} on.click={picking.undo()}>
        <Icon name={icons.undo_2}/>"Undo"
      </button>
    </div>
    if picking.job is some(job) { <Picker job={job}/> }
  </div>
}

// A button for each patch, for someone who can't point at the field.
view Picker(job: Job) {
  // These buttons go when the chore is over, so the focus goes back to where it came from.
  fn go_back() { Window.focus("job-{job.name}") }

  fn step_from(patch: Patch, event: KeyEvent) {
    // They're in two rows, so up and down both lead to the other one.
    next = if event.key is "ArrowUp" | "ArrowDown" {
      (patch + patch_count / 2) % patch_count
    } else {
      move = list_keys.move_for(event.key, :row) else return
      list_keys.item_after(move, patch, patch_count, :wrap, _ => true) else return
    }

    event.prevent_default()
    Window.focus("pick-{next}")
  }

  <div class="picker" on.keydown.escape={go_back()}>
    for patch in 0..patch_count {
      <button
        id="pick-{patch}"
        aria-label="Patch {patch + 1}"
        aria-pressed={picking.first == patch}
        on.focus={picking.focus(patch)}
        on.blur={picking.focus(none)}
        on.keydown={step_from(patch, event)}
        on.click={
          picking.pick(patch)
          if picking.job is none { go_back() }
        }
      >
        "{patch + 1}"
      </button>
    }
  </div>
}

view JobIcon(job: Job) {
  match job {
    :swap => <Icon name={icons.arrow_left_right}/>
    :ditch => <Icon name={icons.shovel}/>
    :cloth => <Icon name={icons.umbrella}/>
  }
}
