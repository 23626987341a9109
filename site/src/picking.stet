// The chore that's being picked, and what the page has to say about the last one.
import ./game
import ./rules/chore { Chore, Job, Refusal }
import ./rules/potato { Patch }
import ./words

pub type Step =
  | idle
  | choosing(job: Job, first: Patch?)
  | done(Chore)
  | undone(Chore)
  | refused(Refusal)

pub var step = Step.idle

pub live job = if @step is :choosing(job, _) { some(job) } else { none }

// The patch whose numbered button has the focus.
var focused: Patch? = none

pub live first = if @step is :choosing(_, first) { first } else { none }

// The patches to outline on the field.
pub live marked: List<Patch> = if @job is none {
  []
} else {
  [@first, @focused].filter_map(patch => patch)
}

pub live notice: Text = match @step {
  :idle => ""
  :choosing(job, first) => words.prompt(job, first)
  :done(chore) => "Done: {words.deed(chore)}."
  :undone(chore) => "Undone: {words.deed(chore)}."
  :refused(refusal) => words.reason(refusal)
}

// Choosing the same job again drops it.
pub fn choose(chosen: Job) {
  @focused = none
  @step = if @job == chosen {
    :idle
  } else if game.season.refusal_of_any(chosen) is some(refusal) {
    :refused(refusal)
  } else {
    :choosing(chosen, none)
  }
}

pub fn focus(patch: Patch?) { @focused = patch }

pub fn pick(patch: Patch) {
  match copy @step {
    :choosing(:swap, none) => @step = :choosing(:swap, patch)
    :choosing(:swap, some(first)) => attempt(:swap(first, patch))
    :choosing(:ditch, _) => attempt(:ditch(patch))
    :choosing(:cloth, _) => attempt(:cloth(patch))
    else => return
  }
}

fn attempt(chore: Chore) {
  @step = :done(chore)
  game.do_chore(chore) catch refusal { @step = :refused(refusal) }
}

pub fn undo() {
  if game.undo() is some(chore) { @step = :undone(chore) }
}

pub fn drop() { @step = :idle }
