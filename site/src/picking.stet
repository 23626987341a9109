// The chore that's being picked, and what the page has to say about the last one.
import ./game
import ./rules/chore { Chore, Job, Refusal }
import ./rules/potato { Patch }
import ./words

pub type Phase =
  | idle
  | choosing(job: Job, first: Patch?)
  | done(Chore)
  | undone(Chore)
  | refused(Refusal)

pub var phase = Phase.idle

pub live job = if @phase is :choosing(job, _) { some(job) } else { none }

// The patch whose numbered button has the focus.
var focused: Patch? = none

pub live first = if @phase is :choosing(_, first) { first } else { none }

// The patches to outline on the field.
pub live marked: List<Patch> = if @job is none {
  []
} else {
  [@first, @focused].filter_map(patch => patch)
}

pub live notice: Text = match @phase {
  :idle => ""
  :choosing(job, first) => words.prompt(job, first)
  :done(chore) => "Done: {words.deed(chore)}."
  :undone(chore) => "Undone: {words.deed(chore)}."
  :refused(refusal) => words.reason(refusal)
}

// Choosing the same job again drops it.
pub fn choose(chosen: Job) {
  @focused = none
  @phase = if @job == chosen {
    :idle
  } else if game.season.refusal_of_any(chosen) is some(refusal) {
    :refused(refusal)
  } else {
    :choosing(chosen, none)
  }
}

pub fn focus(patch: Patch?) { @focused = patch }

pub fn pick(patch: Patch) {
  match copy @phase {
    :choosing(:swap, none) => @phase = :choosing(:swap, patch)
    :choosing(:swap, some(first)) => attempt(:swap(first, patch))
    :choosing(:ditch, _) => attempt(:ditch(patch))
    :choosing(:cloth, _) => attempt(:cloth(patch))
    else => return
  }
}

fn attempt(chore: Chore) {
  @phase = :done(chore)
  game.do_chore(chore) catch refusal { @phase = :refused(refusal) }
}

pub fn undo() {
  if game.undo() is some(chore) { @phase = :undone(chore) }
}

pub fn drop() { @phase = :idle }
