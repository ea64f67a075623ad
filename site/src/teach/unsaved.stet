// Keeps track of the marks and numbers that are on a professor's screen and aren't saved.
import calls
import form_state
import router
import widgets/dialog

// A switch to or from "By area" is in neither form of numbers, so their card reports it.
var is_switching = false

// Draw this while there's a switch to save.
pub view SwitchReminder() {
  task report {
    @is_switching = true
    _exit = on_exit(() => { @is_switching = false })
    loop { await sleep(24h) }
  }

  <small class="warning">"Save the numbers to switch."</small>
}

// These are the forms' ids.
live has_marks = form_state.is_dirty("marks")
live has_numbers = form_state.is_dirty("numbers") or @is_switching

pub fn check_none() {
  if not (@has_marks or @has_numbers) { return }
  what = if @has_marks { "marks" } else { "numbers" }
  fail calls.invalid("Save the {what} first. This screen has changes that aren't saved.")
}

const question = "Discard what you haven't saved?"

// `AskBeforeLeaving` doesn't stop `router.push`, so ask this before calling that.
pub fn may_leave() -> Bool {
  if not (@has_marks or @has_numbers) { return true }
  detail = "This screen has changes that will be lost if you leave it."
  await dialog.confirm(question, detail, accept: "Discard", decline: "Stay", is_destructive: true)
}

// Asks at a link or Back. The browser asks in its own way at a reload or a sign-out.
pub view AskBeforeLeaving() {
  live leaving = router.hold_before_leaving(@has_marks or @has_numbers, question)

  task ask {
    run while @leaving.is_held

    if await may_leave() { @leaving.go_on() } else { @leaving.cancel() }
  }
}
