// Keeps track of the marks and numbers that are on a professor's screen and aren't saved.
import calls
import form_state
import router
import widgets/dialog

// A form is only watched if it takes its `id` from here. `contents` is what a refusal calls it.
pub table Watched | id: Literal | contents: Str {
  marks_form      | "marks"     | "marks"
  numbers_form    | "numbers"   | "numbers"
}

// A switch to or from “By area” changes no field, so `form_state` can't see it. The buttons that
// ask are in the frame, outside the card that knows, so it's kept here.
var has_unsaved_switch = false

// This draws nothing. It reports a switch for as long as it's drawn with `is_unsaved`.
pub view WatchSwitch(is_unsaved: Bool) {
  task report {
    run while is_unsaved

    @has_unsaved_switch = true
    _exit = on_exit(() => { @has_unsaved_switch = false })

    // Only a task can tell when its view goes, so this one waits to be stopped.
    await until false
  }
}

live changed_form: Watched? = Watched.all.first_where(form => {
  form_state.is_dirty(form.id) or (form is :numbers_form and @has_unsaved_switch)
})

pub fn check_none() {
  form = @changed_form else return
  fail calls.invalid("Save the {form.contents} first. This screen has changes that aren't saved.")
}

const question = "Discard what you haven't saved?"

// `AskBeforeLeaving` doesn't stop `router.push`, so ask this before calling that.
pub fn may_leave() -> Bool {
  if @changed_form is none { return true }
  detail = "This screen has changes that will be lost if you leave it."
  await dialog.confirm(question, detail, accept: "Discard", decline: "Stay", is_destructive: true)
}

// Asks at a link or Back. The browser asks in its own way at a reload or a sign-out.
pub view AskBeforeLeaving() {
  live leaving = router.hold_before_leaving(@changed_form is not none, question)

  task ask {
    run while @leaving.is_held

    if await may_leave() { @leaving.go_on() } else { @leaving.cancel() }
  }
}
