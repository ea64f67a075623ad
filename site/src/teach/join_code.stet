// An exam's code, for the professor to hand out or replace.
import browser
import icons { Icon }
import widgets/dialog
import widgets/toasts
import ../../../src/roster

pub view JoinCode(exam_id: Text, code: Text) {
  action copy_link() {
    skip if running

    link: Text = "{window.location.origin}/join/{code}"
    if await Clipboard.write(link) {
      toasts.show("The link is copied.", kind: :success)
    } else {
      toasts.show("The link is {link}", duration: 0s)
    }
  }

  <div class="card row">
    <span>"Students join with the code"</span>
    <b class="join-code">{code}</b>
    <button class="end" on.click={copy_link()}><Icon name={icons.link}/>"Copy a link"</button>
    <button
      class="ghost"
      on.click={
        detail = "The old code and its link will stop working. Those who have joined will stay."
        if await dialog.confirm("Replace the code?", detail, accept: "Replace") {
          await Server.roster.replace_code(exam_id)
        }
      }
    >
      "Replace the code"
    </button>
  </div>
}
