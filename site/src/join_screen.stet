// The link that a professor hands out opens this.
import locale
import router
import ../../src/seats
import ./layout { Shell }
import ./wording

view JoinScreen(code: Text) at "/join/{code}" in Shell {
  live invitation = await Server.seats.invitation(code)
  live details = @invitation.details

  <title>"Join {@details.title}"</title>
  <div class="card stack narrow-form">
    <hgroup>
      <h1>{@details.title}</h1>
      <p>
        "{locale.date(@details.day)} · {@invitation.professor} · {wording.format_summary(@invitation.format)}"
      </p>
    </hgroup>
    <p>
      "Your professor will see your name and email address, and on the day your draw and your choice. They never see which topics you've ticked."
    </p>
    <button
      class="primary"
      on.click={
        id = await Server.seats.join(code)
        router.replace("/exams/{id}/prepare")
      }
    >
      "Join this exam"
    </button>
  </div>
}
