// A drawn topic, which looks like the paper ticket that it replaces.
import ../../share/areas { Area }
import ../../share/paper { Format, Topic }
import ./headings

// `place` is how many tickets were drawn before this one, and `children` goes at the ticket's foot.
pub view Ticket(
  topics: [Topic],
  format: Format,
  in_areas: [Area],
  number: Int,
  place: Int,
  children: view(),
  ...li,
) {
  topic = topics.get(number - 1) else return
  <li class="ticket" style.--place={place} ...>
    <span class="ticket-number">{number}</span>
    <small class="eyebrow">{headings.on_ticket(topic, number, format, in_areas)}</small>
    <b class="ticket-title">{topic.wording.title}</b>
    <div class="ticket-foot">children()</div>
  </li>
}

// Face-down tickets, which are only a picture.
pub view FaceDown(count: Int) {
  <div class="tickets face-down" aria-hidden="true">
    for i in 0..count { <div class="ticket">"?"</div> }
  </div>
}
