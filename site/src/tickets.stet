// A drawn topic, which looks like the paper ticket that it replaces.
import ../../share/areas { Area }
import ../../share/paper { Topic }

// `place` is how many tickets were drawn before this one, and `children` goes at the ticket's foot.
pub view Ticket(
  topics: [Topic],
  in_areas: [Area],
  number: Int,
  place: Int,
  children: view(),
  ...li,
) {
  wording = topics.get(number - 1)?.wording else return
  drawn_from: read Area? =
    in_areas.first_where(area => area.drawn > 0 and area.topic_numbers.has(number))
  <li class="ticket" style.--place={place} ...>
    <span class="ticket-number">{number}</span>
    <small class="eyebrow">
      {drawn_from.map(area => areas.label(area.name)) else wording.area}
    </small>
    <b class="ticket-title">{wording.title}</b>
    <div class="ticket-foot">children()</div>
  </li>
}

// Face-down tickets, which are only a picture.
pub view FaceDown(count: Int) {
  <div class="tickets face-down" aria-hidden="true">
    for i in 0..count { <div class="ticket">"?"</div> }
  </div>
}
