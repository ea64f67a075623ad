// A drawn topic, which looks like the paper ticket that it replaces.
import ../../share/paper { Topic }

// `place` is how many tickets were drawn before this one, and `children` goes at the ticket's foot.
pub view Ticket(topics: [Topic], number: Int, place: Int, children: view(), ...li) {
  wording = topics.get(number - 1)?.wording else return
  <li class="ticket" style.--place={place} ...>
    <span class="ticket-number">{number}</span>
    <small class="eyebrow">{wording.area}</small>
    <b class="ticket-title">{wording.title}</b>
    <div class="ticket-foot">children()</div>
  </li>
}

// Face-down tickets, which are only a picture.
pub view FaceDown(count: Int) {
  <div class="tickets face-down" aria-hidden="true">
    for i in 0..count { <div class="ticket">"?"</div> }
  </div>
}
