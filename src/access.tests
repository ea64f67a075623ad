import calls { Edit, Seen }
import server/access_test { Customer }
import server/scenarios { TestClient, anonymous }
import server/two_worlds
import ../share/paper { Format, Topic, Wording }
import ./exam_day
import ./exams
import ./main { play }
import ./orals
import ./people
import ./roster
import ./seats
import ./study
import ./topics
import ./helpers/accounts { invited, joined, professor, signed_in }
import ./helpers/exam_setup { code_of, numbering, set_exam, topics_of }
import ./helpers/rooms { Room, enrolled, giving_marks, room, sit }

// This fails if a user can see or change what's another's, or use what's only for staff. It finds
// each export by itself, so only what's meant to be shared is listed. Its users are students, so it
// notes that `exams.mine` shows them nothing. The next test tries that on professors.
test "each route keeps users apart" with scenarios {
  set_time_limit(5m)
  access_test.run(play, set_up_users, [
    :shared("/_calls/account/join"),
    :shared("/_calls/reset/*"),
    :shared_input("/_calls/seats/invitation /_calls/seats/join", "code"),
  ])
}

// Professors share the list of people, which the test above covers, and nothing else.
test "each route keeps one professor's class from another's" with scenarios {
  set_time_limit(5m)
  access_test.run(play, set_up_professors, [
    :shared("/_calls/account/join"),
    :shared("/_calls/reset/*"),
    :shared_input("/_calls/seats/invitation /_calls/seats/join", "code"),
    :shared_input("/_calls/topics/reword", "title"),  // Two professors may set the same topic.
    :untested("/_calls/people/*"),
  ])
}

// The tests above let a `:shared` route send anything. This one plays a scene twice, changing only
// a secret, and fails if any route then sends an outsider something different. Copy it for each
// thing that your app hides, such as a private title or a bid.
test "only staff can tell what a member's email address is" with scenarios {
  set_time_limit(5m)
  two_worlds.run(play, worlds => {
    (admin, (bo, _)) = (signed_in("admin"), invited("bo"))
    _ = worlds.secretly_either(
      owner: admin,
      outsiders: [bo, anonymous()],
      () => admin.post_call(Server.people.invite("Ann", "ann@example.com", :student)),
      () => admin.post_call(Server.people.invite("Ann", "amy@example.com", :student)),
    )

    // This gives Bo an exam to try the other routes on.
    id = set_exam(admin)
    code = code_of(admin, id)
    _ = (bo.send(Server.seats.invitation(code)), bo.send(Server.seats.join(code)))
    switch_to_areas_and_back(admin, id)
    bo_id = copy admin.send(Server.roster.list(id))[0].id
    admin.send(Server.exam_day.start(id))
    record_absence_and_undo(admin, id, bo_id)
    admin.send(Server.exam_day.call(id, bo_id, true))
    admin.send(Server.exam_day.call_everyone(id))
    _ = sit(bo, id)
    _ = admin.send(giving_marks(admin, id, bo_id, [7, 8]))
    admin.send(Server.exam_day.release_marks(id, true))
  })
}

test "neither the professor, an admin nor a classmate can tell what a student has ticked"
    with scenarios {
  set_time_limit(5m)
  two_worlds.run(play, worlds => {
    noether = professor()
    id = set_exam(noether)
    ((lise, lise_id), (max, _)) = (enrolled(noether, id, "lise"), enrolled(noether, id, "max"))
    ticking = Server.study.tick(id, topics_of(noether, id)[0].id, true)
    outsiders = [copy noether, signed_in("admin"), copy max]
    _ = worlds.secretly(owner: lise, outsiders, () => lise.post_call(ticking))
    switch_to_areas_and_back(noether, id)

    // The professor sees her draw, so this also shows that the draw takes no notice of her ticks.
    noether.send(Server.exam_day.start(id))
    record_absence_and_undo(noether, id, lise_id)
    noether.send(Server.exam_day.call_everyone(id))
    _ = (sit(lise, id), sit(max, id))
    _ = noether.send(giving_marks(noether, id, lise_id, [7, 8]))
    noether.send(Server.exam_day.release_marks(id, true))
    withdraw_an_invitation(noether)
  })
}

// The scene above starts the exam, after which most changes are refused whatever has been ticked.
test "a professor can't tell what's been ticked by changing the list, the class or the exam"
    with scenarios {
  set_time_limit(5m)
  two_worlds.run(play, worlds => {
    noether = professor()
    id = set_exam(noether)
    (lise, lise_id) = enrolled(noether, id, "lise")
    spin = copy topics_of(noether, id)[0]
    ticking = Server.study.tick(id, spin.id, true)
    _ = worlds.secretly(owner: lise, outsiders: [noether], () => lise.post_call(ticking))

    noether.send(Server.exam_day.start(id))
    record_absence_and_undo(noether, id, lise_id)
    noether.send(Server.exam_day.call(id, lise_id, true))
    noether.send(Server.exam_day.postpone(id))
    switch_to_areas_and_back(noether, id)
    _ = noether.send(Server.exams.change_format(id, Edit.of(Format {}, Format { drawn: 4 })))
    noether.send(Server.roster.remove(id, lise_id))
    _ = lise.send(Server.seats.join(code_of(noether, id)))
    rewrite_first_topic(noether, id)
    expect noether.send(Server.orals.choose(id, [1, 2])) fails e and e.kind is :not_found
    withdraw_an_invitation(noether)

    noether.send(Server.exam_day.start(id))
    noether.send(Server.exam_day.call_everyone(id))
    _ = sit(lise, id)
    _ = noether.send(giving_marks(noether, id, lise_id, [7, 8]))
    noether.send(Server.exam_day.release_marks(id, true))
  })
}

fn rewrite_first_topic(owner: TestClient, id: Str) {
  first = copy topics_of(owner, id)[0]
  wording = owner.send(Server.topics.reword(id, first.id, Edit.of(first.wording, Wording {
    title: "Isospin",
  })))

  owner.send(Server.topics.move(id, first.id, none))
  owner.send(Server.topics.remove(id, Seen.of(Topic { id: first.id, wording })))
}

// The list has to be all in one area.
fn switch_to_areas_and_back(owner: TestClient, id: Str) {
  _ = owner.send(numbering(owner, id, [(3, 1)], 2))
  format = owner.send(Server.exams.one(id)).format
  _ = owner.send(Server.exams.change_format(id, Edit.of(format, format)))
}

fn record_absence_and_undo(owner: TestClient, id: Str, student_id: Str) {
  owner.send(Server.exam_day.record_absence(id, student_id))
  owner.send(Server.exam_day.undo_absence(id, student_id))
}

fn withdraw_an_invitation(staff: TestClient) {
  staff.send(Server.people.invite("Ann", "ann@example.com", :student))
  ann = staff.send(Server.people.list()).first_where(it => it.is_invited) else panic("she's listed")
  staff.send(Server.people.withdraw(ann.id))
}

test "a student can't tell who else has joined" with scenarios {
  set_time_limit(5m)
  two_worlds.run(play, worlds => {
    Room { id, noether, lise, lise_id, .. } = room()
    (max, joining) = (joined("max"), Server.seats.join(code_of(noether, id)))
    _ = worlds.secretly(owner: max, outsiders: [lise], () => max.post_call(joining))
    _ = sit(lise, id)
    _ = noether.send(giving_marks(noether, id, lise_id, [7, 8]))
    coming = set_exam(noether)
    _ = noether.send(Server.exams.change_format(coming, Edit.of(Format {}, Format { answered: 1 })))
    rewrite_first_topic(noether, coming)
  })
}

test "a student can't tell whether a classmate is absent" with scenarios {
  set_time_limit(5m)
  two_worlds.run(play, worlds => {
    Room { id, noether, lise, lise_id, .. } = room()
    recording = Server.exam_day.record_absence(id, enrolled(noether, id, "paul").1)
    _ = worlds.secretly(owner: noether, outsiders: [lise], () => noether.post_call(recording))
    noether.send(Server.exam_day.call_everyone(id))
    _ = sit(lise, id)
    _ = noether.send(giving_marks(noether, id, lise_id, [7, 8]))
    noether.send(Server.exam_day.release_marks(id, true))
    coming = set_exam(noether)
    switch_to_areas_and_back(noether, coming)
    rewrite_first_topic(noether, coming)
  })
}

test "a student can't tell their marks before the release, and a classmate never can"
    with scenarios {
  set_time_limit(5m)
  is_released = each(false, true)
  two_worlds.run(play, worlds => {
    Room { id, noether, lise, lise_id, .. } = room()
    (max, max_id) = enrolled(noether, id, "max")
    coming = set_exam(noether)
    switch_to_areas_and_back(noether, coming)
    rewrite_first_topic(noether, coming)
    record_absence_and_undo(noether, id, max_id)
    _ = sit(lise, id)
    noether.send(Server.exam_day.release_marks(id, is_released))
    (low, high) =
      (giving_marks(noether, id, lise_id, [2, 3]), giving_marks(noether, id, lise_id, [9, 8]))
    outsiders: List<TestClient> = if is_released { [max] } else { [lise] }
    _ = worlds.secretly_either(
      owner: noether,
      outsiders,
      () => noether.post_call(low),
      () => noether.post_call(high),
    )
  })
}

// List what a lower role may use after `except`, so that a route that's added later is refused too.
const only_for_admins =
  "/_calls/people/* except /_calls/people/list /_calls/people/invite /_calls/people/withdraw"

// This is called for each of two users, on one server. If the test can't make an export work, it
// prints a line to add here, and a release waits for that.
fn set_up_users(name: Str) -> Customer {
  (signed_out, admin) = (joined("old-{name}"), signed_in("admin"))
  expect signed_out.post("/_calls/sign_out", "").status() == 204
  ((clerk, _), (leaver, leaver_id)) =
    (invited("clerk-{name}", :professor), invited("left-{name}", :professor))
  (owner, student) = set_up_class(name)
  Customer {
    people: [student],
    staff: [owner, copy admin, copy clerk],
    staff_only: [
      "/_calls/people/*",
      "/_calls/exams/* except /_calls/exams/mine",
      "/_calls/topics/*",
      "/_calls/roster/*",
      "/_calls/exam_day/*",
      "/_calls/marking/*",
    ],
    refused: [(signed_out, "/_calls/account/my_name"), (clerk, only_for_admins)],
    leavers: [(leaver, admin.new_call(Server.people.set_disabled(leaver_id, true)))],
  }
}

fn set_up_professors(name: Str) -> Customer {
  (owner, student) = set_up_class(name)

  // The professor sits a colleague's exam, so that they have something to see as a student too.
  colleague = professor("colleague-{name}")
  visited = set_exam(colleague, title: "visited {name}")
  _ = owner.send(Server.seats.join(code_of(colleague, visited)))
  Customer { people: [owner, student] }
}

// Returns a professor, and a student who is preparing for one of their exams, is waiting in a
// second, and has sat a third.
fn set_up_class(name: Str) -> (TestClient, TestClient) {
  (owner, student) = (professor("prof-{name}"), joined(name))
  [coming, sat, running] = ["coming", "sat", "running"].map(kind => {
    lines = List.filled_by(12, i => "{name}'s {kind} topic {i}").join("\n")
    id = set_exam(owner, lines, title: "{kind} {name}")
    _ = student.send(Server.seats.join(code_of(owner, id)))
    student.send(Server.study.tick(id, topics_of(owner, id)[0].id, true))
    id
  }) else panic("three were set")

  // Otherwise the test only tries to start an exam that it has just set, which has no topics.
  owner.send(Server.exam_day.start(coming))
  owner.send(Server.exam_day.postpone(coming))

  listed = topics_of(owner, coming)
  owner.send(Server.topics.move(coming, listed[2].id, listed[0].id))

  student_id = copy owner.send(Server.roster.list(sat))[0].id
  owner.send(Server.exam_day.start(sat))
  owner.send(Server.exam_day.call_everyone(sat))
  _ = sit(student, sat)
  _ = owner.send(giving_marks(owner, sat, student_id, [7, 8]))

  // The student never draws in this one, so the test can send these again.
  owner.send(Server.exam_day.start(running))
  owner.send(Server.exam_day.record_absence(running, student_id))
  owner.send(Server.exam_day.undo_absence(running, student_id))
  for is_called in [true, false] {
    owner.send(Server.exam_day.call(running, student_id, is_called))
  }

  switch_to_areas_and_back(owner, coming)
  (owner, student)
}
