import server/access_test { Customer }
import server/scenarios { TestClient, anonymous }
import server/two_worlds
import ./account { joined, signed_in }
import ./exams { professor, set_exam, topics_of }
import ./main { play }
import ./people { invited }
import ./seats { enrolled }
import ./study

// This fails if a user can see or change what's another's, or use what's only for staff. It finds
// each export by itself, so only what's meant to be shared is listed.
test "each route keeps users apart" with scenarios {
  set_time_limit(5m)
  access_test.run(play, set_up_users, [
    :shared("/_calls/account/join"),
    :shared("/_calls/reset/*"),
    :shared_input("/_calls/seats/invitation /_calls/seats/join", "code"),
  ])
}

// Professors share the list of people, which the test above covers, and nothing else.
test "each route keeps one professor's class from another's" with scenarios {
  set_time_limit(5m)
  access_test.run(play, set_up_professors, [
    :shared("/_calls/account/join"),
    :shared("/_calls/reset/*"),
    :shared_input("/_calls/seats/invitation /_calls/seats/join", "code"),
    :untested("/_calls/people/*"),
  ])
}

// The tests above let a `:shared` route send anything. This one plays a scene twice, changing only
// a secret, and fails if any route then sends an outsider something different. Copy it for each
// thing that your app hides, such as a private title or a bid.
test "only staff can tell what a member's email address is" with scenarios {
  set_time_limit(5m)
  two_worlds.run(play, worlds => {
    (admin, (bo, _)) = (signed_in("admin"), invited("bo"))
    _ = worlds.secretly_either(
      owner: admin,
      outsiders: [bo, anonymous()],
      () => admin.post_call(Server.people.invite("Ann", "ann@example.com", :student)),
      () => admin.post_call(Server.people.invite("Ann", "amy@example.com", :student)),
    )
  })
}

test "neither the professor, an admin nor a classmate can tell what a student has ticked"
    with scenarios {
  set_time_limit(5m)
  two_worlds.run(play, worlds => {
    noether = professor()
    id = set_exam(noether)
    ((lise, _), (max, _)) = (enrolled(noether, id, "lise"), enrolled(noether, id, "max"))
    ticking = Server.study.tick(id, topics_of(noether, id)[0].id, true)
    outsiders = [copy noether, signed_in("admin"), max]
    _ = worlds.secretly(owner: lise, outsiders, () => lise.post_call(ticking))
  })
}

// List what a lower role may use after `except`, so that a route that's added later is refused too.
const only_for_admins = """
  /_calls/people/* except /_calls/people/list /_calls/people/invite /_calls/people/withdraw
  /_calls/people/set_disabled
  """

// This is called for each of two users, on one server. If the test can't make an export work, it
// prints a line to add here, and a release waits for that.
fn set_up_users(name: Str) -> Customer {
  ((owner, student), signed_out, admin) =
    (set_up_class(name), joined("old-{name}"), signed_in("admin"))
  expect signed_out.post("/_calls/sign_out", "").status() == 204
  ((clerk, _), (leaver, leaver_id)) =
    (invited("clerk-{name}", :professor), invited("left-{name}", :professor))
  Customer {
    people: [student],
    staff: [owner, copy admin, copy clerk],
    staff_only: [
      "/_calls/people/*",
      "/_calls/exams/* except /_calls/exams/mine",
      "/_calls/topics/*",
      "/_calls/roster/*",
      "/_calls/exam_day/*",
      "/_calls/marking/*",
    ],
    refused: [(signed_out, "/_calls/account/my_name"), (clerk, only_for_admins)],
    leavers: [(leaver, admin.new_call(Server.people.set_disabled(leaver_id, true)))],
  }
}

fn set_up_professors(name: Str) -> Customer {
  (owner, student) = set_up_class(name)
  Customer { people: [owner, student] }
}

// Returns a professor, and a student in their exam.
fn set_up_class(name: Str) -> (TestClient, TestClient) {
  owner = professor("prof-{name}")
  exam_id = set_exam(owner, "{name} spin\n{name} lasers\n{name} quarks")
  (student, _) = enrolled(owner, exam_id, name)
  student.send(Server.study.tick(exam_id, topics_of(owner, exam_id)[0].id, true))
  (owner, student)
}
