import calls { Edit, Seen }
import tasks
import test_tabs { BrowserTab, css, open_blank_tab }
import server/scenarios { becomes_true, kill, start, wait }
import ../share/paper { Format, Wording }
import ../share/progress { Progress }
import ./exams { NewExam }
import ./main { play }
import ./orals
import ./roster
import ./seats
import ./study
import ./topics
import ./helpers/accounts { joined, professor, rename, sign_in_by_form }
import ./helpers/exam_setup { code_of, details_on, four_fields, set_exam, topics_of }
import ./helpers/rooms { Room, column, drawn_by, enrolled, enrolled_as, room, waiting_room }
import ./helpers/screens { spreadsheet }

with scenarios

test "the professor starts the exam and calls a student, who is told at once" with test_tabs {
  play(() => {
    noether = professor()
    id = set_exam(noether)
    (lise, _) = (enrolled(noether, id, "lise").0, enrolled(noether, id, "max"))
    (tab, office) = (lise.open_tab("/exams/{id}/prepare"), noether.open_tab("/teach/{id}/students"))
    expect tab.is_visible("In 14 days") and not office.is_visible("Call in lise")
    office.click("Start the exam")
    expect office.has_text(css("dialog"), "which isn't today")
    office.click("Start")
    wait(1s)
    office.click("Call in lise")
    expect becomes_true(5s, () => tab.is_visible("Go to your draw"))
    expect office.texts(css("td .badge")) == ["Called in", "Waiting"]

    office.click("Undo the call for lise")
    expect becomes_true(5s, () => not tab.is_visible("Go to your draw"))
    office.click("Call everyone in")
    office.click("Call them")
    expect office.texts(css("td .badge")) == ["Called in", "Called in"]
  })
}

test "an exam can't start with too few topics, and nobody is called before it does" {
  play(() => {
    noether = professor()
    id = set_exam(noether, "Spin\nLasers")
    (_, lise_id) = enrolled(noether, id, "lise")
    expect noether.send(Server.exam_day.start(id)) fails e
      and e.message.contains("at least 3 topics")
    for calling in [Server.exam_day.call(id, lise_id, true), Server.exam_day.call_everyone(id)] {
      expect noether.send(calling) fails e and e.message == "The exam hasn't started yet."
    }
  })
}

test "neither a student nor another professor can start the exam, postpone it or call anyone in" {
  play(() => {
    noether = professor()
    id = set_exam(noether)
    (lise, lise_id) = enrolled(noether, id, "lise")
    noether.send(Server.exam_day.start(id))
    others = [lise, professor("dirac")]
    for attempt in [
      Server.exam_day.start(id),
      Server.exam_day.postpone(id),
      Server.exam_day.call(id, lise_id, true),
      Server.exam_day.call_everyone(id),
    ] {
      for other in others { expect other.send(attempt) fails e and e.kind is :not_found }
    }
  })
}

test "starting fixes the list and the numbers, and postponing frees them and undoes the calls" {
  play(() => {
    noether = professor()
    id = set_exam(noether)
    ((lise, _), spin) = (enrolled(noether, id, "lise"), copy topics_of(noether, id)[0])
    noether.send(Server.exam_day.start(id))
    noether.send(Server.exam_day.call_everyone(id))
    replies = [
      noether.post_call(Server.topics.add(id, "Magic")),
      noether.post_call(Server.topics.reword(id, spin.id, Edit.of(spin.wording, Wording {
        title: "Magic",
      }))),
      noether.post_call(Server.topics.move(id, spin.id, none)),
      noether.post_call(Server.topics.remove(id, Seen.of(spin))),
      noether.post_call(Server.exams.change_format(id, Edit.of(Format {}, Format { drawn: 4 }))),
      noether.post_call(Server.exams.delete(id)),
    ]
    expect replies.all(reply => reply.contains("The exam has started"))

    noether.send(Server.exam_day.postpone(id))
    noether.send(Server.topics.add(id, "Magic"))
    noether.send(Server.exam_day.start(id))
    expect lise.send(Server.study.exam(id)).progress is :waiting
  })
}

test "once the exam starts, there's no editing the list and no rehearsing" with test_tabs {
  play(() => {
    noether = professor()
    id = set_exam(noether, "A\nB\nC")
    (lise, _) = enrolled(noether, id, "lise")
    noether.send(Server.exam_day.start(id))
    (tab, office) = (lise.open_tab("/exams/{id}/day"), noether.open_tab("/teach/{id}/topics"))
    expect tab.is_visible("Wait here to be called") and not tab.is_visible("Try a practice draw")
    expect office.texts(css(".topic-row span")) == ["1", "A", "2", "B", "3", "C"]
    expect not office.is_visible("Add to the list")

    office.click("Back to preparing")
    expect becomes_true(5s, () => tab.is_visible("Try a practice draw"))
  })
}

test "the days count down to the exam, and its day passing opens nothing" with test_tabs {
  play(() => {
    noether = professor()
    id = noether.send(Server.exams.set(NewExam { details: details_on("2027-03-03") }))
    (lise, _) = enrolled(noether, id, "lise")
    for expected in ["In 2 days", "Tomorrow", "Today", "Not started"] {
      tab = lise.open_tab("/")
      expect tab.texts(css(".exam-card .badge")) == [Text(expected)]
      tab.close()
      wait(24h)
    }

    expect lise.send(Server.orals.draw(id)) fails e and e.message == "The exam hasn't started yet."
  })
}

fn countdown_on(tab: BrowserTab) -> List<Text> {
  tab.texts(css("hgroup .badge, .exam-card > .badge"))
}

// A page that shows keeps calling the server, which a scene would take minutes to play.
fn hide_for(tabs: [BrowserTab], time: Duration) {
  for tab in tabs { tab.hide() }
  wait(time, jumps: 5)
  for tab in tabs { tab.show() }
}

test "the countdown moves on overnight, with no reload" with test_tabs {
  set_time_limit(8m)
  play(() => {
    noether = professor()
    id = noether.send(Server.exams.set(NewExam { details: details_on("2027-03-03") }))
    (lise, _) = enrolled(noether, id, "lise")
    hidden = lise.open_tab("/")
    tabs = [
      lise.open_tab("/exams/{id}/prepare"),
      lise.open_tab("/"),
      noether.open_tab("/teach/{id}/topics"),
    ]
    expect tabs.all(tab => countdown_on(tab) == ["In 2 days"])
    hidden.hide()

    hide_for(tabs, 15h - 1m)
    for (before, after) in [("In 2 days", "Tomorrow"), ("Tomorrow", "Today")] {
      if after == "Today" { hide_for(tabs, 24h - 2m) }
      expect tabs.all(tab => countdown_on(tab) == [Text(before)])
      wait(2m)
      expect tabs.all(tab => countdown_on(tab) == [Text(after)])
    }

    hidden.show()
    expect countdown_on(hidden) == ["Today"]
  })
}

// A scene starts just after 09:00 UTC, so midnight is 30 minutes away in this zone.
test "a minute after the device's midnight, each screen shows just what a reload would"
    with test_tabs {
  set_time_limit(8m)
  play(() => {
    noether = professor()
    id = set_exam(noether)
    (_, lise_id) = enrolled(noether, id, "lise")
    screens: List<(Text, List<Text>)> = [
      ("lise", ["/", "/exams/{id}/prepare", "/exams/{id}/day"]),
      (
        "noether",
        ["/"]
          + ["topics", "students", "students/{lise_id}", "settings"].map(it => "/teach/{id}/{it}"),
      ),
    ]

    var tabs = List<BrowserTab>()
    for (name, paths) in screens {
      for at, path in paths {
        tab = open_blank_tab(browser: "{name}'s laptop")
        tab.set_time_zone("Pacific/Marquesas")
        tab.visit(path)
        if at == 0 { sign_in_by_form(tab, name, "a-password") }
        tabs.push(tab)
      }
    }

    hide_for(tabs, 29m + 50s)
    expect tabs.all(tab => countdown_on(tab) == ["In 15 days"])
    wait(1m)
    for tab in tabs {
      shown = tab.screen()
      tab.reload()
      expect tab.screen() == shown and countdown_on(tab) == ["In 14 days"]
    }
  })
}

// ## Namesakes

const flag = "Same name as another student"

fn two_lises() -> Room {
  waiting_room("Lise Meitner", [("lm", "lise  MEITNER"), ("max", "Max")])
}

fn flagged_addresses(office: BrowserTab) -> List<Text> {
  office.texts(css(".student:has(.namesake) small")).sorted()
}

test "calling everyone in is refused until a namesake's extra seat is removed" with test_tabs {
  play(() => {
    Room { id, noether, .. } = two_lises()
    office = noether.open_tab("/teach/{id}/students")
    office.click("Call everyone in")
    office.click("Call them")
    expect column(noether, id, it => it.progress) == [:waiting, :waiting, :waiting]
    expect office.is_visible(
      "Nobody was called, because students share a name: “Lise Meitner” (lise@example.com, lm@example.com). Call each of them in by hand, or remove the extra seat."
    )
    expect flagged_addresses(office) == ["lise@example.com", "lm@example.com"]
    expect office.texts(css(".namesake")) == [flag, flag]

    office.click("Remove lise MEITNER")
    office.click("Remove")
    expect not office.is_visible(flag)
    wait(1s)
    office.click("Call everyone in")
    office.click("Call them")
    expect column(noether, id, it => it.progress) == [:called, :called]
  })
}

test "namesakes who are called by hand both draw, and only the professor sees the flag"
    with test_tabs {
  play(() => {
    Room { id, noether, lise, lise_id, classmates } = two_lises()
    lises = [(lise, lise_id), classmates["lm"]]
    for (_, student_id) in lises {
      expect noether.send(Server.exam_day.call_everyone(id)) fails e and e.kind is :invalid
      noether.send(Server.exam_day.call(id, student_id, true))
    }

    noether.send(Server.exam_day.call_everyone(id))
    expect column(noether, id, it => it.progress) == [:called, :called, :called]
    for at, (student, student_id) in lises {
      tab = student.open_tab("/exams/{id}/day")
      tab.click("Draw my topics")
      expect drawn_by(student, id).size == 3
      for path in ["/exams/{id}/day", "/exams/{id}/prepare", "/", "/account"] {
        tab.visit(path)
        expect not tab.screen().contains(flag)
        expect not tab.received_text().contains(["lm@example.com", "lise@example.com"][at])
      }

      expect noether.open_tab("/teach/{id}/students/{student_id}").is_visible(flag)
    }

    office = noether.open_tab("/teach/{id}/students")
    expect flagged_addresses(office) == ["lise@example.com", "lm@example.com"]
    office.click("Max")
    expect office.is_visible("max@example.com") and not office.is_visible(flag)
  })
}

test "a latecomer who takes the name of someone who has drawn is a namesake, but only in that exam"
    with test_tabs {
  play(() => {
    Room { id, noether, lise, .. } = room()
    rename(lise, "Lise Meitner")
    lise.send(Server.orals.draw(id))
    born = professor("born")
    _ = enrolled_as(born, set_exam(born), "planck", "Max")
    _ = enrolled_as(noether, id, "max", "Max")
    (otto, _) = enrolled_as(noether, id, "otto", "Otto")
    office = noether.open_tab("/teach/{id}/students")
    expect not office.is_visible(flag)

    rename(otto, "Lise Meitner")
    expect noether.send(Server.exam_day.call_everyone(id)) fails e
      and e.message.contains("“Lise Meitner” (lise@example.com, otto@example.com).")
    expect column(noether, id, it => it.progress) == [:drawn, :waiting, :waiting]
    expect becomes_true(
      5s,
      () => flagged_addresses(office) == ["lise@example.com", "otto@example.com"],
    )
  })
}

test "the refusal gives each name that someone is waiting under, and no other" {
  play(() => {
    Room { id, noether, lise_id, classmates, .. } = two_lises()
    _ = enrolled_as(noether, id, "born", "MAX")
    calling = Server.exam_day.call_everyone(id)
    maxes = "“Max” (max@example.com, born@example.com)."
    expect noether.send(calling) fails e
      and e.message.contains(": “Lise Meitner” (lise@example.com, lm@example.com); {maxes}")
    for student_id in [lise_id, classmates["lm"].1] {
      noether.send(Server.exam_day.call(id, student_id, true))
    }

    expect noether.send(calling) fails e and e.message.contains(": {maxes}")
  })
}

const pairs: List<(Text, Text, Bool)> = [
  ("Ayşe Yılmaz", "AYŞE YILMAZ", true),
  ("İpek", "ipek", true),
  ("Lise Meitner", "Lise Meitner\u{2800}", true),
  ("Lise Meitner", "Lise\u{2800}Meitner", true),
  ("Lise Meitner", "Lise Meitner\u{1}", true),
  ("Ren\u{e9}", "Rene\u{200b}\u{301}", true),
  ("Ren\u{e9}", "Rene", false),
  ("Sean O'Brien", "Sean O’Brien", false),
]

test "two students are flagged, and aren't called, just if their names read the same" {
  (first, second, are_same) = pairs[each(0..pairs.size)]
  play(() => {
    noether = professor()
    id = set_exam(noether)
    _ = (enrolled_as(noether, id, "one", first), enrolled_as(noether, id, "two", second))
    noether.send(Server.exam_day.start(id))
    expect column(noether, id, it => it.has_namesake) == [are_same, are_same]
    reply = noether.post_call(Server.exam_day.call_everyone(id))
    expect reply.contains("Nobody was called") == are_same
    expected: Progress = if are_same { :waiting } else { :called }
    expect column(noether, id, it => it.progress) == [expected, expected]
  })
}

test "if a namesake joins just as everyone is called in, they're left waiting" {
  play(() => {
    noether = professor()
    id = set_exam(noether)
    (_, twin) = (enrolled(noether, id, "lise"), joined("lm"))
    rename(twin, "Lise")
    noether.send(Server.exam_day.start(id))
    joining = Server.seats.join(code_of(noether, id))
    simulate(only: [], () => {
      replies = tasks.map_index(2, i => {
        if i == 0 {
          noether.post_call(Server.exam_day.call_everyone(id))
        } else {
          twin.post_call(joining)
        }
      })

      first: Progress = if replies[0].status() == 200 { :called } else { :waiting }
      expect column(noether, id, it => it.progress) == [first, :waiting]
    })
  })
}

// ## The name that goes with a draw

test "two students who swap names after drawing keep their names and draws in that exam"
    with test_tabs {
  play(() => {
    noether = professor()
    (id, second_id) = (set_exam(noether, four_fields()), set_exam(noether))
    names: List<Text> = ["Lise", "Otto"]
    students = names.map(name => enrolled_as(noether, id, name.lower_ascii(), name))
    noether.send(Server.exam_day.start(id))
    noether.send(Server.exam_day.call_everyone(id))
    for (student, _) in students {
      student.send(Server.orals.draw(id))
      _ = student.send(Server.seats.join(code_of(noether, second_id)))
    }

    draws = students.map(it => drawn_by(it.0, id).map(number => "{number}"))
    rename(students[0].0, "Fritz")
    rename(students[1].0, "Lise")
    if each(false, true) {
      kill()
      start([])
    }

    office = noether.open_tab("/teach/{id}/students")
    expect office.texts(css(".student a")) == names and not office.is_visible(flag)
    expect office.texts(css(".ball")) == draws[0] + draws[1]
    rows = spreadsheet(office)
    for at, (_, student_id) in students {
      expect rows[at][0] == names[at] and rows[at][3] == "#{draws[at].join(" #")}"
      office.visit("/teach/{id}/students/{student_id}")
      expect office.texts(css("h2")) == [names[at]] and not office.is_visible(flag)
      expect office.texts(css(".ticket-number")) == draws[at]
    }

    expect column(noether, second_id, it => it.name) == ["Fritz", "Lise"]
  })
}

test "a namesake is found by the name that a student drew under, and not by their new one" {
  play(() => {
    Room { id, noether, lise, .. } = room()
    rename(lise, "Lise")
    (otto, _) = enrolled_as(noether, id, "otto", "Otto")
    lise.send(Server.orals.draw(id))
    rename(lise, "Fritz")
    rename(otto, "Lise")
    expect column(noether, id, it => it.name) == ["Lise", "Lise"]
    expect noether.send(Server.roster.list(id)).all(it => it.has_namesake)
    expect noether.send(Server.exam_day.call_everyone(id)) fails e
      and e.message.contains("“Lise” (lise@example.com, otto@example.com).")

    rename(otto, "Fritz")
    expect not noether.send(Server.roster.list(id)).any(it => it.has_namesake)
    noether.send(Server.exam_day.call_everyone(id))
    expect column(noether, id, it => it.progress) == [:drawn, :called]
  })
}
