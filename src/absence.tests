// Recording a student as absent.
import calls { Edit }
import tasks
import test_tabs { BrowserTab, css }
import server/scenarios { becomes_true, kill, start, wait }
import ./exam_day
import ./main { play }
import ./marking
import ./orals
import ./roster
import ./seats
import ./study
import ./helpers/accounts { professor, rename, signed_in }
import ./helpers/exam_setup { code_of, four_fields }
import ./helpers/rooms { Room, column, drawn_by, giving_marks, sit, tick_all, waiting_room }
import ./helpers/screens { press, spreadsheet }

with scenarios

fn three_waiting() -> Room {
  waiting_room("Lise", [("max", "Max"), ("paul", "Paul")], four_fields())
}

test "an absent student can't draw, leave or join afresh, and keeps their ticks over a restart" {
  play(() => {
    Room { id, noether, classmates, .. } = three_waiting()
    (max, max_id) = classmates["max"]
    tick_all(max, id, [1, 2])
    noether.send(Server.exam_day.call(id, max_id, true))
    noether.send(Server.exam_day.record_absence(id, max_id))
    expect max.send(Server.orals.draw(id)) fails e
      and e.message == "You're recorded as absent, so you can't draw."
    expect max.send(Server.seats.leave(id)) fails e
      and e.message == "You're recorded as absent, so you can't leave this exam."
    _ = max.send(Server.seats.join(code_of(noether, id)))

    kill()
    start([])
    exam = max.send(Server.study.exam(id))
    expect exam.progress is :absent and exam.draw is none
    expect exam.prepared == exam.topics[..2].map(topic => topic.id)
  })
}

test "only the exam's professor records an absence or ends it" {
  play(() => {
    Room { id, noether, lise, classmates, .. } = three_waiting()
    (paul, paul_id) = classmates["paul"]
    others = [paul, lise, professor("born"), signed_in("admin")]
    recording = Server.exam_day.record_absence(id, paul_id)
    for other in others {
      expect other.send(recording) fails e and e.kind is :not_found
    }

    expect column(noether, id, it => it.progress) == [:waiting, :waiting, :waiting]

    noether.send(recording)
    for ending in [
      Server.exam_day.undo_absence(id, paul_id),
      Server.exam_day.call(id, paul_id, true),
      Server.exam_day.postpone(id),
      Server.roster.remove(id, paul_id),
    ] {
      for other in others { expect other.send(ending) fails e and e.kind is :not_found }
    }

    expect column(noether, id, it => it.progress) == [:waiting, :waiting, :absent]
  })
}

test "going back to preparing ends every absence, and so does being removed" {
  play(() => {
    Room { id, noether, classmates, .. } = three_waiting()
    (_, max_id) = classmates["max"]
    (paul, paul_id) = classmates["paul"]
    recording = Server.exam_day.record_absence(id, paul_id)
    noether.send(recording)
    noether.send(Server.exam_day.record_absence(id, max_id))
    noether.send(Server.exam_day.postpone(id))
    expect noether.send(recording) fails e and e.message == "The exam hasn't started yet."
    noether.send(Server.exam_day.start(id))
    expect column(noether, id, it => it.progress) == [:waiting, :waiting, :waiting]

    noether.send(recording)
    noether.send(Server.roster.remove(id, paul_id))
    expect noether.send(recording) fails e and e.message == "That student has left the exam."
    _ = paul.send(Server.seats.join(code_of(noether, id)))
    expect column(noether, id, it => it.progress) == [:waiting, :waiting, :waiting]
  })
}

test "an absent namesake is still flagged, but isn't waiting" {
  play(() => {
    Room { id, noether, classmates, .. } = three_waiting()
    (max, max_id) = classmates["max"]
    (_, paul_id) = classmates["paul"]
    calling = Server.exam_day.call_everyone(id)
    rename(max, "Paul")
    expect noether.send(calling) fails e and e.kind is :invalid
    noether.send(Server.exam_day.record_absence(id, max_id))
    expect column(noether, id, it => it.has_namesake) == [false, true, true]
    expect noether.send(calling) fails e
      and e.message.contains("“Paul” (max@example.com, paul@example.com)")

    noether.send(Server.exam_day.call(id, paul_id, true))
    noether.send(calling)
    expect column(noether, id, it => it.progress) == [:called, :absent, :called]
  })
}

test "an undo from a screen that's behind leaves the newer absence or call alone" {
  play(() => {
    Room { id, noether, classmates, .. } = three_waiting()
    (_, max_id) = classmates["max"]
    (_, paul_id) = classmates["paul"]
    noether.send(Server.exam_day.record_absence(id, max_id))
    noether.send(Server.exam_day.call(id, max_id, false))
    noether.send(Server.exam_day.call(id, paul_id, true))
    noether.send(Server.exam_day.undo_absence(id, paul_id))
    expect column(noether, id, it => it.progress) == [:waiting, :absent, :called]
  })
}

test "an absence after the draw is no way round to a second draw or a second choice" {
  play(() => {
    Room { id, noether, lise, lise_id, .. } = three_waiting()
    noether.send(Server.exam_day.call(id, lise_id, true))
    _ = sit(lise, id)
    _ = noether.send(giving_marks(noether, id, lise_id, [7]))
    before = noether.send(Server.roster.one(id, lise_id))
    noether.send(Server.exam_day.record_absence(id, lise_id))
    expect column(noether, id, it => it.progress) == [:absent, :waiting, :waiting]
    for undoing in [Server.roster.remove(id, lise_id), Server.exam_day.postpone(id)] {
      expect noether.send(undoing) fails e and e.message.contains("drawn")
    }

    expect noether.send(giving_marks(noether, id, lise_id, [7, 8])) fails e
      and e.message == "They're recorded as absent, so call them in first."

    endings = [Server.exam_day.call(id, lise_id, true), Server.exam_day.undo_absence(id, lise_id)]
    noether.send(endings[each(0, 1)])
    lise.send(Server.orals.draw(id))
    expect lise.send(Server.orals.choose(id, before.drawn[1..].list())) fails e
      and e.message.contains("that choice stands")
    expect noether.send(Server.roster.one(id, lise_id)) == before
  })
}

test "a namesake who has drawn isn't waiting once their absence is undone" {
  play(() => {
    Room { id, noether, classmates, .. } = three_waiting()
    (max, max_id) = classmates["max"]
    (_, paul_id) = classmates["paul"]
    rename(max, "Paul")
    for student_id in [max_id, paul_id] { noether.send(Server.exam_day.call(id, student_id, true)) }
    max.send(Server.orals.draw(id))
    noether.send(Server.exam_day.record_absence(id, max_id))
    noether.send(Server.exam_day.undo_absence(id, max_id))
    noether.send(Server.exam_day.call_everyone(id))
    expect column(noether, id, it => it.progress) == [:called, :drawn, :called]
  })
}

test "an absence that races a draw and a call for everyone stands, and so does any draw" {
  play(() => {
    Room { id, noether, classmates, .. } = three_waiting()
    (max, max_id) = classmates["max"]
    noether.send(Server.exam_day.call(id, max_id, true))
    first = each(0, 1, 2)
    simulate(only: [], () => {
      replies = tasks.map_index(3, i => {
        match (i + 3 - first) % 3 {
          0 => max.post_call(Server.orals.draw(id))
          1 => noether.post_call(Server.exam_day.record_absence(id, max_id))
          else => noether.post_call(Server.exam_day.call_everyone(id))
        }
      })

      expect column(noether, id, it => it.progress) == [:called, :absent, :called]
      expect (replies[first].status(), drawn_by(max, id).size) is (200, 3) | (403, 0)
    })
  })
}

// ## The professor's screens

fn badges(office: BrowserTab) -> List<Text> { office.texts(css("td .badge")) }

test "calling everyone in passes over the absent, and one who is late takes their turn"
    with test_tabs {
  play(() => {
    Room { id, noether, classmates, .. } = three_waiting()
    (max, _) = classmates["max"]
    (paul, paul_id) = classmates["paul"]
    office = noether.open_tab("/teach/{id}/students")
    press(office, ["Record Max as absent", "Record Paul as absent"])
    press(office, ["Call everyone in", "Call them"])
    expect badges(office) == ["Called in", "Absent", "Absent"]
    expect office.is_visible("Remove Max") and not office.is_visible("Call everyone in")

    press(office, ["Call in Paul"])
    expect sit(paul, id).size == 2 and drawn_by(paul, id).size == 3
    _ = noether.send(giving_marks(noether, id, paul_id, [6, 7]))
    wait(1s)
    press(office, ["Undo the absence of Max"])
    expect badges(office) == ["Called in", "Waiting", "Marked"]
    expect office.texts(css("td .result")) == ["6.5 / 10"] and spreadsheet(office)[2][2] == "6.50"
    expect not office.is_visible("Record Paul as absent")
    expect max.send(Server.orals.draw(id)) fails e
      and e.message == "You can draw once your professor has called you in."
  })
}

test "a double click doesn't undo the absence, though “Undo” takes the button's place"
    with test_tabs {
  play(() => {
    Room { id, noether, .. } = three_waiting()
    office = noether.open_tab("/teach/{id}/students")
    button = office.bounding_box("Record Max as absent")
    office.point_at("Record Max as absent", button.width - 10.0, button.height / 2.0)
    office.double_click("Record Max as absent")
    expect office.bounding_box("Undo the absence of Max").overlaps(button)
    expect column(noether, id, it => it.progress) == [:waiting, :absent, :waiting]
  })
}

test "an absent student's oral says so, and they can be called in from it" with test_tabs {
  play(() => {
    Room { id, noether, .. } = three_waiting()
    office = noether.open_tab("/teach/{id}/students")
    press(office, ["Record Paul as absent", "Paul"])
    expect office.is_visible("paul@example.com") and office.is_visible("Absent")
    office.click("Call them in")
    expect office.is_visible("Called in") and not office.is_visible("Absent")
  })
}

test "an oral that's broken off keeps its marks, and goes on once the student is called in"
    with test_tabs {
  play(() => {
    Room { id, noether, lise, lise_id, .. } = three_waiting()
    noether.send(Server.exam_day.call(id, lise_id, true))
    [a, b] = sit(lise, id) else panic("two are chosen")
    _ = noether.send(giving_marks(noether, id, lise_id, [7]))
    office = noether.open_tab("/teach/{id}/students")
    press(office, ["Record Lise as absent"])
    expect badges(office)[0] == "Absent" and not office.is_visible("Remove Lise")
    office.click("Lise")
    expect office.is_visible("Absent") and office.is_disabled("Save the marks")
    expect office.value("Mark for topic {a}") == "7.00"

    press(office, ["Call them in"])
    office.type("Mark for topic {b}", "8")
    office.click("Save the marks")
    expect office.is_visible("Result: 7.5 / 10")
  })
}

// ## The spreadsheet and the release

test "a no-show is absent in the spreadsheet, and isn't counted before the release" with test_tabs {
  play(() => {
    Room { id, noether, lise, lise_id, classmates, .. } = three_waiting()
    (_, paul_id) = classmates["paul"]
    noether.send(Server.exam_day.call(id, lise_id, true))
    _ = sit(lise, id)
    _ = noether.send(giving_marks(noether, id, lise_id, [7.5, 9]))
    for _ in 0..2 { noether.send(Server.exam_day.record_absence(id, paul_id)) }
    office = noether.open_tab("/teach/{id}/students")
    expect office.texts(css("td .badge, td .result"))
      == ["Marked", "8.25 / 10", "Waiting", "Absent"]
    rows = spreadsheet(office)
    expect rows[1] == ["Max", "max@example.com", "", "", "", "", "", "", "", ""]
    expect rows[2] == ["Paul", "paul@example.com", "Absent", "", "", "", "", "", "", ""]

    office.click("Release the marks")
    expect office.has_text(css("dialog"), "You've marked 1 of 2.")
    press(office, ["Release", "Record Max as absent"])
    expect noether.send(Server.exam_day.record_absence(id, lise_id)) fails e
      and e.message == "They have a result, so they can't be recorded as absent."
    expect column(noether, id, it => it.progress) == [:marked, :absent, :absent]
  })
}

test "there's a spreadsheet even if nobody came to draw" with test_tabs {
  play(() => {
    Room { id, noether, .. } = three_waiting()
    office = noether.open_tab("/teach/{id}/students")
    expect not office.is_visible("Download the marks")
    press(office, ["Record Max as absent"])
    expect spreadsheet(office).map(row => row[2]) == ["", "Absent", ""]
  })
}

test "an absent student's row leaves out their draw, unless they were given a mark or a comment"
    with test_tabs {
  play(() => {
    Room { id, noether, lise, lise_id, .. } = three_waiting()
    noether.send(Server.exam_day.call(id, lise_id, true))
    _ = sit(lise, id)
    (has_mark, comment) = (each(false, true), each("", "Felt ill"))
    blank = noether.send(Server.roster.one(id, lise_id)).marks
    var given = copy blank
    if has_mark { given[0].points = some(0) }
    given[1].comment = comment
    _ = noether.send(Server.marking.save(id, lise_id, Edit.of(blank, given)))
    office = noether.open_tab("/teach/{id}/students")
    before = copy spreadsheet(office)[0]

    press(office, ["Record Lise as absent"])
    row = copy spreadsheet(office)[0]
    expect row[..3] == ["Lise", "lise@example.com", "Absent"]
    if has_mark or comment != "" {
      expect row[3..] == before[3..] and row[9] == comment and (row[5] == "0.00") == has_mark
    } else {
      expect row[3..] == ["", "", "", "", "", "", ""]
    }
  })
}

// ## The student's screens

const notice = "You're recorded as absent. Speak to noether, who can still call you in."

test "a student is told at once that they're absent, and isn't offered the draw until they're called"
    with test_tabs {
  play(() => {
    Room { id, noether, classmates, .. } = three_waiting()
    (max, max_id) = classmates["max"]
    tick_all(max, id, [1, 2])
    noether.send(Server.exam_day.call(id, max_id, true))
    tab = max.open_tab("/exams/{id}/day")
    expect tab.is_visible("Draw my topics")
    noether.send(Server.exam_day.record_absence(id, max_id))
    expect becomes_true(5s, () => tab.is_visible(notice))
    for gone in ["Draw my topics", "Leave this exam", "Wait here to be called"] {
      expect not tab.is_visible(gone)
    }

    tab.click("Prepare")
    expect tab.is_visible(notice) and tab.is_checked("Topic 1") and tab.is_checked("Topic 2")
    tab.visit("/")
    expect tab.texts(css(".card-foot")) == ["Absent"]

    tab.click("Quantum mechanics")
    noether.send(Server.exam_day.call(id, max_id, true))
    expect becomes_true(5s, () => tab.is_visible("Draw my topics")) and not tab.is_visible(notice)
  })
}

test "a student who is absent after drawing still has that draw, and choosing doesn't end the absence"
    with test_tabs {
  play(() => {
    Room { id, noether, classmates, .. } = three_waiting()
    (max, max_id) = classmates["max"]
    noether.send(Server.exam_day.call(id, max_id, true))
    max.send(Server.orals.draw(id))
    [a, b, c] = drawn_by(max, id) else panic("three are drawn")
    noether.send(Server.exam_day.record_absence(id, max_id))
    tab = max.open_tab("/exams/{id}/day")
    expect tab.is_visible(notice) and tab.texts(css(".ticket-number")) == ["{a}", "{b}", "{c}"]
    press(tab, ["Answer topic {a}", "Answer topic {b}", "Confirm my choice", "Yes, these"])
    expect tab.is_visible(notice)
    expect tab.texts(css(".ticket-foot")) == ["Chosen", "Chosen", "Set aside"]
  })
}
