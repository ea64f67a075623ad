import calls { Edit, Seen }
import test_tabs { css }
import server/scenarios { becomes_true, wait }
import ../share/paper { Format, Wording }
import ./exams
import ./main { play }
import ./study
import ./topics
import ./helpers/accounts { professor }
import ./helpers/exam_setup { set_exam, topics_of }
import ./helpers/rooms { enrolled }

with scenarios

test "the professor starts the exam and calls a student, who is told at once" with test_tabs {
  play(() => {
    noether = professor()
    id = set_exam(noether)
    (lise, _) = (enrolled(noether, id, "lise").0, enrolled(noether, id, "max"))
    (tab, office) = (lise.open_tab("/exams/{id}/prepare"), noether.open_tab("/teach/{id}/students"))
    expect tab.is_visible("In 14 days") and not office.is_visible("Call in lise")
    office.click("Start the exam")
    expect office.has_text(css("dialog"), "which isn't today")
    office.click("Start")
    wait(1s)
    office.click("Call in lise")
    expect becomes_true(5s, () => tab.is_visible("Go to your draw"))
    expect office.texts(css("td .badge")) == ["Called in", "Waiting"]

    office.click("Undo the call for lise")
    expect becomes_true(5s, () => not tab.is_visible("Go to your draw"))
    office.click("Call everyone in")
    office.click("Call them")
    expect office.texts(css("td .badge")) == ["Called in", "Called in"]
  })
}

test "an exam can't start with too few topics, and nobody is called before it does" {
  play(() => {
    noether = professor()
    id = set_exam(noether, "Spin\nLasers")
    (_, lise_id) = enrolled(noether, id, "lise")
    expect noether.send(Server.exam_day.start(id)) fails e
      and e.message.contains("at least 3 topics")
    for calling in [Server.exam_day.call(id, lise_id, true), Server.exam_day.call_everyone(id)] {
      expect noether.send(calling) fails e and e.message == "The exam hasn't started yet."
    }
  })
}

test "neither a student nor another professor can start the exam, postpone it or call anyone in" {
  play(() => {
    noether = professor()
    id = set_exam(noether)
    (lise, lise_id) = enrolled(noether, id, "lise")
    noether.send(Server.exam_day.start(id))
    others = [lise, professor("dirac")]
    for attempt in [
      Server.exam_day.start(id),
      Server.exam_day.postpone(id),
      Server.exam_day.call(id, lise_id, true),
      Server.exam_day.call_everyone(id),
    ] {
      for other in others { expect other.send(attempt) fails e and e.kind is :not_found }
    }
  })
}

test "starting fixes the list and the numbers, and postponing frees them and undoes the calls" {
  play(() => {
    noether = professor()
    id = set_exam(noether)
    ((lise, _), spin) = (enrolled(noether, id, "lise"), copy topics_of(noether, id)[0])
    noether.send(Server.exam_day.start(id))
    noether.send(Server.exam_day.call_everyone(id))
    replies = [
      noether.post_call(Server.topics.add(id, "Magic")),
      noether.post_call(Server.topics.reword(id, spin.id, Edit.of(spin.wording, Wording {
        title: "Magic",
      }))),
      noether.post_call(Server.topics.move(id, spin.id, none)),
      noether.post_call(Server.topics.remove(id, Seen.of(spin))),
      noether.post_call(Server.exams.change_format(id, Edit.of(Format {}, Format { drawn: 4 }))),
      noether.post_call(Server.exams.delete(id)),
    ]
    expect replies.all(reply => reply.contains("The exam has started"))

    noether.send(Server.exam_day.postpone(id))
    noether.send(Server.topics.add(id, "Magic"))
    noether.send(Server.exam_day.start(id))
    expect lise.send(Server.study.exam(id)).progress is :waiting
  })
}

test "once the exam starts, there's no editing the list and no rehearsing" with test_tabs {
  play(() => {
    noether = professor()
    id = set_exam(noether, "A\nB\nC")
    (lise, _) = enrolled(noether, id, "lise")
    noether.send(Server.exam_day.start(id))
    (tab, office) = (lise.open_tab("/exams/{id}/day"), noether.open_tab("/teach/{id}/topics"))
    expect tab.is_visible("Wait here to be called") and not tab.is_visible("Try a practice draw")
    expect office.texts(css(".topic-row span")) == ["1", "A", "2", "B", "3", "C"]
    expect not office.is_visible("Add to the list")

    office.click("Back to preparing")
    expect becomes_true(5s, () => tab.is_visible("Try a practice draw"))
  })
}
