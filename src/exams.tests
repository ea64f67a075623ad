import test_tabs { css }
import server/scenarios { wait }
import ./main { play }
import ./people
import ./study
import ./topics
import ./helpers/accounts { invited, joined, professor, signed_in }
import ./helpers/exam_setup { details_on, set_exam, topics_of }
import ./helpers/rooms { enrolled }

with scenarios

test "a professor sets exams, and sees them in order of date" with test_tabs {
  play(() => {
    noether = professor()
    _ = noether.send(Server.exams.set(NewExam { details: details_on("2027-06-01") }))
    tab = noether.open_tab("/")
    tab.click("Set an exam")
    tab.type("Title", "Optics")
    tab.type("Day of the exam", "2027-03-15")
    tab.type("Topics drawn", "4")
    tab.type("Topics to answer", "5")
    tab.click("Create the exam")
    expect tab.is_visible("Students can't answer more topics than they draw.")

    tab.type("Topics to answer", "1")
    tab.click("Create the exam")
    tab.visit("/")
    expect tab.texts(css(".exam-card h2")) == ["Optics", "Quantum mechanics"]
    expect tab.has_text(css(".exam-card", showing: "Optics"), "Draw 4, answer 1")
    expect signed_in("admin").send(Server.exams.mine()).is_empty()
  })
}

test "an exam can't be set for a day that has ended everywhere" {
  play(() => {
    noether = professor()
    _ = noether.send(Server.exams.set(NewExam { details: details_on("2027-02-28") }))
    expect noether.send(Server.exams.set(NewExam { details: details_on("2027-02-27") })) fails e
      and e.message == "That day has already passed."
  })
}

test "a student can't set an exam" with test_tabs {
  play(() => {
    lise = joined("lise")
    expect not lise.open_tab("/").is_visible("Set an exam")
    expect lise.send(Server.exams.set(NewExam { details: details_on("2027-06-01") })) fails e
      and e.kind is :forbidden
  })
}

test "a professor changes an exam's details and numbers, and its students see that" with test_tabs {
  play(() => {
    noether = professor()
    id = set_exam(noether)
    (lise, _) = enrolled(noether, id, "lise")
    tab = noether.open_tab("/teach/{id}/settings")
    tab.type("Notes for students", "Room 12")
    tab.click("Save the details")
    tab.type("Topics to answer", "1")
    tab.click("Save the numbers")
    seen = lise.send(Server.study.exam(id))
    expect seen.details.notes == "Room 12" and seen.format == Format { answered: 1 }
  })
}

test "an exam whose day has passed can be renamed, but not moved to another past day" {
  play(() => {
    noether = professor()
    was = details_on("2027-03-01")
    id = noether.send(Server.exams.set(NewExam { details: was }))
    wait(72h)
    expect noether.send(
      Server.exams.change_details(id, Edit.of(was, details_on("2027-03-02")))
    ) fails e and e.message == "That day has already passed."
    _ = noether.send(
      Server.exams.change_details(id, Edit.of(was, details_on("2027-03-01", "Optics")))
    )
  })
}

test "only its professor can delete an exam, which takes it from its students too" with test_tabs {
  play(() => {
    noether = professor()
    id = set_exam(noether)
    (lise, _) = enrolled(noether, id, "lise")
    lise.send(Server.study.tick(id, topics_of(noether, id)[0].id, true))
    expect signed_in("admin").send(Server.exams.delete(id)) fails e and e.kind is :not_found
    tab = noether.open_tab("/teach/{id}/settings")
    tab.click("Delete this exam")
    tab.click("Delete")
    expect tab.address() == "/" and tab.count(css(".exam-card")) == 0
    expect lise.send(Server.study.exams()).is_empty()
  })
}

test "a professor who is made a student loses their exams" {
  play(() => {
    (noether, noether_id) = invited("noether", :professor)
    id = set_exam(noether)
    signed_in("admin").send(Server.people.set_role(noether_id, :student))
    expect noether.send(Server.exams.mine()).is_empty()
    expect noether.send(Server.topics.add(id, "Magic")) fails e and e.kind is :not_found
  })
}
