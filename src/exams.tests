import test_tabs { css }
import server/scenarios { TestClient }
import ./account { joined, signed_in }
import ./main { play }
import ./people { invited }
import ./topics

with scenarios

pub fn professor(name: Str = "noether") -> TestClient { invited(name, :professor).0 }

// A scene starts on 2027-03-01.
pub fn details_on(day: Str, title: Str = "Quantum mechanics") -> Details {
  Details { title, day: time.Date.parse(day) else panic("not a date") }
}

test "a professor sets exams, and sees them in order of date" with test_tabs {
  play(() => {
    noether = professor()
    _ = noether.send(Server.exams.set(NewExam { details: details_on("2027-06-01") }))
    tab = noether.open_tab("/")
    tab.click("Set an exam")
    tab.type("Title", "Optics")
    tab.type("Day of the exam", "2027-03-15")
    tab.type("Topics drawn", "4")
    tab.type("Topics to answer", "5")
    tab.click("Create the exam")
    expect tab.is_visible("Students can't answer more topics than they draw.")

    tab.type("Topics to answer", "1")
    tab.click("Create the exam")
    tab.visit("/")
    expect tab.texts(css(".exam-card h2")) == ["Optics", "Quantum mechanics"]
    expect tab.has_text(css(".exam-card", showing: "Optics"), "Draw 4, answer 1")
    expect signed_in("admin").send(Server.exams.mine()).is_empty()
  })
}

test "an exam can't be set for a day that has ended everywhere" {
  play(() => {
    noether = professor()
    _ = noether.send(Server.exams.set(NewExam { details: details_on("2027-02-28") }))
    expect noether.send(Server.exams.set(NewExam { details: details_on("2027-02-27") })) fails e
      and e.message == "That day has already passed."
  })
}

test "a student can't set an exam" with test_tabs {
  play(() => {
    lise = joined("lise")
    expect not lise.open_tab("/").is_visible("Set an exam")
    expect lise.send(Server.exams.set(NewExam { details: details_on("2027-06-01") })) fails e
      and e.kind is :forbidden
  })
}

pub const five_topics = "Spin\nLasers\nPhonons\nPlasmas\nQuarks"

// Sets an exam with a topic for each line, and returns its id.
pub fn set_exam(owner: TestClient, lines: Str = five_topics, format: Format = Format {}) -> Text {
  id = owner.send(Server.exams.set(NewExam { details: details_on("2027-03-15"), format }))
  owner.send(Server.topics.add(id, lines))
  id
}

pub fn topics_of(owner: TestClient, id: Str) -> List<Topic> {
  owner.send(Server.exams.one(id)).topics
}
