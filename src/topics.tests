import test_tabs { css }
import server/scenarios { TestClient }
import ./exams { NewExam }
import ./main { play }
import ./helpers/accounts { joined, professor }
import ./helpers/exam_setup { details_on, set_exam, topics_of }

with scenarios

fn titles(owner: TestClient, id: Str) -> List<Text> {
  topics_of(owner, id).map(topic => Text(topic.wording.title))
}

test "a professor pastes topics, rewords one and removes another" with test_tabs {
  play(() => {
    noether = professor()
    tab = noether.open_tab("/teach/{set_exam(noether, "Spin")}/topics")
    tab.type("New topics", "Optics:\n1. Lasers\n2. Lenses")
    tab.click("Add to the list")
    expect tab.texts(css(".topic-title")) == ["Spin", "Lasers", "Lenses"]
    expect tab.texts(css(".topic-row small")) == ["", "Optics", "Optics"]

    tab.click("Edit Lenses")
    tab.type("Topic", "lasers")
    tab.click("Save")
    expect tab.is_visible("“lasers” would be on the list twice.")
    tab.type("Topic", "Mirrors")
    tab.click("Save")
    tab.click("Remove Spin")
    tab.click("Remove")
    expect tab.texts(css(".topic-title")) == ["Lasers", "Mirrors"]
    expect tab.texts(css(".topic-number")) == ["1", "2"] and tab.is_visible("2 topics")
  })
}

test "a professor moves a topic with the keys, and the new order is saved" with test_tabs {
  play(() => {
    noether = professor()
    id = set_exam(noether, "A\nB\nC")
    tab = noether.open_tab("/teach/{id}/topics")
    tab.focus(css(".topic-editor li:first-child > button"))
    for key in ["space", "down", "space"] { tab.press(key) }
    expect tab.texts(css(".topic-title")) == ["B", "A", "C"]
    expect titles(noether, id) == ["B", "A", "C"]
  })
}

test "a professor sees what the list asks of students, once it's long enough" with test_tabs {
  play(() => {
    noether = professor()
    tab = noether.open_tab("/teach/{set_exam(noether, "A\nB")}/topics")
    expect tab.is_visible("The list needs at least 3 topics, since that many are drawn.")
    tab.type("New topics", "C\nD\nE")
    tab.click("Add to the list")
    expect tab.is_visible("With 2 of 5 prepared: 30.0%")
    expect tab.texts(css(".milestones dd")) == ["3 topics", "4 topics", "4 topics", "4 topics"]
  })
}

test "a paste that repeats a topic adds none of its lines" {
  play(() => {
    noether = professor()
    id = set_exam(noether, "Spin")
    expect noether.send(Server.topics.add(id, "Lasers\nSpin")) fails e and e.kind is :invalid
    expect noether.send(Server.topics.add(id, "Optics:")) fails e
      and e.message == "Write at least one topic."
    expect titles(noether, id) == ["Spin"]
  })
}

test "a pasted list loses its bullets, and the lines that have nothing else" with test_tabs {
  lines = [
    "● Spin", "●", "○ Phonons", "■ Plasmas", "— Optics", "•Gluons", "o\tQuarks", "-----", "\u{0}",
    "\u{2800}", "o-Ps decay", "*-algebras", "● Quantum:", "○ Lasers",
  ]

  play(() => {
    noether = professor()
    id = noether.send(Server.exams.set(NewExam { details: details_on("2027-03-15") }))
    tab = noether.open_tab("/teach/{id}/topics")
    tab.type("New topics", lines.join("\n"))
    tab.click("Add to the list")
    expect tab.texts(css(".topic-title")) == [
      "Spin", "Phonons", "Plasmas", "Optics", "Gluons", "Quarks", "o-Ps decay", "*-algebras",
      "Lasers",
    ]
    expect tab.texts(css(".topic-row small")) == ["", "", "", "", "", "", "", "", "Quantum"]
    expect noether.send(Server.topics.add(id, "Spin")) fails e
      and e.message == "“Spin” would be on the list twice."
  })
}

test "a topic isn't listed again because of its spacing, or of a character that can't be seen" {
  play(() => {
    noether = professor()
    id = set_exam(noether, "Bose gas\nSpin")
    spin = copy topics_of(noether, id)[1]
    for title in ["Bose  gas", "Bose\u{a0}gas", "Bose\tgas", "Bo\u{ad}se gas", "Bose gas\u{200b}"] {
      rewording = Server.topics.reword(id, spin.id, Edit.of(spin.wording, Wording { title }))
      expect noether.send(Server.topics.add(id, title)) fails e and e.message.contains("twice")
      expect noether.send(rewording) fails e and e.message.contains("twice")
    }

    expect titles(noether, id) == ["Bose gas", "Spin"]
  })
}

test "a topic isn't listed again in Turkish capitals, or reworded so that it shows nothing" {
  play(() => {
    noether = professor()
    id = set_exam(noether, "Spin")
    expect noether.send(Server.topics.add(id, "Işık\nIŞIK")) fails e
      and e.message == "“IŞIK” would be on the list twice."
    spin = copy topics_of(noether, id)[0]
    for title in ["\u{2800}", "\u{3164}", "\u{0}", "\u{ad}"] {
      rewording = Server.topics.reword(id, spin.id, Edit.of(spin.wording, Wording { title }))
      expect noether.send(rewording) fails e and e.message == "Enter a topic that can be seen."
    }

    expect titles(noether, id) == ["Spin"]
  })
}

test "a topic moves to before another, or to the end" {
  play(() => {
    noether = professor()
    id = set_exam(noether, "A\nB\nC")
    [a, b, c] = topics_of(noether, id) else panic("three were added")
    noether.send(Server.topics.move(id, a.id, c.id))
    expect titles(noether, id) == ["B", "A", "C"]
    noether.send(Server.topics.move(id, b.id, none))
    expect titles(noether, id) == ["A", "C", "B"]
  })
}

test "a topic that has been reworded isn't removed from a screen that's behind" {
  play(() => {
    noether = professor()
    id = set_exam(noether)
    spin = copy topics_of(noether, id)[0]
    _ = noether.send(Server.topics.reword(id, spin.id, Edit.of(spin.wording, Wording {
      title: "Isospin",
    })))

    expect noether.send(Server.topics.remove(id, Seen.of(spin))) fails e
      and e.code == "changed_elsewhere"
  })
}

test "nobody else can read or change a professor's list" {
  play(() => {
    noether = professor()
    id = set_exam(noether)
    spin = copy topics_of(noether, id)[0]
    for other in [professor("dirac"), joined("lise")] {
      expect other.send(Server.exams.one(id)) fails e and e.kind is :not_found
      expect other.send(Server.topics.add(id, "Magic")) fails e and e.kind is :not_found
      expect other.send(Server.topics.move(id, spin.id, none)) fails e and e.kind is :not_found
      expect other.send(Server.topics.remove(id, Seen.of(spin))) fails e and e.kind is :not_found
    }
  })
}
