import csv
import test_tabs { BrowserTab, css }
import server/scenarios { TestClient, becomes_true, wait }
import ../share/paper { Format }
import ./exam_day
import ./main { play }
import ./orals
import ./roster
import ./study
import ./helpers/accounts { professor }
import ./helpers/exam_setup { five_topics }
import ./helpers/rooms { Room, drawn_by, enrolled, giving_marks, room, sit }
import ./helpers/screens { download_marks, spreadsheet }

with scenarios

test "the professor follows an oral from the draw, and marks one topic at a time" with test_tabs {
  play(() => {
    Room { id, noether, lise, .. } = room()
    office = noether.open_tab("/teach/{id}/students")
    office.click("lise")
    expect office.is_visible("Their topics will show here as soon as they draw.")
    [a, b] = sit(lise, id) else panic("two are chosen")
    expect becomes_true(5s, () => office.is_visible("Save the marks"))
    expect office.texts(css(".ticket-number")) == ["{a}", "{b}"]
    left = drawn_by(lise, id)[2]
    expect office.texts(css(".set-aside span")) == ["{left}", Text(five_topics.lines()[left - 1])]

    wait(1s)
    office.type("Mark for topic {a}", "7")
    office.click("Save the marks")
    expect office.is_visible("Answering") and office.count(css(".result")) == 0
    office.type("Mark for topic {b}", "85")
    office.click("Save the marks")
    expect office.is_visible("Each mark has to be from 0 to 10.")
    office.type("Mark for topic {b}", "8.5")
    office.click("Save the marks")
    expect office.is_visible("Result: 7.75 / 10")
    office.click("All students")
    expect office.texts(css("td .badge, td .result")) == ["Marked", "7.75 / 10"]
  })
}

test "marks from a screen that's behind don't overwrite newer ones" {
  play(() => {
    Room { id, noether, lise, lise_id, .. } = room()
    _ = sit(lise, id)
    late = giving_marks(noether, id, lise_id, [3, 3])
    _ = noether.send(giving_marks(noether, id, lise_id, [9, 9]))
    expect noether.send(late) fails e and e.code == "changed_elsewhere"
    expect noether.send(Server.roster.one(id, lise_id)).result == some(9)
  })
}

test "only the exam's professor marks, and only the topics that were chosen" {
  play(() => {
    Room { id, noether, lise, lise_id, .. } = room()
    expect noether.send(giving_marks(noether, id, lise_id, [])) fails e
      and e.message == "They haven't chosen their topics yet."

    _ = sit(lise, id)
    for other in [copy lise, professor("dirac")] {
      expect other.send(giving_marks(noether, id, lise_id, [10, 10])) fails e
        and e.kind is :not_found
      expect other.send(Server.roster.one(id, lise_id)) fails e and e.kind is :not_found
    }

    was = noether.send(Server.roster.one(id, lise_id)).marks
    var sheet = copy was
    sheet[0].number = drawn_by(lise, id)[2]
    expect noether.send(Server.marking.save(id, lise_id, Edit.of(was, sheet))) fails e
      and e.message == "Mark just the topics that they chose."
  })
}

// ## Releasing

test "a student sees their own marks and comments once they're released" with test_tabs {
  play(() => {
    Room { id, noether, lise, lise_id, .. } = room()
    (max, max_id) = enrolled(noether, id, "max")
    noether.send(Server.exam_day.call(id, max_id, true))
    ([a, b], _) = (sit(lise, id), sit(max, id)) else panic("two are chosen")
    _ = noether.send(giving_marks(noether, id, max_id, [2, 3]))
    office = noether.open_tab("/teach/{id}/students/{lise_id}")
    office.type("Mark for topic {a}", "9")
    office.type("Comment for topic {a}", "An elegant derivation")
    office.type("Mark for topic {b}", "6.5")
    office.click("Save the marks")
    tab = lise.open_tab("/exams/{id}/day")
    expect tab.count(css(".points, .result")) == 0 and not tab.received_text().contains("elegant")

    (wu, wu_id) = enrolled(noether, id, "wu")
    noether.send(Server.exam_day.call(id, wu_id, true))
    _ = sit(wu, id)
    office.click("Release the marks")
    expect office.has_text(css("dialog"), "You've marked 2 of 3.")
    office.click("Release")
    expect becomes_true(
      5s,
      () => tab.texts(css(".result, .points")) == ["7.75 / 10", "9 / 10", "6.5 / 10"],
    )
    expect tab.is_visible("An elegant derivation")
    expect max.open_tab("/").texts(css(".card-foot")) == ["2.5 / 10 is your result"]

    wait(1s)
    office.click("Hide the marks again")
    expect becomes_true(5s, () => tab.count(css(".points, .result")) == 0)
  })
}

test "someone who sits the exam after the release sees no marks until they have them all" {
  play(() => {
    Room { id, noether, lise, lise_id, .. } = room()
    releasing = Server.exam_day.release_marks(id, true)
    expect noether.send(releasing) fails e and e.message.contains("Nobody has drawn yet")
    _ = sit(lise, id)
    expect lise.send(releasing) fails e and e.kind is :not_found
    noether.send(releasing)
    _ = noether.send(giving_marks(noether, id, lise_id, [4]))
    expect lise.send(Server.study.exam(id)).marks.all(mark => mark.points is none)
    _ = noether.send(giving_marks(noether, id, lise_id, [4, 9]))
    expect lise.send(Server.study.exam(id)).progress is :marked
  })
}

test "the spreadsheet has a row for each student, marked or not" with test_tabs {
  play(() => {
    Room { id, noether, lise, lise_id, .. } = room("T1\nT2\nT3")
    _ = (sit(lise, id), enrolled(noether, id, "abdus"))
    [a, b, c] = drawn_by(lise, id) else panic("three are drawn")
    _ = noether.send(giving_marks(noether, id, lise_id, [9, 6.5]))
    office = noether.open_tab("/teach/{id}/students")
    lines = download_marks(office).replace("\"", "").lines().map(line => Text(line))
    expect lines == [
      "Student,Email,Result out of 10,Topics drawn,Topic 1,Mark 1,Comment 1,Topic 2,Mark 2,Comment 2",
      "abdus,abdus@example.com,,,,,,,,",
      "lise,lise@example.com,7.75,#{a} #{b} #{c},#{a} T{a},9.00,,#{b} T{b},6.50,",
    ]
  })
}

// ## Which topic a mark is for

const two_scatterings = "Tunnelling\nClassical:\nScattering\nQuantum:\nScattering"

// The first student's result in the spreadsheet, and their cells for each topic.
fn first_row(owner: TestClient, id: Str) -> (Text, List<Text>) {
  office = owner.open_tab("/teach/{id}/students")
  row = copy spreadsheet(office)[0]
  office.close()
  (row[2], row[4..].list())
}

test "the question and the spreadsheet tell apart two topics with one title" with test_tabs {
  play(() => {
    Room { id, noether, lise, lise_id, .. } = room(two_scatterings)
    lise.send(Server.orals.draw(id))
    tab = lise.open_tab("/exams/{id}/day")
    for number in [1, 3] { tab.click("Answer topic {number}") }
    tab.click("Confirm my choice")
    expect tab.has_text(css("dialog"), "answer “#1 Tunnelling” and “#3 Quantum: Scattering”.")
    tab.click("Cancel")
    for number in [1, 3, 2, 3] { tab.click("Answer topic {number}") }
    tab.click("Confirm my choice")
    tab.click("Yes, these")
    _ = noether.send(giving_marks(noether, id, lise_id, [7.25, 8.33]))
    expect first_row(noether, id).1
      == ["#2 Classical: Scattering", "7.25", "", "#3 Quantum: Scattering", "8.33", ""]
  })
}

// `pasted` is the line above a topic, and `named` is what should come before its title.
table Heading | pasted: Str         | named: Str {
  absent      | ":"                 | ""
  classical   | "Classical:"        | "Classical: "
  quantum     | "Quantum, \"old\":" | "Quantum, \"old\": "
}

// The last would read like another topic, if it weren't for their numbers.
table Subject | title: Str {
  scattering  | "Scattering"
  waves       | "Waves"
  mimic       | "Classical: Waves"
}

test "each chosen topic is named by its number, area and title, on any list" (
  entries: List<(Heading, Subject)>,
) with test_tabs {
  set_time_limit(2m)
  var listed: List<(Heading, Subject)> = [(:quantum, :waves), (:absent, :waves)]
  for entry in entries {
    if not listed.has(entry) { listed.insert(0, entry) }
  }

  lines = listed.map(((heading, subject)) => "{heading.pasted}\n{subject.title}").join("\n")
  play(() => {
    Room { id, noether, lise, .. } =
      room(lines, Format { drawn: listed.size, answered: listed.size - 1 })
    lise.send(Server.orals.draw(id))
    chosen = drawn_by(lise, id)[1..].list()
    names = chosen.map(n => "#{n} {listed[n - 1].0.named}{listed[n - 1].1.title}")
    tab = lise.open_tab("/exams/{id}/day")
    for number in chosen { tab.click("Answer topic {number}") }
    tab.click("Confirm my choice")
    question = copy tab.texts(css("dialog"))[0]
    expect question.split_text("“").list()[1..].map(part => Text(part.cut_text("”").0)) == names
    tab.click("Yes, these")
    expect first_row(noether, id).1.chunks(3).map(cells => cells[0]) == names
  })
}

// ## The marks and comments are just those that were given

// Lise has chosen topics 2 and 3, and this is Noether's screen for marking her.
fn oral_on_scattering() -> (Room, BrowserTab) {
  oral = room(two_scatterings)
  oral.lise.send(Server.orals.draw(oral.id))
  oral.lise.send(Server.orals.choose(oral.id, [2, 3]))
  office = oral.noether.open_tab("/teach/{oral.id}/students/{oral.lise_id}")
  (oral, office)
}

// The mark and the comment for topic 2, and then for topic 3.
const mark_fields: List<Text> = [
  "Mark for topic 2",
  "Comment for topic 2",
  "Mark for topic 3",
  "Comment for topic 3",
]

// Returns what the fields hold after a reload.
fn save_and_reload(office: BrowserTab, typed: [Str]) -> List<Text> {
  for at, field in mark_fields { office.type(field, typed[at]) }
  office.click("Save the marks")
  office.reload()
  mark_fields.map(field => office.value(field))
}

test "a mark keeps its hundredths on both screens and in the spreadsheet" with test_tabs {
  play(() => {
    (Room { id, noether, lise, .. }, office) = oral_on_scattering()
    expect save_and_reload(office, ["7.25", "", "8.33", ""]) == ["7.25", "", "8.33", ""]
    expect office.is_visible("Result: 7.79 / 10")
    (result, cells) = first_row(noether, id)
    expect result == "7.79" and cells[1] == "7.25" and cells[4] == "8.33"
    noether.send(Server.exam_day.release_marks(id, true))
    tab = lise.open_tab("/exams/{id}/day")
    expect tab.texts(css(".result")) == ["7.79 / 10"]
    expect [2, 3].map(number => released(tab, number)) == [["7.25 / 10"], ["8.33 / 10"]]
  })
}

// The comment, if there is one, and the mark that a student is shown for a topic.
fn released(tab: BrowserTab, number: Int) -> List<Text> {
  place = tab.texts(css(".ticket-number")).find("{number}") else panic("it was drawn")
  tab.texts(css(".ticket:nth-child({place + 1}) .ticket-foot > *"))
}

test "a comment is saved before its topic has a mark" with test_tabs {
  play(() => {
    (_, office) = oral_on_scattering()
    expect save_and_reload(office, ["", "Come back to the sign", "", ""])
      == ["", "Come back to the sign", "", ""]
    expect office.count(css(".result")) == 0
  })
}

test "the spreadsheet has each comment whole, in the cell after its topic's mark" with test_tabs {
  play(() => {
    (Room { id, noether, .. }, office) = oral_on_scattering()
    _ = save_and_reload(office, ["7.25", `Clear, but "rushed"`, "8.33", "Good"])
    expect first_row(noether, id).1 == [
      "#2 Classical: Scattering", "7.25", `Clear, but "rushed"`,
      "#3 Quantum: Scattering", "8.33", "Good",
    ]
  })
}

test "a comment that looks like a formula is downloaded with a ' before it" with test_tabs {
  play(() => {
    (Room { id, noether, .. }, office) = oral_on_scattering()
    expect save_and_reload(office, ["7", "=mc²", "8", "- too brief"])
      == ["7.00", "=mc²", "8.00", "- too brief"]
    cells = first_row(noether, id).1
    expect cells[2] == "'=mc²" and cells[5] == "'- too brief"
  })
}

test "a ' is added inside a cell just where another separator would begin a formula"
    with test_tabs {
  cases: List<(Text, Text)> = [
    ("(+,-,-,-)", "(+,'-,'-,'-)"),
    ("Two slips:\n- wrong sign", "Two slips:\n'- wrong sign"),
    ("a;@b\t+c,\"=d,'=e,＝f", "a;'@b\t'+c,\"'=d,''=e,'＝f"),
    ("m = +1,-1 but not 0", "m = +1,'-1 but not 0"),
    ("m = +1,-1", "m = +1,-1"),
    ("a, -b; =c - d", "a, -b; =c - d"),
    ("\nGood", "'\nGood"),
  ]

  play(() => {
    (Room { id, noether, .. }, office) = oral_on_scattering()
    for (typed, expected) in cases {
      wait(1s)
      expect save_and_reload(office, ["7", typed, "8", ""])[1] == typed
      expect first_row(noether, id).1[2] == expected
    }
  })
}

type Hundredths = Int where 0 <= it <= 1000

table Remark | typed: Str {
  blank      | ""
  plain      | "Good"
  quoted     | `Clear, but "rushed"; see (3)`
  lines      | "First line\nSecond line"
  symbols    | "ψ → <b>Schrödinger</b> & 🙂"
  formula    | "=1+1"
}

data Given { points: Hundredths?, remark: Remark }

fn Given.mark(self) -> Text {
  @points.map(n => "{n / 100}.{(n % 100).zero_pad(2)}") else ""
}

type Corrections = List<(Given, Given)> where it.size <= 3

test "whatever is saved last is what both screens and the spreadsheet have" (
  first: (Given, Given),
  corrections: Corrections,
) with test_tabs {
  set_time_limit(2m)
  play(() => {
    (Room { id, noether, lise, .. }, office) = oral_on_scattering()
    noether.send(Server.exam_day.release_marks(id, true))
    for (a, b) in [first] + corrections {
      typed: List<Text> = [a.mark(), a.remark.typed, b.mark(), b.remark.typed]
      wait(1s)
      expect save_and_reload(office, typed.map(it => it[..])) == typed

      cells = first_row(noether, id).1
      expect [1, 2, 4, 5].map(at => csv.unescape_formula(cells[at])) == typed

      tab = lise.open_tab("/exams/{id}/day")
      for (number, given) in [(2, a), (3, b)] {
        var expected: List<Text> = ["Chosen"]
        if a.points is not none and b.points is not none {
          mark = Text(given.mark().trim_end_chars(ascii_set("0")).trim_end_chars(ascii_set(".")))
          expected = [given.remark.typed.replace("\n", " "), "{mark} / 10"].filter(it => it != "")
        }

        expect released(tab, number) == expected
      }

      tab.close()
    }
  })
}
