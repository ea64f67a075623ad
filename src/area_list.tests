import calls { Edit }
import tasks
import test_tabs { BrowserTab, css }
import server/scenarios { TestClient, becomes_true, wait }
import ../share/paper { Wording }
import ./exam_day
import ./exams { NewExam }
import ./main { play }
import ./topics
import ./helpers/accounts { professor }
import ./helpers/exam_setup {
  details_on, four_fields, listed_under, numbering, remove_last_topic, set_exam, set_exam_by_area,
  shown_numbers, two_each,
}
import ./helpers/screens { press }

with scenarios

fn topics_in(names: [Str]) -> List<Topic> {
  names.map(area => Topic { id: "", wording: Wording { title: "Spin", area } })
}

test "areas that read the same are one, spelled and placed as their first topic is" {
  listed = topics_in(["Solid state", "\u{200b} ", "Optics", " SOLID\u{a0} state", ""])
  quotas: List<Quota> = [
    Quota { area: "Nuclear", drawn: 1, minimum: 1 },
    Quota { area: "solid state", drawn: 2, minimum: 1 },
    Quota { area: "", drawn: 1, minimum: 0 },
  ]

  expect of(listed, quotas) == [
    Area { name: "Solid state", topic_numbers: [1, 4], drawn: 2, minimum: 1 },
    Area { name: "", topic_numbers: [2, 5], drawn: 1, minimum: 0 },
    Area { name: "Optics", topic_numbers: [3], drawn: 0, minimum: 0 },
    Area { name: "Nuclear", topic_numbers: [], drawn: 1, minimum: 1 },
  ]
}

test "a heading that's typed as “No area” is an area of its own" {
  found = of(topics_in(["No area", "", "NO AREA"]), [])
  expect found.map(area => area.topic_numbers) == [[1, 3], [2]]
  expect found.all(area => areas.label(area.name) == "No area")
}

fn format_of(owner: TestClient, id: Str) -> Format { owner.send(Server.exams.one(id)).format }

test "numbers that don't fit are refused with the reason, and change nothing" {
  play(() => {
    noether = professor()
    id = set_exam_by_area(noether)
    saved = format_of(noether, id)
    expect saved.drawn == 8 and saved.answered == 4 and saved.quotas.size == 4
    cases: List<((Int, Int), (Int, Int), Int, Text)> = [
      ((2, 1), (5, 1), 4, "“Statistical” has to draw from 1 to its size, which is 4."),
      ((2, 1), (0, 0), 4, "“Statistical” has to draw from 1 to its size, which is 4."),
      ((2, 3), (2, 1), 6, "The minimum for “Classical” has to be from 0 to the 2 that it draws."),
      ((2, -1), (2, 1), 4, "The minimum for “Classical” has to be from 0 to the 2 that it draws."),
      ((2, 1), (2, 1), 3, "Students have to answer at least 4 topics, the sum of the minimums."),
      ((2, 1), (2, 1), 9, "Students can't answer more topics than the 8 that they draw."),
    ]

    for (classical, statistical, answered, reason) in cases {
      call = numbering(noether, id, [classical, (2, 1), (2, 1), statistical], answered)
      expect noether.send(call) fails e and e.message == reason
    }

    expect professor("born").send(numbering(noether, id, two_each, 5)) fails e
      and e.kind is :not_found
    expect format_of(noether, id) == saved
  })
}

test "areas that differ only in their Turkish capitals are one, before and after the start" {
  play(() => {
    noether = professor()
    id = set_exam_by_area(noether, "Işık:\nSpin\nIŞIK:\nLasers", [(2, 1)], 1)
    if each(false, true) { noether.send(Server.exam_day.start(id)) }
    expect noether.send(Server.exams.one(id)).areas_on_list
      == [Area { name: "Işık", topic_numbers: [1, 2], drawn: 2, minimum: 1 }]
  })
}

test "the numbers have to be for just the list's areas" {
  play(() => {
    noether = professor()
    id = set_exam_by_area(noether)
    (saved, was) = (format_of(noether, id), shown_numbers(noether, id))
    others = was.entries.filter(entry => entry.area != "Quantum")
    extra = Entry { area: each("Optics", "QUANTUM"), drawn: 1, minimum: 0 }
    cases: List<(List<Entry>, Text)> = [
      (others, "Give “Quantum” both of its numbers."),
      (others + [Entry { ..was.entries[2], minimum: none }], "Give “Quantum” both of its numbers."),
      (was.entries + [extra], "Give numbers for just the areas that are on the list, once each."),
    ]

    for (entries, reason) in cases {
      call = Server.exams.draw_by_area(id, Edit.of(was, Numbers { ..was, entries }))
      expect noether.send(call) fails e and e.message == reason
    }

    expect format_of(noether, id) == saved
  })
}

test "the areas can draw 20 topics between them, and no more" {
  play(() => {
    noether = professor()
    id = set_exam_by_area(noether, listed_under([("A", 15), ("B", 15)]), [(10, 1), (10, 1)])
    expect noether.send(numbering(noether, id, [(11, 1), (10, 1)], 4)) fails e
      and e.message == "An exam can draw up to 20 topics, and that would make 21."
    expect format_of(noether, id).drawn == 20
  })
}

test "a new exam draws from the whole list, and has no areas to give numbers to" {
  play(() => {
    noether = professor()
    format = Format { quotas: [Quota { area: "Optics", drawn: 9, minimum: 9 }] }
    id = noether.send(Server.exams.set(NewExam { details: details_on("2027-03-15"), format }))
    expect noether.send(numbering(noether, id, [], 2)) fails e
      and e.message == "List some topics first, so that there are areas."
    expect format_of(noether, id) == Format {}
  })
}

fn expect_no_start(owner: TestClient, id: Str, reason: Str) {
  expect owner.send(Server.exam_day.start(id)) fails e
    and e.message == "The numbers don't fit the list. {reason}"
}

test "editing the list leaves the numbers alone, and the exam only starts if they fit" {
  play(() => {
    noether = professor()
    id = set_exam_by_area(noether)
    saved = format_of(noether, id)
    noether.send(Server.topics.add(id, "Lasers"))
    expect format_of(noether, id) == saved
    expect_no_start(noether, id, "“No area” has no numbers.")
    _ = noether.send(numbering(noether, id, two_each + [(1, 0)], 4))
    remove_last_topic(noether, id)
    expect format_of(noether, id).drawn == 9
    expect_no_start(noether, id, "“No area” has too few topics: it draws 1 and has 0.")

    _ = noether.send(numbering(noether, id, two_each, 4))
    for _ in 0..3 { remove_last_topic(noether, id) }
    expect_no_start(noether, id, "“Statistical” has too few topics: it draws 2 and has 1.")
    noether.send(Server.topics.add(id, "STATISTICAL:\nEntropy"))
    noether.send(Server.exam_day.start(id))
    expect format_of(noether, id) == saved
  })
}

test "the numbers and the way of drawing are fixed while the exam is under way" {
  play(() => {
    noether = professor()
    id = set_exam_by_area(noether)
    saved = format_of(noether, id)
    switching_back = Server.exams.change_format(id, Edit.of(saved, saved))
    noether.send(Server.exam_day.start(id))
    fixed = "The exam has started, so that can't be changed."
    expect noether.send(numbering(noether, id, [(3, 1)], 4)) fails e and e.message == fixed
    expect noether.send(switching_back) fails e and e.message == fixed
    expect format_of(noether, id) == saved

    noether.send(Server.exam_day.postpone(id))
    _ = noether.send(switching_back)
    expect format_of(noether, id) == Format { drawn: 8, answered: 4 }
  })
}

test "of a start and a paste that spoils the numbers at the same time, just one happens" {
  play(() => {
    noether = professor()
    id = set_exam_by_area(noether)
    racing = [Server.exam_day.start(id), Server.topics.add(id, "Lasers")]
    simulate(only: [], () => {
      replies = tasks.map_index(2, i => noether.post_call(racing[i]))
      exam = noether.send(Server.exams.one(id))
      expect replies.count(reply => reply.status() == 200) == 1
      expect (exam.topics.size == 21) == (exam.stage is :preparing)
    })
  })
}

// ## The professor's screens

fn type_numbers(tab: BrowserTab, area: Str, drawn: Str, minimum: Str) {
  tab.type("Drawn from {area}", drawn)
  tab.type("Minimum to answer from {area}", minimum)
}

test "a professor switches to areas and back, which keeps just the two totals" with test_tabs {
  play(() => {
    noether = professor()
    id = set_exam(noether, four_fields())
    tab = noether.open_tab("/teach/{id}/settings")
    expect tab.attribute("Whole list", "aria-pressed") == "true"
    tab.click("By area")
    for area in ["Classical", "Electrodynamics", "Statistical"] {
      type_numbers(tab, area, "1", "0")
    }

    tab.type("Topics to answer", "3")
    press(tab, ["Save the numbers"])
    expect tab.is_visible("Give “Quantum” both of its numbers.")
      and format_of(noether, id) == Format {}

    type_numbers(tab, "Quantum", "2", "1")
    expect tab.texts(css("output")) == ["5"] and tab.is_visible("Save the numbers to switch.")
    press(tab, ["Save the numbers"])
    expect tab.has_text(css("hgroup"), "Draw 5, answer 3, by area")
    tab.visit("/teach/{id}/topics")
    expect tab.count(css(".chart, .misfits")) == 0
    expect tab.texts(css(".area-table td")) == [
      "Classical", "5", "1", "0",
      "Electrodynamics", "5", "1", "0",
      "Quantum", "6", "2", "1",
      "Statistical", "4", "1", "0",
    ]

    tab.click("Settings")
    tab.click("Whole list")
    press(tab, ["Save the numbers"])
    expect format_of(noether, id) == Format { drawn: 5, answered: 3 }
    tab.click("By area")
    expect tab.value("Drawn from Quantum") == ""
      and tab.value("Minimum to answer from Quantum") == ""
  })
}

test "a professor is told which areas don't fit, until they save numbers that do" with test_tabs {
  play(() => {
    noether = professor()
    id = set_exam_by_area(noether)
    tab = noether.open_tab("/teach/{id}/settings")
    noether.send(Server.topics.add(id, "Lasers"))
    expect becomes_true(
      5s,
      () => tab.is_visible(css(".misfits", showing: "“No area” has no numbers.")),
    )
    type_numbers(tab, "No area", "1", "0")
    press(tab, ["Save the numbers"])
    expect tab.count(css(".misfits")) == 0 and format_of(noether, id).drawn == 9

    remove_last_topic(noether, id)
    expect becomes_true(5s, () => tab.is_visible(css(".misfits", showing: "“No area” has too few")))
    wait(1s)
    press(tab, ["Save the numbers"])
    expect tab.count(css(".misfits")) == 0 and format_of(noether, id).drawn == 8

    for _ in 0..3 { remove_last_topic(noether, id) }
    noether.send(Server.topics.add(id, "Optics:\nLenses"))
    tab.visit("/teach/{id}/topics")
    expect tab.has_text(
      css(".misfits"),
      "“Statistical” has too few topics: it draws 2 and has 1. “Optics” has no numbers.",
    )
    expect tab.texts(css(".area-table td"))[12..]
      == ["Statistical", "1", "2", "1", "Optics", "1", "–", "–"]
    tab.resize(390, 800)
    expect not tab.overflows_horizontally(css(".area-table"))
  })
}

test "on a phone, the boxes for the totals line up, even if one of them is refused" with test_tabs {
  play(() => {
    noether = professor()
    tab = noether.open_tab("/teach/{set_exam_by_area(noether)}/settings")
    tab.resize(each(320, 390), 800)
    tab.click(each("By area", "Whole list"))
    boxes = css(".format-fields:not(.entry-fields) input")
    expect tab.count(boxes) >= 2
    for top_mark in ["10", "0"] {
      tab.type("Top mark", top_mark)
      press(tab, ["Save the numbers"])
      expect tab.is_visible("Choose a number from 1 to 100.") == (top_mark == "0")
      tops = tab.bounding_boxes(boxes).map(box => box.y)
      expect tops.all(top => top == tops[0])
    }
  })
}
