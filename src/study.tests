// The figures here were worked out by hand. Three of five topics can be drawn in 10 ways, and with
// two, three and four prepared, 3, 7 and all 10 of those hold two or more.
import calls { Seen }
import tasks
import test_tabs { BrowserTab, css }
import server/scenarios { becomes_true, wait }
import ./exams { NewExam }
import ./main { play }
import ./roster
import ./seats
import ./topics
import ./helpers/accounts { professor }
import ./helpers/exam_setup { code_of, details_on, four_fields, set_exam, topics_of }
import ./helpers/rooms { enrolled, lises_ticks, tick_all }
import ./helpers/screens { panel }

with scenarios

test "each tick changes the chance, and what one more would add" with test_tabs {
  play(() => {
    noether = professor()
    id = set_exam(noether)
    tab = enrolled(noether, id, "lise").0.open_tab("/exams/{id}/prepare")
    expect panel(tab) == [
      "0%",
      "Exactly 0 of 10 possible draws",
      "One more adds nothing yet. Your chance starts at 2 prepared topics.",
    ]
    tab.click("Spin")
    expect panel(tab)[2] == "One more adds 30.0 points, to make it 30.0%."
    tab.click("Quarks")
    expect panel(tab)
      == ["30.0%", "Exactly 3 of 10 possible draws", "One more adds 40.0 points, to make it 70.0%."]
    tab.click("Lasers")
    tab.click("Plasmas")
    expect panel(tab) == [
      "100%",
      "Exactly 10 of 10 possible draws",
      "You can't miss: every possible draw holds enough.",
    ]

    tab.click("Spin")
    tab.reload()
    expect panel(tab)[0] == "70.0%" and tab.is_checked("Lasers") and not tab.is_checked("Spin")
    tab.visit("/")
    expect tab.texts(css(".card-foot")) == ["70.0% chance, with 3 of 5 prepared"]
  })
}

// Python's math.comb gave these figures.
test "the page's figures are exact for the largest exam" with test_tabs {
  play(() => {
    noether = professor()
    lines = List.filled_by(300, i => "Topic {i + 1}").join("\n")
    id = set_exam(noether, lines, Format { drawn: 20, answered: 2 })
    tab = enrolled(noether, id, "lise").0.open_tab("/exams/{id}/prepare")
    for title in ["Topic 1", "Topic 150", "Topic 300"] { tab.click(title) }
    expect panel(tab) == [
      "1.2%",
      "Exactly 91,484,718,740,281,647,118,427,123,034 of 7,500,433,758,922,134,083,130,376,809,510 possible draws",
      "One more adds 1.1 points, to make it 2.3%.",
    ]
    tab.type("Suppose this many were prepared", "281")
    expect tab.is_visible("With 281 of 300 prepared: >99.9%")
  })
}

// Two of six topics can be drawn in 15 ways. With one to five prepared, 5, 9, 12, 14 and all 15 of
// those hold one that's prepared.
test "the chart shows the chance for each number of prepared topics" with test_tabs {
  play(() => {
    noether = professor()
    id = set_exam(noether, "A\nB\nC\nD\nE\nF", Format { drawn: 2, answered: 1 })
    tab = enrolled(noether, id, "lise").0.open_tab("/exams/{id}/prepare")
    for title in ["A", "F"] { tab.click(title) }
    heights = List.filled_by(
      7,
      i => tab.attribute(css(".bars rect:nth-of-type({i + 1})"), "height") else "",
    )
    expect heights == ["0.0", "33.3", "60.0", "80.0", "93.3", "100.0", "100.0"]
    expect tab.count(css(".bars rect.reached")) == 3
    expect tab.texts(css(".milestones dd")) == ["2 topics", "4 topics", "5 topics", "5 topics"]
    expect tab.texts(css(".milestones .reached dt")) == ["50%"]
    expect tab.is_visible("With 2 of 6 prepared: 60.0%")
    tab.type("Suppose this many were prepared", "4")
    expect tab.is_visible("With 4 of 6 prepared: 93.3%") and panel(tab)[0] == "60.0%"
    tab.click("B")
    expect tab.is_visible("With 3 of 6 prepared: 80.0%")
  })
}

test "the chance follows the professor's list, and a removed topic's tick doesn't count"
    with test_tabs {
  play(() => {
    noether = professor()
    id = set_exam(noether)
    tab = enrolled(noether, id, "lise").0.open_tab("/exams/{id}/prepare")
    for title in ["Spin", "Lasers", "Phonons"] { tab.click(title) }
    listed = topics_of(noether, id)
    noether.send(Server.topics.remove(id, Seen.of(listed[0])))
    expect becomes_true(5s, () => panel(tab)[1] == "Exactly 2 of 4 possible draws")
    for topic in listed[1..3] { noether.send(Server.topics.remove(id, Seen.of(topic))) }
    expect becomes_true(
      5s,
      () => tab.is_visible("You'll see your chance once the list has at least 3 topics."),
    )
  })
}

test "there's no chance or practice draw until the list is as long as the draw" with test_tabs {
  play(() => {
    noether = professor()
    id = noether.send(Server.exams.set(NewExam { details: details_on("2027-03-15") }))
    (lise, _) = enrolled(noether, id, "lise")
    tab = lise.open_tab("/exams/{id}/prepare")
    expect tab.is_visible("noether hasn't listed any topics yet.")
    expect_list_to_be_unfinished(tab, id)

    noether.send(Server.topics.add(id, "Spin\nLasers"))
    tick_all(lise, id, [1, 2])
    tab.visit("/exams/{id}/prepare")
    expect tab.is_visible("You'll see your chance once the list has at least 3 topics.")
    expect_list_to_be_unfinished(tab, id)

    noether.send(Server.topics.add(id, "Quarks"))
    tab.visit("/")
    expect tab.texts(css(".card-foot")) == ["100% chance, with 2 of 3 prepared"]
    tab.visit("/exams/{id}/day")
    tab.click("Try a practice draw")
    expect tab.has_text(css(".verdict"), "You've prepared 2 of these, which is enough.")
  })
}

fn expect_list_to_be_unfinished(tab: BrowserTab, id: Str) {
  tab.visit("/")
  expect tab.texts(css(".card-foot")) == ["The topics are still being written."]
  tab.visit("/exams/{id}/day")
  expect tab.is_visible("Your draw will open here when you're called in.")
  expect not tab.is_visible("Try a practice draw")
}

test "the list is in areas, and can be narrowed without changing the chance" with test_tabs {
  play(() => {
    noether = professor()
    id = set_exam(noether, "Optics:\nLasers\nLenses\nMatter:\nSpin\nPhonons\nQuarks")
    tab = enrolled(noether, id, "lise").0.open_tab("/exams/{id}/prepare")
    for title in ["Lenses", "Quarks"] { tab.click(title) }
    expect tab.texts(css(".area h2 > *")) == ["Optics", "1 of 2", "Matter", "1 of 3"]
    tab.click("To do")
    expect tab.texts(css(".topic-number")) == ["1", "3", "4"]
    tab.type("Find a topic", "matter")
    expect tab.texts(css(".topic-title")) == ["Spin", "Phonons"] and panel(tab)[0] == "30.0%"
  })
}

test "on a phone, the chance stays in sight and covers no title" with test_tabs {
  play(() => {
    noether = professor()
    long_title = "Hamilton–Jacobi theory and action-angle variables"
    id = set_exam(noether, four_fields().replace("Topic 2\n", "{long_title}\n"))
    (lise, _) = enrolled(noether, id, "lise")
    tick_all(lise, id, lises_ticks)
    tab = lise.open_tab("/exams/{id}/prepare")
    tab.resize(each(800, 320, 390), 800)
    expect panel(tab) == [
      "57.9%",
      "Exactly 660 of 1,140 possible draws",
      "One more adds 7.7 points, to make it 65.6%.",
    ]

    tab.scroll_by(css(".chance"), 0.0, 1_000.0)
    wait(1s)
    pill = tab.bounding_box(css(".chance-pill", text: "57.9%"))
    for box in [pill, tab.bounding_box("Topic 20")] { expect 0.0 <= box.y <= 800.0 - box.height }
    expect not pill.overlaps(tab.bounding_box(css("nav")))

    // It's to the side of them all, so this holds however far the page is scrolled.
    titles = tab.bounding_boxes(css(".topic-title, .area h2"))
    expect titles.size == 24 and titles.all(title => title.x + title.width <= pill.x)
  })
}

// With three of five prepared, 3 draws hold one of them, 6 hold two, and 1 holds all three.
test "a practice draw is judged by the student's ticks, and isn't their real draw" with test_tabs {
  play(() => {
    noether = professor()
    id = set_exam(noether)
    (lise, _) = enrolled(noether, id, "lise")
    for topic in topics_of(noether, id)[..3] { lise.send(Server.study.tick(id, topic.id, true)) }
    tab = lise.open_tab("/exams/{id}/day")
    expect tab.texts(css(".outcomes b")) == ["0%", "30.0%", "60.0%", "10.0%"]
    expect tab.texts(css(".outcomes .enough b")) == ["60.0%", "10.0%"]

    var successes = 0
    for tries in 1..=12 {
      tab.click("Try a practice draw")
      held = tab.texts(css(".ticket-title")).count(title => title is "Spin" | "Lasers" | "Phonons")
      if held >= 2 { successes += 1 }
      expect tab.count(css(".ticket .success")) == held
      expect tab.has_text(
        css(".verdict"),
        "{held} of these, which is {if held >= 2 { "enough" } else { "too few" }}.",
      )
      expect tab.has_text(css(".verdict"), "enough in {successes} of {tries} ")
      wait(1s)
    }

    expect lise.send(Server.study.exam(id)).draw is none
  })
}

test "a tick counts at once, and goes back if it can't be saved" with test_tabs {
  play(() => {
    noether = professor()
    id = set_exam(noether)
    tab = enrolled(noether, id, "lise").0.open_tab("/exams/{id}/prepare")
    tab.click("Spin")
    tab.set_network(:offline)
    tab.click("Lasers")
    expect panel(tab)[0] == "30.0%"
    wait(1m)
    expect panel(tab)[0] == "0%" and not tab.is_checked("Lasers")
  })
}

test "ticks that are sent at the same time are all kept, each once" {
  play(() => {
    noether = professor()
    id = set_exam(noether)
    ((lise, _), listed) = (enrolled(noether, id, "lise"), topics_of(noether, id))
    _ = tasks.map_index(10, i => lise.post_call(Server.study.tick(id, listed[i % 5].id, true)))
    expect lise.send(Server.study.exam(id)).prepared.sorted() == listed.map(it => it.id).sorted()
  })
}

test "ticks outlast being removed by the professor, but not leaving" {
  play(() => {
    noether = professor()
    id = set_exam(noether)
    (lise, lise_id) = enrolled(noether, id, "lise")
    ticking = Server.study.tick(id, topics_of(noether, id)[0].id, true)
    lise.send(ticking)
    noether.send(Server.roster.remove(id, lise_id))
    expect lise.send(ticking) fails e and e.kind is :not_found
    _ = lise.send(Server.seats.join(code_of(noether, id)))
    expect lise.send(Server.study.exam(id)).prepared.size == 1

    lise.send(Server.seats.leave(id))
    _ = lise.send(Server.seats.join(code_of(noether, id)))
    expect lise.send(Server.study.exam(id)).prepared.is_empty()
  })
}
