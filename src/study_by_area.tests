// A student's screens for an exam by area.
import test_tabs { BrowserTab, css }
import server/scenarios { TestClient, becomes_true, wait }
import ./exam_day
import ./main { play }
import ./orals
import ./study
import ./topics
import ./helpers/accounts { professor }
import ./helpers/exam_setup {
  is_two_each, listed_under, numbering, remove_last_topic, set_exam_by_area, two_each,
}
import ./helpers/rooms {
  Room, drawn_by, enrolled, giving_marks, lises_ticks, room_by_area, tick_all,
}
import ./helpers/screens { panel }

with scenarios

// Opens the checklist of a student who has ticked these topics.
fn preparing(owner: TestClient, id: Str, ticked: [Int] = lises_ticks) -> BrowserTab {
  (lise, _) = enrolled(owner, id, "lise")
  tick_all(lise, id, ticked)
  lise.open_tab("/exams/{id}/prepare")
}

fn gains(tab: BrowserTab) -> List<Text> {
  tab.texts(css(".gain")).map(text => text.replace("One more adds ", "").replace(" points", ""))
}

test "the panel names the area to study, and the chart covers the one that's picked"
    with test_tabs {
  play(() => {
    noether = professor()
    tab = preparing(noether, set_exam_by_area(noether))
    expect panel(tab) == [
      "31.1%",
      "Exactly 2,800 of 9,000 possible draws",
      "One more in Electrodynamics adds 23.3 points, to make it 54.4%.",
    ]
    expect tab.has_text(
      css(".chance"),
      "at least 4 topics that you've prepared, including each area's minimum",
    )
    expect gains(tab) == ["0", "23.3", "2.2", "6.2"]
    expect tab.count(css(".area .quota", text: "Draw 2, answer at least 1")) == 4

    expect tab.is_visible("With 4 of 5 prepared: 31.1%")
    tab.type("Area to chart", "Electrodynamics")
    heights = List.filled_by(tab.count(css(".bars rect")), i => {
      tab.attribute(css(".bars rect:nth-of-type({i + 1})"), "height") else ""
    })

    expect heights == ["0.0", "31.1", "54.4", "70.0", "77.8", "77.8"]
    expect tab.is_visible("With 1 of 5 prepared: 31.1%") and tab.count(css(".milestones")) == 0
    tab.click("Topic 10")
    expect panel(tab)[0] == "54.4%" and tab.is_visible("With 2 of 5 prepared: 54.4%")
    tab.visit("/")
    expect tab.texts(css(".card-foot")) == ["54.4% chance, with 12 of 20 prepared"]
  })
}

test "a student whom no single tick would help is told how many it takes" with test_tabs {
  play(() => {
    noether = professor()
    tab = preparing(noether, set_exam_by_area(noether), [1, 2, 3, 4, 5, 11, 12, 13, 14, 15, 16])
    expect panel(tab)[0] == "0%" and gains(tab) == ["0", "0"]
    expect panel(tab)[2] == "One more adds nothing yet. It takes 2 more topics to have a chance."
    for number in 17..=20 { tab.click("Topic {number}") }
    expect panel(tab)[0] == "0%" and gains(tab) == ["40.0"]
    expect tab.texts(css(".area:has(.gain) h2 span")) == ["Electrodynamics"]
    expect panel(tab)[2] == "One more in Electrodynamics adds 40.0 points, to make it 40.0%."
  })
}

test "a tie goes to the first area, and a student who can't miss is shown no gains" with test_tabs {
  play(() => {
    noether = professor()
    ticked = [1, 2, 3, 6, 7, 8, 11, 12, 13, 14, 15, 17, 18, 19]
    tab = preparing(noether, set_exam_by_area(noether), ticked)
    expect panel(tab)[0] == "81.0%" and gains(tab) == ["9.0", "9.0", "0", "0"]
    expect panel(tab)[2] == "One more in Classical adds 9.0 points, to make it 90.0%."
    for title in ["Topic 4", "Topic 9"] { tab.click(title) }
    expect panel(tab)[0] == "100%" and gains(tab).is_empty()
    expect panel(tab)[2] == "You can't miss: every possible draw holds enough."
  })
}

test "the wording mentions minimums only if there are some" with test_tabs {
  play(() => {
    noether = professor()
    id = set_exam_by_area(noether, numbers: [(1, 0), (1, 0), (1, 0), (1, 0)], answered: 3)
    tab = preparing(noether, id)
    expect panel(tab)[1] == "Exactly 216 of 600 possible draws"
    expect panel(tab)[2] == "One more in Statistical adds 12.7 points, to make it 48.7%."
    expect tab.is_visible("chance of drawing at least 3 topics that you've prepared")

    _ = noether.send(numbering(noether, id, [(1, 0), (1, 0), (2, 1), (1, 0)], 3))
    expect becomes_true(5s, () => panel(tab)[0] == "63.5%")
    expect gains(tab) == ["8.5", "6.1", "14.5", "10.7"] and tab.has_text(css(".chance"), "minimum")
    expect tab.texts(css(".quota"))[1..3] == ["Draw 1, no minimum", "Draw 2, answer at least 1"]
  })
}

test "the chance follows the list, and is withheld while the numbers don't fit" with test_tabs {
  play(() => {
    noether = professor()
    id = set_exam_by_area(noether)
    tab = preparing(noether, id)
    noether.send(Server.topics.add(id, "CLASSICAL:\nChaos"))
    expect becomes_true(
      5s,
      () => panel(tab)[..2] == ["29.0%", "Exactly 3,920 of 13,500 possible draws"],
    )
    expect tab.texts(css(".topic-number"))[..7] == ["1", "2", "3", "4", "5", "21", "6"]

    noether.send(Server.topics.add(id, "Lasers"))
    why = css(".misfits", showing: "“No area” has no numbers.")
    expect becomes_true(5s, () => tab.is_visible(why))
    expect tab.texts(css(".area h2 span"))
      == ["Classical", "Electrodynamics", "Quantum", "Statistical", "No area"]
    tab.click("Lasers")
    tab.reload()
    expect tab.is_checked("Lasers") and not tab.screen().contains("%") and gains(tab).is_empty()
    tab.visit("/")
    expect tab.texts(css(".card-foot"))
      == ["You'll see your chance once the areas' numbers fit the list."]

    _ = noether.send(numbering(noether, id, two_each + [(1, 0)], 4))
    tab.visit("/exams/{id}/prepare")
    expect panel(tab)[1] == "Exactly 3,920 of 13,500 possible draws"
    tab.type("Area to chart", "No area")
    expect tab.is_visible("With 1 of 1 prepared: 29.0%")
    remove_last_topic(noether, id)
    _ = noether.send(numbering(noether, id, two_each, 4))
    expect becomes_true(5s, () => tab.is_visible("With 4 of 6 prepared: 29.0%"))
  })
}

test "the page's figures are exact for the largest exam by area" with test_tabs {
  set_time_limit(2m)
  play(() => {
    noether = professor()
    lines = listed_under("A B C D E F G H I J".split(' ').list().map(name => (name, 30)))
    id = set_exam_by_area(noether, lines, List.filled(10, (2, 1)), answered: 15)
    tab = preparing(noether, id, List.filled_by(240, i => i / 24 * 30 + i % 24 + 1))
    expect panel(tab) == [
      "64.3%",
      "Exactly 155,986,616,510,270,132,399,898,624 of 242,600,990,421,323,914,541,015,625 possible draws",
      "One more in A adds 1.2 points, to make it 65.4%.",
    ]
  })
}

// ## The exam day

test "a rehearsal has bars for each area, and judges a draw by the minimums too" with test_tabs {
  play(() => {
    noether = professor()
    tab = preparing(noether, set_exam_by_area(noether))
    tab.click("Exam day")
    expect tab.texts(css(".outcomes b")) == [
      "0%", "40.0%", "60.0%",
      "60.0%", "40.0%", "0%",
      "6.7%", "53.3%", "40.0%",
      "16.7%", "66.7%", "16.7%",
    ]
    expect tab.texts(css(".area-outcomes h3"))[1] == "Electrodynamics Draw 2, answer at least 1"
    expect tab.texts(css(".formula"))[1]
      == "Of the C(5, 2) possible draws, C(1, k) × C(4, 2 − k) hold exactly k."

    var successes = 0
    for tries in 1..=20 {
      tab.click("Try a practice draw")
      numbers = tab.texts(css(".ticket-number")).filter_map(text => text.to_int())
      expect is_two_each(numbers)
      held = tab.texts(css(".ticket:has(.success) .eyebrow"))
      expect held.size == numbers.count(number => lises_ticks.has(number))
      verdict = tab.texts(css(".verdict"))[0]
      is_enough = Set.of(held).size == 4
      if is_enough { successes += 1 }
      expect verdict.contains("{held.size} of these, which is enough.") == is_enough
      expect verdict.contains("Electrodynamics") == (held.size >= 4 and not numbers.has(7))
      expect verdict.contains("enough in {successes} of {tries} ")
      wait(1s)
    }
  })
}

test "there's no practice draw while the numbers don't fit, and it follows new ones"
    with test_tabs {
  play(() => {
    noether = professor()
    id = set_exam_by_area(noether, "Optics:\nLenses", [(1, 1)], answered: 1)
    tab = preparing(noether, id, [])
    tab.click("Exam day")
    noether.send(Server.topics.add(id, "Spin\nOPTICS:\nLasers"))
    expect becomes_true(5s, () => not tab.is_visible("Try a practice draw"))
    expect tab.has_text(css(".misfits"), "“No area” has no numbers.")
      and not tab.screen().contains("%")

    _ = noether.send(numbering(noether, id, [(2, 1), (1, 0)], 1))
    expect becomes_true(5s, () => tab.is_visible("Try a practice draw"))
    tab.click("Try a practice draw")
    expect tab.texts(css(".ticket .eyebrow")) == ["Optics", "Optics", "No area"]
  })
}

test "a student whose choice is short is told where, chooses again and is marked" with test_tabs {
  play(() => {
    Room { id, noether, lise, lise_id, .. } = room_by_area()
    tab = lise.open_tab("/exams/{id}/day")
    tab.click("Draw my topics")
    [c1, c2, e1, _, q1, _, s1, _] = drawn_by(lise, id).sorted() else panic("eight are drawn")
    for number in [c1, c2, q1, s1] { tab.click("Answer topic {number}") }
    expect tab.texts(css(".minimums .badge")) == ["2 chosen", "0 chosen", "1 chosen", "1 chosen"]
    expect tab.texts(css(".minimums li:has(.warning) > *"))
      == ["Electrodynamics", "Draw 2, answer at least 1", "0 chosen"]
    tab.click("Confirm my choice")
    expect tab.is_visible("Choose at least 1 from “Electrodynamics”.")

    wait(1s)
    for number in [c2, e1] { tab.click("Answer topic {number}") }
    for target in ["Confirm my choice", "Yes, these"] { tab.click(target) }
    _ = noether.send(giving_marks(noether, id, lise_id, [7, 8, 9, 6.5]))
    noether.send(Server.exam_day.release_marks(id, true))
    expect becomes_true(5s, () => tab.texts(css(".result")) == ["7.63 / 10"])
  })
}

test "a minimum of 2 counts in the chance, and a choice that's short of it is refused unasked"
    with test_tabs {
  play(() => {
    noether = professor()
    id = set_exam_by_area(noether, numbers: [(2, 1), (2, 1), (3, 2), (2, 1)], answered: 5)
    (lise, lise_id) = enrolled(noether, id, "lise")
    tick_all(lise, id, lises_ticks)
    tab = lise.open_tab("/exams/{id}/prepare")
    expect panel(tab)[..2] == ["26.7%", "Exactly 3,200 of 12,000 possible draws"]

    noether.send(Server.exam_day.start(id))
    noether.send(Server.exam_day.call(id, lise_id, true))
    lise.send(Server.orals.draw(id))
    [c1, c2, e1, _, q1, q2, _, s1, _] = drawn_by(lise, id).sorted() else panic("nine are drawn")
    short: List<Int> = [c1, c2, e1, q1, s1]
    refusal = "Choose at least 2 from “Quantum”."
    tab.visit("/exams/{id}/day")
    for number in short { tab.click("Answer topic {number}") }
    tab.click("Confirm my choice")
    expect tab.is_visible(refusal) and not tab.is_visible("Is that your choice?")
    expect lise.send(Server.orals.choose(id, short)) fails e and e.message == refusal

    for number in [c2, q2] { tab.click("Answer topic {number}") }
    tab.click("Confirm my choice")
    expect tab.is_visible("Is that your choice?")
    tab.click("Yes, these")
    expect lise.send(Server.study.exam(id)).marks.map(it => it.number) == [c1, e1, q1, s1, q2]
    expect not tab.is_visible(refusal)
  })
}
