// The headings on the checklist and the tickets, when an area's topics are scattered.
import test_tabs { BrowserTab, css }
import server/scenarios { TestClient }
import ../share/paper { Format }
import ./main { play }
import ./orals
import ./helpers/accounts { professor }
import ./helpers/exam_setup { numbering, set_exam, set_exam_by_area }
import ./helpers/rooms { Room, drawn_by, enrolled, open_room, tick_all }
import ./helpers/screens { panel }

with scenarios

const scattered = "Tunnelling\nOptics:\nLenses\nMatter:\nSpin\nOPTICS:\nLasers\nOptics:\nMirrors"

// Lise has ticked Lenses, Spin and Lasers.
fn open_checklist(owner: TestClient, id: Str) -> BrowserTab {
  (lise, _) = enrolled(owner, id, "lise")
  tick_all(lise, id, [2, 3, 4])
  lise.open_tab("/exams/{id}/prepare")
}

fn headings_and_numbers(tab: BrowserTab) -> List<Text> {
  tab.texts(css(".area h2 > *, .topic-number"))
}

test "a whole list keeps its order, and has a heading wherever the area changes" with test_tabs {
  play(() => {
    noether = professor()
    tab = open_checklist(noether, set_exam(noether, scattered))
    expect headings_and_numbers(tab) == [
      "1",
      "Optics", "1 of 1", "2",
      "Matter", "1 of 1", "3",
      "OPTICS", "1 of 1", "4",
      "Optics", "0 of 1", "5",
    ]
    expect tab.count(css(".area-facts")) == 0
    expect panel(tab)
      == ["70.0%", "Exactly 7 of 10 possible draws", "One more adds 30.0 points, to make it 100%."]
  })
}

test "by area, each area's topics are gathered, and narrowing the list changes no figure"
    with test_tabs {
  play(() => {
    noether = professor()
    tab = open_checklist(noether, set_exam_by_area(noether, scattered, [(1, 0), (1, 1), (1, 0)], 2))
    expect headings_and_numbers(tab) == [
      "No area", "0 of 1", "1",
      "Optics", "2 of 3", "2", "4", "5",
      "Matter", "1 of 1", "3",
    ]
    figures = panel(tab)
    expect figures == [
      "66.7%",
      "Exactly 2 of 3 possible draws",
      "One more in Optics adds 33.3 points, to make it 100%.",
    ]

    tab.click("Prepared")
    expect headings_and_numbers(tab) == ["Optics", "2 of 3", "2", "4", "Matter", "1 of 1", "3"]
    expect tab.texts(css(".area-facts > *"))
      == ["Draw 1, answer at least 1", "One more adds 33.3 points", "Draw 1, no minimum"]
    tab.type("Find a topic", "mirrors")
    expect tab.is_visible("No topics match.") and panel(tab) == figures
    tab.visit("/")
    expect tab.texts(css(".card-foot")) == ["66.7% chance, with 3 of 5 prepared"]
  })
}

test "a ticket has its topic's own heading from a whole list, and its area's by area"
    with test_tabs {
  is_by_area = each(false, true)
  expected: List<Text> = if is_by_area {
    ["No area", "Optics", "Matter", "Optics", "Optics"]
  } else {
    ["", "Optics", "Matter", "OPTICS", "Optics"]
  }

  play(() => {
    noether = professor()
    id = set_exam(noether, scattered, Format { drawn: 5 })
    if is_by_area {
      _ = noether.send(numbering(noether, id, [(1, 0), (3, 1), (1, 0)], 2))
    }

    Room { lise, lise_id, .. } = open_room(noether, id)
    lise.send(Server.orals.draw(id))
    as_drawn = drawn_by(lise, id).map(number => expected[number - 1])
    office = noether.open_tab("/teach/{id}/students/{lise_id}")
    expect as_drawn.size == 5
    expect lise.open_tab("/exams/{id}/day").texts(css(".ticket .eyebrow")) == as_drawn
    expect office.texts(css(".ticket .eyebrow")) == as_drawn
    expect office.is_visible("You can mark them once they've chosen 2 of these.")
  })
}
