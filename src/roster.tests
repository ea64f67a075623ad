import test_tabs { BrowserTab, css }
import server/scenarios
import ./exam_day
import ./main { play }
import ./orals
import ./helpers/accounts { professor }
import ./helpers/exam_setup { set_exam }
import ./helpers/rooms { enrolled, giving_marks, sit }
import ./helpers/screens { press }

with scenarios

// “Remove” is an icon, which has no text.
fn buttons(office: BrowserTab) -> List<Text> {
  office.reload()
  office.texts(css(".row-actions > *"))
    .map(text => if text.is_empty() and office.is_visible("Remove lise") { "Remove" } else { text })
}

test "a student's row offers just what the professor can do next" with test_tabs {
  play(() => {
    noether = professor()
    id = set_exam(noether)
    (lise, lise_id) = enrolled(noether, id, "lise")
    office = noether.open_tab("/teach/{id}/students")
    expect buttons(office) == ["Remove"]
    noether.send(Server.exam_day.start(id))
    expect buttons(office) == ["Record as absent", "Call in", "Remove"]
    press(office, ["Record lise as absent"])
    expect buttons(office) == ["Undo", "Call in", "Remove"]
    press(office, ["Call in lise"])
    expect buttons(office) == ["Record as absent", "Undo the call"]
    lise.send(Server.orals.draw(id))
    expect buttons(office) == ["Record as absent"]
    press(office, ["Record lise as absent"])
    expect buttons(office) == ["Undo", "Call in"]
    press(office, ["Call in lise"])
    _ = sit(lise, id)
    expect buttons(office) == ["Record as absent", "Mark"]
    _ = noether.send(giving_marks(noether, id, lise_id, [7, 8]))
    expect buttons(office).is_empty() and office.is_visible("Marked")
  })
}
