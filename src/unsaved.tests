// What happens to marks and numbers that a professor has typed and hasn't saved.
import test_tabs { BrowserTab, css }
import server/scenarios { wait }
import ./exam_day
import ./exams { four_fields, professor, set_exam }
import ./main { play }
import ./marking { marking, sit }
import ./orals { Room, room }
import ./study

with scenarios

const marks_first = "Save the marks first. This screen has changes that aren't saved."
const numbers_first = "Save the numbers first. This screen has changes that aren't saved."
const question = "Discard what you haven't saved?"

// The page drops a press that comes straight after one that saved.
fn press(office: BrowserTab, target: Str) {
  office.click(target)
  wait(1s)
}

test "an unsaved correction stops a release, and is only dropped if she discards it"
    with test_tabs {
  play(() => {
    Room { id, noether, lise, lise_id } = room(four_fields())
    box: Text = "Mark for topic {sit(lise, id)[0]}"
    _ = noether.send(marking(noether, id, lise_id, [2, 8]))
    oral: Text = "/teach/{id}/students/{lise_id}"
    (office, tab) = (noether.open_tab(oral), lise.open_tab("/exams/{id}/day"))
    office.type(box, "9")
    press(office, "Release the marks")
    expect office.is_visible(marks_first) and office.value(box) == "9"
    expect tab.count(css(".points, .result")) == 0

    press(office, "All students")
    expect office.is_visible(question)
    press(office, "Stay")
    expect office.address() == oral and office.value(box) == "9"
    for button in ["Save the marks", "Release the marks", "Release"] { press(office, button) }
    expect tab.texts(css(".result")) == ["8.5 / 10"]

    office.type(box, "3")
    for button in ["All students", "Discard", "lise"] { press(office, button) }
    expect office.value(box) == "9.00" and office.count(css("#notices *")) == 0
    press(office, "All students")
    expect office.address() == "/teach/{id}/students" and not office.is_visible(question)
  })
}

test "an unsaved number or switch stops a start" with test_tabs {
  play(() => {
    noether = professor()
    id = set_exam(noether, four_fields())
    office = noether.open_tab("/teach/{id}/settings")
    office.type("Top mark", "30")
    press(office, "Start the exam")
    expect office.is_visible(numbers_first) and office.count(css("dialog")) == 0

    office.type("Top mark", "10")
    press(office, "By area")
    expect not office.is_visible(numbers_first)
    press(office, "Start the exam")
    expect office.is_visible(numbers_first) and office.count(css("dialog")) == 0
    expect noether.send(Server.exams.one(id)).stage is :preparing

    press(office, "Whole list")
    office.type("Top mark", "30")
    for button in ["Save the numbers", "Start the exam", "Start"] { press(office, button) }
    exam = noether.send(Server.exams.one(id))
    expect exam.stage is :examining and exam.format.top_mark == 30
  })
}
