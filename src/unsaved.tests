// What happens to marks and numbers that a professor has typed and hasn't saved.
import test_tabs { BrowserTab, css }
import server/scenarios { wait }
import ./exam_day
import ./exams
import ./main { play }
import ./orals
import ./helpers/accounts { professor, signed_in }
import ./helpers/exam_setup { four_fields, set_exam, set_exam_by_area }
import ./helpers/rooms { Room, enrolled, giving_marks, room, sit }
import ./helpers/screens { press }

with scenarios

const marks_first = "Save the marks first. This screen has changes that aren't saved."
const numbers_first = "Save the numbers first. This screen has changes that aren't saved."
const question = "Discard what you haven't saved?"

test "an unsaved correction stops a release, and is only dropped if she discards it"
    with test_tabs {
  play(() => {
    Room { id, noether, lise, lise_id, .. } = room(four_fields())
    box: Text = "Mark for topic {sit(lise, id)[0]}"
    _ = noether.send(giving_marks(noether, id, lise_id, [2, 8]))
    oral: Text = "/teach/{id}/students/{lise_id}"
    (office, tab) = (noether.open_tab(oral), lise.open_tab("/exams/{id}/day"))
    office.type(box, "9")
    press(office, ["Release the marks"])
    expect office.is_visible(marks_first) and office.value(box) == "9"
    expect tab.count(css(".points, .result")) == 0

    press(office, ["All students"])
    expect office.is_visible(question)
    press(office, ["Stay"])
    expect office.address() == oral and office.value(box) == "9"
    press(office, ["Save the marks", "Release the marks", "Release"])
    expect tab.texts(css(".result")) == ["8.5 / 10"]

    office.type(box, "3")
    press(office, ["All students", "Discard", "lise"])
    expect office.value(box) == "9.00" and office.count(css("#notices *")) == 0
    press(office, ["All students"])
    expect office.address() == "/teach/{id}/students" and not office.is_visible(question)
  })
}

test "an unsaved number or switch stops a start" with test_tabs {
  play(() => {
    noether = professor()
    id = set_exam(noether, four_fields())
    office = noether.open_tab("/teach/{id}/settings")
    office.type("Top mark", "30")
    press(office, ["Start the exam"])
    expect office.is_visible(numbers_first) and office.count(css("dialog")) == 0

    office.type("Top mark", "10")
    press(office, ["By area"])
    expect not office.is_visible(numbers_first)
    press(office, ["Start the exam"])
    expect office.is_visible(numbers_first) and office.count(css("dialog")) == 0
    expect noether.send(Server.exams.one(id)).stage is :preparing

    press(office, ["Whole list"])
    office.type("Top mark", "30")
    press(office, ["Save the numbers", "Start the exam", "Start"])
    exam = noether.send(Server.exams.one(id))
    expect exam.stage is :examining and exam.format.top_mark == 30
  })
}

test "unsaved details don't stop a start, and aren't saved by it" with test_tabs {
  play(() => {
    noether = professor()
    id = set_exam(noether, "Spin\nLasers\nQuarks")
    office = noether.open_tab("/teach/{id}/students/{enrolled(noether, id, "lise").1}")
    expect office.is_visible("You can call them in once you've started the exam.")
    press(office, ["Settings"])
    office.type("Notes for students", "Room 12")
    press(office, ["Start the exam", "Start"])
    expect office.address() == "/teach/{id}/students" and office.count(css("dialog")) == 0
    expect noether.send(Server.exams.one(id)).details.notes == ""
    press(office, ["Settings"])
    expect office.is_visible(
      "The exam has started, so its numbers are fixed: 3 drawn, 2 to answer, and marks out of 10."
    )
  })
}

test "a mark that's typed while a release is waiting for the server stops it too" with test_tabs {
  play(() => {
    office = open(:oral)
    office.set_network(:offline)
    office.click("Release the marks")
    office.type("Mark for topic 1", "9")
    office.set_network(:ok)
    wait(20s)
    press(office, ["Release"])
    expect office.is_visible(marks_first) and office.is_visible("Under way")
  })
}

test "the tab that's already selected goes nowhere, and asks nothing" with test_tabs {
  change = each(Change.mark, :top_mark)
  play(() => {
    office = open(change.screen)
    change.make(office)
    press(office, [if change.screen is :oral { "Students" } else { "Settings" }])
    expect not office.is_visible(question) and change.is_shown(office)
  })
}

test "a mark that comes back after a reload still stops a release" with test_tabs {
  play(() => {
    office = open(:oral)
    Change.mark.make(office)
    office.set_allowed(:dialogs, true)
    office.reload()
    wait(1s)
    expect Change.mark.is_shown(office) and not may_go_on(office, :oral)
  })
}

test "there's no question about numbers whose exam is deleted, or started elsewhere"
    with test_tabs {
  (change, is_deleted) = (each(Change.top_mark, :to_areas), each(false, true))
  play(() => {
    office = open(:whole_list)
    change.make(office)
    if is_deleted {
      press(office, ["Delete this exam", "Delete"])
    } else {
      phone = signed_in("noether")
      phone.send(Server.exam_day.start(phone.send(Server.exams.mine())[0].id))
      wait(3s)
      press(office, ["Exams"])
    }

    expect office.address() == "/" and not office.is_visible(question)
  })
}

// ## Every field, and every way on

type Screen = oral | whole_list | by_area

// One with no `text` is a button to press.
table Change      | screen: Screen | target: Str                      | text: Str? | saved: Str {
  mark            | :oral          | "Mark for topic 1"               | "9"        | "2"
  cleared_mark    | :oral          | "Mark for topic 2"               | ""         | "8.00"
  unreadable_mark | :oral          | "Mark for topic 1"               | "nine"     | "2.0"
  comment         | :oral          | "Comment for topic 2"            | "Good"     | ""
  drawn           | :whole_list    | "Topics drawn"                   | "4"        | "3"
  answered        | :whole_list    | "Topics to answer"               | ""         | "2"
  top_mark        | :whole_list    | "Top mark"                       | "0"        | "10"
  to_areas        | :whole_list    | "By area"                        | none       | "Whole list"
  area_drawn      | :by_area       | "Drawn from Quantum"             | "3"        | "2"
  area_minimum    | :by_area       | "Minimum to answer from Quantum" | ""         | "1"
  area_top_mark   | :by_area       | "Top mark"                       | "30"       | "10"
  to_whole_list   | :by_area       | "Whole list"                     | none       | "By area"
}

fn Change.make(self, office: BrowserTab) {
  if @text is some(text) { office.type(@target, text) } else { press(office, [@target]) }
}

fn Change.take_back(self, office: BrowserTab) {
  if @text is none { press(office, [@saved]) } else { office.type(@target, @saved) }
}

fn Change.is_shown(self, office: BrowserTab) -> Bool {
  text = @text else return office.attribute(@target, "aria-pressed") == "true"
  office.value(@target) == text
}

type Exit = link | tab | back

fn Exit.try_in(self, office: BrowserTab) {
  match self {
    :link => office.click("Exams")
    :tab => office.click("Topics")
    :back => office.back()
  }

  wait(1s)
}

// She comes from her list of students, so that Back has somewhere to go.
fn open(screen: Screen) -> BrowserTab {
  if screen is :oral {
    Room { id, noether, lise, lise_id, .. } = room("A\nB\nC")
    lise.send(Server.orals.draw(id))
    lise.send(Server.orals.choose(id, [1, 2]))
    _ = noether.send(giving_marks(noether, id, lise_id, [2, 8]))
    office = noether.open_tab("/teach/{id}/students")
    press(office, ["lise"])
    return office
  }

  noether = professor()
  id = if screen is :by_area { set_exam_by_area(noether) } else { set_exam(noether, four_fields()) }
  office = noether.open_tab("/teach/{id}/students")
  press(office, ["Settings"])
  office
}

// Whether pressing the button gets as far as its own question, which is then declined.
fn may_go_on(office: BrowserTab, screen: Screen) -> Bool {
  press(office, [if screen is :oral { "Release the marks" } else { "Start the exam" }])
  is_refused = office.is_visible(if screen is :oral { marks_first } else { numbers_first })
  expect office.count(css("dialog")) == if is_refused { 0 } else { 1 }
  if not is_refused { press(office, ["Cancel"]) }
  not is_refused
}

test "no change is passed over, and there's no question once it's taken back" with test_tabs {
  set_time_limit(2m)
  change = each(Change.all)
  play(() => {
    office = open(change.screen)
    address = office.address()
    change.make(office)
    expect not may_go_on(office, change.screen) and change.is_shown(office)
    for exit in Exit.all {
      exit.try_in(office)
      expect office.is_visible(question)
      press(office, ["Stay"])
      expect office.address() == address and change.is_shown(office)
    }

    change.take_back(office)
    expect may_go_on(office, change.screen)
    Exit.tab.try_in(office)
    expect office.address() != address and not office.is_visible(question)
  })
}

test "a change that's discarded doesn't come back, or stop anything" with test_tabs {
  set_time_limit(2m)
  (change, exit) = (each(Change.comment, :area_drawn, :to_areas), each(Exit.all))
  play(() => {
    office = open(change.screen)
    address = office.address()
    change.make(office)
    exit.try_in(office)
    press(office, ["Discard"])
    expect office.address() != address
    if exit is not :link { expect may_go_on(office, change.screen) }
    if exit is :back { office.forward() } else { office.back() }
    wait(1s)
    expect office.address() == address and not change.is_shown(office)
    expect may_go_on(office, change.screen)
  })
}

test "a change that's been saved stops nothing" with test_tabs {
  change = each(Change.cleared_mark, :comment, :drawn, :to_areas, :area_drawn, :to_whole_list)
  play(() => {
    office = open(change.screen)
    change.make(office)
    if change is :to_areas {
      for area in ["Classical", "Electrodynamics", "Quantum", "Statistical"] {
        office.type("Drawn from {area}", "1")
        office.type("Minimum to answer from {area}", "0")
      }
    }

    press(office, [if change.screen is :oral { "Save the marks" } else { "Save the numbers" }])
    expect change.is_shown(office) and may_go_on(office, change.screen)
  })
}
