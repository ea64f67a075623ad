// The example in README.md, step by step.
import test_tabs { css, open_tab }
import server/scenarios
import ./main { play }
import ./helpers/accounts { join_by_form, signed_in }
import ./helpers/exam_setup { five_topics }
import ./helpers/screens { panel, press }

with scenarios

test "a newcomer takes one small exam from its list to its released marks" with test_tabs {
  play(() => {
    office = signed_in("admin").open_tab("/")
    office.click("Set an exam")
    office.type("Title", "Quantum mechanics")
    office.type("Day of the exam", "2027-03-01")
    office.click("Create the exam")
    office.type("New topics", five_topics)
    press(office, ["Add to the list", "Students"])

    tab = open_tab("/", browser: "private window")
    join_by_form(tab, "Lise")
    tab.type("The code from your professor", office.texts(css(".join-code"))[0])
    press(tab, ["Join", "Spin", "Lasers", "Phonons"])
    expect panel(tab)
      == ["70.0%", "Exactly 7 of 10 possible draws", "One more adds 30.0 points, to make it 100%."]

    press(office, ["Start the exam", "Start", "Call in Lise"])
    press(tab, ["Go to your draw", "Draw my topics"])
    [a, b, _] = tab.texts(css(".ticket-number")) else panic("three are drawn")
    press(tab, ["Answer topic {a}", "Answer topic {b}", "Confirm my choice", "Yes, these"])

    office.click("Mark Lise")
    office.type("Mark for topic {a}", "7")
    office.type("Mark for topic {b}", "8.5")
    press(office, ["Save the marks", "Release the marks", "Release"])
    expect tab.texts(css(".result")) == ["7.75 / 10"]
  })
}
