// The badge that counts the days to an exam.
import test_tabs { BrowserTab, css, open_blank_tab }
import server/scenarios { wait }
import ./exams { NewExam }
import ./main { play }
import ./orals
import ./helpers/accounts { professor, sign_in_by_form }
import ./helpers/exam_setup { details_on, set_exam }
import ./helpers/rooms { enrolled }

with scenarios

test "the days count down to the exam, and its day passing opens nothing" with test_tabs {
  play(() => {
    noether = professor()
    id = noether.send(Server.exams.set(NewExam { details: details_on("2027-03-03") }))
    (lise, _) = enrolled(noether, id, "lise")
    for expected in ["In 2 days", "Tomorrow", "Today", "Not started"] {
      tab = lise.open_tab("/")
      expect tab.texts(css(".exam-card .badge")) == [Text(expected)]
      tab.close()
      wait(24h)
    }

    expect lise.send(Server.orals.draw(id)) fails e and e.message == "The exam hasn't started yet."
  })
}

fn countdown_on(tab: BrowserTab) -> List<Text> {
  tab.texts(css("hgroup .badge, .exam-card > .badge"))
}

// A page that shows keeps calling the server, which a scene would take minutes to play.
fn hide_for(tabs: [BrowserTab], time: Duration) {
  for tab in tabs { tab.hide() }
  wait(time, jumps: 5)
  for tab in tabs { tab.show() }
}

test "the countdown moves on overnight, with no reload" with test_tabs {
  set_time_limit(8m)
  play(() => {
    noether = professor()
    id = noether.send(Server.exams.set(NewExam { details: details_on("2027-03-03") }))
    (lise, _) = enrolled(noether, id, "lise")
    hidden = lise.open_tab("/")
    tabs = [
      lise.open_tab("/exams/{id}/prepare"),
      lise.open_tab("/"),
      noether.open_tab("/teach/{id}/topics"),
    ]
    expect tabs.all(tab => countdown_on(tab) == ["In 2 days"])
    hidden.hide()

    hide_for(tabs, 15h - 1m)
    for (before, after) in [("In 2 days", "Tomorrow"), ("Tomorrow", "Today")] {
      if after == "Today" { hide_for(tabs, 24h - 2m) }
      expect tabs.all(tab => countdown_on(tab) == [Text(before)])
      wait(2m)
      expect tabs.all(tab => countdown_on(tab) == [Text(after)])
    }

    hidden.show()
    expect countdown_on(hidden) == ["Today"]
  })
}

// A scene starts just after 09:00 UTC, so midnight is 30 minutes away in this zone.
test "a minute after the device's midnight, each screen shows just what a reload would"
    with test_tabs {
  set_time_limit(8m)
  play(() => {
    noether = professor()
    id = set_exam(noether)
    (_, lise_id) = enrolled(noether, id, "lise")
    screens: List<(Text, List<Text>)> = [
      ("lise", ["/", "/exams/{id}/prepare", "/exams/{id}/day"]),
      (
        "noether",
        ["/"]
          + ["topics", "students", "students/{lise_id}", "settings"].map(it => "/teach/{id}/{it}"),
      ),
    ]

    var tabs = List<BrowserTab>()
    for (name, paths) in screens {
      for at, path in paths {
        tab = open_blank_tab(browser: "{name}'s laptop")
        tab.set_time_zone("Pacific/Marquesas")
        tab.visit(path)
        if at == 0 { sign_in_by_form(tab, name, "a-password") }
        tabs.push(tab)
      }
    }

    hide_for(tabs, 29m + 50s)
    expect tabs.all(tab => countdown_on(tab) == ["In 15 days"])
    wait(1m)
    for tab in tabs {
      shown = tab.screen()
      tab.reload()
      expect tab.screen() == shown and countdown_on(tab) == ["In 14 days"]
    }
  })
}
