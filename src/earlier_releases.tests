// These scenes start on data that an earlier release saved, before a draw kept its student's name,
// and while I and ı were different letters.
import test_tabs { css }
import server/scenarios { TestClient, kill, start, wait }
import ./exam_day
import ./exams
import ./main { play_on }
import ./roster
import ./study
import ./helpers/accounts { rename, signed_in }
import ./helpers/exam_setup { numbering, remove_last_topic, topics_of }
import ./helpers/rooms { column, drawn_by, giving_marks }
import ./helpers/screens { panel }

with scenarios

// Noether has two exams by area. Each lists “● Spin” and “Lenses” in “Işık”, and “Lasers” and
// “Mirrors” in “IŞIK”. Each area draws 1 with a minimum of 1, and 2 are answered. One exam is being
// prepared, and the other has started. There Lise has ticked “● Spin”, she and Max have each drawn
// topics 1 and 3, Max has the marks 7 and 8.5, and blank@example.com, whose name is U+2800, is
// waiting.
const earlier_data = embed "../test/earlier_data/"

data Upgraded { noether: TestClient, started_id: Text, preparing_id: Text }

fn after_upgrade(scene: fn(Upgraded)) {
  paths = earlier_data.map(((name, _)) => Text("data/{name}"))
  files = List.filled_by(paths.size, at => (paths[at][..], earlier_data[at].1))
  play_on(files, () => {
    // Every scene gives its calls the same keys, and the server remembers those for a day.
    wait(48h)
    noether = signed_in("noether")
    [started, preparing] = noether.send(Server.exams.mine()) else panic("she has two")
    scene(Upgraded { noether, started_id: started.id, preparing_id: preparing.id })
  })
}

test "after an upgrade, an exam that has started has all its data, and goes on as it was"
    with test_tabs {
  after_upgrade(upgraded => {
    Upgraded { noether, started_id: id, .. } = upgraded
    (lise, blank) = (signed_in("lise"), signed_in("blank"))
    [lise_id, max_id, blank_id] = column(noether, id, it => it.id) else panic("three have joined")
    spin = copy topics_of(noether, id)[0]
    expect spin.wording.title == "● Spin"
    expect lise.send(Server.study.exam(id)).prepared == [spin.id] and drawn_by(lise, id) == [1, 3]
    expect noether.send(Server.roster.one(id, max_id)).result == some(7.75)

    office = noether.open_tab("/teach/{id}/students/{lise_id}")
    expect office.texts(css(".ticket .eyebrow")) == ["Işık", "IŞIK"]
    _ = noether.send(giving_marks(noether, id, lise_id, [9, 8]))
    noether.send(Server.exam_day.release_marks(id, true))
    expect lise.open_tab("/exams/{id}/day").texts(css(".result")) == ["8.5 / 10"]

    noether.send(Server.exam_day.call(id, blank_id, true))
    tab = blank.open_tab("/exams/{id}/day")
    tab.click("Draw my topics")
    expect drawn_by(blank, id) is [1 | 2, 3 | 4]
    expect tab.texts(css(".ticket .eyebrow")) == ["Işık", "IŞIK"]
    expect tab.count(css(".misfits")) + office.count(css(".misfits")) == 0
  })
}

test "after an upgrade, the chance in an exam that has started goes by the areas that it had"
    with test_tabs {
  after_upgrade(upgraded => {
    Upgraded { noether, started_id, preparing_id } = upgraded
    tab = signed_in("lise").open_tab("/exams/{started_id}/prepare")
    expect tab.texts(css(".area h2 > *")) == ["Işık", "1 of 2", "IŞIK", "0 of 2"]
    expect panel(tab) == [
      "0%",
      "Exactly 0 of 4 possible draws",
      "One more in IŞIK adds 25.0 points, to make it 25.0%.",
    ]
    tab.click("Lasers")
    expect panel(tab) == [
      "25.0%",
      "Exactly 1 of 4 possible draws",
      "One more in Işık adds 25.0 points, to make it 50.0%.",
    ]

    office = noether.open_tab("/teach/{started_id}/topics")
    expect office.texts(css(".area-table td")) == ["Işık", "2", "1", "1", "IŞIK", "2", "1", "1"]
    office.visit("/teach/{preparing_id}/topics")
    expect office.texts(css(".area-table td")) == ["Işık", "4", "–", "–"]
  })
}

test "a draw from before an upgrade keeps the name that its student had then" {
  after_upgrade(upgraded => {
    rename(signed_in("lise"), "Fritz")
    rename(signed_in("blank"), "Otto")
    if each(false, true) {
      kill()
      start([])
    }

    expect column(upgraded.noether, upgraded.started_id, it => it.name) == ["Lise", "Max", "Otto"]
  })
}

test "a blank name from before an upgrade can be changed" with test_tabs {
  after_upgrade(upgraded => {
    tab = signed_in("blank").open_tab("/account")
    tab.type("Your name", "\u{3164}")
    tab.click("Save my name")
    expect tab.is_visible("Enter a name that can be seen.")
    tab.type("Your name", "Otto")
    tab.click("Save my name")
    expect upgraded.noether.send(Server.roster.list(upgraded.started_id))[2].name == "Otto"
  })
}

test "in an exam that hasn't started, two areas that now read the same are one, with no numbers" {
  after_upgrade(upgraded => {
    Upgraded { noether, preparing_id: id, .. } = upgraded
    expect noether.send(Server.exam_day.start(id)) fails e
      and e.message == "The numbers don't fit the list. “Işık” has no numbers."
    _ = noether.send(numbering(noether, id, [(3, 1)], 2))
    noether.send(Server.exam_day.start(id))
    expect noether.send(Server.exams.one(id)).areas_on_list.map(it => it.topic_numbers)
      == [[1, 2, 3, 4]]
  })
}

test "that one area still has no numbers once its topics have all been removed" {
  after_upgrade(upgraded => {
    Upgraded { noether, preparing_id: id, .. } = upgraded
    for _ in 0..4 { remove_last_topic(noether, id) }
    expect noether.send(Server.exam_day.start(id)) fails e
      and e.message == "The numbers don't fit the list. “Işık” has no numbers."
  })
}
