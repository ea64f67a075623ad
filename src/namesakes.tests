import tasks
import test_tabs { BrowserTab, css }
import server/scenarios { becomes_true, wait }
import ../share/progress { Progress }
import ./exam_day
import ./main { play }
import ./orals
import ./seats
import ./helpers/accounts { joined, professor, rename }
import ./helpers/exam_setup { code_of, set_exam }
import ./helpers/rooms { Room, column, drawn_by, enrolled, enrolled_as, room, waiting_room }
import ./helpers/screens { namesake_flag }

with scenarios

fn two_lises() -> Room {
  waiting_room("Lise Meitner", [("lm", "lise  MEITNER"), ("max", "Max")])
}

fn flagged_addresses(office: BrowserTab) -> List<Text> {
  office.texts(css(".student:has(.namesake) small")).sorted()
}

test "calling everyone in is refused until a namesake's extra seat is removed" with test_tabs {
  play(() => {
    Room { id, noether, .. } = two_lises()
    office = noether.open_tab("/teach/{id}/students")
    office.click("Call everyone in")
    office.click("Call them")
    expect column(noether, id, it => it.progress) == [:waiting, :waiting, :waiting]
    expect office.is_visible(
      "Nobody was called, because students share a name: “Lise Meitner” (lise@example.com, lm@example.com). Call each of them in by hand, or remove the extra seat."
    )
    expect flagged_addresses(office) == ["lise@example.com", "lm@example.com"]
    expect office.texts(css(".namesake")) == [namesake_flag, namesake_flag]

    office.click("Remove lise MEITNER")
    office.click("Remove")
    expect not office.is_visible(namesake_flag)
    wait(1s)
    office.click("Call everyone in")
    office.click("Call them")
    expect column(noether, id, it => it.progress) == [:called, :called]
  })
}

test "namesakes who are called by hand both draw, and only the professor sees the flag"
    with test_tabs {
  play(() => {
    Room { id, noether, lise, lise_id, classmates } = two_lises()
    lises = [(lise, lise_id), classmates["lm"]]
    for (_, student_id) in lises {
      expect noether.send(Server.exam_day.call_everyone(id)) fails e and e.kind is :invalid
      noether.send(Server.exam_day.call(id, student_id, true))
    }

    noether.send(Server.exam_day.call_everyone(id))
    expect column(noether, id, it => it.progress) == [:called, :called, :called]
    for at, (student, student_id) in lises {
      tab = student.open_tab("/exams/{id}/day")
      tab.click("Draw my topics")
      expect drawn_by(student, id).size == 3
      for path in ["/exams/{id}/day", "/exams/{id}/prepare", "/", "/account"] {
        tab.visit(path)
        expect not tab.screen().contains(namesake_flag)
        expect not tab.received_text().contains(["lm@example.com", "lise@example.com"][at])
      }

      expect noether.open_tab("/teach/{id}/students/{student_id}").is_visible(namesake_flag)
    }

    office = noether.open_tab("/teach/{id}/students")
    expect flagged_addresses(office) == ["lise@example.com", "lm@example.com"]
    office.click("Max")
    expect office.is_visible("max@example.com") and not office.is_visible(namesake_flag)
  })
}

test "a latecomer who takes the name of someone who has drawn is a namesake, but only in that exam"
    with test_tabs {
  play(() => {
    Room { id, noether, lise, .. } = room()
    rename(lise, "Lise Meitner")
    lise.send(Server.orals.draw(id))
    born = professor("born")
    _ = enrolled_as(born, set_exam(born), "planck", "Max")
    _ = enrolled_as(noether, id, "max", "Max")
    (otto, _) = enrolled_as(noether, id, "otto", "Otto")
    office = noether.open_tab("/teach/{id}/students")
    expect not office.is_visible(namesake_flag)

    rename(otto, "Lise Meitner")
    expect noether.send(Server.exam_day.call_everyone(id)) fails e
      and e.message.contains("“Lise Meitner” (lise@example.com, otto@example.com).")
    expect column(noether, id, it => it.progress) == [:drawn, :waiting, :waiting]
    expect becomes_true(
      5s,
      () => flagged_addresses(office) == ["lise@example.com", "otto@example.com"],
    )
  })
}

test "the refusal gives each name that someone is waiting under, and no other" {
  play(() => {
    Room { id, noether, lise_id, classmates, .. } = two_lises()
    _ = enrolled_as(noether, id, "born", "MAX")
    calling = Server.exam_day.call_everyone(id)
    maxes = "“Max” (max@example.com, born@example.com)."
    expect noether.send(calling) fails e
      and e.message.contains(": “Lise Meitner” (lise@example.com, lm@example.com); {maxes}")
    for student_id in [lise_id, classmates["lm"].1] {
      noether.send(Server.exam_day.call(id, student_id, true))
    }

    expect noether.send(calling) fails e and e.message.contains(": {maxes}")
  })
}

const pairs: List<(Text, Text, Bool)> = [
  ("Ayşe Yılmaz", "AYŞE YILMAZ", true),
  ("İpek", "ipek", true),
  ("Lise Meitner", "Lise Meitner\u{2800}", true),
  ("Lise Meitner", "Lise\u{2800}Meitner", true),
  ("Lise Meitner", "Lise Meitner\u{1}", true),
  ("Ren\u{e9}", "Rene\u{200b}\u{301}", true),
  ("Ren\u{e9}", "Rene", false),
  ("Sean O'Brien", "Sean O’Brien", false),
]

test "two students are flagged, and aren't called, just if their names read the same" {
  (first, second, are_same) = pairs[each(0..pairs.size)]
  play(() => {
    noether = professor()
    id = set_exam(noether)
    _ = (enrolled_as(noether, id, "one", first), enrolled_as(noether, id, "two", second))
    noether.send(Server.exam_day.start(id))
    expect column(noether, id, it => it.has_namesake) == [are_same, are_same]
    reply = noether.post_call(Server.exam_day.call_everyone(id))
    expect reply.contains("Nobody was called") == are_same
    expected: Progress = if are_same { :waiting } else { :called }
    expect column(noether, id, it => it.progress) == [expected, expected]
  })
}

test "if a namesake joins just as everyone is called in, they're left waiting" {
  play(() => {
    noether = professor()
    id = set_exam(noether)
    (_, twin) = (enrolled(noether, id, "lise"), joined("lm"))
    rename(twin, "Lise")
    noether.send(Server.exam_day.start(id))
    joining = Server.seats.join(code_of(noether, id))
    simulate(only: [], () => {
      replies = tasks.map_index(2, i => {
        if i == 0 {
          noether.post_call(Server.exam_day.call_everyone(id))
        } else {
          twin.post_call(joining)
        }
      })

      first: Progress = if replies[0].status() == 200 { :called } else { :waiting }
      expect column(noether, id, it => it.progress) == [first, :waiting]
    })
  })
}
