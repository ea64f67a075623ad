// An exam keeps the name that a student drew under.
import test_tabs { css }
import server/scenarios { kill, start }
import ./exam_day
import ./main { play }
import ./orals
import ./roster
import ./seats
import ./helpers/accounts { professor, rename }
import ./helpers/exam_setup { code_of, four_fields, set_exam }
import ./helpers/rooms { Room, column, drawn_by, enrolled_as, room }
import ./helpers/screens { namesake_flag, spreadsheet }

with scenarios

test "two students who swap names after drawing keep their names and draws in that exam"
    with test_tabs {
  play(() => {
    noether = professor()
    (id, second_id) = (set_exam(noether, four_fields()), set_exam(noether))
    names: List<Text> = ["Lise", "Otto"]
    students = names.map(name => enrolled_as(noether, id, name.lower_ascii(), name))
    noether.send(Server.exam_day.start(id))
    noether.send(Server.exam_day.call_everyone(id))
    for (student, _) in students {
      student.send(Server.orals.draw(id))
      _ = student.send(Server.seats.join(code_of(noether, second_id)))
    }

    draws = students.map(it => drawn_by(it.0, id).map(number => "{number}"))
    rename(students[0].0, "Fritz")
    rename(students[1].0, "Lise")
    if each(false, true) {
      kill()
      start([])
    }

    office = noether.open_tab("/teach/{id}/students")
    expect office.texts(css(".student a")) == names and not office.is_visible(namesake_flag)
    expect office.texts(css(".ball")) == draws[0] + draws[1]
    rows = spreadsheet(office)
    for at, (_, student_id) in students {
      expect rows[at][0] == names[at] and rows[at][3] == "#{draws[at].join(" #")}"
      office.visit("/teach/{id}/students/{student_id}")
      expect office.texts(css("h2")) == [names[at]] and not office.is_visible(namesake_flag)
      expect office.texts(css(".ticket-number")) == draws[at]
    }

    expect column(noether, second_id, it => it.name) == ["Fritz", "Lise"]
  })
}

test "a namesake is found by the name that a student drew under, and not by their new one" {
  play(() => {
    Room { id, noether, lise, .. } = room()
    rename(lise, "Lise")
    (otto, _) = enrolled_as(noether, id, "otto", "Otto")
    lise.send(Server.orals.draw(id))
    rename(lise, "Fritz")
    rename(otto, "Lise")
    expect column(noether, id, it => it.name) == ["Lise", "Lise"]
    expect noether.send(Server.roster.list(id)).all(it => it.has_namesake)
    expect noether.send(Server.exam_day.call_everyone(id)) fails e
      and e.message.contains("“Lise” (lise@example.com, otto@example.com).")

    rename(otto, "Fritz")
    expect not noether.send(Server.roster.list(id)).any(it => it.has_namesake)
    noether.send(Server.exam_day.call_everyone(id))
    expect column(noether, id, it => it.progress) == [:drawn, :called]
  })
}
