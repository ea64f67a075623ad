import tasks
import test_tabs { css }
import server/scenarios { anonymous, becomes_true, kill, start, wait }
import ../share/paper { Format }
import ./exam_day
import ./exams
import ./main { play }
import ./roster
import ./seats
import ./study
import ./helpers/accounts { joined, professor }
import ./helpers/exam_setup { code_of, five_topics, is_two_each, set_exam, topics_of }
import ./helpers/rooms { Room, drawn_by, enrolled, room, room_by_area }

with scenarios

// With this many, a second draw would all but certainly differ from the first.
fn many_topics() -> Text { List.filled_by(100, i => "Topic {i + 1}").join("\n") }

test "a student draws, and they and their professor see the same topics, even after a reload"
    with test_tabs {
  play(() => {
    Room { id, noether, lise, .. } = room(many_topics())
    (tab, office) = (lise.open_tab("/exams/{id}/day"), noether.open_tab("/teach/{id}/students"))
    tab.double_click("Draw my topics")
    numbers = drawn_by(lise, id).map(number => "{number}")
    expect numbers.size == 3 and tab.texts(css(".ticket-number")) == numbers
    tab.reload()
    expect tab.texts(css(".ticket-title")) == numbers.map(number => "Topic {number}")
    expect becomes_true(5s, () => office.texts(css(".ball")) == numbers)
    expect office.attribute(css(".ball:first-child"), "data-tip") == "Topic {numbers[0]}"
    expect not office.is_visible("Back to preparing") and not office.is_visible("Remove lise")
  })
}

test "a second device that still shows the button gets the first draw" with test_tabs {
  play(() => {
    Room { id, lise, .. } = room(many_topics())
    (laptop, phone) =
      (lise.open_tab("/exams/{id}/day"), lise.open_tab("/exams/{id}/day", browser: "phone"))
    phone.set_network(each(:late_request(2s), :lost_request(1), :lost_reply(1), :repeat(5s)))
    phone.click("Draw my topics")
    if laptop.is_visible("Draw my topics") { laptop.click("Draw my topics") }
    first = drawn_by(lise, id).map(number => "{number}")
    wait(45s)
    expect first.size == 3
    expect [laptop, phone].all(tab => tab.texts(css(".ticket-number")) == first)
  })
}

test "ten presses at once, and one after a restart, all see one draw" {
  play(() => {
    Room { id, lise, .. } = room(many_topics())
    seen = tasks.map_index(10, _ => {
      lise.send(Server.orals.draw(id))
      drawn_by(lise, id)
    })

    kill()
    start([])
    lise.send(Server.orals.draw(id))
    expect seen[0].size == 3 and seen.all(numbers => numbers == drawn_by(lise, id))
  })
}

test "a draw that a student has seen outlasts a crash or a failing disk" {
  play(() => {
    Room { id, lise, .. } = room(many_topics())
    seen = simulate(() => {
      _ = lise.post_call(Server.orals.draw(id))
      drawn_by(lise, id) catch _ { [] }
    })

    lise.send(Server.orals.draw(id))
    expect drawn_by(lise, id).size == 3 and (seen.is_empty() or seen == drawn_by(lise, id))
  })
}

test "a class that draws at the same time gets a draw each" {
  play(() => {
    Room { id, noether, .. } = room(many_topics())
    students = ["wu", "bose", "lev", "max"].map(name => enrolled(noether, id, name).0)
    noether.send(Server.exam_day.call_everyone(id))
    _ = tasks.map_index(students.size, i => students[i].send(Server.orals.draw(id)))
    draws = students.map(student => drawn_by(student, id))
    expect draws.all(numbers => numbers.size == 3) and Set.of(draws).size == 4
  })
}

// Each of the 10 pairs should come 30 times, with a standard deviation of 5. A fair server falls
// outside these limits in a few runs of a million.
test "the draws that the server saves are spread evenly, whatever the student has ticked" {
  set_time_limit(2m)
  play(() => {
    (noether, lise) = (professor(), joined("lise"))
    var counts = Map<List<Int>, Int>()
    for _ in 0..300 {
      id = set_exam(noether, five_topics, Format { drawn: 2, answered: 1 })
      exam = noether.send(Server.exams.one(id))
      _ = lise.send(Server.seats.join(exam.code))
      lise.send(Server.study.tick(id, exam.topics[0].id, true))
      noether.send(Server.exam_day.start(id))
      noether.send(Server.exam_day.call_everyone(id))
      lise.send(Server.orals.draw(id))
      counts.get_or_insert(drawn_by(lise, id).sorted(), 0) += 1
    }

    expect counts.size == 10 and counts.all((_, count) => 8 <= count <= 60)
  })
}

test "nobody draws until they're called in" {
  play(() => {
    Room { id, noether, lise, .. } = room()
    drawing = Server.orals.draw(id)
    expect enrolled(noether, id, "max").0.send(drawing) fails e
      and e.message == "You can draw once your professor has called you in."
    for outsider in [copy noether, joined("mal")] {
      expect outsider.send(drawing) fails e and e.kind is :not_found
    }

    expect anonymous().send(drawing) fails e and e.kind is :signed_out
    noether.send(Server.exam_day.postpone(id))
    expect lise.send(drawing) fails e and e.message == "The exam hasn't started yet."
  })
}

test "there's no way round to a second draw" {
  play(() => {
    Room { id, noether, lise, lise_id, .. } = room(many_topics())
    lise.send(Server.orals.draw(id))
    first = drawn_by(lise, id)
    expect lise.send(Server.seats.leave(id)) fails e and e.message.contains("You've drawn")
    for undoing in [
      Server.roster.remove(id, lise_id),
      Server.exam_day.call(id, lise_id, false),
      Server.exam_day.postpone(id),
    ] {
      expect noether.send(undoing) fails e and e.message.contains("drawn")
    }

    _ = lise.send(Server.seats.join(code_of(noether, id)))
    noether.send(Server.exam_day.call_everyone(id))
    lise.send(Server.orals.draw(id))
    expect drawn_by(lise, id) == first
  })
}

test "of a draw and a postponement at the same time, just one happens" {
  play(() => {
    Room { id, noether, lise, .. } = room()
    simulate(only: [], () => {
      replies = tasks.map_index(2, i => {
        if i == 0 {
          lise.post_call(Server.orals.draw(id))
        } else {
          noether.post_call(Server.exam_day.postpone(id))
        }
      })

      exam = lise.send(Server.study.exam(id))
      expect replies.count(reply => reply.status() == 200) == 1
      expect (exam.draw is none) == (exam.stage is :preparing)
    })
  })
}

// ## Choosing

test "a student chooses from their draw, and the professor sees which" with test_tabs {
  play(() => {
    Room { id, noether, lise, .. } = room()
    lise.send(Server.orals.draw(id))
    [a, b, c] = drawn_by(lise, id) else panic("three are drawn")
    tab = lise.open_tab("/exams/{id}/day")
    for number in [a, b, c] { tab.click("Answer topic {number}") }
    expect tab.is_visible("3 of 2 chosen") and tab.is_disabled("Confirm my choice")
    tab.click("Answer topic {b}")
    tab.click("Confirm my choice")
    titles = five_topics.lines()
    expect tab.has_text(
      css("dialog"),
      "You'll answer “#{a} {titles[a - 1]}” and “#{c} {titles[c - 1]}”.",
    )
    tab.click("Yes, these")
    expect tab.texts(css(".ticket-foot")) == ["Chosen", "Set aside", "Chosen"]
    expect noether.open_tab("/teach/{id}/students").texts(css(".ball.chosen")) == ["{a}", "{c}"]
  })
}

test "the draw's screen shows no ticks until the student asks" with test_tabs {
  play(() => {
    Room { id, noether, lise, .. } = room()
    lise.send(Server.orals.draw(id))
    second = drawn_by(lise, id)[1]
    lise.send(Server.study.tick(id, topics_of(noether, id)[second - 1].id, true))
    tab = lise.open_tab("/exams/{id}/day")
    expect not tab.is_visible("Prepared")
    tab.click("Show my private ticks")
    expect tab.texts(css(".ticket:has(.badge) .ticket-number")) == ["{second}"]
  })
}

test "a choice has to be from the draw, and can't be changed" {
  play(() => {
    Room { id, lise, .. } = room()
    expect lise.send(Server.orals.choose(id, [1, 2])) fails e
      and e.message == "Draw your topics first."
    lise.send(Server.orals.draw(id))
    [a, b, c] = drawn_by(lise, id) else panic("three are drawn")
    not_drawn =
      [1, 2, 3, 4, 5].first_where(number => not [a, b, c].has(number)) else panic("two are left")
    bad_choices: List<List<Int>> = [[], [a], [a, a], [a, b, c], [a, not_drawn]]
    for numbers in bad_choices {
      expect lise.send(Server.orals.choose(id, numbers)) fails e
        and e.message == "Choose 2 of the topics that you drew."
    }

    lise.send(Server.orals.choose(id, [a, b]))
    lise.send(Server.orals.choose(id, [b, a]))
    expect lise.send(Server.orals.choose(id, [a, c])) fails e
      and e.message.contains("that choice stands")
    expect lise.send(Server.study.exam(id)).marks.map(it => it.number) == [a, b]
  })
}

test "when every drawn topic has to be answered, drawing is choosing" {
  play(() => {
    Room { id, lise, .. } = room(format: Format { drawn: 2, answered: 2 })
    lise.send(Server.orals.draw(id))
    exam = lise.send(Server.study.exam(id))
    expect exam.progress is :chosen and exam.marks.map(it => it.number) == drawn_by(lise, id)
  })
}

// ## By area

test "a draw has each area's number, and a choice has to meet each minimum" {
  play(() => {
    Room { id, lise, .. } = room_by_area()
    lise.send(Server.orals.draw(id))
    drawn = drawn_by(lise, id)
    lise.send(Server.orals.draw(id))
    expect is_two_each(drawn) and drawn_by(lise, id) == drawn

    [c1, c2, e1, _, q1, q2, s1, _] = drawn.sorted() else panic("eight are drawn")
    expect lise.send(Server.orals.choose(id, [c1, c2, q1, s1])) fails e
      and e.message == "Choose at least 1 from “Electrodynamics”."
    expect lise.send(Server.orals.choose(id, [c1, c2, q1, q2])) fails e
      and e.message == "Choose at least 1 from “Electrodynamics” and at least 1 from “Statistical”."
    lise.send(Server.orals.choose(id, [c2, e1, q2, s1]))
    expect lise.send(Server.study.exam(id)).marks.map(it => it.number) == [c2, e1, q2, s1]
  })
}

test "by area too, drawing is choosing when every drawn topic has to be answered" {
  play(() => {
    Room { id, lise, .. } = room_by_area(answered: 8)
    lise.send(Server.orals.draw(id))
    expect is_two_each(lise.send(Server.study.exam(id)).marks.map(it => it.number))
  })
}
