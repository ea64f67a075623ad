import test_tabs { css, open_tab }
import server/scenarios { becomes_true }
import ./main { play }
import ./roster
import ./study
import ./helpers/accounts { join_by_form, joined, professor }
import ./helpers/exam_setup { code_of, set_exam }
import ./helpers/rooms { enrolled }

with scenarios

test "one student joins by typing the code, and another by the link" with test_tabs {
  play(() => {
    noether = professor()
    id = set_exam(noether)
    office = noether.open_tab("/teach/{id}/students")
    expect office.is_visible("Nobody has joined yet.")
    code = copy office.texts(css(".join-code"))[0]

    max = joined("max").open_tab("/")
    max.type("The code from your professor", "00000-00000")
    max.click("Join")
    expect max.is_visible("No exam has that code. Check it with your professor.")
    max.type("The code from your professor", code.lower_ascii())
    max.click("Join")
    expect max.texts(css(".topic-title")) == ["Spin", "Lasers", "Phonons", "Plasmas", "Quarks"]

    office.click("Copy a link")
    expect (office.copied() else "").ends_with("/join/{code}")
    joined("lise").open_tab("/join/{code}").click("Join this exam")
    expect becomes_true(5s, () => office.texts(css(".student a")) == ["lise", "max"])
    expect office.is_visible("lise@example.com")
    office.visit("/")
    expect office.is_visible("5 topics · 2 students")
  })
}

test "a visitor who follows the link creates an account, and can then join" with test_tabs {
  play(() => {
    noether = professor()
    id = set_exam(noether)
    tab = open_tab("/join/{code_of(noether, id)}", browser: "phone")
    expect tab.is_visible("Draw your oral topics") and not tab.screen().contains("Quantum")
    join_by_form(tab, "lise")
    tab.click("Join this exam")
    expect tab.address() == "/exams/{id}/prepare"
  })
}

test "a removed student can't come back once the code is replaced" with test_tabs {
  play(() => {
    noether = professor()
    id = set_exam(noether)
    ((lise, _), old_code) = (enrolled(noether, id, "lise"), code_of(noether, id))
    office = noether.open_tab("/teach/{id}/students")
    office.click("Remove lise")
    office.click("Remove")
    office.click("Replace the code")
    office.click("Replace")
    expect lise.send(Server.study.exam(id)) fails e and e.kind is :not_found
    expect lise.send(Server.seats.join(old_code)) fails e and e.kind is :invalid
  })
}

test "a student who joins twice is listed once, and can leave" with test_tabs {
  play(() => {
    noether = professor()
    id = set_exam(noether)
    (lise, _) = enrolled(noether, id, "lise")
    _ = lise.send(Server.seats.join(code_of(noether, id)))
    expect noether.send(Server.roster.list(id)).size == 1
    tab = lise.open_tab("/exams/{id}/day")
    tab.click("Leave this exam")
    tab.click("Leave")
    expect tab.address() == "/" and noether.send(Server.roster.list(id)).is_empty()
  })
}

test "a professor can't sit their own exam, and a student can't see or remove the others" {
  play(() => {
    noether = professor()
    id = set_exam(noether)
    ((lise, _), (_, max_id)) = (enrolled(noether, id, "lise"), enrolled(noether, id, "max"))
    expect noether.send(Server.seats.join(code_of(noether, id))) fails e and e.kind is :forbidden
    expect lise.send(Server.roster.list(id)) fails e and e.kind is :not_found
    expect lise.send(Server.roster.remove(id, max_id)) fails e and e.kind is :not_found
    expect lise.send(Server.roster.replace_code(id)) fails e and e.kind is :not_found
  })
}
