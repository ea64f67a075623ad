import test_tabs { css }
import server/scenarios { anonymous, checkpoint }
import ./main { play }
import ./orals
import ./reset
import ./helpers/accounts { id_of, invited, mailed_code, professor, signed_in }
import ./helpers/rooms { Room, drawn_by, room }

test "an admin invites a professor, demotes them, and disables them" with scenarios, test_tabs {
  play(() => {
    (office, since) = (signed_in("admin").open_tab("/account"), checkpoint())
    office.click("People")
    office.type("Their name", "ann")
    office.type("Their email", "ann@example.com")
    office.type("Their role", "professor")
    office.click("Invite")
    anonymous().send(Server.reset.set_password(mailed_code("ann", since), "a-password"))

    ann = signed_in("ann")
    expect ann.send(Server.people.list()).size == 2
    office.click("Make ann@example.com student")
    expect ann.send(Server.people.list()) fails e and e.kind is :forbidden
    office.click("Disable ann@example.com")
    expect ann.send(Server.people.list()) fails e and e.kind is :signed_out
  })
}

test "a professor can't give a role, or change their equals or an admin" with scenarios {
  play(() => {
    ((ann, _), _) = (invited("ann", :professor), invited("bo", :professor))
    inviting = Server.people.invite("cy", "cy@example.com", :professor)
    expect ann.send(inviting) fails e and e.kind is :forbidden
    for person in ann.send(Server.people.list()) {
      expect ann.send(Server.people.set_disabled(person.id, true)) fails e and e.kind is :forbidden
    }
  })
}

test "an admin can disable another, even the first, but not themselves" with scenarios {
  play(() => {
    ((ann, ann_id), first) = (invited("ann", :admin), signed_in("admin"))
    ann.send(Server.people.set_disabled(id_of(ann, "admin"), true))
    expect first.send(Server.people.list()) fails e and e.kind is :signed_out
    expect ann.send(Server.people.set_disabled(ann_id, true)) fails e and e.kind is :forbidden
  })
}

test "only an admin disables or enables a student, and only they are shown the buttons"
    with scenarios, test_tabs {
  play(() => {
    Room { id, noether, lise, lise_id, .. } = room()
    professors = [professor("born"), noether]
    for staff in professors {
      expect staff.send(Server.people.set_disabled(lise_id, true)) fails e and e.kind is :forbidden
      expect staff.open_tab("/people").texts(css("main button")) == ["Invite"]
    }

    lise.send(Server.orals.draw(id))
    expect drawn_by(lise, id).size == 3

    office = signed_in("admin").open_tab("/people")
    office.click("Disable lise@example.com")
    for staff in professors {
      expect staff.send(Server.people.set_disabled(lise_id, false)) fails e and e.kind is :forbidden
      tab = staff.open_tab("/people")
      expect tab.is_visible("lise@example.com · student, disabled")
      expect tab.texts(css("main button")) == ["Invite"]
    }

    signing_in = Server.account.sign_in("lise@example.com", "a-password")
    expect anonymous().send(signing_in) fails e and e.message == "That account has been disabled."
    office.click("Enable lise@example.com")
    expect drawn_by(signed_in("lise"), id).size == 3
  })
}

test "a professor can't undo a disabling by deleting the invitation and sending another"
    with scenarios, test_tabs {
  play(() => {
    (admin, born) = (signed_in("admin"), professor("born"))
    inviting = Server.people.invite("Max", "max@example.com", :student)
    born.send(inviting)
    max_id = id_of(admin, "max")
    admin.send(Server.people.set_disabled(max_id, true))
    expect born.send(Server.people.withdraw(max_id)) fails e and e.kind is :forbidden
    expect born.send(inviting) fails e and e.code == "taken"
    expect born.open_tab("/people").texts(css("main button")) == ["Invite"]

    admin.open_tab("/people").click("Delete max@example.com")
    born.send(inviting)
    born.open_tab("/people").click("Delete max@example.com")
    expect admin.send(Server.people.list()).size == 2
  })
}
