import test_tabs { open_tab }
import server/scenarios { anonymous, checkpoint }
import ./main { play }
import ./people
import ./helpers/accounts { joined, mailed_code, post_join, sign_in_by_form, signed_in }

test "signing in takes the right password, which its owner can change" with scenarios, test_tabs {
  play(() => {
    (_, tab) = (joined("ann"), open_tab("/"))
    sign_in_by_form(tab, "ann", "a-wrong-one")
    expect tab.is_visible("Those details don't match an account.")
    sign_in_by_form(tab, "ann", "a-password")
    tab.visit("/account")
    tab.type("Current password", "a-password")
    tab.type("New password", "another-password")
    tab.click("Change password")
    expect tab.is_visible("Your password has been changed.")
  })
}

test "nobody joins without the code that was mailed to their address" with scenarios {
  play(() => {
    since = checkpoint()
    _ = post_join("ann", none)
    expect post_join("bo", mailed_code("ann", since)).contains("That code is wrong")
    expect anonymous().send(Server.account.sign_in("bo@example.com", "a-password")) fails _
  })
}

test "the first admin gives themselves a name" with scenarios, test_tabs {
  play(() => {
    admin = signed_in("admin")
    tab = admin.open_tab("/account")
    tab.type("Your name", "Emmy Noether")
    tab.click("Save my name")
    expect admin.send(Server.account.my_name()) == "Emmy Noether"
  })
}

test "a new name has to show something, and can't have a direction mark" with scenarios {
  play(() => {
    (admin, ann) = (signed_in("admin"), joined("ann"))
    (blank, turned) =
      ("Enter a name that can be seen.", "Type the name again, without direction marks.")
    for (name, reason) in [
      ("\u{2800}", blank),
      ("\u{3164}", blank),
      ("\u{0}", blank),
      ("\u{202e}rentieM esiL", turned),
    ] {
      joining = Server.account.join(name, "bo@example.com", "a-password", none)
      expect anonymous().send(joining) fails e and e.message == reason
      expect admin.send(Server.people.invite(name, "bo@example.com", :student)) fails e
        and e.message == reason
      expect ann.send(Server.account.rename(Edit.of("ann", name))) fails e and e.message == reason
    }

    expect admin.send(Server.people.list()).map(person => person.name) == ["Admin", "ann"]
  })
}
