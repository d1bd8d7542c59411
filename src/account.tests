import test_tabs { css, open_tab }
import server/scenarios { anonymous, checkpoint, consistently }
import ./main { play }
import ./office { Namesake, invited, sign_in_by_form }

test "signing in takes the right password, which its owner can change" with scenarios, test_tabs {
  play(() => {
    (_, tab) = (invited("ann"), open_tab("/office"))
    sign_in_by_form(tab, "ann", "a-wrong-one")
    expect tab.is_visible("Those details don't match an account.")
    sign_in_by_form(tab, "ann", "a-password")
    tab.visit("/account")
    tab.type("Current password", "a-password")
    tab.type("New password", "another-password")
    tab.click("Change password")
    expect tab.is_visible("Your password has been changed.")
  })
}

test "nobody joins without an invitation" with scenarios, test_tabs {
  play(() => {
    (tab, since) = (open_tab("/office"), checkpoint())
    expect tab.texts(css("button")) == ["Sign in"]
    expect tab.texts(css("a")) == ["Find your sample ballot", "Forgot your password?"]

    joining = Server.account.join("bo", "bo@example.com", "a-password", each(none, some("123456")))
    expect anonymous().send(joining) fails e
      and e.kind is :forbidden
      and e.message == "You need an invitation to join."
    expect consistently(20s, () => since.outgoing_calls("MAIL").is_empty())
    expect anonymous().send(Server.account.sign_in("bo@example.com", "a-password")) fails _
  })
}

fn office_of(saved: [Str]) -> State {
  var db = State {}
  for at, name in saved { db.names.insert("{at}", name) }
  db
}

test "an older office's namesakes are numbered in the order they were added" {
  expect shown_names(office_of(["Ann Lee", "Bo", "ann  lee", "Ann Lee (2)", "Ann Lee"])).values()
    == ["Ann Lee", "Bo", "ann  lee (2)", "Ann Lee (2) (2)", "Ann Lee (3)"]
}

test "in an older office, giving or removing a name changes nobody else's" (
  saved: [Namesake; 5],
  given: Namesake?,
  choice: u8,
) {
  var db = office_of(saved.map(it => it.name)), wanted = shown_names(db)
  id = "{choice % 6}"
  if db.names.has(id) { remove_name(edit db, id) }
  if given is some(namesake) {
    give_name(edit db, id, UserName.of(namesake.name) else panic("that's a name"))
  }

  var others = shown_names(db)
  expect others.has(id) == (given is not none)
  _ = (others.swap_remove(id), wanted.swap_remove(id))
  expect others.size == wanted.size and wanted.all((other, name) => others.get(other) == name)
}

test "a name of the greatest length can still be given a number" with scenarios {
  play(() => {
    longest = "a".repeat(100)
    (_, (second, _)) = (invited("ann", shown_as: longest), invited("bo", shown_as: longest))
    expect second.send(Server.account.my_name()) == "{longest} (2)"
  })
}
