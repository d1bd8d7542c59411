import tasks
import test_tabs { open_tab }
import server/scenarios { TestClient, anonymous, checkpoint, consistently, kill, start, wait }
import ./main { play }
import ./office { accept, id_of, invited, mailed_code, send_invitation, signed_in }
import ./people
import ./reset

test "a chief invites someone as a clerk, demotes them, and disables them"
    with scenarios, test_tabs {
  play(() => {
    (office, since) = (signed_in("admin").open_tab("/account"), checkpoint())
    office.click("People")
    office.type("Their name", "ann")
    office.type("Their email", "ann@example.com")
    office.type("Their role", "Clerk")
    office.click("Invite")
    accept(mailed_code("ann", since))

    ann = signed_in("ann")
    expect ann.send(Server.people.list()).size == 2
    office.click("Make ann@example.com proofreader")
    expect ann.send(Server.people.list()) fails e and e.kind is :forbidden
    office.click("Disable ann@example.com")
    expect ann.send(Server.people.list()) fails e and e.kind is :signed_out
  })
}

test "a clerk can't give a role, or change their equals or a chief" with scenarios {
  play(() => {
    ((ann, _), _) = (invited("ann", :clerk), invited("bo", :clerk))
    inviting = Server.people.invite("cy", "cy@example.com", :clerk)
    expect ann.send(inviting) fails e and e.kind is :forbidden
    for person in ann.send(Server.people.list()) {
      expect ann.send(Server.people.set_disabled(person.id, true)) fails e and e.kind is :forbidden
    }
  })
}

test "a chief can disable another, even the first, but not themselves" with scenarios {
  play(() => {
    ((ann, ann_id), first) = (invited("ann", :chief), signed_in("admin"))
    ann.send(Server.people.set_disabled(id_of(ann, "admin"), true))
    expect first.send(Server.people.list()) fails e and e.kind is :signed_out
    expect ann.send(Server.people.set_disabled(ann_id, true)) fails e and e.kind is :forbidden
  })
}

fn addresses(staff: TestClient) -> List<Text> {
  staff.send(Server.people.list()).map(it => Text(it.email.cut('@').0))
}

// Neither their link nor a new one that they ask for lets them in.
fn expect_no_way_in(name: Str, code: Str) {
  since = checkpoint()
  expect accept(code) fails e and e.kind is :invalid
  anonymous().send(Server.reset.send_link("{name}@example.com"))
  expect consistently(20s, () => since.outgoing_calls("MAIL").is_empty())
  expect anonymous().send(Server.account.sign_in("{name}@example.com", "a-password")) fails _
}

test "disabling or demoting a chief withdraws their invitations, for good" with scenarios {
  play(() => {
    (first, (bo, bo_id)) = (signed_in("admin"), invited("bo", :chief))
    door_code = send_invitation(bo, "door", :chief)
    accept(send_invitation(bo, "kim", :clerk))
    lou_code = send_invitation(first, "lou", :clerk)
    kill()
    start([])

    // An address isn't mailed twice in ten minutes, whether or not it's still invited.
    wait(11m)
    for change in each(
      [Server.people.set_disabled(bo_id, true), Server.people.set_disabled(bo_id, false)],
      [Server.people.set_role(bo_id, :clerk), Server.people.set_role(bo_id, :chief)],
    ) {
      first.send(change)
      expect addresses(first) == ["admin", "bo", "kim", "lou"]
      expect_no_way_in("door", door_code)
    }

    accept(lou_code)
    new_code = send_invitation(first, "door", :clerk)
    expect accept(door_code) fails e and e.kind is :invalid
    accept(new_code)
    expect ["kim", "lou", "door"].all(
      name => signed_in(name).send(Server.account.my_name()) == name
    )
  })
}

test "a chief who is being removed can't slip an invitation past it" with scenarios {
  play(() => {
    (first, (bo, bo_id)) = (signed_in("admin"), invited("bo", :chief))
    door_code = send_invitation(bo, "door", :chief)
    removing = each(Server.people.set_disabled(bo_id, true), Server.people.set_role(bo_id, :clerk))
    simulate(only: [], () => {
      (_, _, joining) = tasks.all(
        () => first.send(removing),
        () => bo.post_call(Server.people.invite("late", "late@example.com", :chief)),
        () => anonymous().post_call(Server.reset.set_password(door_code, "a-password")),
      )

      expect first.send(Server.people.list()).all(it => not it.is_invited)
      expect addresses(first).has("door") == (joining.status() < 300)
    })
  })
}
