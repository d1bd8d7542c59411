import calls { Edit }
import test_tabs { css }
import server/scenarios { kill, start }
import ./elections
import ./main { play }
import ./names
import ./office {
  Namesake, Office, clerk, election_on, empty_office, invited, precinct_numbered, sample_office,
  send_invitation, signed_in,
}
import ./people
import ./precincts

with scenarios

test "the history says who did what, newest first, and only for its own election" with test_tabs {
  play(() => {
    (office, cleo) = (empty_office(), clerk())
    _ = cleo.send(Server.elections.add(election_on("2027-11-02")))
    postponing = Edit.of(election_on("2027-03-09"), election_on("2027-03-16"))
    _ = cleo.send(Server.elections.update(office.id, postponing))
    office.chief.send(Server.elections.set_published(office.id, true))
    tab = cleo.open_tab("/office/{office.id}")
    tab.click("History")
    expect tab.texts(css(".history p")) == [
      "Chief Clerk published the election",
      "cleo changed the election to Spring Election, Alder County, on 2027-03-16",
      "Chief Clerk added the election",
    ]
  })
}

test "a chief who is added to replace the first isn't taken for them" {
  play(() => {
    office = empty_office()
    kill()
    start(["ADMIN_EMAIL=second@example.com"])
    second = signed_in("second")
    second.send(Server.elections.set_published(office.id, true))
    expect office.history()
      == ["Chief Clerk (2) published the election", "Chief Clerk added the election"]
  })
}

fn people_in(office: Office) -> List<Text> {
  office.chief.send(Server.people.list()).map(it => "{it.email.cut('@').0}: {it.name}")
}

test "inviting someone again under a colleague's name doesn't change who did what" {
  play(() => {
    office = sample_office()
    _ = send_invitation(office.chief, "early", :proofreader, shown_as: "Pat Early")
    (first, _) = invited("first", :chief, shown_as: "Ann Lee")
    (second, _) = invited("second", :clerk, shown_as: "Ann Lee")
    first.send(office.printing(["101"]))
    _ = second.send(Server.precincts.add(office.id, precinct_numbered("105")))
    _ = send_invitation(second, "early", :proofreader, shown_as: "Ann Lee")
    if each(false, true) {
      kill()
      start([])
    }

    expect office.history()[..2]
      == ["Ann Lee (2) added precinct 105", "Ann Lee marked 1 ballot as printed (101)"]
    expect people_in(office)[1..] == ["early: Ann Lee (3)", "first: Ann Lee", "second: Ann Lee (2)"]
  })
}

test "withdrawing a namesake's invitation doesn't change who did what" with test_tabs {
  play(() => {
    office = sample_office()
    _ = send_invitation(office.chief, "early", :proofreader, shown_as: "Ann Lee")
    (ann, _) = invited("ann", :clerk, shown_as: "Ann Lee")
    _ = ann.send(Server.precincts.add(office.id, precinct_numbered("105")))
    tab = office.chief.open_tab("/people")
    tab.click("Delete early@example.com")
    expect tab.count(css(".list li")) == 2 and tab.has_text(css(".list li"), "Ann Lee (2)")
    tab.visit("/office/{office.id}/history")
    expect tab.texts(css(".history p"))[0] == "Ann Lee (2) added precinct 105"
  })
}

test "each line's name leads to just its author on the list of people" (clerks: [Namesake; 3]) {
  set_time_limit(2m)
  play(() => {
    office = empty_office()
    for at, namesake in clerks {
      (author, _) = invited("c{at}", :clerk, shown_as: namesake.name)
      _ = author.send(Server.precincts.add(office.id, precinct_numbered("{at}")))
    }

    everyone = office.chief.send(Server.people.list())
    expect clerks.all(namesake => everyone.any(it => it.name.starts_with(namesake.name)))
    authors = office.chief.send(Server.history.list(office.id, none)).entries.map(line => {
      named = everyone.filter(it => names.key_of(it.name) == names.key_of(line.who))
      named.map(it => copy it.email).join(" or ")
    })

    expect authors == ["c2@example.com", "c1@example.com", "c0@example.com", "admin@example.com"]
  })
}

test "the second page starts where the first one ends" with test_tabs {
  play(() => {
    office = empty_office()
    for i in 0..50 {
      office.chief.send(Server.elections.set_published(office.id, i % 2 == 0))
    }

    tab = office.chief.open_tab("/office/{office.id}/history")
    expect tab.count(css(".history li")) == 50
    tab.click("Older")
    expect tab.texts(css(".history p")) == ["Chief Clerk added the election"]
  })
}
