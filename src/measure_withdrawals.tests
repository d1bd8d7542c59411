import test_tabs { css, open_tab }
import server/scenarios
import ./main { play }
import ./office { Office, clerk, sample_office, signed_in }

with scenarios

fn noticed(office: Office, number: Str) -> List<Text> {
  office.proof_of(number).measure_notices.map(it => "{it.label}, {it.title}: {it.note}")
}

fn undoing(office: Office) -> calls.ExportCall<()> {
  Server.measure_withdrawals.undo(office.id, Seen.of(office.measure("Measure A")))
}

fn rewording(office: Office, note: Note) -> calls.ExportCall<Note> {
  Server.measure_withdrawals.reword(office.id, "water_bond", Edit.of("", note))
}

test "a printed ballot keeps a withdrawn measure and drafts drop it, until the chief undoes that" {
  play(() => {
    (office, cleo) = (sample_office(), clerk())
    office.print(["102"])
    before = office.proofs()
    withdrawing = office.withdrawing_measure("Measure A", "Struck by court order.")
    expect cleo.send(withdrawing) fails e and e.kind is :forbidden
    office.chief.send(withdrawing)
    expect office.voting_on("Measure A") == ["102"]
    expect noticed(office, "102") == ["Measure A, Water Main Bond: Struck by court order."]
    expect office.proofs().sum(it => it.summary.notice_count) == 1
    expect office.proof_of("102").summary.fingerprint == before[1].summary.fingerprint

    expect cleo.send(undoing(office)) fails e and e.kind is :forbidden
    office.chief.send(undoing(office))
    expect office.proofs() == before
    expect office.history()[..2] == [
      "Chief Clerk undid the withdrawal of Measure A, Water Main Bond (Clearwater Water District)",
      "Chief Clerk withdrew Measure A, Water Main Bond (Clearwater Water District)",
    ]
  })
}

test "a withdrawal can't be undone while a precinct in its area is printed without the measure" {
  play(() => {
    office = sample_office()
    office.print(["101", "102"])
    office.withdraw_measure("Measure A")
    office.print(["103"])
    expect office.chief.send(undoing(office)) fails e
      and e.message
        == "The ballot for precinct 103 was printed without Measure A, so it can't return."
  })
}

test "a printed precinct may join a withdrawn measure's district, and leave if it never had it" {
  play(() => {
    office = sample_office()
    zoo = office.add_district("Zoo", ["riverside"])
    office.edit_measure("Measure A", it => it.district_id = zoo)
    office.print(["101", "102"])
    office.withdraw_measure("Measure A")
    expect office.edit_district(zoo, it => it.precincts.clear()) fails e
      and e.message.contains("102")
    expect office.edit_district(zoo, it => it.name = "Park") fails e and e.message.contains("102")

    office.edit_district(zoo, it => it.precincts.push("old_town"))
    expect office.voting_on("Measure A") == ["102"] and noticed(office, "101").is_empty()
    expect office.chief.send(undoing(office)) fails e
      and e.message.contains("101 was printed without")
    office.edit_district(zoo, it => it.precincts = ["riverside"])
    expect office.chief.send(undoing(office)) succeeds
  })
}

test "a withdrawn measure keeps its label, and can't be edited or deleted" {
  play(() => {
    office = sample_office()
    office.withdraw_measure("Measure A")
    refusal = "Measure A is withdrawn. A chief clerk has to undo that first."
    expect office.edit_measure("Measure A", it => it.label = "B") fails e and e.message == refusal
    expect office.delete_measure("Measure A") fails e and e.message == refusal
    expect office.add_measure("MEASURE A") fails e and e.field == "label"
  })
}

test "a stale withdrawal, rewording or undoing is refused" {
  play(() => {
    office = sample_office()
    (chief, withdrawing) = (office.chief, office.withdrawing_measure("Measure A"))
    expect chief.send(undoing(office)) fails e and e.message == "Measure A isn't withdrawn."
    expect chief.send(rewording(office, "Early")) fails e
      and e.message == "Measure A isn't withdrawn."
    office.edit_measure("Measure A", it => it.title = "Sewer Bond")
    expect chief.send(withdrawing) fails e and e.code == "changed_elsewhere"

    office.withdraw_measure("Measure A")
    expect chief.send(withdrawing) fails e and e.message == "Measure A is already withdrawn."
    stale = undoing(office)
    _ = chief.send(rewording(office, "First"))
    expect chief.send(rewording(office, "Second")) fails e and e.code == "changed_elsewhere"
    expect chief.send(stale) fails e and e.code == "changed_elsewhere"
  })
}

// ## Through the page

test "the chief withdraws a measure, rewords its notice, and undoes it" with test_tabs {
  play(() => {
    office = sample_office()
    office.print(["102"])
    address = "/office/{office.id}/measures"
    tab = office.chief.open_tab(address)
    tab.click("Withdraw Measure A")
    tab.type("A note for voters, if any", "Struck by court order.")
    tab.click("Record withdrawal")
    expect tab.texts(css(".entry .badge")) == ["Locked", "Withdrawn"]
    expect clerk().open_tab(address).count(css(".entry button")) == 0

    tab.click("Ballots")
    expect tab.texts(css(".stats dd")) == ["1 of 11", "7", "1", "18", "1"]
    expect tab.texts(css("tbody tr > :nth-child(6)"))[..3] == ["0", "1", "0"]
    tab.click("Precinct 102")
    expect tab.texts(css(".notice .note")) == ["Struck by court order."]
    expect tab.texts(css(".measure .badge")) == ["Withdrawn"]

    posted = office.proof_of("102").measure_notices[0].at
    scenarios.wait(1m)
    tab.click("Measures")
    tab.click("Reword the notice about Measure A")
    tab.type("A note for voters, if any", "On appeal.")
    tab.click("Save")
    expect noticed(office, "102") == ["Measure A, Water Main Bond: On appeal."]
    expect office.proof_of("102").measure_notices[0].at == posted
    tab.click("Undo the withdrawal of Measure A")
    tab.click("Undo withdrawal")
    expect tab.is_visible("Withdraw Measure A") and noticed(office, "102").is_empty()
  })
}

test "a measure's notice follows the candidates' and counts with them, and is fixed once it's over"
    with test_tabs {
  play(() => {
    office = sample_office()
    office.print(["102"])
    office.withdraw_measure("Measure A")
    office.print(["103"])
    chiefs = office.chief.open_tab("/office/{office.id}/measures")
    chiefs.click("Undo the withdrawal of Measure A")
    chiefs.click("Undo withdrawal")
    expect chiefs.has_text(css("body"), "precinct 103 was printed without Measure A")
    chiefs.close()

    scenarios.wait(48h)
    office.withdraw("water_board", "Ingrid Moss")
    tab = open_tab("/")
    expect tab.texts(css(".tile .badge")) == ["2 notices", "1 notice"]
    hers = "Ingrid Moss has withdrawn from the contest for Water Commissioner (Clearwater Water District)."
    tab.visit("/ballots/{office.id}/riverside")
    expect tab.texts(css(".notice strong"))
      == [hers, "Measure A, Water Main Bond, has been withdrawn."]
    expect tab.texts(css(".notice small")) == ["Posted March 3, 2027", "Posted March 1, 2027"]
    tab.visit("/ballots/{office.id}/mill")
    expect tab.texts(css(".notice strong")) == [hers] and tab.count(css(".measure")) == 0
    tab.close()

    scenarios.wait(24h * 64)  // The sample's day is then over.
    later = Office { chief: signed_in("admin"), id: office.id }
    over = "This election is over, so it can't be changed."
    expect later.chief.send(rewording(office, "Late")) fails e and e.message == over
    expect later.add_measure("Measure B", "ward_2") fails e and e.message == over
  })
}

test "measures' notices are in ballot order, and just those measures are marked" with test_tabs {
  play(() => {
    office = sample_office()
    for label in ["B", "C"] { _ = office.add_measure(label) }
    office.print(["102"])
    for label in ["C", "Measure A"] {
      office.chief.send(office.withdrawing_measure(label, "{label} was struck."))
    }

    tab = open_tab("/ballots/{office.id}/riverside")
    expect tab.texts(css(".notice .note")) == ["Measure A was struck.", "C was struck."]
    expect tab.texts(css(".measure:has(.badge) h3"))
      == ["Measure A: Water Main Bond", "C: Park Bond"]
  })
}
