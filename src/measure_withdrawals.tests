import test_tabs { css, open_tab }
import server/scenarios
import ./main { play }
import ./office { Office, Town, clerk, sample_town, signed_in }

with scenarios

fn noticed(town: Town, number: Str) -> List<Text> {
  town.office.proof_of(number).measure_notices.map(it => "{it.label}, {it.title}: {it.note}")
}

fn undoing(town: Town) -> calls.ExportCall<()> {
  Server.measure_withdrawals.undo(town.office.id, Seen.of(town.office.measure("Measure A")))
}

fn rewording(town: Town, note: Note) -> calls.ExportCall<Note> {
  Server.measure_withdrawals.reword(town.office.id, "water_bond", Edit.of("", note))
}

test "a printed ballot keeps a withdrawn measure and drafts drop it, until the chief undoes that" {
  play(() => {
    (town, cleo) = (sample_town(), clerk())
    town.office.print(["102"])
    before = town.office.proofs()
    withdrawing = town.office.withdrawing_measure("Measure A", "Struck by court order.")
    expect cleo.send(withdrawing) fails e and e.kind is :forbidden
    town.office.chief.send(withdrawing)
    expect town.office.voting_on("Measure A") == ["102"]
    expect noticed(town, "102") == ["Measure A, Water Main Bond: Struck by court order."]
    expect town.office.proofs().sum(it => it.summary.notice_count) == 1
    expect town.office.proof_of("102").summary.fingerprint == before[1].summary.fingerprint

    expect cleo.send(undoing(town)) fails e and e.kind is :forbidden
    town.office.chief.send(undoing(town))
    expect town.office.proofs() == before
    expect town.office.history()[..2] == [
      "Chief Clerk undid the withdrawal of Measure A, Water Main Bond (Clearwater Water District)",
      "Chief Clerk withdrew Measure A, Water Main Bond (Clearwater Water District)",
    ]
  })
}

test "a withdrawal can't be undone while a precinct in its area is printed without the measure" {
  play(() => {
    town = sample_town()
    town.office.print(["101", "102"])
    town.office.withdraw_measure("Measure A")
    town.office.print(["103"])
    expect town.office.chief.send(undoing(town)) fails e
      and e.message
        == "The ballot for precinct 103 was printed without Measure A, so it can't return."
  })
}

test "a printed precinct may join a withdrawn measure's district, and leave if it never had it" {
  play(() => {
    town = sample_town()
    (office, zoo) = (town.office, town.office.add_district("Zoo", ["riverside"]))
    office.edit_measure("Measure A", it => it.district_id = zoo)
    office.print(["101", "102"])
    office.withdraw_measure("Measure A")
    expect office.edit_district(zoo, it => it.precincts.clear()) fails e
      and e.message.contains("102")
    expect office.edit_district(zoo, it => it.name = "Park") fails e and e.message.contains("102")

    office.edit_district(zoo, it => it.precincts.push("old_town"))
    expect office.voting_on("Measure A") == ["102"] and noticed(town, "101").is_empty()
    expect office.chief.send(undoing(town)) fails e
      and e.message.contains("101 was printed without")
    office.edit_district(zoo, it => it.precincts = ["riverside"])
    expect office.chief.send(undoing(town)) succeeds
  })
}

test "a withdrawn measure keeps its label, and can't be edited or deleted" {
  play(() => {
    town = sample_town()
    town.office.withdraw_measure("Measure A")
    refusal = "Measure A is withdrawn. A chief clerk has to undo that first."
    expect town.office.edit_measure("Measure A", it => it.label = "B") fails e
      and e.message == refusal
    expect town.office.delete_measure("Measure A") fails e and e.message == refusal
    expect town.office.add_measure("MEASURE A") fails e and e.field == "label"
  })
}

test "a stale withdrawal, rewording or undoing is refused" {
  play(() => {
    town = sample_town()
    (chief, withdrawing) = (town.office.chief, town.office.withdrawing_measure("Measure A"))
    expect chief.send(undoing(town)) fails e and e.message == "Measure A isn't withdrawn."
    expect chief.send(rewording(town, "Early")) fails e
      and e.message == "Measure A isn't withdrawn."
    town.office.edit_measure("Measure A", it => it.title = "Sewer Bond")
    expect chief.send(withdrawing) fails e and e.code == "changed_elsewhere"

    town.office.withdraw_measure("Measure A")
    expect chief.send(withdrawing) fails e and e.message == "Measure A is already withdrawn."
    stale = undoing(town)
    _ = chief.send(rewording(town, "First"))
    expect chief.send(rewording(town, "Second")) fails e and e.code == "changed_elsewhere"
    expect chief.send(stale) fails e and e.code == "changed_elsewhere"
  })
}

// ## Through the page

test "the chief withdraws a measure, rewords its notice, and undoes it" with test_tabs {
  play(() => {
    town = sample_town()
    town.office.print(["102"])
    address = "/office/{town.office.id}/measures"
    tab = town.office.chief.open_tab(address)
    tab.click("Withdraw Measure A")
    tab.type("A note for voters, if any", "Struck by court order.")
    tab.click("Record withdrawal")
    expect tab.texts(css(".entry .badge")) == ["Locked", "Withdrawn"]
    expect clerk().open_tab(address).count(css(".entry button")) == 0

    tab.click("Ballots")
    expect tab.texts(css(".stats dd")) == ["1 of 11", "7", "1", "18", "1"]
    expect tab.texts(css("tbody tr > :nth-child(6)"))[..3] == ["0", "1", "0"]
    tab.click("Precinct 102")
    expect tab.texts(css(".notice .note")) == ["Struck by court order."]
    expect tab.texts(css(".measure .badge")) == ["Withdrawn"]

    posted = town.office.proof_of("102").measure_notices[0].at
    scenarios.wait(1m)
    tab.click("Measures")
    tab.click("Reword the notice about Measure A")
    tab.type("A note for voters, if any", "On appeal.")
    tab.click("Save")
    expect noticed(town, "102") == ["Measure A, Water Main Bond: On appeal."]
    expect town.office.proof_of("102").measure_notices[0].at == posted
    tab.click("Undo the withdrawal of Measure A")
    tab.click("Undo withdrawal")
    expect tab.is_visible("Withdraw Measure A") and noticed(town, "102").is_empty()
  })
}

test "a measure's notice follows the candidates' and counts with them, and is fixed once it's over"
    with test_tabs {
  play(() => {
    town = sample_town()
    town.office.print(["102"])
    town.office.withdraw_measure("Measure A")
    town.office.print(["103"])
    chiefs = town.office.chief.open_tab("/office/{town.office.id}/measures")
    chiefs.click("Undo the withdrawal of Measure A")
    chiefs.click("Undo withdrawal")
    expect chiefs.has_text(css("body"), "precinct 103 was printed without Measure A")
    chiefs.close()

    scenarios.wait(48h)
    town.office.withdraw(town.water_board, "Ingrid Moss")
    tab = open_tab("/")
    expect tab.texts(css(".tile .badge")) == ["2 notices", "1 notice"]
    hers = "Ingrid Moss has withdrawn from the contest for Water Commissioner (Clearwater Water District)."
    tab.visit("/ballots/{town.office.id}/riverside")
    expect tab.texts(css(".notice strong"))
      == [hers, "Measure A, Water Main Bond, has been withdrawn."]
    expect tab.texts(css(".notice small")) == ["Posted March 3, 2027", "Posted March 1, 2027"]
    tab.visit("/ballots/{town.office.id}/mill")
    expect tab.texts(css(".notice strong")) == [hers] and tab.count(css(".measure")) == 0
    tab.close()

    scenarios.wait(24h * 64)
    later = Office { chief: signed_in("admin"), id: town.office.id }
    over = "This election is over, so it can't be changed."
    expect later.chief.send(rewording(town, "Late")) fails e and e.message == over
    expect later.add_measure("Measure B", town.ward) fails e and e.message == over
  })
}

test "measures' notices are in ballot order, and just those measures are marked" with test_tabs {
  play(() => {
    town = sample_town()
    for label in ["B", "C"] { _ = town.office.add_measure(label) }
    town.office.print(["102"])
    for label in ["C", "Measure A"] {
      town.office.chief.send(town.office.withdrawing_measure(label, "{label} was struck."))
    }

    tab = open_tab("/ballots/{town.office.id}/riverside")
    expect tab.texts(css(".notice .note")) == ["Measure A was struck.", "C was struck."]
    expect tab.texts(css(".measure:has(.badge) h3"))
      == ["Measure A: Water Main Bond", "C: Park Bond"]
  })
}
