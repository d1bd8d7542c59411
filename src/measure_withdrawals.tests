import server/scenarios
import ./main { play }
import ./measures { delete_measure, edit_measure }
import ./office { Town, clerk, sample_town }

with scenarios

fn noticed(town: Town, number: Str) -> List<Text> {
  town.proof_of(number).measure_notices.map(it => "{it.label}, {it.title}: {it.note}")
}

fn undoing(town: Town) -> calls.ExportCall<()> {
  Server.measure_withdrawals.undo(town.office.id, Seen.of(town.office.measure("Measure A")))
}

fn rewording(town: Town, note: Note) -> calls.ExportCall<Note> {
  Server.measure_withdrawals.reword(town.office.id, "water_bond", Edit.of("", note))
}

test "a printed ballot keeps a withdrawn measure and drafts drop it, until the chief undoes that" {
  play(() => {
    (town, cleo) = (sample_town(), clerk())
    town.print(["102"])
    before = town.proofs()
    withdrawing = town.office.withdrawing_measure("Measure A", "Struck by court order.")
    expect cleo.send(withdrawing) fails e and e.kind is :forbidden
    town.office.chief.send(withdrawing)
    expect town.voting_on("Measure A") == ["102"]
    expect noticed(town, "102") == ["Measure A, Water Main Bond: Struck by court order."]
    expect town.proofs().sum(it => it.summary.notice_count) == 1
    expect town.proof_of("102").summary.fingerprint == before[1].summary.fingerprint

    expect cleo.send(undoing(town)) fails e and e.kind is :forbidden
    town.office.chief.send(undoing(town))
    expect town.proofs() == before
    expect town.office.history()[..2] == [
      "undid the withdrawal of Measure A, Water Main Bond (Clearwater Water District)",
      "withdrew Measure A, Water Main Bond (Clearwater Water District)",
    ]
  })
}

test "a withdrawal can't be undone while a precinct in its area is printed without the measure" {
  play(() => {
    town = sample_town()
    town.print(["101", "102"])
    town.office.withdraw_measure("Measure A")
    town.print(["103"])
    expect town.office.chief.send(undoing(town)) fails e
      and e.message
        == "The ballot for precinct 103 was printed without Measure A, so it can't return."
  })
}

test "a printed precinct may join a withdrawn measure's district, and leave if it never had it" {
  play(() => {
    town = sample_town()
    (office, zoo) = (town.office, town.office.add_district("Zoo", ["riverside"]))
    edit_measure(town, "Measure A", it => it.district_id = zoo)
    town.print(["101", "102"])
    office.withdraw_measure("Measure A")
    expect office.edit_district(zoo, it => it.precincts.clear()) fails e
      and e.message.contains("102")
    expect office.edit_district(zoo, it => it.name = "Park") fails e and e.message.contains("102")

    office.edit_district(zoo, it => it.precincts.push("old_town"))
    expect town.voting_on("Measure A") == ["102"] and noticed(town, "101").is_empty()
    expect office.chief.send(undoing(town)) fails e
      and e.message.contains("101 was printed without")
    office.edit_district(zoo, it => it.precincts = ["riverside"])
    expect office.chief.send(undoing(town)) succeeds
  })
}

test "a withdrawn measure keeps its label, and can't be edited or deleted" {
  play(() => {
    town = sample_town()
    town.office.withdraw_measure("Measure A")
    refusal = "Measure A is withdrawn. A chief clerk has to undo that first."
    expect edit_measure(town, "Measure A", it => it.label = "B") fails e and e.message == refusal
    expect delete_measure(town, "Measure A") fails e and e.message == refusal
    expect town.office.add_measure("MEASURE A") fails e and e.field == "label"
  })
}

test "a stale withdrawal, rewording or undoing is refused" {
  play(() => {
    town = sample_town()
    (chief, withdrawing) = (town.office.chief, town.office.withdrawing_measure("Measure A"))
    expect chief.send(undoing(town)) fails e and e.message == "Measure A isn't withdrawn."
    expect chief.send(rewording(town, "Early")) fails e
      and e.message == "Measure A isn't withdrawn."
    edit_measure(town, "Measure A", it => it.title = "Sewer Bond")
    expect chief.send(withdrawing) fails e and e.code == "changed_elsewhere"

    town.office.withdraw_measure("Measure A")
    expect chief.send(withdrawing) fails e and e.message == "Measure A is already withdrawn."
    stale = undoing(town)
    _ = chief.send(rewording(town, "First"))
    expect chief.send(rewording(town, "Second")) fails e and e.code == "changed_elsewhere"
    expect chief.send(stale) fails e and e.code == "changed_elsewhere"
  })
}
