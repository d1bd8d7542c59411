import test_tabs { BrowserTab, css, open_tab }
import server/scenarios
import ./candidates
import ./main { play }
import ./office { Office, Town, clerk, sample_office, small_town }

with scenarios

fn noticed(town: Town, number: Str) -> List<Text> {
  town.office.proof_of(number).notices.map(notice => "{notice.name}, {notice.contest}")
}

fn undoing(town: Town, name: Str) -> calls.ExportCall<()> {
  Server.withdrawals.undo(
    town.office.id,
    town.mayor,
    Seen.of(town.office.candidate(town.mayor, name)),
  )
}

test "before printing, a withdrawal takes the name off, and the others share the top" {
  play(() => {
    town = small_town()
    town.office.withdraw(town.mayor, "Ada")
    expect town.office.ballot("1") == "Mayor: Ben Cy; Council: Di Ed"
      and noticed(town, "1").is_empty()
    expect town.office.tops(town.mayor) == [2, 2]
  })
}

test "after printing, a withdrawal leaves the ballot as it is, and adds a notice" {
  play(() => {
    town = small_town()
    town.office.print(["1", "2", "3", "4"])
    printed = town.office.proof_of("2").ballot
    town.office.withdraw(town.council, "Ed")
    expect town.office.proof_of("2").ballot == printed
    expect noticed(town, each("1", "2")) == ["Ed, Council"] and noticed(town, "3").is_empty()
  })
}

test "when only some are printed, the rest drop the name and even out the top positions" {
  play(() => {
    town = small_town()
    town.office.print(["2"])
    town.office.withdraw(town.mayor, "Ada")
    expect town.office.ballot("2").starts_with("Mayor: Ben Cy Ada;")
      and noticed(town, "2") == ["Ada, Mayor"]
    expect town.office.ballot("1").starts_with("Mayor: Cy Ben;") and noticed(town, "1").is_empty()
    expect town.office.tops(town.mayor) == [2, 2]
  })
}

test "everyone in a contest may withdraw" {
  play(() => {
    town = small_town()
    town.office.print(["1"])
    for name in ["Ed", "Di"] { town.office.withdraw(town.council, name) }
    expect noticed(town, "1") == ["Di, Council", "Ed, Council"]
    expect town.office.ballot("2").contains("Council: ;")
      and town.office.proof_of("2").summary.has_empty_contest
  })
}

test "a mistaken withdrawal can be undone, until a ballot is printed without the name" {
  play(() => {
    town = small_town()
    town.office.print(["2"])
    town.office.withdraw(town.mayor, "Ada")
    town.office.chief.send(undoing(town, "Ada"))
    expect noticed(town, "2").is_empty() and town.office.ballot("4") == "Mayor: Ada Ben Cy"

    town.office.withdraw(town.mayor, "Ada")
    town.office.print(["4"])
    expect town.office.chief.send(undoing(town, "Ada")) fails e
      and e.message == "The ballot for precinct 4 was printed without Ada, so they can't return."
    expect town.office.chief.send(undoing(town, "Ben")) fails e
      and e.message == "Ben is still running."
  })
}

test "a withdrawal is recorded once, and only for the name that the chief saw" {
  play(() => {
    town = small_town()
    (chief, ada) = (town.office.chief, town.office.candidate(town.mayor, "Ada"))
    stale = town.office.withdrawing(town.mayor, "Ada")
    renaming = Edit.of(ada.details, records.CandidateDetails { name: "Abe" })
    _ = chief.send(Server.candidates.update(town.office.id, town.mayor, ada.id, renaming))
    expect chief.send(stale) fails e and e.code == "changed_elsewhere"
    town.office.withdraw(town.mayor, "Abe")
    expect town.office.withdraw(town.mayor, "Abe") fails e
      and e.message == "Abe has already withdrawn."
  })
}

test "a clerk can't record a withdrawal, or get rid of one" {
  play(() => {
    (town, cleo) = (small_town(), clerk())
    expect cleo.send(town.office.withdrawing(town.mayor, "Ada")) fails e and e.kind is :forbidden
    town.office.withdraw(town.mayor, "Ada")
    expect cleo.send(undoing(town, "Ada")) fails e and e.kind is :forbidden

    (id, ada) = (town.office.id, town.office.candidate(town.mayor, "Ada"))
    renaming = Edit.of(ada.details, records.CandidateDetails { name: "Abe" })
    for reply in [
      cleo.post_call(Server.candidates.remove(id, town.mayor, Seen.of(ada))),
      cleo.post_call(Server.candidates.update(id, town.mayor, ada.id, renaming)),
      cleo.post_call(Server.contests.delete(id, Seen.of(town.office.contest(town.mayor)))),
    ] {
      expect reply.contains("Ada has withdrawn. A chief clerk has to undo that first.")
    }
  })
}

// ## Through the page

test "the chief records a withdrawal, and each screen shows it" with test_tabs {
  play(() => {
    town = small_town()
    town.office.print(["2"])
    tab = town.office.chief.open_tab("/office/{town.office.id}/contests/{town.council}")
    tab.click("Withdraw Di")
    tab.type("A note for voters, if any", "She has moved away.")
    tab.click("Record withdrawal")
    expect tab.texts(css(".shares li span")) == ["Ed", "first on 2 of 2"]

    tab.click("Contests")
    expect tab.texts(css(".entry .badge"))
      == ["Locked", "3 running", "Locked", "1 withdrawn", "1 running", "Locked", "2 running"]
    tab.click("Ballots")
    expect tab.texts(css(".stats dd")) == ["1 of 4", "3", "0", "6", "1"]
    expect tab.texts(css("tbody tr > :nth-child(6)")) == ["0", "1", "0", "0"]
    tab.click("Precinct 2")
    expect tab.texts(css(".notice strong"))
      == ["Di has withdrawn from the contest for Council (Ward)."]
    expect tab.texts(css(".notice .note")) == ["She has moved away."]
    expect tab.texts(css(".paper li:has(.badge) .name")) == ["Di"]
  })
}

test "the chief rewords a notice, and then undoes the withdrawal" with test_tabs {
  play(() => {
    town = small_town()
    town.office.print(["2"])
    town.office.withdraw(town.mayor, "Ben")
    address = "/office/{town.office.id}/contests/{town.mayor}"
    cleos = clerk().open_tab(address)
    expect cleos.is_visible("Withdrawn") and cleos.count(css(".candidate button")) == 0

    tab = town.office.chief.open_tab(address)
    tab.click("Reword the notice about Ben")
    tab.type("A note for voters, if any", "For his health.")
    tab.click("Save")
    expect town.office.proof_of("2").notices[0].note == "For his health."
    tab.click("Undo the withdrawal of Ben")
    tab.click("Undo withdrawal")
    expect tab.is_visible("Withdraw Ben") and noticed(town, "2").is_empty()
  })
}

// ## Candidates and measures, side by side

const note_field = "A note for voters, if any"

// The chief's tabs on the sample's County Executive, and on its measures.
fn chiefs_tabs(office: Office) -> (BrowserTab, BrowserTab) {
  (chief, id) = (office.chief, office.id)
  (chief.open_tab("/office/{id}/contests/executive"), chief.open_tab("/office/{id}/measures"))
}

// The heading and the text of the dialog that a button opens, which is then canceled.
fn asked_by(tab: BrowserTab, button: Str) -> List<Text> {
  tab.reload()
  tab.click(button)
  words = tab.texts(css("dialog :is(h2, p)"))
  tab.click("Cancel")
  words
}

test "the chief is told what a withdrawal will do, before and after printing" with test_tabs {
  play(() => {
    office = sample_office()
    ((contest, measures), lines) = (chiefs_tabs(office), office.history())
    expect asked_by(contest, "Withdraw Marisol Vega") == [
      "Has Marisol Vega withdrawn?",
      "None of this contest's ballots is printed, so the name comes off them all, and they're rotated again.",
    ]
    expect asked_by(measures, "Withdraw Measure A") == [
      "Withdraw Measure A?",
      "None of this measure's ballots is printed, so it comes off them all, with no notice.",
    ]
    expect office.history() == lines

    office.print(["102"])
    expect asked_by(contest, "Withdraw Marisol Vega") == [
      "Has Marisol Vega withdrawn?",
      "Ballots that are printed keep the name, and get a notice. Any others drop it, and are rotated again.",
    ]
    expect asked_by(measures, "Withdraw Measure A") == [
      "Withdraw Measure A?",
      "Ballots that are printed keep the measure, and get a notice. Any others drop it.",
    ]
    expect office.history()[1..] == lines
  })
}

// Prints 102, and then withdraws two candidates and a measure, each with a note of its own.
fn withdraw_three(office: Office) -> (BrowserTab, BrowserTab) {
  office.print(["102"])
  (contest, measures) = chiefs_tabs(office)
  for (tab, name, note) in [
    (contest, "Marisol Vega", "Moved away."),
    (contest, "Thomas Okafor", "Ill."),
    (measures, "Measure A", "Struck."),
  ] {
    tab.click("Withdraw {name}")
    tab.type(note_field, note)
    tab.click("Record withdrawal")
  }

  (contest, measures)
}

// What the form to reword a notice opens with. It's then typed over, and canceled.
fn note_offered(tab: BrowserTab, name: Str) -> Text {
  tab.click("Reword the notice about {name}")
  note = tab.value(note_field)
  tab.type(note_field, "Oops")
  tab.click("Cancel")
  note
}

test "each form to reword a notice opens with its own note, and Cancel keeps that" with test_tabs {
  play(() => {
    office = sample_office()
    (contest, measures) = withdraw_three(office)
    for _ in 0..2 {
      expect note_offered(contest, "Marisol Vega") == "Moved away."
      expect note_offered(contest, "Thomas Okafor") == "Ill."
      expect note_offered(measures, "Measure A") == "Struck."
    }

    voters = open_tab("/ballots/{office.id}/riverside")
    expect voters.texts(css(".notice .note")) == ["Ill.", "Moved away.", "Struck."]
  })
}

test "a form to reword a notice asks before it overwrites another chief's wording" with test_tabs {
  play(() => {
    office = sample_office()
    (contest, _) = withdraw_three(office)
    contest.click("Reword the notice about Thomas Okafor")
    contest.type(note_field, "Mine.")
    theirs = Server.withdrawals.reword(office.id, "executive", 2, Edit.of("Ill.", "Theirs."))
    _ = office.chief.send(theirs)
    contest.click("Save")
    expect office.proof_of("102").notices[0].note == "Theirs."
    for button in ["Keep mine", "Save"] { contest.click(button) }
    expect office.proof_of("102").notices[0].note == "Mine."
  })
}

// Whether there's a button to reword the notice, and one to undo the withdrawal.
fn buttons_for(tab: BrowserTab, name: Str) -> (Bool, Bool) {
  tab.reload()
  (
    tab.is_visible("Reword the notice about {name}"),
    tab.is_visible("Undo the withdrawal of {name}"),
  )
}

test "once a ballot is printed without them, only a measure's withdrawal has a button to undo it"
    with test_tabs {
  play(() => {
    office = sample_office()
    (contest, measures) = withdraw_three(office)
    names = ["Marisol Vega", "Thomas Okafor"]
    expect names.all(name => buttons_for(contest, name) == (true, true))
    expect buttons_for(measures, "Measure A") == (true, true)
    expect asked_by(contest, "Undo the withdrawal of Marisol Vega") == [
      "Is Marisol Vega still running?",
      "Any notices go, and the name returns to the ballots that aren't printed.",
    ]
    expect asked_by(measures, "Undo the withdrawal of Measure A") == [
      "Put Measure A back?",
      "Any notices go, and the measure returns to the ballots that aren't printed.",
    ]

    office.print(["103"])
    expect names.all(name => buttons_for(contest, name) == (true, false))
    expect buttons_for(measures, "Measure A") == (true, true)
  })
}
