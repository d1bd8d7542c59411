import json
import test_tabs { css, open_tab }
import server/scenarios
import ./districts
import ./elections
import ./main { play }
import ./office { clerk, empty_office, measure_labeled, proofreader, sample_office }
import ./precinct_import

with scenarios

test "a new measure goes last, and each edit leaves a line of history" {
  play(() => {
    (office, cleo) = (empty_office(), clerk())
    ids = ["C", "A", "B"].map(label => office.add_measure(label))
    expect office.measures().map(it => copy it.details.label) == ["C", "A", "B"]
    cleo.send(Server.measures.move(office.id, ids[2], ids[0]))
    relabeling = Edit.of(measure_labeled("C"), measure_labeled("c"))
    _ = cleo.send(Server.measures.update(office.id, ids[0], relabeling))
    cleo.send(Server.measures.delete(office.id, Seen.of(office.measure("A"))))
    expect office.measures().map(it => copy it.details.label) == ["B", "c"]
    expect office.history()[..4] == [
      "cleo deleted A, Park Bond (Alder County)",
      "cleo edited c, Park Bond (Alder County)",
      "cleo moved B, Park Bond (Alder County)",
      "Chief Clerk added B, Park Bond (Alder County)",
    ]
  })
}

test "a measure that breaks a limit is refused, and leaves no line of history" {
  play(() => {
    (office, cleo) = (sample_office(), clerk())
    before = office.history()
    for typed in [
      Typed { label: "measure  a" },
      Typed { label: " " },
      Typed { label: "\u{ad}" },
      Typed { label: "é".repeat(21) },
      Typed { title: "" },
      Typed { title: "\u{200e}" },
      Typed { title: "é".repeat(121) },
      Typed { question: " \n" },
      Typed { question: "\u{ad}\n" },
      Typed { question: "é".repeat(2_001) },
      Typed { choices: ["Yes"] },
      Typed { choices: ["1", "2", "3", "4", "5", "6", "7"] },
      Typed { choices: ["Yes", "YES"] },
      Typed { choices: ["Old Town", "No", " old  town"] },
      Typed { choices: ["Yes", " "] },
      Typed { choices: ["Yes", "\u{ad}"] },
      Typed { choices: ["Yes", "é".repeat(121)] },
    ] {
      expect (typed, add_typed(cleo, office.id, typed)) == (typed, 400)
    }

    expect add_typed(proofreader(), office.id, Typed {}) == 403
    expect office.add_measure("B", "unknown") fails e and e.kind is :not_found
    expect office.history() == before

    largest = Typed {
      label: "é".repeat(20),
      title: "é".repeat(120),
      question: "é".repeat(2_000),
      choices: List.filled_by(6, i => "{i}{"é".repeat(119)}"),
    }

    expect add_typed(cleo, office.id, largest) == 200
  })
}

// What a caller could send, which needn't fit MeasureDetails.
data Typed is json.Json {
  label: Text = "Measure B",
  title: Text = "Park Bond",
  question: Text = "Shall we?",
  choices: List<Text> = ["Yes", "No"],
}

fn add_typed(who: scenarios.TestClient, election_id: Str, typed: Typed) -> Int {
  body = json.fill(`{"election_id": ?, "details": ?}`, election_id, typed)
  who.post("/_calls/measures/add", body).status()
}

test "a stale edit, deletion or move of a measure is refused" {
  play(() => {
    office = empty_office()
    (chief, id) = (office.chief, office.add_measure("A"))
    deleting = Server.measures.delete(office.id, Seen.of(office.measure("A")))
    (first, second) = (
      Edit.of(measure_labeled("A"), measure_labeled("B")),
      Edit.of(measure_labeled("A"), measure_labeled("C")),
    )
    _ = chief.send(Server.measures.update(office.id, id, first))
    expect chief.send(Server.measures.update(office.id, id, second)) fails e
      and e.code == "changed_elsewhere"
    expect chief.send(deleting) fails e and e.code == "changed_elsewhere"
    expect chief.send(Server.measures.move(office.id, id, "gone")) fails e
      and e.message == "The measures have changed. Try again."
  })
}

test "a measure's district can't be deleted from under it, but its election can" {
  play(() => {
    (office, other) = (empty_office(), empty_office())
    _ = (
      office.add_measure("Levy 1", office.add_district("Library", [])),
      other.add_measure("Levy 1"),
    )
    deleting = Server.districts.delete(office.id, Seen.of(office.districts()[0]))
    expect office.chief.send(deleting) fails e
      and e.message == "Library votes on Levy 1. Move or delete that measure first."
    office.withdraw_measure("Levy 1")

    // The store would refuse this if it left a row behind.
    office.chief.send(Server.elections.delete(Seen.of(office.election())))
    expect other.measures().size == 1
  })
}

// ## On the ballot

const water_precincts: List<Text> = ["102", "103", "203", "301", "302"]

const library_site = MeasureDetails {
  label: "Question 1",
  title: "Library Site",
  question: "The county will build one new library.\n\nWhere should it go?",
  choices: ["Old Town", "Northgate", "Neither"],
}

test "the sample's bond is on just the water district's ballots, and the others keep their codes" {
  play(() => {
    office = sample_office()
    expect office.voting_on("Measure A") == water_precincts
    for number in water_precincts {
      expect office.proof_of(number).ballot.measures.map(it => it.choices.join(" ")) == ["Yes No"]
    }

    expect office.proof_of("101").summary.fingerprint.starts_with("87f46cd5")
    expect office.proof_of("304").summary.fingerprint.starts_with("17596a5b")
  })
}

test "a measure changes the codes of just its own ballots, and shuffles no contest" {
  play(() => {
    (office, cleo) = (sample_office(), clerk())
    before = office.proofs()
    id = cleo.send(Server.measures.add(office.id, library_site))
    added = office.proofs()
    cleo.send(Server.measures.move(office.id, id, "water_bond"))
    moved = office.proofs()
    for at in 0..11 {
      last = added[at].ballot.measures.last() else panic("it has no measures")
      expect last.question == library_site.question and last.choices == library_site.choices
      expect added[at].summary.fingerprint != before[at].summary.fingerprint
      expect (moved[at].summary.fingerprint != added[at].summary.fingerprint)
        == water_precincts.has(moved[at].summary.number)
      expect added[at].ballot.sections == before[at].ballot.sections
      expect moved[at].ballot.sections == before[at].ballot.sections
    }

    _ = office.add_precinct("401")
    expect office.voting_on("Question 1").size == 12
  })
}

test "a printed ballot's measures can't change, but the drafts' can" {
  play(() => {
    office = sample_office()
    office.print(["102"])
    locked = "Measure A is on the printed ballot for precinct 102, so it can't be changed."
    expect office.edit_measure(
      "Measure A",
      it => it.question = it.question.replace("aging", "old"),
    ) fails e and e.message == locked
    expect office.edit_measure("Measure A", it => it.choices = ["No", "Yes"]) fails e
      and e.message == locked
    expect office.delete_measure("Measure A") fails e and e.message == locked
    expect office.add_measure("Measure B") fails e
      and e.message
        == "The ballot for precinct 102 is already printed, so its measures and their order can't change."

    office.edit_district("water", it => it.precincts.push("quarry"))
    expect office.voting_on("Measure A") == water_precincts + ["304"]
    _ = office.add_measure("Measure B", "ward_2")
    expect office.voting_on("Measure B") == ["201", "202", "203"]
    printing = office.printing(["203"])
    office.edit_measure("Measure B", it => it.question = "Shall we lend?")
    expect office.chief.send(printing) fails e and e.message.contains("203 has changed since")
  })
}

test "measures can be reordered until two of them are on one printed ballot" {
  play(() => {
    office = sample_office()
    id = office.add_measure("Measure B", "ward_2")
    office.print(["102", "201"])
    office.chief.send(Server.measures.move(office.id, id, "water_bond"))
    office.print(["203"])
    expect office.proof_of("203").ballot.measures.map(it => copy it.label)
      == ["Measure B", "Measure A"]
    expect office.chief.send(Server.measures.move(office.id, id, none)) fails e
      and e.message.contains("precinct 203 is already printed")
  })
}

// ## Through the page

test "voters read a measure after every contest, even one that's added later" with test_tabs {
  play(() => {
    office = sample_office()
    _ = office.chief.send(Server.measures.add(office.id, library_site))
    _ = office.add_contest("Judge", names: ["Hal"])
    tab = open_tab("/ballots/{office.id}/riverside")
    expect tab.texts(css(".paper h3"))[4..]
      == ["Water Commissioner", "Judge", "Measure A: Water Main Bond", "Question 1: Library Site"]
    expect tab.texts(css(".measure .area")) == ["Clearwater Water District", "Alder County"]
    expect tab.texts(css(".measure .choice")) == ["Yes", "No", "Old Town", "Northgate", "Neither"]

    // Its two paragraphs and the gap between them take three lines.
    question = css(".question", showing: "Where should it go?")
    expect tab.has_text(question, "The county will build one new library.")
    in_paragraphs = tab.bounding_box(question).height
    on_one_line = MeasureDetails {
      ..library_site,
      question: names.on_one_line(library_site.question),
    }

    id = office.measure("Question 1").id
    _ = office.chief.send(Server.measures.update(office.id, id, Edit.of(library_site, on_one_line)))
    tab.reload()
    expect in_paragraphs - tab.bounding_box(question).height > 35.0
  })
}

test "the longest measure can be read whole on a phone and on a printed proof" with test_tabs {
  play(() => {
    office = sample_office()
    longest = MeasureDetails {
      label: "W".repeat(20),
      title: "W".repeat(120),
      question: "Shall we? ".repeat(180) + "W".repeat(200),
      choices: List.filled_by(6, i => "{i}{"W".repeat(119)}"),
    }

    _ = office.chief.send(Server.measures.add(office.id, longest))
    tab = office.chief.open_tab("/office/{office.id}/ballots/old_town")
    if each(true, false) { tab.resize(360, 740) } else { tab.set_printing(true) }
    expect tab.texts(css(".question")) == [longest.question]
    expect tab.texts(css(".choice")) == longest.choices
    for part in ["html", ".measure", ".question"] {
      expect not tab.overflows_horizontally(css(part))
    }

    (last, footer) =
      (tab.bounding_box(css(".measure li:last-child")), tab.bounding_box(css(".paper footer")))
    expect last.y + last.height <= footer.y
  })
}

test "a ballot with only a measure is listed, printed and then kept as it is" with test_tabs {
  play(() => {
    office = empty_office()
    (one, two) = (office.add_precinct("1"), office.add_precinct("2"))
    library = office.add_district("Library", [one])
    _ = clerk().send(Server.measures.add(office.id, measure_labeled("Levy", library)))
    tab = office.chief.open_tab("/office/{office.id}")
    expect tab.texts(css(".stats dd")) == ["0 of 2", "0", "1", "0", "0"]
    expect tab.texts(css("tbody tr > :nth-child(5)")) == ["1", "0"]
    expect tab.texts(css(".alert")) == ["These precincts have no contests or measures: 2."]

    tab.click("Precinct 1")
    expect tab.texts(css(".paper h3")) == ["Levy: Park Bond"] and tab.count(css(".nothing")) == 0
    for button in ["Mark as printed", "Yes, mark as printed"] { tab.click(button) }
    expect tab.texts(css("aside .badge")) == ["Printed"]
    for button in ["Next", "Mark as printed", "Yes, mark as printed"] { tab.click(button) }
    expect tab.has_text(
      css("body"),
      "precinct 2 has no contests or measures, so it can't be printed.",
    )

    expect office.edit_district(library, it => it.name = "Books") fails e
      and e.message.contains("precinct 1 is already printed, so the names of its districts")
    expect office.edit_district(library, it => it.precincts.clear()) fails e
      and e.message.contains("precinct 1 is already printed, so its measures")
    office.edit_district(library, it => it.precincts.push(two))
    expect office.measure("Levy").precinct_count == 2

    next = empty_office()
    expect next.chief.send(Server.precinct_import.from_election(next.id, office.id)) == 2
    expect next.districts().map(it => copy it.details.name) == ["Library"]
    expect next.measures().is_empty()
  })
}

test "a clerk adds a measure, edits it, moves it and deletes it" with test_tabs {
  play(() => {
    office = sample_office()
    tab = clerk().open_tab("/office/{office.id}/contests")
    tab.click("Measures")
    tab.click("New measure")
    expect tab.value("Choice 1") == "Yes" and tab.value("Choice 2") == "No"
    expect tab.is_disabled("Remove choice 1")
    tab.type("Label", "measure  a")
    tab.type("Title", library_site.title)
    tab.type("Question", library_site.question)
    tab.click("Add a choice")
    for at, choice in ["Old Town", "Northgate", "NORTHGATE"] { tab.type("Choice {at + 1}", choice) }
    tab.click("Add measure")
    expect tab.is_visible("This election already has a measure with that label.")
    tab.type("Label", library_site.label)
    tab.click("Add measure")
    expect tab.is_visible("Each choice has to be different.")
    tab.type("Choice 3", "Neither")
    tab.click("Add measure")
    expect office.measure("Question 1").details == library_site
    expect tab.texts(css(".entry .under"))
      == ["Clearwater Water District · 5 precincts", "Alder County · 11 precincts"]

    tab.click("Edit Question 1")
    for _ in 0..3 { tab.click("Add a choice") }
    expect tab.is_disabled("Add a choice")
    for number in [6, 5, 4, 1] { tab.click("Remove choice {number}") }
    tab.click("Move choice 2 up")
    tab.type("Who votes on it", "Council Ward 2")
    tab.click("Save")
    tab.focus("Move Question 1")
    for key in ["space", "up", "space"] { tab.press(key) }
    tab.reload()
    expect tab.texts(css(".entry strong"))
      == ["Question 1: Library Site", "Measure A: Water Main Bond"]
    expect tab.texts(css(".wording li")) == ["Neither", "Northgate", "Yes", "No"]
    expect tab.is_visible("Council Ward 2 · 3 precincts")

    for label in ["Question 1", "Measure A"] {
      tab.click("Delete {label}")
      tab.click("Delete")
    }

    expect tab.is_visible("There are no measures yet.")
  })
}

test "a proofreader only reads the measures, and a clerk can't save one that's just been printed"
    with test_tabs {
  play(() => {
    office = sample_office()
    address = "/office/{office.id}/measures"
    prus = proofreader().open_tab(address)
    expect prus.has_text(css(".question"), "aging water mains")
      and prus.count(css("main button")) == 0

    tab = clerk().open_tab(address)
    tab.click("Edit Measure A")
    tab.type("Title", "Sewer Bond")
    office.print(["102"])
    scenarios.wait(5s)
    tab.click("Save")
    expect tab.has_text(css("form"), "Measure A is on the printed ballot for precinct 102")
    tab.click("Cancel")
    expect tab.is_visible("Locked") and tab.count(css(".entry button")) == 0
  })
}
