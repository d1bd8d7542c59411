import json
import server/scenarios
import ./districts
import ./elections
import ./main { play }
import ./office { Town, clerk, empty_office, measure_labeled, proofreader, sample_town }

with scenarios

test "a new measure goes last, and each edit leaves a line of history" {
  play(() => {
    (office, cleo) = (empty_office(), clerk())
    ids = ["C", "A", "B"].map(label => office.add_measure(label))
    expect office.measures().map(it => copy it.details.label) == ["C", "A", "B"]
    cleo.send(Server.measures.move(office.id, ids[2], ids[0]))
    relabeling = Edit.of(measure_labeled("C"), measure_labeled("c"))
    _ = cleo.send(Server.measures.update(office.id, ids[0], relabeling))
    cleo.send(Server.measures.delete(office.id, Seen.of(office.measure("A"))))
    expect office.measures().map(it => copy it.details.label) == ["B", "c"]
    expect office.history()[..4] == [
      "deleted A, Park Bond (Alder County)",
      "edited c, Park Bond (Alder County)",
      "moved B, Park Bond (Alder County)",
      "added B, Park Bond (Alder County)",
    ]
  })
}

test "a measure that breaks a limit is refused, and leaves no line of history" {
  play(() => {
    (office, cleo) = (sample_town().office, clerk())
    before = office.history()
    for typed in [
      Typed { label: "measure  a" },
      Typed { label: " " },
      Typed { label: "\u{ad}" },
      Typed { label: "é".repeat(21) },
      Typed { title: "" },
      Typed { title: "\u{200e}" },
      Typed { title: "é".repeat(121) },
      Typed { question: " \n" },
      Typed { question: "\u{ad}\n" },
      Typed { question: "é".repeat(2_001) },
      Typed { choices: ["Yes"] },
      Typed { choices: ["1", "2", "3", "4", "5", "6", "7"] },
      Typed { choices: ["Yes", "YES"] },
      Typed { choices: ["Old Town", "No", " old  town"] },
      Typed { choices: ["Yes", " "] },
      Typed { choices: ["Yes", "\u{ad}"] },
      Typed { choices: ["Yes", "é".repeat(121)] },
    ] {
      expect (typed, add_typed(cleo, office.id, typed)) == (typed, 400)
    }

    expect add_typed(proofreader(), office.id, Typed {}) == 403
    expect office.add_measure("B", "unknown") fails e and e.kind is :not_found
    expect office.history() == before

    largest = Typed {
      label: "é".repeat(20),
      title: "é".repeat(120),
      question: "é".repeat(2_000),
      choices: List.filled_by(6, i => "{i}{"é".repeat(119)}"),
    }

    expect add_typed(cleo, office.id, largest) == 200
  })
}

// What a caller could send, which needn't fit MeasureDetails.
data Typed is json.Json {
  label: Text = "Measure B",
  title: Text = "Park Bond",
  question: Text = "Shall we?",
  choices: List<Text> = ["Yes", "No"],
}

fn add_typed(who: scenarios.TestClient, election_id: Str, typed: Typed) -> Int {
  body = json.fill(`{"election_id": ?, "details": ?}`, election_id, typed)
  who.post("/_calls/measures/add", body).status()
}

test "a stale edit, deletion or move of a measure is refused" {
  play(() => {
    office = empty_office()
    (chief, id) = (office.chief, office.add_measure("A"))
    deleting = Server.measures.delete(office.id, Seen.of(office.measure("A")))
    (first, second) = (
      Edit.of(measure_labeled("A"), measure_labeled("B")),
      Edit.of(measure_labeled("A"), measure_labeled("C")),
    )
    _ = chief.send(Server.measures.update(office.id, id, first))
    expect chief.send(Server.measures.update(office.id, id, second)) fails e
      and e.code == "changed_elsewhere"
    expect chief.send(deleting) fails e and e.code == "changed_elsewhere"
    expect chief.send(Server.measures.move(office.id, id, "gone")) fails e
      and e.message == "The measures have changed. Try again."
  })
}

test "a measure's district can't be deleted from under it, but its election can" {
  play(() => {
    (office, other) = (empty_office(), empty_office())
    _ = (
      office.add_measure("Levy 1", office.add_district("Library", [])),
      other.add_measure("Levy 1"),
    )
    deleting = Server.districts.delete(office.id, Seen.of(office.districts()[0]))
    expect office.chief.send(deleting) fails e
      and e.message == "Library votes on Levy 1. Move or delete that measure first."

    // The store would refuse this if it left a row behind.
    office.chief.send(Server.elections.delete(Seen.of(office.election())))
    expect other.measures().size == 1
  })
}

// ## On the ballot

pub const water_precincts: List<Text> = ["102", "103", "203", "301", "302"]

const library_site = MeasureDetails {
  label: "Question 1",
  title: "Library Site",
  question: "The county will build one new library.\n\nWhere should it go?",
  choices: ["Old Town", "Northgate", "Neither"],
}

pub fn edit_measure(town: Town, label: Str, change: fn(edit MeasureDetails)) {
  saved = town.office.measure(label)
  var wanted = copy saved.details
  change(edit wanted)
  _ = town.office.chief.send(
    Server.measures.update(town.office.id, saved.id, Edit.of(saved.details, wanted))
  )
}

pub fn delete_measure(town: Town, label: Str) {
  town.office.chief.send(
    Server.measures.delete(town.office.id, Seen.of(town.office.measure(label)))
  )
}

test "the sample's bond is on just the water district's ballots, and the others keep their codes" {
  play(() => {
    town = sample_town()
    expect town.voting_on("Measure A") == water_precincts
    for number in water_precincts {
      expect town.proof_of(number).ballot.measures.map(it => it.choices.join(" ")) == ["Yes No"]
    }

    expect town.proof_of("101").summary.fingerprint.starts_with("87f46cd5")
    expect town.proof_of("304").summary.fingerprint.starts_with("17596a5b")
  })
}

test "a measure changes the codes of just its own ballots, and shuffles no contest" {
  play(() => {
    (town, cleo) = (sample_town(), clerk())
    before = town.proofs()
    id = cleo.send(Server.measures.add(town.office.id, library_site))
    added = town.proofs()
    cleo.send(Server.measures.move(town.office.id, id, "water_bond"))
    moved = town.proofs()
    for at in 0..11 {
      last = added[at].ballot.measures.last() else panic("it has no measures")
      expect last.question == library_site.question and last.choices == library_site.choices
      expect added[at].summary.fingerprint != before[at].summary.fingerprint
      expect (moved[at].summary.fingerprint != added[at].summary.fingerprint)
        == water_precincts.has(moved[at].summary.number)
      expect added[at].ballot.sections == before[at].ballot.sections
      expect moved[at].ballot.sections == before[at].ballot.sections
    }

    _ = town.office.add_precinct("401")
    expect town.voting_on("Question 1").size == 12
  })
}

test "a printed ballot's measures can't change, but the drafts' can" {
  play(() => {
    town = sample_town()
    town.print(["102"])
    locked = "Measure A is on the printed ballot for precinct 102, so it can't be changed."
    expect edit_measure(
      town,
      "Measure A",
      it => it.question = it.question.replace("aging", "old"),
    ) fails e and e.message == locked
    expect edit_measure(town, "Measure A", it => it.choices = ["No", "Yes"]) fails e
      and e.message == locked
    expect delete_measure(town, "Measure A") fails e and e.message == locked
    expect town.office.add_measure("Measure B") fails e
      and e.message
        == "The ballot for precinct 102 is already printed, so its measures and their order can't change."

    town.office.edit_district("water", it => it.precincts.push("quarry"))
    expect town.voting_on("Measure A") == water_precincts + ["304"]
    _ = town.office.add_measure("Measure B", town.ward)
    expect town.voting_on("Measure B") == ["201", "202", "203"]
    printing = town.printing(["203"])
    edit_measure(town, "Measure B", it => it.question = "Shall we lend?")
    expect town.office.chief.send(printing) fails e and e.message.contains("203 has changed since")
  })
}

test "measures can be reordered until two of them are on one printed ballot" {
  play(() => {
    town = sample_town()
    (office, id) = (town.office, town.office.add_measure("Measure B", town.ward))
    town.print(["102", "201"])
    office.chief.send(Server.measures.move(office.id, id, "water_bond"))
    town.print(["203"])
    expect town.proof_of("203").ballot.measures.map(it => copy it.label)
      == ["Measure B", "Measure A"]
    expect office.chief.send(Server.measures.move(office.id, id, none)) fails e
      and e.message.contains("precinct 203 is already printed")
  })
}
