import json
import server/scenarios
import ./districts
import ./elections
import ./main { play }
import ./office { clerk, empty_office, measure_labeled, proofreader, sample_town }

with scenarios

test "a new measure goes last, and each edit leaves a line of history" {
  play(() => {
    (office, cleo) = (empty_office(), clerk())
    ids = ["C", "A", "B"].map(label => office.add_measure(label))
    expect office.measures().map(it => copy it.details.label) == ["C", "A", "B"]
    cleo.send(Server.measures.move(office.id, ids[2], ids[0]))
    relabeling = Edit.of(measure_labeled("C"), measure_labeled("c"))
    _ = cleo.send(Server.measures.update(office.id, ids[0], relabeling))
    cleo.send(Server.measures.delete(office.id, Seen.of(office.measure("A"))))
    expect office.measures().map(it => copy it.details.label) == ["B", "c"]
    expect office.history()[..4] == [
      "deleted A, Park Bond (Alder County)",
      "edited c, Park Bond (Alder County)",
      "moved B, Park Bond (Alder County)",
      "added B, Park Bond (Alder County)",
    ]
  })
}

test "a measure that breaks a limit is refused, and leaves no line of history" {
  play(() => {
    (office, cleo) = (sample_town().office, clerk())
    _ = office.add_measure("Measure A")
    before = office.history()
    for typed in [
      Typed { label: "measure  a" },
      Typed { label: " " },
      Typed { label: "\u{ad}" },
      Typed { label: "é".repeat(21) },
      Typed { title: "" },
      Typed { title: "\u{200e}" },
      Typed { title: "é".repeat(121) },
      Typed { question: " \n" },
      Typed { question: "\u{ad}\n" },
      Typed { question: "é".repeat(2_001) },
      Typed { choices: ["Yes"] },
      Typed { choices: ["1", "2", "3", "4", "5", "6", "7"] },
      Typed { choices: ["Yes", "YES"] },
      Typed { choices: ["Old Town", "No", " old  town"] },
      Typed { choices: ["Yes", " "] },
      Typed { choices: ["Yes", "\u{ad}"] },
      Typed { choices: ["Yes", "é".repeat(121)] },
    ] {
      expect (typed, add_typed(cleo, office.id, typed)) == (typed, 400)
    }

    expect add_typed(proofreader(), office.id, Typed {}) == 403
    expect office.add_measure("B", "unknown") fails e and e.kind is :not_found
    expect office.history() == before

    largest = Typed {
      label: "é".repeat(20),
      title: "é".repeat(120),
      question: "é".repeat(2_000),
      choices: List.filled_by(6, i => "{i}{"é".repeat(119)}"),
    }

    expect add_typed(cleo, office.id, largest) == 200
  })
}

// What a caller could send, which needn't fit MeasureDetails.
data Typed is json.Json {
  label: Text = "Measure B",
  title: Text = "Park Bond",
  question: Text = "Shall we?",
  choices: List<Text> = ["Yes", "No"],
}

fn add_typed(who: scenarios.TestClient, election_id: Str, typed: Typed) -> Int {
  body = json.fill(`{"election_id": ?, "details": ?}`, election_id, typed)
  who.post("/_calls/measures/add", body).status()
}

test "a stale edit, deletion or move of a measure is refused" {
  play(() => {
    office = empty_office()
    (chief, id) = (office.chief, office.add_measure("A"))
    deleting = Server.measures.delete(office.id, Seen.of(office.measure("A")))
    (first, second) = (
      Edit.of(measure_labeled("A"), measure_labeled("B")),
      Edit.of(measure_labeled("A"), measure_labeled("C")),
    )
    _ = chief.send(Server.measures.update(office.id, id, first))
    expect chief.send(Server.measures.update(office.id, id, second)) fails e
      and e.code == "changed_elsewhere"
    expect chief.send(deleting) fails e and e.code == "changed_elsewhere"
    expect chief.send(Server.measures.move(office.id, id, "gone")) fails e
      and e.message == "The measures have changed. Try again."
  })
}

test "a measure's district can't be deleted from under it, but its election can" {
  play(() => {
    (office, other) = (empty_office(), empty_office())
    _ = (
      office.add_measure("Levy 1", office.add_district("Library", [])),
      other.add_measure("Levy 1"),
    )
    deleting = Server.districts.delete(office.id, Seen.of(office.districts()[0]))
    expect office.chief.send(deleting) fails e
      and e.message == "Library votes on Levy 1. Move or delete that measure first."

    // The store would refuse this if it left a row behind.
    office.chief.send(Server.elections.delete(Seen.of(office.election())))
    expect other.measures().size == 1
  })
}
