import ./office { day, election_on }
import ./records { CandidateDetails }

fn section_of(title: Str, names: [Str]) -> Section {
  candidates = List.filled_by(names.size, i => Candidate {
    id: i + 1,
    details: CandidateDetails { name: names[i] },
  })

  Section { contest_id: title, title, area: "Ward", seats: 1, candidates }
}

fn measure_of(label: Str) -> ListedMeasure {
  ListedMeasure {
    id: label,
    label,
    title: "Bond",
    area: "Ward",
    question: "Shall we?",
    choices: ["Yes", "No"],
  }
}

// The chief's marking is checked by fingerprint, so a part that it left out could be printed
// unseen.
test "a ballot's fingerprint changes with anything that's on it" {
  seen = Ballot {
    election: election_on("2027-03-09"),
    precinct_number: "1",
    precinct_name: "Old Town",
    sections: [section_of("Mayor", ["Ada", "Ben"]), section_of("Council", ["Di", "Ed"])],
    measures: [measure_of("A"), measure_of("B")],
  }

  var paper = copy seen
  match each(0..23) {
    0 => paper.election.title = "Fall Election"
    1 => paper.election.jurisdiction = "Birch County"
    2 => paper.election.date = day("2027-03-16")
    3 => paper.precinct_number = "2"
    4 => paper.precinct_name = "New Town"
    5 => paper.sections.reverse()
    6 => paper.sections.truncate(1)
    7 => paper.sections[1].title = "Sheriff"
    8 => paper.sections[1].area = "Water"
    9 => paper.sections[1].seats = 2
    10 => paper.sections[1].candidates.reverse()
    11 => paper.sections[1].candidates.truncate(1)
    12 => paper.sections[1].candidates[1].details.name = "ED"
    13 => paper.sections[1].candidates[1].details.party = "Harbor Party"
    14 => paper.measures.reverse()
    15 => paper.measures.truncate(1)
    16 => paper.measures.clear()
    17 => paper.measures[1].label = "C"
    18 => paper.measures[1].title = "Levy"
    19 => paper.measures[1].area = "Water"
    20 => paper.measures[1].question = "Shall\nwe?"
    21 => paper.measures[1].choices = ["No", "Yes"]
    else => paper.measures[1].choices = ["Yes", "No", "Later"]
  }

  expect paper.fingerprint() != seen.fingerprint()
}
