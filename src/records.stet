// What clerks enter. A form sends only a record's details, so that a caller can't set the rest.
// A form shows the message that follows each `where`.
import calls
import time

pub type Name = Text
  where not it.is_blank() and it.char_count() <= 120, "Enter a name of up to 120 characters."

pub type PrecinctNumber = Text
  where not it.is_blank() and it.char_count() <= 20, "Enter a number of up to 20 characters."

pub type Party = Text where it.char_count() <= 120, "Keep this to 120 characters."
pub type Seats = Int where 1 <= it <= 99, "Enter a number from 1 to 99."
pub type Note = Text where it.char_count() <= 2_000, "Keep this to 2,000 characters."

pub data ElectionDetails { title: Name, jurisdiction: Name, date: time.Date }
pub data Election { id: Text, details: ElectionDetails, is_published: Bool = false }

pub data PrecinctDetails {
  number: PrecinctNumber,
  name: Name,
  polling_place: Note = "",
  streets: Note = "",
}

pub data Precinct { id: Text, details: PrecinctDetails }

// `precincts` has the ids of those that are inside it.
pub data District { id: Text, name: Name, precincts: Set<Text> }

// A contest that has no district covers every precinct, including any that's added later.
pub data ContestDetails { title: Name, district_id: Text? = none, seats: Seats = 1 }

pub data CandidateDetails { name: Name, party: Party = "" }
pub data Candidate { id: Int, details: CandidateDetails }

pub data Contest {
  id: Text,
  details: ContestDetails,
  position: Int,                     // Ballots list their contests by this.
  candidates: List<Candidate> = [],  // in their starting order
  next_candidate_id: Int = 1,
}

pub fn Contest.add_candidate(edit self, details: CandidateDetails) -> Candidate {
  candidate = Candidate { id: @next_candidate_id, details }
  @candidates.push(candidate)
  @next_candidate_id += 1
  candidate
}

pub fn Contest.candidate(self, id: Int) -> Candidate {
  @candidates.first_where(candidate => candidate.id == id)
    else fail calls.not_found("That candidate is no longer in this contest.")
}

pub type Label = Text
  where not it.is_blank() and it.char_count() <= 20, "Enter a label of up to 20 characters."

pub type Title = Text
  where not it.is_blank() and it.char_count() <= 120, "Enter a title of up to 120 characters."

pub type Question = Text
  where not it.is_blank() and it.char_count() <= 2_000,
    "Enter a question of up to 2,000 characters."

pub type Choice = Text
  where not it.is_blank() and it.char_count() <= 120, "Enter a choice of up to 120 characters."

pub type Choices = List<Choice> where 2 <= it.size <= 6, "Enter two to six choices."

// A measure that has no district covers every precinct, as a contest does.
pub data MeasureDetails {
  label: Label,
  title: Title,
  question: Question,
  choices: Choices = ["Yes", "No"],
  district_id: Text? = none,
}

// Ballots list their measures by `position`.
pub data Measure { id: Text, details: MeasureDetails, position: Int }

// `note` is for voters, and goes in the notice.
pub data Withdrawal { at: Moment, note: Note }

pub data HistoryLine { at: Moment, user_id: Text, what: Text }

// The office's time zone isn't known, so a day counts as over once it has ended everywhere, which
// is twelve hours after it ends in UTC.
pub fn has_passed(day: time.Date, now: Moment) -> Bool { time.date(now - 12h) > day }
