// A ballot, drawn as it looks on paper.
import locale
import ../../src/ballot { Ballot, Section }

// The start of a ballot's fingerprint, which is short enough to compare by eye.
pub fn proof_code(fingerprint: Str) -> Text { fingerprint.first_bytes(8).upper_ascii() }

pub view BallotPaper(ballot: Ballot, footnote: Str) {
  <article class="paper light" aria-label="Sample ballot">
    <header>
      <p class="stamp">"Sample ballot"</p>
      <h2>{ballot.election.title}</h2>
      <p>"{ballot.election.jurisdiction} · {locale.date(ballot.election.date, :full)}"</p>
      <p class="precinct">"Precinct {ballot.precinct_number} · {ballot.precinct_name}"</p>
    </header>
    if ballot.sections.is_empty() { <p class="nothing">"This precinct has no contests."</p> }
    <div class="contests">
      for section in ballot.sections { <ContestBox section={section}/> }
    </div>
    <footer>{footnote}</footer>
  </article>
}

view ContestBox(section: Section) {
  <section class="contest">
    <header>
      <h3>{section.title}</h3>
      <p>
        <span class="area">{section.area}</span>
        <span class="seats">
          if section.seats == 1 { "Vote for one" } else { "Vote for up to {section.seats}" }
        </span>
      </p>
    </header>
    if section.candidates.is_empty() { <p class="nothing">"No candidate is running."</p> }
    <ol>
      for candidate in section.candidates key candidate.id {
        <li>
          <div>
            <span class="name">{candidate.details.name}</span>
            <small>{candidate.details.party}</small>
          </div>
        </li>
      }
    </ol>
  </section>
}
