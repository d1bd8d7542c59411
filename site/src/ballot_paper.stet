// A ballot, drawn as it looks on paper.
import locale
import ../../src/ballot { Ballot, ListedMeasure, Section }
import ../../src/notices { CandidateNotice, MeasureNotice }
import ./notice_list { NoticeList }

// The start of a ballot's fingerprint, which is short enough to compare by eye.
pub fn proof_code(fingerprint: Str) -> Text { fingerprint.first_bytes(8).upper_ascii() }

pub view BallotWithNotices(
  ballot: Ballot,
  notices: List<CandidateNotice>,
  measure_notices: List<MeasureNotice>,
  footnote: Str,
) {
  <div class="stack with-notices">
    <NoticeList notices={notices} measure_notices={measure_notices}/>
    <BallotPaper
      ballot={ballot}
      notices={notices}
      measure_notices={measure_notices}
      footnote={footnote}
    />
  </div>
}

view BallotPaper(
  ballot: Ballot,
  notices: List<CandidateNotice>,
  measure_notices: List<MeasureNotice>,
  footnote: Str,
) {
  <article class="paper light" aria-label="Sample ballot">
    <header>
      <p class="stamp">"Sample ballot"</p>
      <h2>{ballot.election.title}</h2>
      <p>"{ballot.election.jurisdiction} · {locale.date(ballot.election.date, :full)}"</p>
      <p class="precinct">"Precinct {ballot.precinct_number} · {ballot.precinct_name}"</p>
    </header>
    if ballot.sections.is_empty() and ballot.measures.is_empty() {
      <p class="nothing">"This precinct has no contests or measures."</p>
    }
    <div class="contests">
      for section in ballot.sections { <ContestBox section={section} notices={notices}/> }
    </div>
    for measure in ballot.measures {
      <MeasureBox
        measure={measure}
        is_withdrawn={measure_notices.any(it => it.measure_id == measure.id)}
      />
    }
    <footer>{footnote}</footer>
  </article>
}

view ContestBox(section: Section, notices: List<CandidateNotice>) {
  <section class="contest">
    <header>
      <h3>{section.title}</h3>
      <p>
        <span class="area">{section.area}</span>
        <span class="seats">
          if section.seats == 1 { "Vote for one" } else { "Vote for up to {section.seats}" }
        </span>
      </p>
    </header>
    if section.candidates.is_empty() { <p class="nothing">"No candidate is running."</p> }
    <ol>
      for candidate in section.candidates key candidate.id {
        <li>
          <div>
            <span class="name">{candidate.details.name}</span>
            <small>{candidate.details.party}</small>
          </div>
          if notices.any(
            it => it.contest_id == section.contest_id and it.candidate_id == candidate.id
          ) {
            <span class="badge warning">"Withdrawn"</span>
          }
        </li>
      }
    </ol>
  </section>
}

view MeasureBox(measure: ListedMeasure, is_withdrawn: Bool) {
  <section class="measure">
    <header>
      <h3>"{measure.label}: {measure.title}"</h3>
      <p>
        <span class="area">{measure.area}</span>
        if is_withdrawn { <span class="badge warning">"Withdrawn"</span> }
      </p>
    </header>
    <p class="question">{measure.question}</p>
    <ol>
      for choice in measure.choices { <li><div class="choice">{choice}</div></li> }
    </ol>
  </section>
}
