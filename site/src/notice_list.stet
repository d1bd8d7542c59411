// The notices that go above a ballot.
import icons { Icon }
import locale
import ../../src/notices { CandidateNotice, MeasureNotice }

pub view NoticeList(notices: List<CandidateNotice>, measure_notices: List<MeasureNotice>) {
  for notice in notices key (notice.contest_id, notice.candidate_id) {
    <NoticeBox kept="name" note={notice.note} at={notice.at}>
      "{notice.name} has withdrawn from the contest for {notice.contest} ({notice.area})."
    </NoticeBox>
  }
  for notice in measure_notices {
    <NoticeBox kept="measure" note={notice.note} at={notice.at}>
      "{notice.label}, {notice.title}, has been withdrawn."
    </NoticeBox>
  }
}

view NoticeBox(kept: Str, note: Str, at: Moment, children: view()) {
  <div class="alert warning notice" role="note">
    <Icon name={icons.megaphone}/>
    <div>
      <strong>children()</strong>
      <p>"This ballot was already printed, so the {kept} is still on it."</p>
      if not note.is_blank() { <p class="note">{note}</p> }
      <small>"Posted {locale.moment_date(at, :long)}"</small>
    </div>
  </div>
}
