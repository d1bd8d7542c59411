// The notices that go above a ballot.
import icons { Icon }
import locale
import ../../src/notices { Notice }

pub view NoticeList(notices: List<Notice>) {
  for notice in notices key (notice.contest_id, notice.candidate_id) {
    <div class="alert warning notice" role="note">
      <Icon name={icons.megaphone}/>
      <div>
        <strong>
          "{notice.name} has withdrawn from the contest for {notice.contest} ({notice.area})."
        </strong>
        <p>"This ballot was already printed, so the name is still on it."</p>
        if not notice.note.is_blank() { <p class="note">{notice.note}</p> }
        <small>"Posted {locale.moment_date(notice.at, :long)}"</small>
      </div>
    </div>
  }
}
