// Who did what to an election, newest first.
import avatar { Avatar }
import locale
import ../../src/history
import ./election_layout { ElectionLayout }

view HistoryScreen(
  election_id: Text,
  before: Text? = none,
) at "/office/{election_id}/history" in ElectionLayout {
  live page = await Server.history.list(election_id, before)

  <h2>"History"</h2>
  <ul class="list history">
    for entry in @page.entries {
      <li>
        <Avatar name={entry.who}/>
        <div>
          <p><strong>{entry.who}</strong>" {entry.what}"</p>
          <small>{locale.date_time(entry.at)}</small>
        </div>
      </li>
    }
  </ul>
  <nav class="row" aria-label="Pages">
    if before is not none { <a href="/office/{election_id}/history">"Newest"</a> }
    if @page.next is some(next) {
      <a class="end" href="/office/{election_id}/history?before={next}">"Older"</a>
    }
  </nav>
}
