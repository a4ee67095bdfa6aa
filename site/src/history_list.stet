// Who did what to a permit, newest first.
import avatar { Avatar }
import locale
import ../../src/history { Events }

pub view HistoryList(page: Events, edit before: Text?) {
  <ol class="list history">
    for entry in page.events {
      <li>
        <Avatar name={entry.author}/>
        <div>
          <p class="what">{entry.what}</p>
          if not entry.note.is_blank() { <q>{entry.note}</q> }
          <small>"{entry.author} · {locale.date_time(entry.at)}"</small>
        </div>
      </li>
    }
  </ol>
  if @before is not none or page.older is not none {
    <div class="row">
      <button disabled={@before is none} on.click={@before = none}>"Latest entries"</button>
      <button disabled={page.older is none} on.click={@before = page.older}>"Older entries"</button>
    </div>
  }
}
