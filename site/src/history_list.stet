// Who did what to a permit, newest first.
import avatar { Avatar }
import locale
import ../../src/history { Event }

pub view HistoryList(events: List<Event>) {
  <ol class="list history">
    for entry in events {
      <li>
        <Avatar name={entry.author}/>
        <div>
          <p class="what">{entry.what}</p>
          if not entry.note.is_blank() { <q>{entry.note}</q> }
          <small>"{entry.author} · {locale.date_time(entry.at)}"</small>
        </div>
      </li>
    }
  </ol>
}
