// The open notices, with the earliest last day first. Each is decided on its permit's screen.
import locale
import extra/data_table { DataTable }
import ../../share/volumes { figure }
import ../../src/open_notices { NoticeRow }
import ./layout { Shell }

view NoticesScreen() at "/notices" in Shell {
  live rows = await Server.open_notices.list()
  live columns = [
    data_table.column("number", "Permit", also_shows: ["place"]),
    data_table.column("holder", "Holder"),
    data_table.column("last_day", "Last day"),
    data_table.column("amount", "At most"),
    data_table.column("would_take", "Would take today"),
    data_table.column("is_answered", "Answer"),
    data_table.column("group", "Can it be reclaimed?", searchable: false),
  ]
  live table =
    data_table.table(@rows, row => row.permit_id, @columns, default_sort: "last_day,number")

  <title>"Open notices"</title>
  <hgroup>
    <h1>"Open notices"</h1>
    <p>"Volumes are in acre-feet, and days go by UTC."</p>
  </hgroup>
  <DataTable table={@table} label="Open notices" empty="No notice is open." class="open-notices">
    view cell(row, field) { <Cell row={row} field={field}/> }
  </DataTable>
}

view Cell(row: NoticeRow, field: Str) {
  match field {
    "number" => <div>
      <a class="row-link" href="/permits/{row.permit_id}">{row.number}</a>
      <small class="below">{row.place}</small>
    </div>
    "holder" => "{row.holder}"
    "last_day" => "{locale.date(row.last_day)}"
    "amount" => "{figure(row.amount)}"
    "would_take" => "{figure(row.would_take)}"
    "is_answered" => if row.is_answered {
      <span class="badge">"Answered"</span>
    } else {
      <span class="muted">"No answer"</span>
    }
    else => if row.obstacle is some(obstacle) {
      <span class="muted">{obstacle.label()}</span>
    } else {
      <span class="badge success">
        {if row.is_own { "Ready for another officer" } else { "Ready" }}
      </span>
    }
  }
}
