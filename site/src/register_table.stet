// Every open permit, for an officer. The totals above the table follow its search and its filters.
import browser
import icons { Icon }
import extra/data_table { DataTable, FilterOption, Query }
import ../../share/units { AcreFeet }
import ../../share/volumes { figure }
import ../../src/permits { Listed, Summary }
import ./register_sheet { sheet_of }
import ./standing_views { Figure, SplitBar, StatusBadge }

const statuses = [
  FilterOption { value: "lapsing", label: "Lapsing" },
  FilterOption { value: "at_risk", label: "At risk" },
  FilterOption { value: "safe", label: "Safe" },
]

const report_states = [
  FilterOption { value: "true", label: "Missing" },
  FilterOption { value: "false", label: "All in" },
]

pub view RegisterTable(open: List<Listed>, closed: List<Summary>, query: Query, on.query: Query) {
  live summaries = open.map(it => it.summary)
  live under_notice = Set.of(open.filter_map(it => it.notice.map(_ => it.id)))
  live columns = [
    data_table.column("number", "Permit", also_shows: ["place"]),
    data_table.column("holder", "Holder"),
    data_table.column("source", "Source", filter: true),
    data_table.column("status", "Status", options: statuses),
    data_table.column("volume", "Volume"),
    data_table.column("standing.safe", "Safe"),
    data_table.column("standing.lapsing", "Lapsing"),
    data_table.column("standing.at_risk", "At risk"),
    data_table.column("reclaimed", "Reclaimed"),
    data_table.column("lacks_reports", "Reports", options: report_states),
  ]
  live table = data_table.table(
    @summaries,
    row => row.id,
    @columns,
    query,
    default_sort: "-standing.lapsing",
    on.query: on.query(value),
  )

  // This one is never drawn. It picks the closed permits that count toward the total reclaimed.
  live closed_table = data_table.table(closed, row => row.id, @columns, query)

  if not (open.is_empty() and closed.is_empty()) {
    <Totals
      shown={@table.matching_rows()}
      closed={@closed_table.matching_rows()}
      out_of={open.size}
    />
  }
  <DataTable
    table={@table}
    label="Permits"
    empty="No permits have been entered yet."
    class="register"
  >
    view cell(row, field) {
      <Cell row={row} has_notice={@under_notice.has(row.id)} field={field}/>
    }
    view buttons() {
      <button
        disabled={@table.total == 0}
        on.click={Files.download(File([sheet_of(@table.matching_rows())], "water-permits.csv"))}
      >
        <Icon name={icons.download}/>
        "Download"
      </button>
    }
  </DataTable>
}

view Cell(row: Summary, has_notice: Bool, field: Str) {
  match field {
    "number" => <div>
      <a class="row-link" href="/permits/{row.id}">{row.number}</a>
      <small class="below">{row.place}</small>
    </div>
    "holder" => "{row.holder}"
    "source" => "{row.source}"
    "status" => <div>
      <StatusBadge status={row.status}/>
      if has_notice { <small class="below has-notice">"Notice open"</small> }
    </div>
    "volume" => "{figure(row.volume)}"
    "standing.safe" => "{figure(row.standing.safe)}"
    "standing.lapsing" => <Loss volume={row.standing.lapsing}/>
    "standing.at_risk" => <Loss volume={row.standing.at_risk}/>
    "reclaimed" => <Loss volume={row.reclaimed}/>
    else => if row.lacks_reports {
      <span class="warning">"{row.unreported.size} missing"</span>
    } else {
      <span class="muted">"All in"</span>
    }
  }
}

view Loss(volume: AcreFeet) {
  if volume == 0 { <span class="muted">"0"</span> } else { <strong>{figure(volume)}</strong> }
}

view Totals(shown: List<Summary>, closed: List<Summary>, out_of: Int) {
  live safe = shown.sum(row => row.standing.safe)
  live lapsing = shown.sum(row => row.standing.lapsing)
  live at_risk = shown.sum(row => row.standing.at_risk)
  live reclaimed = shown.sum(row => row.reclaimed) + closed.sum(row => row.reclaimed)
  live count = out_of.with_noun("permit", "permits")

  <div class="card stack totals">
    <dl class="figures">
      <Figure
        label={if shown.size == out_of { @count } else { "{shown.size} of {@count}" }}
        volume={shown.sum(row => row.volume)}
      />
      <Figure label="Safe" key_class="safe" volume={@safe}/>
      <Figure label="Of that, at risk" key_class="at-risk" volume={@at_risk}/>
      <Figure label="Lapsing" key_class="lapsing" volume={@lapsing}/>
      <Figure label="Reclaimed, counting closed permits" volume={@reclaimed}/>
    </dl>
    <SplitBar safe={@safe} at_risk={@at_risk} lapsing={@lapsing}/>
  </div>
}
