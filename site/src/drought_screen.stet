// An officer picks a year and the permits that a drought hit, and excuses them together.
import calls { Seen }
import locale
import extra/data_table { DataTable }
import widgets/toasts
import ../../share/units { Volume, Year }
import ../../share/volumes { figure }
import ../../src/drought { Candidate }
import ../../src/history { Version }
import ./form_dialog { FormDialog }
import ./layout { Field, Shell }

const years_offered = 30

view DroughtScreen(edit year: Year? = none) at "/drought" in Shell {
  live found = await Server.drought.candidates(@year)

  <title>"Excuse a drought"</title>
  <header>
    <hgroup>
      <h1>"Excuse a drought"</h1>
      <p>
        "Choose the year, and tick the permits that it hit. Those already excused aren't listed."
      </p>
    </hgroup>
    <select aria-label="Year of the drought" value={@found.year} on.change={@year = value}>
      for choice in reverse @found.this_year - years_offered..=@found.this_year {
        <option value="{choice}">"{choice}"</option>
      }
    </select>
  </header>
  <CandidateTable year={@found.year} candidates={@found.permits} key={@found.year}/>
}

view CandidateTable(year: Year, candidates: List<Candidate>) {
  var is_confirming = false
  live columns = [
    data_table.column("number", "Permit", also_shows: ["place"]),
    data_table.column("holder", "Holder"),
    data_table.column("source", "Source", filter: true),
    data_table.column("used", "Used in {year}"),
    data_table.column("preview.after.lapsing", "Lapsing"),
    data_table.column("preview.after.at_risk", "At risk"),
    data_table.column("effect", "For the holder", has_data: false),
  ]
  live table = data_table.table(
    candidates,
    row => row.version.permit_id,
    @columns,
    default_sort: "number",
    selectable: true,
  )
  live chosen = @table.selected_rows()
  live decision = calls.deciding_on(@chosen.map(row => row.version))

  <DataTable
    table={@table}
    label="Permits"
    empty="No permit has {year} left to excuse."
    class="candidates"
  >
    view cell(row, field) { <Cell row={row} field={field}/> }
    view buttons() {
      <button class="primary" disabled={@chosen.is_empty()} on.click={@is_confirming = true}>
        "Excuse {@chosen.size.with_noun("permit", "permits")}"
      </button>
    }
  </DataTable>
  if @is_confirming {
    <DeclareDialog
      year={year}
      chosen={@chosen}
      seen={@decision.seen}
      on.done={@table.clear_selection()}
      on.close={@is_confirming = false}
    />
  }
}

view Cell(row: Candidate, field: Str) {
  (before, after) = (row.preview.before, row.preview.after)

  match field {
    "number" => <div>{row.number} <small class="below">{row.place}</small></div>
    "holder" => "{row.holder}"
    "source" => "{row.source}"
    "used" => "{row.used.map(figure) else "No report"}"
    "preview.after.lapsing" => <Change from={before.lapsing} to={after.lapsing}/>
    "preview.after.at_risk" => <Change from={before.at_risk} to={after.at_risk}/>
    else => if after.is_worse_than(before) {
      <span class="badge danger">"Worse off"</span>
    } else if row.preview.setback is not none {
      <span class="badge warning">"Worse off later"</span>
    } else if before.is_worse_than(after) {
      <span class="badge success">"Better off"</span>
    } else {
      <span class="muted">"No change yet"</span>
    }
  }
}

view Change(from: Volume, to: Volume) {
  if from == to { <span class="muted">{figure(to)}</span> } else { "{figure(from)} → {figure(to)}" }
}

view DeclareDialog(
  year: Year,
  chosen: List<Candidate>,
  seen: Seen<List<Version>>,
  on.done,
  on.close,
) {
  live count = chosen.size.with_noun("permit", "permits")
  live harmed = chosen.filter(row => row.preview.is_worse()).map(row => row.number)

  <FormDialog
    label="Excuse a drought"
    confirm="Excuse the year"
    on.submit={
      message = "{year} is excused for {@count}."
      await Server.drought.declare(seen, year, form)
      toasts.show(message, kind: :success)
      on.done()
      on.close()
    }
    on.close={on.close()}
  >
    <h2>"Excuse {year} for {@count}"</h2>
    if not @harmed.is_empty() {
      <p class="alert warning">
        "This leaves {locale.list(@harmed)} worse off, now or later, since use in an excused year doesn't count."
      </p>
    }
    <Field label="Note for the holders (optional)" name="note"/>
  </FormDialog>
}
