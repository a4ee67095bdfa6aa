// A permit's years, newest first, with the buttons for whatever this person may do to each.
import fields
import extra/data_table
import ../../share/units { Volume, Year }
import ../../share/volumes { figure }
import ../../share/years { YearRecord, Years }
import ../../src/permits { Details }
import ./permit_dialogs { Job, YearJob }

data Line { year: Year, used: Volume? }

Line is fields.Fields

pub view YearsTable(permit: Details, on.choose: YearJob) {
  live lines =
    permit.years.all().map(record => Line { year: record.year, used: record.report?.used })
  live columns = [
    data_table.column("year", "Year", width: 90),
    data_table.column("used", "Acre-feet used"),
    data_table.column("role", "How it counts", has_data: false),
    data_table.column("notes", "Notes", cell_class: "wrap", has_data: false),
    data_table.actions_column("Actions", width: 240),
  ]
  live table = data_table.table(@lines, line => "{line.year}", @columns, default_sort: "-year")

  <data_table.Table table={@table} label="Years" class="years">
    view cell(line, field) {
      record = permit.years.find(line.year) else return
      match field {
        "year" => "{record.year}"
        "used" => <Used record={record} volume={permit.summary.volume}/>
        "role" => <Role record={record} years={permit.years}/>
        "notes" => <Notes record={record}/>
        else => <Buttons
          permit={permit}
          record={record}
          on.choose={on.choose(YearJob { job: value, year: record.year })}
        />
      }
    }
  </data_table.Table>
  if @table.page_count > 1 { <data_table.Footer table={@table}/> }
}

view Used(record: YearRecord, volume: Volume) {
  if record.report is some(report) {
    if report.used > volume { <span class="badge danger">"Over the permit"</span> " " }
    "{figure(report.used)}"
  } else {
    <span class="muted">"No report"</span>
  }
}

view Role(record: YearRecord, years: Years) {
  match years.role_of(record) {
    :excused => <span class="badge">"Excused: {record.excuse?.reason.name else ""}"</span>
    :current => "In progress"
    :counted => "Counted"
    :earlier => <span class="muted">"Before the last five"</span>
  }
}

view Notes(record: YearRecord) {
  for i, note in [record.excuse?.note else "", record.report?.note else ""] key i {
    if not note.is_blank() { <p>{note}</p> }
  }
}

view Buttons(permit: Details, record: YearRecord, on.choose: Job) {
  live year = record.year

  <div class="row year-buttons">
    if permit.may_report {
      verb = if record.report is none { "Report" } else { "Change" }
      <YearButton verb={verb} year={@year} on.click={on.choose(:report)}/>
    }
    if permit.may_decide {
      if record.excuse is none {
        <YearButton verb="Excuse" year={@year} on.click={on.choose(:excuse)}/>
      } else {
        <YearButton verb="Count again" year={@year} on.click={on.choose(:revoke)}/>
      }
    }
  </div>
}

view YearButton(verb: Str, year: Year, ...button) {
  <button class="small" aria-label="{verb} {year}" ...>{verb}</button>
}
