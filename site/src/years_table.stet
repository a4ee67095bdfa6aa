// A permit's years, newest first, with the buttons for whatever this person may do to each.
import fields
import extra/data_table
import ../../share/units { Volume, Year }
import ../../share/volumes { figure }
import ../../share/years { YearRecord }
import ../../src/permits { Details }

data Line { year: Year, used: Volume? }

Line is fields.Fields

pub view YearsTable(permit: Details, on.report: Year) {
  live lines =
    permit.years.all().map(record => Line { year: record.year, used: record.report?.used })
  live columns = [
    data_table.column("year", "Year"),
    data_table.column("used", "Acre-feet used"),
    data_table.column("notes", "Notes", cell_class: "wrap", has_data: false),
    data_table.actions_column("Actions", width: 120),
  ]
  live table = data_table.table(@lines, line => "{line.year}", @columns, default_sort: "-year")

  <data_table.Table table={@table} label="Years" class="years">
    view cell(line, field) {
      record = permit.years.find(line.year) else return
      match field {
        "year" => "{record.year}"
        "used" => <Used record={record} volume={permit.summary.volume}/>
        "notes" => <span>{record.report?.note else ""}</span>
        else => <Buttons permit={permit} record={record} on.report={on.report(record.year)}/>
      }
    }
  </data_table.Table>
  if @table.page_count > 1 { <data_table.Footer table={@table}/> }
}

view Used(record: YearRecord, volume: Volume) {
  if record.report is some(report) {
    if report.used > volume { <span class="badge danger">"Over the permit"</span> " " }
    "{figure(report.used)}"
  } else {
    <span class="muted">"No report"</span>
  }
}

view Buttons(permit: Details, record: YearRecord, on.report) {
  if permit.may_report {
    verb = if record.report is none { "Report" } else { "Change" }
    <button class="small" aria-label="{verb} {record.year}" on.click={on.report()}>{verb}</button>
  }
}
