// A permit's years, newest first, with the buttons for whatever this person may do to each.
import calls
import fields
import extra/data_table
import ../../share/units { Volume, Year }
import ../../share/volumes { figure }
import ../../share/years { YearRecord, Years }
import ../../src/permits { Details }
import ../../src/requests
import ./year_dialogs { Job, YearJob }

data Line { year: Year, used: Volume? }

Line is fields.Fields

pub view YearsTable(permit: Details, on.choose: YearJob) {
  live lines = permit.years.all().map(record => Line { year: record.year, used: record.total() })
  live columns = [
    data_table.column("year", "Year", width: 90),
    data_table.column("used", "Acre-feet used"),
    data_table.column("role", "How it counts", has_data: false),
    data_table.column("notes", "Notes", cell_class: "wrap", has_data: false),
    data_table.actions_column("Actions", width: 290),
  ]
  live table = data_table.table(@lines, line => "{line.year}", @columns, default_sort: "-year")

  <data_table.Table table={@table} label="Years" class="years">
    view cell(line, field) {
      record = permit.years.find(line.year) else return
      match field {
        "year" => "{record.year}"
        "used" => <Used
          record={record}
          volume={permit.summary.volume}
          this_year={permit.summary.year}
        />
        "role" => <Role record={record} years={permit.years}/>
        "notes" => <Notes record={record}/>
        else => <Buttons
          permit={permit}
          record={record}
          on.choose={on.choose(YearJob { job: value, year: record.year })}
        />
      }
    }
  </data_table.Table>
  if @table.page_count > 1 { <data_table.Footer table={@table}/> }
}

view Used(record: YearRecord, volume: Volume, this_year: Year) {
  if record.total() is some(used) {
    if used > volume {
      // A year that has ended may have been within the volume that the permit had then.
      if record.year < this_year {
        <small class="muted">"Above today's volume"</small>
      } else {
        <span class="badge danger">"Over the permit"</span>
      }
      " "
    }
    if record.finding is not none { <span class="badge">"Finding"</span> " " }
    "{figure(used)}"
    if record.finding is not none and record.report is some(report) {
      " " <small class="below">"Reported {figure(report.used)}"</small>
    }
  } else {
    <span class="muted">"No report"</span>
  }
}

view Role(record: YearRecord, years: Years) {
  match years.role_of(record) {
    :excused => <span class="badge">"Excused: {record.excuse?.reason.name else ""}"</span>
    :current => "In progress"
    :counted => "Counted"
    :earlier => <span class="muted">"Before the last five"</span>
  }
}

view Notes(record: YearRecord) {
  if record.request is some(request) {
    if request.refusal is some(refusal) {
      <p class="danger">"Request declined: {refusal}"</p>
    } else {
      <p><span class="badge warning">"Excuse requested"</span> " {request.note}"</p>
    }
  }
  if record.finding is some(finding) {
    <p><span class="badge">"Reason for finding"</span> " {finding.note}"</p>
  }
  for i, note in [record.excuse?.note else "", record.report?.note else ""] key i {
    if not note.is_blank() { <p>{note}</p> }
  }
}

view Buttons(permit: Details, record: YearRecord, on.choose: Job) {
  <div class="row year-buttons">
    if permit.may_decide {
      if record.year < permit.summary.year {
        <FindingButtons record={record} on.choose={on.choose(value)}/>
      }
      <OfficerButtons record={record} on.choose={on.choose(value)}/>
    } else {
      <HolderButtons permit={permit} record={record} on.choose={on.choose(value)}/>
    }
  </div>
}

view HolderButtons(permit: Details, record: YearRecord, on.choose: Job) {
  live decision = calls.deciding_on(permit.version)
  live year = record.year

  if permit.may_ask and record.is_waiting() {
    <YearButton
      verb="Withdraw request"
      year={@year}
      class="ghost"
      on.click={await Server.requests.withdraw(@decision.seen, @year)}
    />
  } else if permit.may_ask and permit.years.role_of(record) is :current | :counted {
    <YearButton verb="Ask to excuse" year={@year} class="ghost" on.click={on.choose(:ask)}/>
  }
  if permit.may_report {
    verb = if record.report is none { "Report" } else { "Change" }
    <YearButton verb={verb} year={@year} on.click={on.choose(:report)}/>
  }
}

view OfficerButtons(record: YearRecord, on.choose: Job) {
  if record.excuse is not none {
    <YearButton verb="Count again" year={record.year} on.click={on.choose(:revoke)}/>
  } else if record.is_waiting() {
    <YearButton verb="Decline" year={record.year} class="ghost" on.click={on.choose(:decline)}/>
    <YearButton verb="Approve" year={record.year} on.click={on.choose(:excuse)}/>
  } else {
    <YearButton verb="Excuse" year={record.year} on.click={on.choose(:excuse)}/>
  }
}

view FindingButtons(record: YearRecord, on.choose: Job) {
  if record.finding is none {
    <YearButton verb="Enter finding" year={record.year} class="ghost" on.click={on.choose(:find)}/>
  } else {
    <YearButton
      verb="Withdraw finding"
      year={record.year}
      class="ghost"
      on.click={on.choose(:withdraw_finding)}
    />
    <YearButton verb="Change finding" year={record.year} class="ghost" on.click={on.choose(:find)}/>
  }
}

view YearButton(verb: Str, year: Year, ...button) {
  <button class="small" aria-label="{verb} {year}" ...>{verb}</button>
}
