// The form in which a holder reports a year's use.
import editing { Draft }
import ../../share/volumes { acre_feet }
import ../../share/years { YearRecord }
import ../../src/permits { Details }
import ../../src/reports
import ./form_dialog { FormDialog }
import ./layout { Field }

pub view ReportDialog(permit: Details, record: YearRecord, on.saved, on.close) {
  var draft = Draft.of(record.report)
  live year = record.year
  live volume = permit.summary.volume

  <FormDialog
    label="Report use"
    confirm="Save report"
    edits={edit @draft}
    key={@year}
    on.submit={
      await Server.reports.save(permit.summary.id, @year, form)
      on.saved()
      on.close()
    }
    on.close={on.close()}
  >
    <h2>"Water used in {@year}"</h2>
    if @year == permit.years.current.year {
      <p class="muted">"Enter the total so far. You can update it as the year goes on."</p>
    }
    <Field label="Acre-feet used" inputmode="decimal" value={edit @draft.used} required autofocus/>
    if record.finding is some(finding) {
      <p class="alert">
        "An officer found the year's use to be {acre_feet(finding.used)}. While that finding stands, your report moves no figure."
      </p>
    } else if @draft.used.value() is some(used) and used > @volume {
      if @year < permit.years.current.year {
        <p class="muted">"That's {acre_feet(used - @volume)} above today's volume."</p>
      } else {
        <p class="alert warning">
          "That's {acre_feet(used - @volume)} more than the permit allows."
        </p>
      }
    }
    <Field label="Note (optional)" value={edit @draft.note}/>
  </FormDialog>
}
