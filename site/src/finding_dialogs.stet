// The forms in which an officer enters a finding, changes it or withdraws it.
import calls { Seen }
import ../../share/lapse { Preview }
import ../../share/units { Volume, Year }
import ../../share/volumes { acre_feet }
import ../../share/years { YearRecord }
import ../../src/findings
import ../../src/history { Version }
import ../../src/permits { Details }
import ./form_dialog { FormDialog }
import ./layout { Field }
import ./standing_views { Effect }

pub view FindingDialog(permit: Details, record: YearRecord, seen: Seen<Version>, on.close) {
  var typed: Volume? = record.finding?.used

  <FormDialog
    label="Finding"
    confirm="Save finding"
    on.submit={
      await Server.findings.save(seen, record.year, form)
      on.close()
    }
    on.close={on.close()}
  >
    <h2>"Finding for {record.year}"</h2>
    <p class="muted">
      "The year's total use, which counts in place of the holder's report. "
      if record.report is some(report) {
        "They reported {acre_feet(report.used)}."
      } else {
        "They haven't made one."
      }
      if record.finding is some(finding) { " The finding on record is {acre_feet(finding.used)}." }
    </p>
    <Field
      label="Acre-feet found"
      name="used"
      inputmode="decimal"
      value={edit @typed}
      required
      autofocus
    />
    <Field label="Reason for the holder" name="note" required/>
    if @typed is some(used) {
      <Effect preview={permit.years.preview_finding(permit.summary.volume, record.year, used)}/>
    }
  </FormDialog>
}

pub view WithdrawFindingDialog(seen: Seen<Version>, year: Year, preview: Preview, on.close) {
  <FormDialog
    label="Withdraw a finding"
    confirm="Withdraw the finding"
    on.submit={
      await Server.findings.withdraw(seen, year, form)
      on.close()
    }
    on.close={on.close()}
  >
    <h2>"Withdraw the finding for {year}"</h2>
    <p class="muted">"The holder's report will count again, or no use if there isn't one."</p>
    <Field label="Why the finding is withdrawn" name="note" required/>
    <Effect preview={preview}/>
  </FormDialog>
}
