// The forms in which an officer excuses a year, or takes that back.
import calls { Seen }
import widgets/dialog
import ../../share/units { Year }
import ../../share/years { Reason, YearRecord }
import ../../src/excuses
import ../../src/history { Version }
import ../../src/permits { Details }
import ./layout { Field }
import ./standing_views { Effect }

pub view ExcuseDialog(permit: Details, seen: Seen<Version>, record: YearRecord, on.close) {
  live year = record.year

  <dialog.Dialog aria-label="Excuse a year" on.close={on.close()}>
    <form
      on.submit={
        await Server.excuses.grant(seen, @year, form)
        on.close()
      }
    >
      <h2>"Excuse {@year}"</h2>
      <p class="muted">
        "An excused year is skipped. It neither advances nor resets the count of unused years."
      </p>
      <ReasonField initial={record.request?.reason else :drought}/>
      <Field label="Note for the holder (optional)" name="note"/>
      <Effect preview={permit.years.preview(permit.summary.volume, @year, is_excused: true)}/>
      <footer>
        <button type="button" on.click={on.close()}>"Cancel"</button>
        <button class="primary">"Excuse the year"</button>
      </footer>
    </form>
  </dialog.Dialog>
}

pub view RevokeDialog(permit: Details, seen: Seen<Version>, year: Year, on.close) {
  <dialog.Dialog aria-label="Take back an excuse" on.close={on.close()}>
    <form
      on.submit={
        await Server.excuses.revoke(seen, year, form)
        on.close()
      }
    >
      <h2>"Count {year} again"</h2>
      <Field label="Why the excuse is taken back" name="note" required/>
      <Effect preview={permit.years.preview(permit.summary.volume, year, is_excused: false)}/>
      <footer>
        <button type="button" on.click={on.close()}>"Cancel"</button>
        <button class="primary">"Take back the excuse"</button>
      </footer>
    </form>
  </dialog.Dialog>
}

pub view ReasonField(initial: Reason) {
  <label>
    "Reason"
    <select name="reason" value={initial.name}>
      for reason in Reason.all { <option value={reason.name}>{reason.label()}</option> }
    </select>
  </label>
}
