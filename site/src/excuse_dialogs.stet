// The forms in which an officer excuses a year, or takes that back.
import calls { Seen }
import ../../share/lapse { Preview }
import ../../share/units { Year }
import ../../share/years { Reason }
import ../../src/excuses
import ../../src/history { Version }
import ./form_dialog { FormDialog }
import ./layout { Field }
import ./standing_views { Effect }

pub view ExcuseDialog(seen: Seen<Version>, year: Year, reason: Reason, preview: Preview, on.close) {
  <FormDialog
    label="Excuse a year"
    confirm="Excuse the year"
    on.submit={
      await Server.excuses.grant(seen, year, form)
      on.close()
    }
    on.close={on.close()}
  >
    <h2>"Excuse {year}"</h2>
    <p class="muted">
      "An excused year is skipped. It neither advances nor resets the count of unused years."
    </p>
    <ReasonField initial={reason}/>
    <Field label="Note for the holder (optional)" name="note"/>
    <Effect preview={preview}/>
  </FormDialog>
}

pub view RevokeDialog(seen: Seen<Version>, year: Year, preview: Preview, on.close) {
  <FormDialog
    label="Take back an excuse"
    confirm="Take back the excuse"
    on.submit={
      await Server.excuses.revoke(seen, year, form)
      on.close()
    }
    on.close={on.close()}
  >
    <h2>"Count {year} again"</h2>
    <Field label="Why the excuse is taken back" name="note" required/>
    <Effect preview={preview}/>
  </FormDialog>
}

pub view ReasonField(initial: Reason) {
  <label>
    "Reason"
    <select name="reason" value={initial.name}>
      for reason in Reason.all { <option value={reason.name}>{reason.label()}</option> }
    </select>
  </label>
}
