// The forms in which an officer excuses a year, or takes that back.
import calls { Seen }
import widgets/dialog
import ../../share/lapse { Preview }
import ../../share/units { Year }
import ../../share/years { Reason }
import ../../src/excuses
import ../../src/history { Version }
import ./layout { Field }
import ./standing_views { Effect }

pub view ExcuseDialog(seen: Seen<Version>, year: Year, reason: Reason, preview: Preview, on.close) {
  <dialog.Dialog aria-label="Excuse a year" on.close={on.close()}>
    <form
      on.submit={
        await Server.excuses.grant(seen, year, form)
        on.close()
      }
    >
      <h2>"Excuse {year}"</h2>
      <p class="muted">
        "An excused year is skipped. It neither advances nor resets the count of unused years."
      </p>
      <ReasonField initial={reason}/>
      <Field label="Note for the holder (optional)" name="note"/>
      <Effect preview={preview}/>
      <footer>
        <button type="button" on.click={on.close()}>"Cancel"</button>
        <button class="primary">"Excuse the year"</button>
      </footer>
    </form>
  </dialog.Dialog>
}

pub view RevokeDialog(seen: Seen<Version>, year: Year, preview: Preview, on.close) {
  <dialog.Dialog aria-label="Take back an excuse" on.close={on.close()}>
    <form
      on.submit={
        await Server.excuses.revoke(seen, year, form)
        on.close()
      }
    >
      <h2>"Count {year} again"</h2>
      <Field label="Why the excuse is taken back" name="note" required/>
      <Effect preview={preview}/>
      <footer>
        <button type="button" on.click={on.close()}>"Cancel"</button>
        <button class="primary">"Take back the excuse"</button>
      </footer>
    </form>
  </dialog.Dialog>
}

pub view ReasonField(initial: Reason) {
  <label>
    "Reason"
    <select name="reason" value={initial.name}>
      for reason in Reason.all { <option value={reason.name}>{reason.label()}</option> }
    </select>
  </label>
}
