// The forms in which a holder asks for a year to be excused, and an officer declines.
import calls { Seen }
import ../../share/units { Year }
import ../../src/excuses
import ../../src/history { Version }
import ../../src/permits { Details }
import ../../src/requests
import ./excuse_dialogs { ReasonField }
import ./form_dialog { FormDialog }
import ./layout { Field }
import ./standing_views { Effect }

pub view AskDialog(permit: Details, year: Year, on.close) {
  // allow(unchecked-edit): The fields never show saved values, and a waiting request isn't replaced.
  <FormDialog
    label="Ask for a year to be excused"
    confirm="Send request"
    on.submit={
      await Server.requests.ask(permit.summary.id, year, form)
      on.close()
    }
    on.close={on.close()}
  >
    <h2>"Ask for {year} to be excused"</h2>
    <p class="muted">
      "If an officer agrees, the year is skipped, and your figures change like this."
    </p>
    <Effect preview={permit.years.preview(permit.summary.volume, year, is_excused: true)}/>
    <ReasonField initial={:conservation}/>
    <Field label="What happened" name="note" required/>
  </FormDialog>
}

pub view DeclineDialog(seen: Seen<Version>, year: Year, on.close) {
  <FormDialog
    label="Decline a request"
    confirm="Decline the request"
    on.submit={
      await Server.excuses.decline(seen, year, form)
      on.close()
    }
    on.close={on.close()}
  >
    <h2>"Decline to excuse {year}"</h2>
    <Field label="Why it's declined" name="note" required/>
  </FormDialog>
}
