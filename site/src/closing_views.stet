// Closing a permit, and what's shown for one that's closed.
import calls { Seen }
import ../../share/volumes { acre_feet }
import ../../src/closing
import ../../src/history { Version }
import ../../src/permits { Details, Summary }
import ./form_dialog { FormDialog }
import ./layout { Field }

pub view CloseDialog(permit: Details, seen: Seen<Version>, on.close) {
  <FormDialog
    label="Close permit"
    confirm="Close it"
    is_destructive
    on.submit={
      await Server.closing.close(seen, form)
      on.close()
    }
    on.close={on.close()}
  >
    <h2>"Close permit {permit.summary.number}?"</h2>
    <p class="muted">
      "It will leave the register's totals, apart from what's been reclaimed, and take no more reports. Its record stays, and it can be reopened."
    </p>
    if permit.notice is not none {
      <p class="alert warning">"This ends the open notice, even if the permit is reopened."</p>
    }
    <Field label="Why it's closed" name="note" required/>
  </FormDialog>
}

pub view ClosedPermitCard(permit: Details) {
  live decision = calls.deciding_on(permit.version)

  <div class="card row">
    if permit.closed_by is none {
      <p>"This permit is closed. Its history says why."</p>
    } else {
      <p>
        "A reclaim closed this permit, and only reversing that reopens it. See its past notices."
      </p>
    }
    if permit.summary.reclaimed > 0 {
      <p class="reclaimed">"{acre_feet(permit.summary.reclaimed)} has been reclaimed."</p>
    }
    if permit.may_reopen {
      <button class="end" on.click={await Server.closing.reopen(@decision.seen)}>"Reopen"</button>
    }
  </div>
}

pub view ClosedPermits(summaries: List<Summary>) {
  if summaries.is_empty() { return }
  <details>
    <summary>{summaries.size.with_noun("closed permit", "closed permits")}</summary>
    <ul class="list">
      for closed in summaries {
        <li>
          <div>
            <a href="/permits/{closed.id}?tab=history">{closed.place}</a>
            <small>
              "Permit {closed.number} · {closed.holder} · {closed.source}"
              if closed.reclaimed > 0 { " · {acre_feet(closed.reclaimed)} reclaimed" }
            </small>
          </div>
        </li>
      }
    </ul>
  </details>
}
