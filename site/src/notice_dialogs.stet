// The dialogs that a permit's screen can open about a notice.
import calls { Seen }
import editing { Draft }
import ../../share/reclaiming { fewest_days, most_days }
import ../../share/volumes { acre_feet }
import ../../src/answers
import ../../src/history { Version }
import ../../src/notices
import ../../src/permits { Details }
import ./form_dialog { FormDialog }
import ./layout { Field }
import ./reclaim_dialogs { ReclaimDialog, ReverseDialog }
import ./standing_views { MissingReports }

pub type NoticeJob = serve | withdraw | answer(notice_id: Text) | reclaim | reverse(notice_id: Text)

pub view NoticeDialog(permit: Details, seen: Seen<Version>, job: NoticeJob, on.close) {
  match job {
    :serve => <ServeDialog permit={permit} seen={seen} on.close={on.close()}/>
    :withdraw => <WithdrawDialog seen={seen} on.close={on.close()}/>
    :answer(notice_id) => <AnswerDialog
      permit={permit}
      notice_id={notice_id}
      on.close={on.close()}
    />
    :reclaim => <ReclaimDialog permit={permit} seen={seen} on.close={on.close()}/>
    :reverse(notice_id) => <ReverseDialog
      permit={permit}
      seen={seen}
      notice_id={notice_id}
      on.close={on.close()}
    />
  }
}

view ServeDialog(permit: Details, seen: Seen<Version>, on.close) {
  live lapsing = permit.summary.standing.lapsing

  <FormDialog
    label="Serve a notice"
    confirm="Serve the notice"
    on.submit={
      await Server.notices.serve(seen, form)
      on.close()
    }
    on.close={on.close()}
  >
    <h2>"Serve a notice"</h2>
    <p class="muted">
      "{acre_feet(@lapsing)} is lapsing. The holder will be emailed, and has {fewest_days} to {most_days} days to answer. Nothing is taken until an officer reclaims it after that."
    </p>
    <MissingReports years={permit.summary.unreported}/>
    <Field label="Acre-feet to reclaim" name="amount" inputmode="decimal" required autofocus/>
    <Field
      label="Last day to answer"
      name="last_day"
      type="date"
      value={permit.today.plus_days(fewest_days)}
      required
    />
    <Field label="Reason for the holder" name="note" required/>
  </FormDialog>
}

view WithdrawDialog(seen: Seen<Version>, on.close) {
  <FormDialog
    label="Withdraw the notice"
    confirm="Withdraw it"
    on.submit={
      await Server.notices.withdraw(seen, form)
      on.close()
    }
    on.close={on.close()}
  >
    <h2>"Withdraw the notice?"</h2>
    <p class="muted">"The holder will be emailed. Reclaiming anything would take a new notice."</p>
    <Field label="Why the notice is withdrawn" name="note" required/>
  </FormDialog>
}

view AnswerDialog(permit: Details, notice_id: Str, on.close) {
  var draft = Draft.of(permit.notice?.served.answer)

  <FormDialog
    label="Answer the notice"
    confirm="Save answer"
    edits={edit @draft}
    key={notice_id}
    on.submit={
      await Server.answers.save(permit.summary.id, notice_id, form)
      on.close()
    }
    on.close={on.close()}
  >
    <h2>"Answer the notice"</h2>
    <p class="muted">
      "An officer sees this before deciding, and you can change it until the last day ends. It moves no figure, so also report your use, or ask for a year to be excused."
    </p>
    <div>
      <label>"Your answer" <textarea value={edit @draft} required autofocus></textarea></label>
    </div>
  </FormDialog>
}
