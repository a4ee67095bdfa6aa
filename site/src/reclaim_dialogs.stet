// The forms in which an officer reclaims water, or reverses that.
import calls { Seen }
import ../../share/reclaiming { OpenNotice, would_leave, would_restore }
import ../../share/units { Volume }
import ../../share/volumes { acre_feet }
import ../../src/history { Version }
import ../../src/permits { Details }
import ../../src/reclaims
import ./form_dialog { FormDialog }
import ./layout { Field }
import ./notice_views { Answer }
import ./standing_views { MissingReports, Shift }

pub view ReclaimDialog(permit: Details, seen: Seen<Version>, on.close) {
  <FormDialog
    label="Reclaim water"
    confirm="Reclaim the water"
    is_destructive
    on.submit={
      await Server.reclaims.reclaim(seen, form)
      on.close()
    }
    on.close={on.close()}
  >
    <h2>"Reclaim water"</h2>
    if permit.notice?.barred_by is some(limit) {
      <p class="alert">{limit.message()}</p>
    } else if permit.notice is some(notice) {
      <ReclaimPreview permit={permit} notice={notice}/>
    } else {
      <p class="alert">"The notice has ended."</p>
    }
    <Field label="Reason for the holder" name="note" required/>
  </FormDialog>
}

view ReclaimPreview(permit: Details, notice: OpenNotice) {
  live volume = permit.summary.volume
  live left = would_leave(notice.in_brief(), @volume, permit.years)
  live current = permit.years.current

  <Answer notice={notice.served}/>
  <MissingReports years={permit.summary.unreported}/>
  if @current.report is none and @current.excuse is none {
    <p class="muted">"Nothing has been reported for {@current.year} so far."</p>
  }
  <p>"This takes {acre_feet(@volume - @left)}."</p>
  <VolumeEffect permit={permit} volume={@left}/>
  if @left == 0 {
    <p class="alert danger">"That's all of it, so the permit will close."</p>
  }
}

pub view ReverseDialog(permit: Details, seen: Seen<Version>, notice_id: Str, on.close) {
  live past = permit.past_notices.first_where(it => it.id == notice_id)

  <FormDialog
    label="Reverse a reclaim"
    confirm="Reverse the reclaim"
    on.submit={
      await Server.reclaims.reverse(seen, notice_id, form)
      on.close()
    }
    on.close={on.close()}
  >
    <h2>"Reverse a reclaim"</h2>
    if @past?.ending is some(:reclaimed(taken)) and @past?.reversal is none {
      <p>"This returns {acre_feet(taken)}. The notice stays ended."</p>
      if would_restore(taken, permit.summary.volume) is some(volume) {
        <VolumeEffect permit={permit} volume={volume}/>
      }
      if permit.closed_by == notice_id {
        <p class="alert">"The permit will reopen."</p>
      } else if permit.summary.is_closed {
        <p class="alert warning">
          "The permit will stay closed, since this reclaim didn't close it."
        </p>
      }
    } else {
      <p class="alert">"It has been reversed."</p>
    }
    <Field label="Why the reclaim is reversed" name="note" required/>
  </FormDialog>
}

view VolumeEffect(permit: Details, volume: Volume) {
  (before, after) = (permit.summary.standing, permit.years.standing(volume))

  <dl class="figures effect">
    <Shift label="Whole permit" from={permit.summary.volume} to={volume}/>
    <Shift label="Acre-feet safe" from={before.safe} to={after.safe}/>
    <Shift label="Acre-feet lapsing" from={before.lapsing} to={after.lapsing}/>
  </dl>
}
