// How a permit's open notice and its past ones are shown.
import locale
import ../../share/lapse { Standing }
import ../../share/reclaiming { Notice, NoticeInBrief, OpenNotice, PastNotice, would_take }
import ../../share/volumes { acre_feet }
import ../../src/permits { Details }
import ./notice_dialogs { NoticeJob }
import ./standing_views { Figure }

pub view NoticeAlert(notice: NoticeInBrief, standing: Standing) {
  <p class="alert danger notice">
    if notice.barred_by is some(limit) {
      {limit.message()}
    } else {
      "Notice: up to {acre_feet(notice.amount)} can be reclaimed after {locale.date(notice.last_day, :long)}. "
      "Today that would take {acre_feet(would_take(notice, standing))}."
    }
  </p>
}

pub view OpenNoticeCard(permit: Details, notice: OpenNotice, on.choose: NoticeJob) {
  (served, brief) = (notice.served, notice.in_brief())

  <div class="card stack notice">
    <h2>"Notice to reclaim water"</h2>
    <dl class="figures">
      <Figure label="At most" volume={served.amount}/>
      if notice.barred_by is none {
        <Figure label="It would take today" volume={would_take(brief, permit.summary.standing)}/>
      }
      <div><dt>"Last day to answer, by UTC"</dt><dd>{locale.date(served.last_day, :long)}</dd></div>
    </dl>
    if notice.barred_by is some(limit) { <p class="alert obstacle">{limit.message()}</p> }
    <p>"Served on {locale.date(served.served_on, :long)}: " <q>{served.note}</q></p>
    if served.sold_on is some(day) {
      <p class="sale">
        "The permit changed hands on {locale.date(day, :long)}, so the time to answer runs from then."
      </p>
    }
    <Answer notice={served}/>
    if permit.may_answer {
      <div class="row">
        <button on.click={on.choose(:answer(served.id))}>
          if served.answer is none { "Answer" } else { "Change answer" }
        </button>
      </div>
    }
    if permit.may_decide {
      <div class="row">
        if notice.barred_by is none {
          match reclaiming.obstacle(brief, permit.summary.volume, permit.years) {
            none => <button class="primary" on.click={on.choose(:reclaim)}>"Reclaim"</button>
            some(obstacle) => <p class="muted obstacle">
              "It can't be reclaimed now. {obstacle.message()}"
            </p>
          }
        }
        <button class="ghost end" on.click={on.choose(:withdraw)}>"Withdraw notice"</button>
      </div>
    }
  </div>
}

pub view Answer(notice: Notice) {
  <p class="answer">
    if notice.answer is some(answer) {
      "Answer: " <q>{answer}</q>
    } else {
      "No answer has been given."
    }
  </p>
}

// The newest is first.
pub view PastNotices(permit: Details, on.choose: NoticeJob) {
  if permit.past_notices.is_empty() { <p class="muted">"This permit has no past notices."</p> }
  <ol class="list past-notices">
    for past in permit.past_notices.reversed() {
      notice = past.notice
      <li>
        <div>
          <p class="what">{ending_of(past)}</p>
          if not past.note.is_blank() { <q>{past.note}</q> }
          if past.reversal is some(reversal) {
            <p class="what">"Reversed on {locale.date(reversal.reversed_on)}"</p>
            <q>{reversal.note}</q>
          }
          <small>
            "Served on {locale.date(notice.served_on)} for {acre_feet(notice.amount)}, with {locale.date(notice.last_day)} as its last day: "
            <q>{notice.note}</q>
          </small>
          if notice.sold_on is some(day) {
            <small class="sale">
              "Its time ran from {locale.date(day)}, when the permit changed hands."
            </small>
          }
          if notice.answer is some(answer) { <small>"Answer: " <q>{answer}</q></small> }
        </div>
        if permit.may_reverse and past.ending is :reclaimed(_) and past.reversal is none {
          <button
            class="small"
            aria-label="Reverse the reclaim of {locale.date(past.ended_on)}"
            on.click={on.choose(:reverse(past.id))}
          >
            "Reverse"
          </button>
        }
      </li>
    }
  </ol>
}

fn ending_of(past: PastNotice) -> Text {
  day = locale.date(past.ended_on)
  match past.ending {
    :withdrawn => "Withdrawn on {day}"
    :closed => "Ended on {day}, when the permit was closed"
    :transferred => "Ended on {day}, when the permit changed hands"
    :reclaimed(taken) => "Reclaimed {acre_feet(taken)} on {day}"
  }
}
