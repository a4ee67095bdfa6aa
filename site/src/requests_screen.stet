// The requests that are waiting for an officer, each with what approving it would change.
import calls
import icons { Icon }
import ../../share/volumes { acre_feet, figure }
import ../../src/inbox { Waiting }
import ./layout { Shell }
import ./permit_dialogs { Job, YearDialog, YearJob }
import ./standing_views { Effect }

view RequestsScreen() at "/requests" in Shell {
  live waiting = await Server.inbox.list()

  <title>"Requests"</title>
  <hgroup>
    <h1>"Requests"</h1>
    <p>"Holders have asked for these years to be excused."</p>
  </hgroup>
  if @waiting.is_empty() {
    <div class="empty"><Icon name={icons.inbox}/><h2>"Nothing is waiting"</h2></div>
  }
  <div class="permit-cards">
    for item in @waiting key "{item.permit.summary.id} {item.year}" { <RequestCard item={item}/> }
  </div>
}

view RequestCard(item: Waiting) {
  live summary = item.permit.summary
  live subject = "{item.year} for {@summary.number}"
  live decision = calls.deciding_on(item.permit.version)
  var job: Job? = none

  record = item.permit.years.find(item.year) else return
  request = record.request else return

  <div class="card stack request">
    <hgroup>
      <h2><a href="/permits/{@summary.id}">{@summary.place}</a> ", {item.year}"</h2>
      <p>"Permit {@summary.number} · {@summary.holder} · {@summary.source}"</p>
    </hgroup>
    <p><span class="badge">{request.reason.label()}</span> " " <q>{request.note}</q></p>
    <p class="muted">
      if record.report is some(report) {
        "They used {figure(report.used)} of their {acre_feet(@summary.volume)} that year."
      } else {
        "There's no report for that year."
      }
    </p>
    <Effect preview={item.permit.years.preview(@summary.volume, item.year, is_excused: true)}/>
    <div class="row">
      <button aria-label="Approve {@subject}" on.click={@job = :excuse}>"Approve"</button>
      <button class="ghost" aria-label="Decline {@subject}" on.click={@job = :decline}>
        "Decline"
      </button>
    </div>
    if @job is some(job) {
      <YearDialog
        permit={item.permit}
        seen={@decision.seen}
        chosen={YearJob { job, year: item.year }}
        on.close={@job = none}
      />
    }
  </div>
}
