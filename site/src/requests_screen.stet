// The requests that are waiting for an officer, each with what approving it would change.
import calls
import icons { Icon }
import ../../share/volumes { acre_feet }
import ../../src/inbox { Waiting }
import ./excuse_dialogs { ExcuseDialog }
import ./layout { Shell }
import ./request_dialogs { DeclineDialog }
import ./standing_views { Effect }

view RequestsScreen() at "/requests" in Shell {
  live waiting = await Server.inbox.list()

  <title>"Requests"</title>
  <hgroup>
    <h1>"Requests"</h1>
    <p>"Holders have asked for these years to be excused."</p>
  </hgroup>
  if @waiting.is_empty() {
    <div class="empty"><Icon name={icons.inbox}/><h2>"Nothing is waiting"</h2></div>
  }
  <div class="permit-cards">
    for item in @waiting key "{item.version.permit_id} {item.year}" { <RequestCard item={item}/> }
  </div>
}

type Answer = approve | decline

view RequestCard(item: Waiting) {
  live subject = "{item.year} for {item.number}"
  live decision = calls.deciding_on(item.version)
  var answer: Answer? = none

  <div class="card stack request">
    <hgroup>
      <h2><a href="/permits/{item.version.permit_id}">{item.place}</a> ", {item.year}"</h2>
      <p>"Permit {item.number} · {item.holder} · {item.source}"</p>
    </hgroup>
    <p><span class="badge">{item.request.reason.label()}</span> " " <q>{item.request.note}</q></p>
    <p class="muted">
      if item.used is some(used) {
        "They used {acre_feet(used)} that year. "
      } else {
        "There's no report for that year. "
      }
      "The permit is for {acre_feet(item.volume)} today"
      if item.reclaimed > 0 { ", and {acre_feet(item.reclaimed)} has been reclaimed" }
      "."
    </p>
    <Effect preview={item.preview}/>
    <div class="row">
      <button aria-label="Approve {@subject}" on.click={@answer = :approve}>"Approve"</button>
      <button class="ghost" aria-label="Decline {@subject}" on.click={@answer = :decline}>
        "Decline"
      </button>
    </div>
    if @answer == :approve {
      <ExcuseDialog
        seen={@decision.seen}
        year={item.year}
        reason={item.request.reason}
        preview={item.preview}
        on.close={@answer = none}
      />
    } else if @answer == :decline {
      <DeclineDialog seen={@decision.seen} year={item.year} on.close={@answer = none}/>
    }
  </div>
}
