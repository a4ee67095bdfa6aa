import server/scenarios { checkpoint, kill, set_peer, start, wait }
import ./helpers {
  amend_permit, anns_permit, details_for, invited, invited_officer, mail_since, serve_notice,
  wait_for_mail, wait_for_mail_retry, withdraw_notice,
}
import ./main { play }

with scenarios

test "serving and withdrawing each mail the holder, and nobody else" {
  play(() => {
    ((_, id), olga) = (anns_permit(), invited_officer("olga"))
    _ = invited("bo")
    since = checkpoint()
    serve_notice(olga, id)
    wait_for_mail()
    withdraw_notice(olga, id)
    link = "https://app.example/permits/{id}"
    expect mail_since(since, "ann") == [
      "On 1 March 2027, an officer served notice that up to 40 acre-feet may be reclaimed from your permit A-1. "
        + "You have until the end of 30 April 2027, by UTC, to answer, to report your use or to ask for a year to be excused."
        + "\n\nTheir reason: Unused since 2019\n\n{link}\n",
      "On 1 March 2027, an officer withdrew the notice for 40 acre-feet on your permit A-1."
        + "\n\nTheir reason: Served in error\n\n{link}\n",
    ]
    expect mail_since(since).size == 2
  })
}

test "a mail that can't be delivered is sent later, to whoever held the permit at the decision" {
  set_time_limit(2m)
  play(() => {
    ((ann, id), olga) = (anns_permit(), invited_officer("olga"))
    ((_, bo_id), since) = (invited("bo"), checkpoint())
    set_peer("smtp", each(:down, :status(550)))
    serve_notice(olga, id)
    expect details_for(ann, id).notice is not none
    amend_permit(olga, id, terms => { terms.holder_id = bo_id })
    wait(each(1m, 100h))  // A queue usually gives up after three days.

    kill()
    mended = checkpoint()
    set_peer("smtp", :ok)
    start([])
    wait_for_mail_retry()
    ([anns], [bos]) = (mail_since(mended, "ann"), mail_since(since, "bo")) else never
    expect anns.contains("an officer served notice") and bos.contains("made you the holder")
  })
}

test "a notice can be withdrawn while no mail is set up, and the holder is told once it is" {
  play(() => {
    ((ann, id), olga) = (anns_permit(), invited_officer("olga"))
    serve_notice(olga, id)
    wait_for_mail()
    since = checkpoint()
    start(["MAIL_FROM="])
    withdraw_notice(olga, id)
    expect details_for(ann, id).notice is none and mail_since(since).is_empty()
    start(["MAIL_FROM=app@example.com"])
    expect mail_since(since, "ann").size == 1
  })
}

test "no reason keeps its mail from being sent" (typed: Note) {
  set_time_limit(2m)
  play(() => {
    ((_, id), olga) = (anns_permit([]), invited_officer("olga"))
    since = checkpoint()
    serve_notice(
      olga,
      id,
      note: if typed.is_blank() { "\0\r.\n.\r\nBcc: eve@example.com" } else { typed },
    )
    expect mail_since(since, "ann").size == 1 and mail_since(since).size == 1
  })
}
