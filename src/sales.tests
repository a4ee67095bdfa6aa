// What becomes of an open notice when its permit is sold.
import calls { Edit, Seen }
import tasks
import test_tabs { css }
import server/scenarios { TestClient, checkpoint, kill, set_peer, start }
import ./helpers {
  add_permit, amend_permit, amendment, ann_and_olga_at, anns_permit, answer_notice, answering,
  ask_for, close_permit, day, details_for, figures_in, id_of, invited, invited_officer,
  latest_event, mail_since, marked_in, move_to, reclaim_water, report_years, sell_to, serve_notice,
  signed_in, wait_for_mail, wait_for_mail_retry, water_of, withdraw_notice,
}
import ./main { play }
import ./open_notices
import ./permits
import ./register { Terms }

with scenarios

// Ann, Bo, Olga and the permit's id, on the afternoon of 1 March. Olga served her notice for 40
// that morning.
fn before_sale(last_day: Str = "2027-04-30") -> (TestClient, TestClient, TestClient, Text) {
  ((ann, id), olga) = (anns_permit(), invited_officer("olga"))
  (bo, _) = invited("bo")
  serve_notice(olga, id, last_day: last_day)
  wait_for_mail()
  move_to("2027-03-01T15:00")
  (ann, bo, olga, id)
}

test "a notice goes with the permit, and moves no figure" with test_tabs {
  play(() => {
    (ann, bo, olga, id) = before_sale()
    (office, since) = (olga.open_tab("/permits/{id}"), checkpoint())
    office.click("Edit permit")
    office.type("Holder", "bo@example.com (bo)")
    expect office.has_text(css("dialog .alert"), "The open notice goes with the permit.")
    office.click("Save permit")

    home = bo.open_tab("/")
    expect home.texts(css(".permit-card .notice")) == [
      "Notice: up to 40 acre-feet can be reclaimed after April 30, 2027. Today that would take 40 acre-feet.",
    ]
    home.click("Hill Farm")
    expect figures_in(home, ".notice") == ["40", "40", "April 30, 2027"]
    expect home.texts(css(".notice q")) == ["Unused since 2019"]
    expect water_of(bo, id) == [100, 60, 40, 0] and details_for(bo, id).past_notices.is_empty()
    expect latest_event(bo, id)
      == "Changed the holder from ann to bo. The notice went with the permit, with 2027-04-30 as its last day"
    office.click("Notices")
    expect office.texts(css(".open-notices td"))[1..]
      == ["bo", "Apr 30, 2027", "40", "40", "No answer", "Not yet"]
    expect details_for(ann, id) fails e and e.kind is :not_found
    expect ann.send(Server.permits.list()).is_empty()
    expect mail_since(since, "bo") == [
      "On 1 March 2027, an officer made you the holder of permit A-1. It comes with an officer's notice that up to 40 acre-feet may be reclaimed from it. "
        + "You have until the end of 30 April 2027, by UTC, to answer, to report your use or to ask for a year to be excused."
        + "\n\nTheir reason: Unused since 2019\n\nhttps://app.example/permits/{id}\n",
    ]
    expect mail_since(since).size == 1
  })
}

test "a buyer saves some water, and an officer reclaims the rest" {
  play(() => {
    (_, bo, officer, id) = before_sale()
    sell_to("bo", officer, id)
    report_years(bo, id, 2027, [75])
    wait_for_mail()
    (olga, since) = (ann_and_olga_at("2027-05-01T00:00").1, checkpoint())
    reclaim_water(olga, id)
    expect mail_since(since, "bo").size == 1 and mail_since(since).size == 1
    expect water_of(olga, id) == [75, 75, 0, 25]
    expect details_for(olga, id).past_notices.map(it => it.ending) == [:reclaimed(25)]
  })
}

test "the seller's answer stays in the history, and the buyer gives their own" with test_tabs {
  play(() => {
    (ann, bo, olga, id) = before_sale()
    answer_notice(ann, id, "New pump in March")
    left_open = details_for(ann, id)
    sell_to("bo", olga, id)
    office = olga.open_tab("/notices")
    expect office.is_visible("No answer")
    expect ann.send(answering(left_open, "Sold")) fails e and e.kind is :not_found

    home = bo.open_tab("/permits/{id}?tab=history")
    expect home.texts(css(".history q")) == ["New pump in March", "Unused since 2019"]
    expect home.is_visible("No answer has been given.")
    home.click("Answer")
    expect home.value("Your answer") == ""
    home.type("Your answer", "Replanting this spring")
    home.click("Save answer")
    expect latest_event(bo, id) == "Answered the notice"
    office.reload()
    expect office.is_visible("Answered") and not office.is_visible("No answer")
  })
}

test "a notice that's withdrawn after a sale isn't revived by giving the permit back" {
  play(() => {
    (ann, bo, olga, id) = before_sale()
    sell_to("bo", olga, id)
    report_years(bo, id, 2027, [100])
    expect olga.send(Server.open_notices.list()).map(it => it.would_take) == [0]
    wait_for_mail()
    since = checkpoint()
    withdraw_notice(olga, id)
    expect mail_since(since, "bo").size == 1
    sell_to("ann", olga, id)
    expect mail_since(since).size == 1
    expect latest_event(ann, id) == "Changed the holder from bo to ann"
    expect details_for(ann, id).notice is none
    expect details_for(ann, id).past_notices.map(it => it.ending) == [:withdrawn]
  })
}

test "a sale that's refused, or another change, leaves the notice and its answer as they were" {
  play(() => {
    (ann, _, olga, id) = before_sale()
    (stale, bo_id) = (details_for(olga, id), id_of(olga, "bo"))
    answer_notice(ann, id, "New pump in March")
    (answered, since) = (details_for(ann, id).notice, checkpoint())
    expect amend_permit(olga, id, terms => {
      terms.holder_id = bo_id
      terms.volume = 90
    }) fails e and e.message == "The volume can't be edited while a notice is open."

    expect sell_to("olga", olga, id) fails e and e.message.starts_with("Another officer has to")
    expect olga.send(amendment(stale, terms => { terms.holder_id = bo_id })) fails e
      and e.code == "changed_elsewhere"
    amend_permit(olga, id, terms => { terms.place = "Mill" })
    expect latest_event(ann, id) == "Changed the place of use from Hill Farm to Mill"
    expect details_for(ann, id).notice == answered
      and answered?.served.answer == "New pump in March"
    expect mail_since(since).is_empty()
  })
}

test "of a sale and the seller's answer that are sent at once, one is refused" {
  play(() => {
    (ann, _, olga, id) = before_sale()
    (seen, bo_id) = (details_for(olga, id), id_of(olga, "bo"))
    simulate(only: [], () => {
      replies = tasks.map_index(2, i => if i == 0 {
        olga.post_call(amendment(seen, terms => { terms.holder_id = bo_id }))
      } else {
        ann.post_call(answering(seen, "New pump"))
      })

      expect replies.count(reply => reply.status() == 200) == 1
      after = details_for(olga, id)
      expect (after.summary.holder == "bo") == (replies[0].status() == 200)
      expect (after.notice?.served.answer is none) == (replies[0].status() == 200)
    })
  })
}

// ## The buyer's mail

test "a sale stands while mail can't be sent or isn't set up, and the buyer is told later" {
  is_set_up = each(true, false)
  play(() => {
    ((_, bo, olga, id), since) = (before_sale(), checkpoint())
    if is_set_up { set_peer("smtp", :down) } else { start(["MAIL_FROM="]) }
    sell_to("bo", olga, id)
    expect details_for(bo, id).notice is not none and mail_since(since).is_empty()

    kill()
    set_peer("smtp", :ok)
    start(["MAIL_FROM=app@example.com"])
    wait_for_mail_retry()
    expect mail_since(since, "bo").size == 1 and mail_since(since).size == 1
    close_permit(olga, id)
    expect details_for(bo, id).notice is none
    expect details_for(bo, id).past_notices.map(it => it.ending) == [:closed]
  })
}

test "the mail has the permit's new number and last day, and the notice's own reason" {
  play(() => {
    id = before_sale().3
    (olga, since) = (ann_and_olga_at("2027-04-20T09:00").1, checkpoint())
    seen = details_for(olga, id)
    terms = seen.terms else never
    change = Edit.of(terms, Terms { ..terms, number: "B-7", holder_id: id_of(olga, "bo") })
    _ = olga.send(Server.register.amend(id, Seen.of(seen.version), change, "Deed 12"))
    [letter] = mail_since(since, "bo") else never
    expect letter.starts_with("On 20 April 2027, an officer made you the holder of permit B-7.")
    expect letter.contains("the end of 19 June 2027,")
      and letter.contains("Their reason: Unused since 2019\n")
  })
}

// ## The buyer's time

test "nothing is reclaimed until the buyer has had the notice's whole time" {
  // The notice gives 90 days, to 30 May.
  (sold_on, last_day, next_day) = each(
    ("2027-03-02", "2027-05-31", "2027-06-01"),
    ("2027-05-30", "2027-08-28", "2027-08-29"),
    ("2027-12-15", "2028-03-14", "2028-03-15"),
  )
  play(() => {
    id = before_sale(last_day: "2027-05-30").3
    sell_to("bo", ann_and_olga_at("{sold_on}T00:00").1, id)
    early = ann_and_olga_at("{last_day}T23:59").1
    expect details_for(early, id).notice?.served.last_day == day(last_day)
    expect reclaim_water(early, id) fails e and e.message == "The holder still has time to answer."
    answer_notice(signed_in("bo"), id)

    olga = ann_and_olga_at("{next_day}T00:00").1
    expect answer_notice(signed_in("bo"), id, "Late") fails e
      and e.message == "The last day to answer was {last_day}."
    reclaim_water(olga, id)
    expect water_of(olga, id) == [60, 60, 0, 40]
  })
}

test "each sale gives the same time, even back to the seller, and the page says from when"
    with test_tabs {
  play(() => {
    id = before_sale().3
    sell_to("bo", ann_and_olga_at("2027-04-01T09:00").1, id)
    (ann, olga) = ann_and_olga_at("2027-06-10T09:00")
    office = olga.open_tab("/permits/{id}?tab=notices")
    expect office.is_visible("Reclaim")
    office.click("Edit permit")
    office.type("Holder", "ann@example.com (ann)")
    expect office.has_text(css("dialog .alert"), "until August 9, 2027.")
    office.click("Save permit")
    expect figures_in(office, ".notice") == ["40", "40", "August 9, 2027"]
    expect office.has_text(css(".notice"), "Served on March 1, 2027")
    expect office.texts(css(".sale"))
      == ["The permit changed hands on June 10, 2027, so the time to answer runs from then."]
    expect not office.is_visible("Reclaim") and details_for(ann, id).may_answer

    withdraw_notice(olga, id)
    office.reload()
    expect office.texts(css(".sale"))
      == ["Its time ran from Jun 10, 2027, when the permit changed hands."]
  })
}

test "a request that's made in the buyer's time holds up a reclaim" {
  play(() => {
    id = before_sale().3
    sell_to("bo", ann_and_olga_at("2027-05-10T09:00").1, id)
    ask_for(signed_in("bo"), id, 2026)
    olga = ann_and_olga_at("2027-07-10T00:00").1
    expect reclaim_water(olga, id) fails e
      and e.message == "A request that was made in time is still waiting."
  })
}

// ## The register

test "the register marks each permit with an open notice, and the download doesn't" with test_tabs {
  play(() => {
    (ann, bo, olga, id) = before_sale()
    report_years(ann, add_permit(id_of(olga, "ann"), number: "A-2"), 2019, [60; 8])
    office = olga.open_tab("/")
    expect office.texts(css(".register .row-link")) == ["A-1", "A-2"]
    expect marked_in(office) == ["A-1"] and office.texts(css(".has-notice")) == ["Notice open"]

    sell_to("bo", olga, id)
    office.reload()
    expect marked_in(office) == ["A-1"]
    report_years(bo, id, 2027, [100])  // Nothing is lapsing now, but the notice is still open.
    office.reload()
    expect marked_in(office) == ["A-1"]
    office.click("Download")

    withdraw_notice(olga, id)
    office.reload()
    expect marked_in(office).is_empty()
    office.click("Download")
    expect office.downloads()[0].text() == office.downloads()[1].text()
  })
}
