import test_tabs { css }
import server/scenarios { checkpoint, start }
import ./helpers {
  add_permit, amend_permit, anns_permit, close_permit, day, details_for, figures_in, id_of, invited,
  invited_officer, latest_event, mail_since, move_to, reopen_permit, report_years, seen_by,
  serve_notice, signed_in, wait_for_open_pages, withdraw_notice,
}
import ./main { play }

with scenarios

test "a notice moves no figure, and stays open until it's withdrawn" {
  play(() => {
    ((ann, id), olga) = (anns_permit(), invited_officer("olga"))
    before = details_for(ann, id).summary.standing
    serve_notice(olga, id)
    expect details_for(ann, id).summary.standing == before
      and (before.safe, before.lapsing) == (60, 40)
    expect latest_event(ann, id)
      == "Served a notice for 40 acre-feet, with 2027-04-30 as its last day"

    move_to("2035-01-01T00:00")
    later = signed_in("olga")
    expect details_for(later, id).notice?.served.amount == 40
    expect withdraw_notice(later, id, note: " ") fails e and e.message == "Tell the holder why."
    withdraw_notice(later, id)
    expect latest_event(later, id) == "Withdrew the notice for 40 acre-feet"
    expect details_for(later, id).past_notices.map(it => (it.ending, it.ended_on, it.note))
      == [(:withdrawn, day("2035-01-01"), "Served in error")]
    expect withdraw_notice(later, id) fails e and e.message == "This permit has no open notice."
  })
}

test "a notice is refused, with no change, unless all of it is in order" {
  play(() => {
    ((ann, id), olga) = (anns_permit([60; 7]), invited_officer("olga"))
    stale = seen_by(olga, id)
    report_years(ann, id, 2026, [60])
    (olgas, closed, full) = (
      add_permit(id_of(olga, "olga"), number: "O-1"),
      add_permit(id_of(olga, "ann"), number: "A-2"),
      add_permit(id_of(olga, "ann"), number: "A-3"),
    )
    close_permit(olga, closed)
    report_years(ann, full, 2027, [100])
    before = [id, olgas, closed, full].map(it => details_for(olga, it))
    since = checkpoint()

    amounts: [Volume] = [0, 40.01]
    for amount in amounts {
      expect serve_notice(olga, id, amount: amount) fails e
        and e.message == "Enter more than 0, and at most the 40 acre-feet lapsing."
    }

    for last_day in ["2027-04-29", "2028-03-01", "2026-12-01", "9999-12-31"] {
      expect serve_notice(olga, id, last_day: last_day) fails e
        and e.message == "Choose a day 60 to 365 days from today."
    }

    expect serve_notice(olga, id, note: " ") fails e and e.message == "Tell the holder why."
    expect serve_notice(ann, id) fails e and e.kind is :forbidden
    expect olga.send(Server.notices.serve(stale, 40, day("2027-04-30"), "Unused")) fails e
      and e.code == "changed_elsewhere"
    expect serve_notice(olga, closed) fails e and e.message == "This permit has been closed."
    expect serve_notice(olga, olgas) fails e and e.message.starts_with("Another officer has to")
    expect serve_notice(olga, full) fails e and e.message == "Nothing is lapsing."
    expect [id, olgas, closed, full].map(it => details_for(olga, it)) == before
    expect mail_since(since).is_empty()

    serve_notice(olga, id, amount: 0.01, last_day: "2028-02-29")
    expect serve_notice(olga, id) fails e and e.message == "This permit already has an open notice."
    expect details_for(ann, id).notice?.served.amount == 0.01
    expect mail_since(since).size == 1
  })
}

test "a notice is refused on a site with no mail set up" {
  play(() => {
    ((ann, id), olga) = (anns_permit(), invited_officer("olga"))
    since = checkpoint()
    start([each("SMTP=", "MAIL_FROM=", "SITE_URL=")])
    expect serve_notice(olga, id) fails e and e.message == "This site can't send email yet."
    expect details_for(ann, id).notice is none and mail_since(since).is_empty()
  })
}

test "an open notice stops an edit of the volume, even once the permit has changed hands" {
  play(() => {
    ((ann, id), olga) = (anns_permit(), invited_officer("olga"))
    (bo, bo_id) = invited("bo")
    serve_notice(olga, id)
    amend_permit(olga, id, terms => { terms.place = "Mill" })
    for holder_id in [id_of(olga, "ann"), bo_id] {
      expect amend_permit(olga, id, terms => {
        terms.volume = 90
        terms.holder_id = holder_id
      }) fails e and e.message == "The volume can't be edited while a notice is open."
    }

    expect details_for(ann, id).notice is not none
    amend_permit(olga, id, terms => { terms.holder_id = bo_id })
    expect details_for(bo, id).notice is not none
    expect amend_permit(olga, id, terms => { terms.volume = 90 }) fails e
      and e.message == "The volume can't be edited while a notice is open."
    expect details_for(ann, id) fails e and e.kind is :not_found
  })
}

test "closing a permit ends its notice, and reopening it doesn't bring that back" {
  play(() => {
    ((ann, id), olga) = (anns_permit(), invited_officer("olga"))
    serve_notice(olga, id)
    close_permit(olga, id)
    expect latest_event(ann, id) == "Closed the permit, which ended the notice"
    reopen_permit(olga, id)
    expect details_for(ann, id).notice is none
    expect details_for(ann, id).past_notices.map(it => (it.ending, it.note))
      == [(:closed, "Surrendered")]
  })
}

// ## On the page

test "an officer serves a notice, the holder is shown it, and it's withdrawn" with test_tabs {
  play(() => {
    ((ann, id), olga) = (anns_permit(), invited_officer("olga"))
    office = olga.open_tab("/permits/{id}")
    office.click("Serve notice")
    expect office.value("Last day to answer") == "2027-04-30"
    office.type("Acre-feet to reclaim", "40.01")
    office.type("Reason for the holder", "Unused since 2019")
    office.click("Serve the notice")
    expect office.is_visible("Enter more than 0, and at most the 40 acre-feet lapsing.")
    office.type("Acre-feet to reclaim", "30")
    office.click("Serve the notice")
    expect not office.is_visible("Serve notice")
    expect office.has_text(css(".verdict h2"), "The holder has to report use by April 30, 2027.")

    report_years(ann, id, 2027, [75])
    home = ann.open_tab("/")
    advice = "Use 25 acre-feet more in 2027 to keep the whole permit. Report use by April 30, 2027."
    expect home.texts(css(".permit-card .notice")) == [
      "Notice: up to 30 acre-feet can be reclaimed after April 30, 2027. Today that would take 25 acre-feet.",
    ]
    expect home.texts(css(".advice")) == [advice]
    home.click("Hill Farm")
    expect figures_in(home, ".notice") == ["30", "25", "April 30, 2027"]
    expect home.has_text(css(".notice"), "Unused since 2019") and home.is_visible(advice)
    expect not home.is_visible("Withdraw notice") and not home.is_visible("Serve notice")
    home.click("Past notices")
    expect home.is_visible("This permit has no past notices.")

    office.reload()
    office.click("Withdraw notice")
    office.type("Why the notice is withdrawn", "Served in error")
    office.click("Withdraw it")
    wait_for_open_pages()
    expect home.count(css(".notice")) == 0
    expect home.texts(css(".past-notices .what")) == ["Withdrawn on Mar 1, 2027"]
    expect home.texts(css(".past-notices q")) == ["Served in error", "Unused since 2019"]
    expect home.has_text(
      css(".past-notices"),
      "for 30 acre-feet, with Apr 30, 2027 as its last day",
    )
  })
}

test "the advice names the last day whatever the standing, and says when that has passed"
    with test_tabs {
  play(() => {
    ((ann, id), olga) = (anns_permit(), invited_officer("olga"))
    serve_notice(olga, id)
    report_years(ann, id, 2027, [100])
    safe = "The whole permit is safe through 2027."
    expect ann.open_tab("/").texts(css(".advice")) == ["{safe} Report use by April 30, 2027."]
    move_to("2027-05-01T00:00")
    expect signed_in("ann").open_tab("/").texts(css(".advice")) == [
      "{safe} The last day was April 30, 2027, but use that's reported before a reclaim still counts.",
    ]
  })
}

test "an officer is told what a sale or a closing does to a notice" with test_tabs {
  play(() => {
    ((_, id), olga) = (anns_permit(), invited_officer("olga"))
    (bo, _) = invited("bo")
    serve_notice(olga, id)
    office = olga.open_tab("/permits/{id}")
    office.click("Edit permit")
    expect office.count(css("dialog .alert")) == 0
    office.type("Acre-feet a year", "90")
    expect office.texts(css("dialog .alert"))
      == ["The volume can't be edited while a notice is open."]
    office.type("Acre-feet a year", "100")
    office.type("Holder", "bo@example.com (bo)")
    expect office.texts(css("dialog .alert")) == [
      "The open notice goes with the permit. The new holder gets its whole time to answer, until April 30, 2027.",
    ]
    office.click("Save permit")

    office.reload()
    office.click("Close permit")
    expect office.texts(css("dialog .alert"))
      == ["This ends the open notice, even if the permit is reopened."]
    office.type("Why it's closed", "Surrendered")
    office.click("Close it")
    expect bo.open_tab("/permits/{id}?tab=notices").texts(css(".past-notices .what"))
      == ["Ended on Mar 1, 2027, when the permit was closed"]
  })
}
