import tasks
import test_tabs { css }
import server/scenarios { checkpoint, kill, set_peer, start, wait }
import ./helpers {
  add_permit, amend_permit, ann_and_olga_at, anns_permit, answer_notice, ask_for, close_permit,
  decline_request, details_for, excuse_year, figures_in, find_use, id_of, invited, invited_officer,
  latest_event, mail_since, reclaim_water, reclaimed_permit, reopen_permit, report_years,
  reverse_reclaim, seen_by, serve_notice, signed_in, wait_for_mail, wait_for_open_pages,
  wait_for_search, water_of, withdraw_notice,
}
import ./main { play }

with scenarios

test "only a request that was made by the end of the last day holds up a reclaim" {
  play(() => {
    ((_, id), officer) = (anns_permit(), invited_officer("olga"))
    serve_notice(officer, id)
    ask_for(ann_and_olga_at("2027-04-30T23:59").0, id, 2026)
    (ann, olga) = ann_and_olga_at("2027-05-01T00:00")
    expect reclaim_water(olga, id) fails e
      and e.message == "A request that was made in time is still waiting."

    decline_request(olga, id, 2026)
    stale = seen_by(olga, id)
    ask_for(ann, id, 2026)
    expect olga.send(Server.reclaims.reclaim(stale, "Unused")) fails e
      and e.code == "changed_elsewhere"
    expect reclaim_water(olga, id, note: " ") fails e and e.message == "Tell the holder why."
    expect reclaim_water(ann, id) fails e and e.kind is :forbidden
    reclaim_water(olga, id)
    expect water_of(ann, id) == [60, 60, 0, 40]
    expect details_for(ann, id).years.find(2026)?.is_waiting() == true
    expect latest_event(ann, id) == "Reclaimed 40 acre-feet, which left 60"
  })
}

test "a reclaim is refused if nothing is lapsing, and the notice stays open" {
  play(() => {
    ((_, id), officer) = (anns_permit([60, 60, 100, 60, 60, 60, 60, 60]), invited_officer("olga"))
    serve_notice(officer, id)
    excuse_year(officer, id, 2026)
    (ann, olga) = ann_and_olga_at("2027-05-01T00:00")
    expect water_of(ann, id) == [100, 100, 0, 0]
      and details_for(ann, id).summary.standing.at_risk == 40
    expect reclaim_water(olga, id) fails e and e.message == "Nothing is lapsing."
    expect details_for(ann, id).notice is not none
    withdraw_notice(olga, id)
    expect details_for(ann, id).notice is none
  })
}

test "use that's reported before a reclaim saves water, and nothing afterward gives any back" {
  play(() => {
    ((_, id), officer) = (anns_permit(), invited_officer("olga"))
    serve_notice(officer, id)
    (ann, olga) = ann_and_olga_at("2027-06-01T00:00")
    report_years(ann, id, 2027, [70.25])
    reclaim_water(olga, id)
    find_use(olga, id, 2025, 100)
    excuse_year(olga, id, 2026)
    expect water_of(ann, id) == [70.25, 70.25, 0, 29.75]
    expect reclaim_water(olga, id) fails e and e.message == "This permit has no open notice."

    // Nor does a correction count, either way.
    amend_permit(olga, id, terms => { terms.volume = 50 })
    expect water_of(ann, id) == [50, 50, 0, 29.75]
  })
}

test "nothing is reclaimed under a notice that a closing ended" {
  play(() => {
    ((_, id), officer) = (anns_permit(), invited_officer("olga"))
    serve_notice(officer, id)
    close_permit(officer, id)
    reopen_permit(officer, id)

    olga = ann_and_olga_at("2027-05-01T00:00").1
    expect reclaim_water(olga, id) fails e and e.message == "This permit has no open notice."
    amend_permit(olga, id, terms => { terms.volume = 90 })
    expect water_of(olga, id) == [90, 60, 30, 0]
  })
}

test "of two officers who reclaim at once, one succeeds, and the holder is told once" {
  set_time_limit(2m)
  play(() => {
    ((_, id), officer) = (anns_permit(), invited_officer("olga"))
    (_, served) = (invited_officer("otto"), checkpoint())
    set_peer("smtp", :down)
    serve_notice(officer, id, amount: 15)
    expect mail_since(served).is_empty()
    kill()
    set_peer("smtp", :ok)
    start([])
    wait(10m)  // for the mail to be tried again
    expect mail_since(served, "ann").size == 1

    (ann, olga) = ann_and_olga_at("2027-05-01T00:00")
    (officers, seen, since) = ([copy olga, signed_in("otto")], seen_by(olga, id), checkpoint())
    simulate(only: [], () => {
      replies =
        tasks.map_index(2, i => officers[i].post_call(Server.reclaims.reclaim(seen, "Unused")))
      expect replies.count(reply => reply.status() == 200) == 1
    })

    expect water_of(ann, id) == [85, 60, 25, 15]
    expect mail_since(since) == [
      "On 1 May 2027, an officer reclaimed 15 acre-feet from your permit A-1. That left 85 acre-feet a year."
        + "\n\nTheir reason: Unused\n\nhttps://app.example/permits/{id}\n",
    ]
  })
}

test "taking everything closes the permit, which can't then be reopened or edited" {
  play(() => {
    ((_, id), officer) = (anns_permit([]), invited_officer("olga"))
    serve_notice(officer, id, amount: 100)
    (ann, olga) = ann_and_olga_at("2027-05-01T00:00")
    reclaim_water(olga, id)
    kill()
    start([])
    expect water_of(ann, id) == [0, 0, 0, 100] and details_for(ann, id).summary.is_closed
    expect latest_event(ann, id) == "Reclaimed 100 acre-feet, which closed the permit"
    expect reopen_permit(olga, id) fails e
      and e.message == "A reclaim closed this permit, so only reversing that reopens it."
    expect amend_permit(olga, id, terms => { terms.volume = 5 }) fails e
      and e.message == "This permit has been closed."
  })
}

// ## Reversing

test "each reclaim takes no more than its notice named, and can be reversed once" {
  play(() => {
    ((_, id), _) = (anns_permit([60, 60, 60, 80, 60, 60, 60, 60]), invited_officer("olga"))
    serve_notice(ann_and_olga_at("2027-12-01T09:00").1, id, amount: 20, last_day: "2028-01-30")
    officer = ann_and_olga_at("2028-01-31T09:00").1
    expect water_of(officer, id) == [100, 60, 40, 0]
    reclaim_water(officer, id)
    expect water_of(officer, id) == [80, 60, 20, 20]
    serve_notice(officer, id, amount: 20, last_day: "2028-03-31")
    expect reverse_reclaim(officer, id) fails e
      and e.message == "A reclaim can't be reversed while a notice is open."

    wait_for_mail()
    (ann, olga) = ann_and_olga_at("2028-04-01T09:00")
    reclaim_water(olga, id)
    expect water_of(ann, id) == [60, 60, 0, 40]
    expect reverse_reclaim(olga, id, note: " ") fails e and e.message == "Tell the holder why."
    expect reverse_reclaim(ann, id) fails e and e.kind is :forbidden
    wait_for_mail()
    since = checkpoint()
    reverse_reclaim(olga, id)
    expect water_of(ann, id) == [80, 60, 20, 20] and details_for(ann, id).notice is none
    expect latest_event(ann, id) == "Reversed the reclaim of 20 acre-feet on 2028-01-31"
    expect reverse_reclaim(olga, id) fails e
      and e.message == "That reclaim has already been reversed."
    expect mail_since(since) == [
      "On 1 April 2028, an officer reversed a reclaim of 20 acre-feet from your permit A-1. That brought it to 80 acre-feet a year."
        + "\n\nTheir reason: Appeal upheld\n\nhttps://app.example/permits/{id}\n",
    ]
  })
}

test "a reversal reopens a permit only if that reclaim closed it" {
  play(() => {
    (_, officer, id) = reclaimed_permit([])
    serve_notice(officer, id, amount: 60, last_day: "2027-06-30")
    (ann, olga) = ann_and_olga_at("2027-07-01T00:00")
    reclaim_water(olga, id)
    reverse_reclaim(olga, id, index: 0)
    expect water_of(ann, id) == [40, 0, 40, 60] and details_for(ann, id).summary.is_closed
    expect reopen_permit(olga, id) fails e and e.kind is :forbidden
    reverse_reclaim(olga, id, index: 1)
    expect water_of(ann, id) == [100, 0, 100, 0] and not details_for(ann, id).summary.is_closed
    expect latest_event(ann, id).ends_with("on 2027-07-01, which reopened the permit")
  })
}

test "a permit that an officer closed gets its water back, and stays closed until it's reopened" {
  play(() => {
    (ann, olga, id) = reclaimed_permit([60; 8])
    close_permit(olga, id)
    since = checkpoint()
    reverse_reclaim(olga, id)
    expect water_of(ann, id) == [100, 60, 40, 0] and details_for(ann, id).summary.is_closed
    expect mail_since(since, "ann")[0].contains("to 100 acre-feet a year, though it stayed closed.")
    reopen_permit(olga, id)
    expect not details_for(ann, id).summary.is_closed
  })
}

test "a reversal goes to the present holder, who can't make it themselves" {
  play(() => {
    ((_, olga, id), admin) = (reclaimed_permit([60; 8]), signed_in("admin"))
    olga_id = id_of(admin, "olga")
    amend_permit(admin, id, terms => { terms.holder_id = olga_id })
    expect reverse_reclaim(olga, id) fails e and e.message.starts_with("Another officer has to")
    since = checkpoint()
    reverse_reclaim(admin, id)
    expect mail_since(since, "olga").size == 1 and mail_since(since).size == 1
  })
}

test "a reversal is refused for what isn't a reclaim, or if the volume couldn't hold it" {
  play(() => {
    (_, olga, id) = reclaimed_permit([])
    serve_notice(olga, id, last_day: "2027-06-30")
    withdraw_notice(olga, id)
    for index in [1, 2] {
      expect reverse_reclaim(olga, id, index: index) fails e
        and e.message == "This permit has no such reclaim."
    }

    amend_permit(olga, id, terms => { terms.volume = 999_999_960.01 })
    expect reverse_reclaim(olga, id) fails e
      and e.message.starts_with("That would take the volume past")
    amend_permit(olga, id, terms => { terms.volume = 999_999_960 })
    reverse_reclaim(olga, id)
    expect water_of(olga, id) == [1_000_000_000, 0, 1_000_000_000, 0]
  })
}

// ## On the page

test "a holder answers and saves some water, and an officer reclaims the rest" with test_tabs {
  play(() => {
    ((holder, id), officer) = (anns_permit(), invited_officer("olga"))
    serve_notice(officer, id)
    answer_notice(holder, id, "New pump in March")
    report_years(holder, id, 2027, [75])
    wait_for_mail()
    early = ann_and_olga_at("2027-04-30T23:59").1
    expect reclaim_water(early, id) fails e and e.message == "The holder still has time to answer."
    waiting = early.open_tab("/permits/{id}")
    expect waiting.has_text(css(".obstacle"), "still has time")
      and not waiting.is_visible("Reclaim")
    waiting.close()

    ((ann, olga), since) = (ann_and_olga_at("2027-05-01T00:00"), checkpoint())
    office = olga.open_tab("/permits/{id}")
    office.click("Reclaim")
    expect office.texts(css("dialog .answer q")) == ["New pump in March"]
    expect office.texts(css(".effect dd")) == ["100 → 75", "75 → 75", "25 → 0"]
    expect office.is_visible("This takes 25 acre-feet.") and office.count(css("dialog .alert")) == 0
    office.type("Reason for the holder", "Still unused")
    office.click("Reclaim the water")
    expect office.texts(css(".verdict dt"))
      == ["Safe", "Lapsing", "Whole permit", "Reclaimed", "Used in 2027"]
    expect figures_in(office, ".verdict") == ["75", "0", "75", "25", "75"]
    expect office.is_visible("The whole permit is safe through 2027.")
    expect mail_since(since, "ann").size == 1

    office.click("Permits")
    expect office.texts(css(".register td"))[4..9] == ["75", "75", "0", "0", "25"]
    expect figures_in(office, ".totals") == ["75", "75", "0", "0", "25"]
    office.click("Download")
    sheet = office.downloads()[0].text()
    expect sheet.lines()[0].ends_with(",Reclaimed")
    expect sheet.lines()[1] == "A-1,Hill Farm,ann,Elk Creek,75.00,75.00,0.00,0.00,75.00,0.00,,25.00"

    home = ann.open_tab("/permits/{id}")
    home.click("Change 2027")
    home.type("Acre-feet used", "100")
    home.click("Save report")
    expect figures_in(home, ".verdict") == ["75", "0", "75", "25", "100"]
    expect home.texts(css(".years td:nth-child(2)"))[0] == "Over the permit 100"
    home.click("Past notices")
    expect home.texts(css(".past-notices .what")) == ["Reclaimed 25 acre-feet on May 1, 2027"]
    expect home.texts(css(".past-notices q"))
      == ["Still unused", "Unused since 2019", "New pump in March"]
    expect home.count(css(".past-notices button")) == 0
  })
}

test "an officer is told that a reclaim will close a permit, and that reversing it will reopen it"
    with test_tabs {
  play(() => {
    ((_, id), officer) = (anns_permit([]), invited_officer("olga"))
    serve_notice(officer, id, amount: 100)
    office = ann_and_olga_at("2027-05-01T00:00").1.open_tab("/permits/{id}")
    office.click("Reclaim")
    expect office.texts(css("dialog .alert")) == [
      "There's no report for 2022, 2023, 2024, 2025, or 2026. That counts as no use until one is made.",
      "That's all of it, so the permit will close.",
    ]
    expect office.has_text(css("dialog"), "No answer has been given.")
    expect office.is_visible("Nothing has been reported for 2027 so far.")
    office.type("Reason for the holder", "Abandoned")
    office.click("Reclaim the water")
    expect office.is_visible("Permit A-1 · ann · 0 acre-feet a year from Elk Creek")
    expect office.is_visible("100 acre-feet has been reclaimed.")
      and not office.is_visible("Reopen")
    office.click("Permits")
    expect figures_in(office, ".totals") == ["0", "0", "0", "0", "100"]

    office.visit("/permits/{id}?tab=notices")
    office.click("Reverse the reclaim of May 1, 2027")
    expect office.texts(css(".effect dd")) == ["0 → 100", "0 → 0", "0 → 100"]
    expect office.texts(css("dialog .alert")) == ["The permit will reopen."]
    office.type("Why the reclaim is reversed", "Appeal upheld")
    office.click("Reverse the reclaim")
    expect figures_in(office, ".verdict") == ["0", "100", "100", "0"]
      and office.count(css(".notice")) == 0
    expect office.texts(css(".past-notices .what"))
      == ["Reclaimed 100 acre-feet on May 1, 2027", "Reversed on May 1, 2027"]
    expect office.count(css(".past-notices button")) == 0
  })
}

test "an officer who is about to reclaim when the notice is withdrawn takes nothing"
    with test_tabs {
  play(() => {
    ((_, id), officer, _) = (anns_permit(), invited_officer("olga"), invited_officer("omar"))
    serve_notice(officer, id)
    olga = ann_and_olga_at("2027-05-01T00:00").1
    office = olga.open_tab("/permits/{id}")
    office.click("Reclaim")
    office.type("Reason for the holder", "Still unused")
    withdraw_notice(signed_in("omar"), id)
    wait_for_open_pages()
    expect office.texts(css("dialog .alert")) == ["The notice has ended."]
    expect figures_in(office, "dialog").is_empty()

    office.click("Reclaim the water")
    expect office.has_text(css("dialog"), "has changed since")
    office.click("Reclaim the water")
    expect office.has_text(css("dialog"), "This permit has no open notice.")
    expect water_of(olga, id) == [100, 60, 40, 0]
  })
}

test "a card has the three figures of a permit's standing, and its screen goes on to the rest"
    with test_tabs {
  play(() => {
    ((_, id), officer) = (anns_permit([60, 60, 60, 80, 60, 60, 60, 60]), invited_officer("olga"))
    serve_notice(officer, id, amount: 10)
    (ann, olga) = ann_and_olga_at("2027-05-01T00:00")
    reclaim_water(olga, id)

    home = ann.open_tab("/")
    expect home.texts(css(".permit-card dt")) == ["Safe", "Of that, at risk", "Lapsing"]
    expect figures_in(home, ".permit-card") == ["80", "20", "10"]
    home.click("Hill Farm")
    expect home.texts(css(".verdict dt"))
      == ["Safe", "Of that, at risk", "Lapsing", "Whole permit", "Reclaimed", "Used in 2027"]
    expect figures_in(home, ".verdict") == ["80", "20", "10", "90", "10", "0"]
  })
}

test "the total reclaimed follows the search and the filters, and counts closed permits"
    with test_tabs {
  play(() => {
    ((_, open), officer) = (anns_permit(), invited_officer("olga"))
    _ = invited("bo")
    (emptied, surrendered) = (
      add_permit(id_of(officer, "bo"), number: "B-1"),
      add_permit(id_of(officer, "ann"), number: "A-2"),
    )
    amend_permit(officer, emptied, terms => { terms.source = "Tam River" })
    amounts: [Volume] = [40, 100, 7]
    for i, id in [open, emptied, surrendered] { serve_notice(officer, id, amount: amounts[i]) }
    olga = ann_and_olga_at("2027-05-01T00:00").1
    for id in [open, emptied, surrendered] { reclaim_water(olga, id) }
    close_permit(olga, surrendered)

    office = olga.open_tab("/")
    expect figures_in(office, ".totals") == ["60", "60", "0", "0", "147"]
    office.click("2 closed permits")
    expect office.is_visible("Permit B-1 · bo · Tam River · 100 acre-feet reclaimed")
    office.type("Search", "bo")
    wait_for_search()
    expect figures_in(office, ".totals") == ["0", "0", "0", "0", "100"]
    office.visit("/?filter=source:Elk Creek")
    expect figures_in(office, ".totals") == ["60", "60", "0", "0", "47"]
    amend_permit(olga, open, terms => { terms.source = "South Fork" })
    office.visit("/?filter=source:South Fork")
    expect figures_in(office, ".totals") == ["60", "60", "0", "0", "40"]

    office.visit("/permits/{surrendered}?tab=notices")
    office.click("Reverse the reclaim of May 1, 2027")
    expect office.has_text(css("dialog .alert"), "The permit will stay closed")
  })
}
