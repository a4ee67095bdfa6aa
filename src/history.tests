import calls { Edit }
import test_tabs { css }
import server/scenarios
import ../share/units { Volume }
import ../share/years { Report }
import ./helpers {
  amend_permit, anns_permit, ask_for, change_back_and_forth, close_permit, decline_request,
  excuse_year, find_use, invited, move_to, reclaim_water, reopen_permit, report_years, seen_by,
  serve_notice, signed_in, size_of_screen, take_back_excuse, terms_for, wait_for_open_pages,
}
import ./main { play }
import ./register { Terms }
import ./reports

with scenarios

test "the history has each change with its author, and keeps a corrected figure" with test_tabs {
  play(() => {
    (ann, id) = anns_permit([300], volume: 1000, first_year: 2025)
    corrected = Report { used: 1250.5, note: "Meter was misread" }
    _ = ann.send(Server.reports.save(id, 2025, Edit<Report?>.of(Report { used: 300 }, corrected)))
    _ = ann.send(Server.reports.save(id, 2025, Edit<Report?>.of(corrected, corrected)))

    tab = ann.open_tab("/permits/{id}")
    tab.click("History")
    expect tab.texts(css(".history .what")) == [
      "Changed the report for 2025 from 300 to 1,250.5 acre-feet",
      "Reported 300 acre-feet for 2025",
      "Entered permit A-1 for ann, with 1,000 acre-feet a year from 2025",
    ]
    expect tab.texts(css(".history q")) == ["Meter was misread"]
    expect tab.texts(css(".history small")).map(text => Text(text.cut(',').0))
      == ["ann · Mar 1", "ann · Mar 1", "Admin · Mar 1"]
    expect invited("bo").0.send(Server.history.of_permit(id, none)) fails e and e.kind is :not_found
  })
}

test "each kind of entry says what was done, and why" {
  play(() => {
    ((ann, id), admin) = (anns_permit([300], volume: 1000, first_year: 2025), signed_in("admin"))
    noted = Report { used: 300, note: "Estimated" }
    _ = ann.send(Server.reports.save(id, 2025, Edit<Report?>.of(Report { used: 300 }, noted)))
    ask_for(ann, id, 2026, note: "Fallowed")
    decline_request(admin, id, 2026)
    excuse_year(admin, id, 2025)
    take_back_excuse(admin, id, 2025, note: "Wrong permit")
    amend_permit(admin, id, terms => {
      terms.number = "A-2"
      terms.place = "Mill"
      terms.first_year = 2024
    })

    close_permit(admin, id)
    reopen_permit(admin, id)
    expect ann.send(Server.history.of_permit(id, none)).events
        .reversed()[2..]
        .map(it => "{it.what}: {it.note}")
      == [
        "Changed the note on the report for 2025: Estimated",
        "Asked for 2026 to be excused for conservation: Fallowed",
        "Declined to excuse 2026: No plan",
        "Excused 2025 for drought: ",
        "Took back the excuse for 2025: Wrong permit",
        "Changed the number from A-1 to A-2, and the place of use from Hill Farm to Mill, and the first year from 2025 to 2024: ",
        "Closed the permit: Surrendered",
        "Reopened the permit: ",
      ]
  })
}

test "a new permit at a closed one's place adds nothing to its history, and takes nothing" {
  play(() => {
    ((ann, ann_id), (bo, bo_id), admin) = (invited("ann"), invited("bo"), signed_in("admin"))
    anns = admin.send(Server.register.add(Terms { ..terms_for(ann_id), place: "Mill Farm" }))
    close_permit(admin, anns)
    before = ann.send(Server.history.of_permit(anns, none))

    terms = terms_for(bo_id, number: "B-1", volume: 1000, first_year: 2020)
    bos = admin.send(Server.register.add(Terms { ..terms, place: "Mill Farm" }))
    expect ann.send(Server.history.of_permit(anns, none)) == before
    expect bo.send(Server.history.of_permit(bos, none)).events.map(it => "{it.what}: {it.note}")
      == ["Entered permit B-1 for bo, with 1,000 acre-feet a year from 2020: "]
  })
}

// ## A long history

test "no screen grows with how often a holder has changed things" with test_tabs {
  set_time_limit(2m)
  play(() => {
    ((ann, id), admin) = (anns_permit([300], volume: 1000, first_year: 2026), signed_in("admin"))
    ask_for(ann, id, 2027)
    is_request = each(false, true)
    screens: [Text] = ["/", "/permits/{id}", "/permits/{id}?tab=history", "/requests", "/drought"]
    change_back_and_forth(ann, id, 60, is_request: is_request)
    sizes = screens.map(address => size_of_screen(admin, address))
    change_back_and_forth(ann, id, 60, is_request: is_request)

    // That's less than a byte for each change.
    for i, address in screens { expect size_of_screen(admin, address) - sizes[i] < 120 }
  })
}

test "a long history is read a page at a time, and no entry is missed" with test_tabs {
  play(() => {
    (ann, id) = anns_permit([300], volume: 1000, first_year: 2026)
    change_back_and_forth(ann, id, 49)
    tab = ann.open_tab("/permits/{id}?tab=history")
    expect tab.count(css(".history li")) == 100 and not tab.is_visible("Older entries")

    ask_for(ann, id, 2027)
    tab.reload()
    expect tab.texts(css(".history .what")).last() == "Reported 300 acre-feet for 2026"
    tab.click("Older entries")
    expect tab.texts(css(".history .what"))
      == ["Entered permit A-1 for ann, with 1,000 acre-feet a year from 2026"]
    expect tab.is_disabled("Older entries")
    tab.click("Latest entries")
    expect tab.texts(css(".history .what"))[0] == "Asked for 2027 to be excused for conservation"
  })
}

// ## Deciding on what was seen

// Each decision that has a dialog. The permit's 2023 has a finding, its 2024 is excused, and its
// 2025 has a request.
table Decision     | screen: Str | opener: Str                          | field: Str                        | confirmer: Str {
  excuse           | "permit"    | "Excuse 2026"                        | "Note for the holder (optional)"  | "Excuse the year"
  approve          | "permit"    | "Approve 2025"                       | "Note for the holder (optional)"  | "Excuse the year"
  decline          | "permit"    | "Decline 2025"                       | "Why it's declined"               | "Decline the request"
  take_back        | "permit"    | "Count again 2024"                   | "Why the excuse is taken back"    | "Take back the excuse"
  find             | "permit"    | "Enter finding 2026"                 | "Reason for the holder"           | "Save finding"
  change_finding   | "permit"    | "Change finding 2023"                | "Reason for the holder"           | "Save finding"
  withdraw_finding | "permit"    | "Withdraw finding 2023"              | "Why the finding is withdrawn"    | "Withdraw the finding"
  amend            | "permit"    | "Edit permit"                        | "Place of use"                    | "Save permit"
  close            | "permit"    | "Close permit"                       | "Why it's closed"                 | "Close it"
  serve            | "permit"    | "Serve notice"                       | "Reason for the holder"           | "Serve the notice"
  withdraw_notice  | "permit"    | "Withdraw notice"                    | "Why the notice is withdrawn"     | "Withdraw it"
  reclaim          | "permit"    | "Reclaim"                            | "Reason for the holder"           | "Reclaim the water"
  reverse          | "permit"    | "Reverse the reclaim of May 1, 2027" | "Why the reclaim is reversed"     | "Reverse the reclaim"
  approve_request  | "/requests" | "Approve 2025 for A-1"               | "Note for the holder (optional)"  | "Excuse the year"
  decline_request  | "/requests" | "Decline 2025 for A-1"               | "Why it's declined"               | "Decline the request"
  drought          | "/drought"  | "Excuse 1 permit"                    | "Note for the holders (optional)" | "Excuse the year"
}

type Timing = no_change | before_dialog | during_dialog

test "each decision is stopped once if the permit has changed since its screen was read"
    with test_tabs {
  set_time_limit(5m)
  (decision, timing) = (each(Decision.all), each(Timing.all))

  // Full use would leave nothing to serve a notice for, or to reclaim.
  used: Volume = if decision is :serve | :reclaim { 900 } else { 1000 }
  play(() => {
    (_, id) = anns_permit([], volume: 1000, first_year: 2020)
    if decision is :withdraw_notice | :reclaim | :reverse {
      serve_notice(signed_in("admin"), id)
      move_to("2027-05-01T09:00")
    }

    (ann, admin) = (signed_in("ann"), signed_in("admin"))
    if decision is :reverse { reclaim_water(admin, id) }
    find_use(admin, id, 2023, 500)
    excuse_year(admin, id, 2024)
    ask_for(ann, id, 2025)
    tab = admin.open_tab(
      if decision.screen == "permit" { "/permits/{id}" } else { decision.screen }
    )
    if decision is :drought { tab.click("Select A-1") }
    if decision is :reverse { tab.click("Past notices") }

    if timing is :before_dialog { report_years(ann, id, 2027, [used]) }
    wait_for_open_pages()
    tab.click(decision.opener)
    if decision is :find { tab.type("Acre-feet found", "500") }
    if decision is :serve { tab.type("Acre-feet to reclaim", "40") }
    tab.type(decision.field, "Mill")
    if timing is :during_dialog { report_years(ann, id, 2027, [used]) }
    wait_for_open_pages()

    unchanged = seen_by(admin, id).value
    if timing is not :no_change {
      tab.click(decision.confirmer)
      expect seen_by(admin, id).value == unchanged
      expect tab.has_text(css("dialog"), "has changed since")
    }

    tab.click(decision.confirmer)
    expect seen_by(admin, id).value.event_count == unchanged.event_count + 1
  })
}
