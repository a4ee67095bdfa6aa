import calls { Edit }
import tasks
import test_tabs { css }
import server/scenarios { kill, start }
import ../share/years { Report }
import ./helpers {
  add_permit, amend_permit, anns_permit, ask_for, change_back_and_forth, excuse_year, first_report,
  id_of, invited, invited_officer, move_to, report_years, seen_by, signed_in, take_back_excuse,
}
import ./main { play }
import ./reports
import ./requests

with scenarios

const refusal = "You've made 300 changes to this permit today, which is the limit. "
  + "You can go on after midnight UTC, when 2027-03-02 begins."

test "a holder makes 300 changes to a permit in a day, and no more until midnight" with test_tabs {
  set_time_limit(2m)
  play(() => {
    (ann, id) = anns_permit([])
    report_years(ann, id, 2026, [300])
    change_back_and_forth(ann, id, 100)
    change_back_and_forth(ann, id, 49, is_request: true)

    // That's 299, and neither of these is a change.
    unchanged = Edit<Report?>.of(Report { used: 300 }, Report { used: 300 })
    _ = ann.send(Server.reports.save(id, 2026, unchanged))
    expect ann.send(first_report(id, 2028, 5)) fails e and e.message == "2028 hasn't begun yet."
    ask_for(ann, id, 2024)

    seen = seen_by(ann, id)
    for _ in 0..2 {
      expect ann.send(first_report(id, 2027, 5)) fails e and e.message == refusal
      expect ask_for(ann, id, 2025) fails e and e.message == refusal
      expect ann.send(Server.requests.withdraw(seen, 2024)) fails e and e.message == refusal
      kill()
      start([])
    }

    _ = ann.send(Server.reports.save(id, 2026, unchanged))
    tab = ann.open_tab("/permits/{id}")
    tab.click("Withdraw request 2024")
    expect tab.is_visible(refusal)
    tab.click("Report 2027 use")
    tab.type("Acre-feet used", "5")
    tab.click("Save report")
    expect tab.has_text(css("dialog"), refusal)
    tab.close()

    // None of that has put an officer's screen out of date.
    olga = invited_officer("olga")
    expect seen_by(olga, id).value == seen.value
    excuse_year(olga, id, 2023)
    report_years(ann, add_permit(id_of(olga, "ann"), number: "A-2"), 2027, [5])

    move_to("2027-03-01T23:55")
    expect ann.send(first_report(id, 2027, 5)) fails e and e.message == refusal
    move_to("2027-03-02T00:00")
    report_years(ann, id, 2027, [5])
  })
}

test "each holder has a count of their own, and no decision is counted or limited" {
  set_time_limit(2m)
  play(() => {
    ((ann, id), (olga, olga_id), admin) =
      (anns_permit([]), invited("olga", :officer), signed_in("admin"))
    report_years(ann, id, 2025, [300, 300])
    change_back_and_forth(ann, id, 149)
    for _ in 0..151 {
      excuse_year(olga, id, 2023)
      take_back_excuse(olga, id, 2023)
    }

    // Olga buys the permit on the day that she made those decisions, and then sells it back.
    amend_permit(admin, id, terms => { terms.holder_id = olga_id })
    change_back_and_forth(olga, id, 150)
    expect ask_for(olga, id, 2025) fails e and e.message == refusal
    ann_id = id_of(admin, "ann")
    amend_permit(admin, id, terms => { terms.holder_id = ann_id })
    expect ask_for(ann, id, 2025) fails e and e.message == refusal
    excuse_year(olga, id, 2023)
  })
}

test "of several changes that are sent at once, only those within the limit are saved" {
  set_time_limit(2m)
  play(() => {
    (ann, id) = anns_permit([])
    report_years(ann, id, 2025, [300, 300])
    change_back_and_forth(ann, id, 148)
    replies = tasks.map_index(5, i => ann.post_call(first_report(id, 2019 + i, 5)))
    expect replies.map(reply => reply.status()).sorted() == [200, 200, 400, 400, 400]
    expect seen_by(ann, id).value.event_count == 301
  })
}
