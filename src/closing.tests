import test_tabs
import server/scenarios
import ./helpers {
  amend_permit, anns_permit, close_permit, excuse_year, figures_in, invited_officer, reopen_permit,
  report_years, seen_by, signed_in, three_permits,
}
import ./main { play }

with scenarios

test "a closed permit leaves the totals until it's reopened" with test_tabs {
  play(() => {
    _ = three_permits()
    tab = signed_in("admin").open_tab("/")
    tab.click("A-2")
    address = tab.address()
    tab.click("Close permit")
    tab.type("Why it's closed", "Surrendered")
    tab.click("Close it")
    expect tab.is_visible("This permit is closed. Its history says why.")
    tab.click("Permits")
    expect figures_in(tab, ".totals") == ["1,050.5", "1,050.5", "10.5", "0", "0"]
    expect tab.is_visible("1 closed permit")

    tab.visit(address)
    tab.click("Reopen")
    expect figures_in(tab, ".verdict") == ["800", "300", "200", "1,000", "20"]
  })
}

test "nothing is reported, excused or amended on a closed permit" with test_tabs {
  play(() => {
    ((ann, id), admin) = (anns_permit([], volume: 1000, first_year: 2020), signed_in("admin"))
    expect close_permit(ann, id, note: "Mine") fails e and e.kind is :forbidden
    close_permit(admin, id)

    closed = "This permit has been closed."
    expect report_years(ann, id, 2026, [5]) fails e and e.message == closed
    expect excuse_year(admin, id, 2026) fails e and e.message == closed
    expect amend_permit(admin, id, terms => { terms.volume = 5 }) fails e and e.message == closed
    expect reopen_permit(ann, id) fails e and e.kind is :forbidden
    tab = ann.open_tab("/permits/{id}")
    expect not tab.is_visible("Report 2026") and not tab.is_visible("Reopen")
  })
}

test "a permit isn't closed from a screen that hasn't seen its latest report" {
  play(() => {
    ((ann, id), admin) = (anns_permit([], volume: 1000, first_year: 2020), signed_in("admin"))
    stale = seen_by(admin, id)
    report_years(ann, id, 2027, [1000])
    expect admin.send(Server.closing.close(stale, "Never used")) fails e
      and e.code == "changed_elsewhere"
  })
}

test "a reason that's typed and canceled doesn't come back in any dialog" with test_tabs {
  play(() => {
    ((_, id), olga) = (anns_permit(), invited_officer("olga"))
    tab = olga.open_tab("/permits/{id}")
    tab.click("Close permit")
    tab.type("Why it's closed", "Surrendered")
    tab.click("Cancel")
    tab.click("Serve notice")
    expect tab.value("Reason for the holder") == ""
    tab.click("Cancel")
    tab.click("Close permit")
    expect tab.value("Why it's closed") == ""
  })
}
