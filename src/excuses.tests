import test_tabs { css }
import server/scenarios
import ../share/years { Reason }
import ./helpers {
  add_permit, anns_permit, excuse_year, figures_in, invited, latest_event, move_to, report_years,
  seen_by, signed_in, take_back_excuse, wait_for_open_pages,
}
import ./main { play }

with scenarios

test "an officer sees what excusing a year would change, does it, and takes it back"
    with test_tabs {
  play(() => {
    (ann, id) = anns_permit([900, 600, 300, 500, 0, 410], volume: 1000, first_year: 2021)
    (office, home) = (signed_in("admin").open_tab("/permits/{id}"), ann.open_tab("/permits/{id}"))
    office.click("Excuse 2025")
    expect office.texts(css(".effect dd")) == ["400 → 100", "100 → 300"]
    office.type("Reason", "conservation")
    office.click("Excuse the year")
    wait_for_open_pages()
    expect figures_in(home, ".verdict") == ["900", "300", "100", "1,000", "0"]
    expect home.texts(css(".years td:nth-child(3)"))[..4]
      == ["In progress", "Counted", "Excused: conservation", "Counted"]
    expect latest_event(ann, id) == "Excused 2025 for conservation"

    office.click("Count again 2025")
    expect office.texts(css(".effect dd")) == ["100 → 400", "300 → 100"]
    office.type("Why the excuse is taken back", "Wrong permit")
    office.click("Take back the excuse")
    expect figures_in(office, ".verdict") == ["600", "100", "400", "1,000", "0"]
    expect office.texts(css(".years td:nth-child(3)")).last() == "Before the last five"
  })
}

test "an officer is warned before excusing the holder's best year" with test_tabs {
  play(() => {
    (_, id) = anns_permit([100, 100, 100, 1000, 100, 100], volume: 1000, first_year: 2021)
    office = signed_in("admin").open_tab("/permits/{id}")
    office.click("Excuse 2023")
    expect office.count(css("dialog .alert")) == 0
    office.click("Cancel")
    office.click("Excuse 2024")
    expect office.texts(css(".effect dd")) == ["0 → 900", "0 → 0"]
    expect office.is_visible("This leaves the holder worse off.")
  })
}

test "when this year is excused, its holder isn't told to use water" with test_tabs {
  play(() => {
    (ann, id) = anns_permit([600, 300, 500, 0, 410, 1000], volume: 1000, first_year: 2022)
    excuse_year(signed_in("admin"), id, 2027)
    tab = ann.open_tab("/permits/{id}")
    expect tab.is_visible("2027 is excused, so use this year doesn't count.")
    expect figures_in(tab, ".verdict") == ["600", "400", "1,000", "1,000"]
  })
}

test "a holder can't excuse a year or take that back, even if they're an officer" with test_tabs {
  play(() => {
    (holder, holder_id) = invited("ann", each(:holder, :officer))
    id = add_permit(holder_id)
    excuse_year(signed_in("admin"), id, 2024)
    tab = holder.open_tab("/permits/{id}")
    expect not tab.is_visible("Excuse 2025") and not tab.is_visible("Count again 2024")
    expect excuse_year(holder, id, 2025) fails e and e.kind is :forbidden
    expect take_back_excuse(holder, id, 2024, note: "Why not") fails e and e.kind is :forbidden
  })
}

test "a year isn't excused twice, early, or on figures that have since changed" {
  play(() => {
    ((ann, id), admin) = (anns_permit([], volume: 1000, first_year: 2020), signed_in("admin"))
    stale = seen_by(admin, id)
    report_years(ann, id, 2025, [1000])
    expect admin.send(Server.excuses.grant(stale, 2025, Excuse { reason: :drought })) fails e
      and e.code == "changed_elsewhere"
    excuse_year(admin, id, 2025)
    expect admin.send(Server.excuses.revoke(stale, 2025, "Oops")) fails e
      and e.code == "changed_elsewhere"
    expect excuse_year(admin, id, 2025) fails e and e.message == "2025 is already excused."
    expect excuse_year(admin, id, 2028) fails e and e.message == "2028 hasn't begun yet."
  })
}

test "an officer whose dialog is open when the holder reports is stopped once" with test_tabs {
  play(() => {
    (ann, id) = anns_permit([100, 100, 100, 100, 100], volume: 1000, first_year: 2021)
    office = signed_in("admin").open_tab("/permits/{id}")
    office.click("Excuse 2026")
    report_years(ann, id, 2026, [1000])
    wait_for_open_pages()
    office.click("Excuse the year")
    expect office.has_text(css("dialog"), "has changed since")
    expect office.is_visible("This leaves the holder worse off.")
    expect latest_event(ann, id) == "Reported 1,000 acre-feet for 2026"
    office.click("Excuse the year")
    expect latest_event(ann, id) == "Excused 2026 for drought"
  })
}

test "a year isn't excused on a preview that was made last year" {
  play(() => {
    (_, id) = anns_permit([1000, 100, 100, 100, 100, 100], volume: 1000, first_year: 2021)
    move_to("2027-12-30T13:00")
    stale = seen_by(signed_in("admin"), id)
    move_to("2028-01-01T13:00")
    granting = Server.excuses.grant(stale, 2025, Excuse { reason: :drought })
    expect signed_in("admin").send(granting) fails e and e.code == "changed_elsewhere"
  })
}

test "an officer is warned before excusing a best year whose loss only shows later" with test_tabs {
  play(() => {
    // As it stands, 990 is safe through 2031. With 2027 excused, just 100 is safe after 2028.
    (_, id) = anns_permit([1000, 100, 100, 100, 100, 990], volume: 1000, first_year: 2022)
    office = signed_in("admin").open_tab("/permits/{id}")
    office.click("Excuse 2027")
    expect office.texts(css(".effect dd")) == ["0 → 0", "10 → 0"]
    expect office.texts(css("dialog .alert")) == [
      "This could leave the holder worse off later. "
        + "With no more use, 900 acre-feet would be lapsing when 2028 ends, in place of 10.",
    ]

    office.visit("/drought")
    expect office.texts(css(".candidates .badge")) == ["Worse off later"]
    office.click("Select A-1")
    office.click("Excuse 1 permit")
    expect office.has_text(css("dialog .alert"), "This leaves A-1 worse off")
  })
}
