import test_tabs { BrowserTab, css }
import server/scenarios
import ./excuses
import ./helpers {
  anns_permit, ask_for, decline_request, excuse_year, figures_in, invited, invited_officer,
  latest_event, seen_by, signed_in, wait_for_open_pages, withdraw_request,
}
import ./main { play }

with scenarios

test "a request changes nothing until it's approved, and can be made again if declined"
    with test_tabs {
  play(() => {
    (ann, id) = anns_permit([900, 600, 300, 500, 0, 410], volume: 1000, first_year: 2021)
    home = ann.open_tab("/permits/{id}")
    home.click("Ask to excuse 2025")
    expect home.texts(css(".effect dd")) == ["400 → 100", "100 → 300"]
    home.type("What happened", "Fallowed")
    home.click("Send request")
    expect home.is_visible("Excuse requested")
    expect figures_in(home, ".verdict") == ["600", "100", "400", "1,000", "0"]

    office = signed_in("admin").open_tab("/permits/{id}")
    office.click("Decline 2025")
    office.type("Why it's declined", "No plan on file")
    office.click("Decline the request")
    wait_for_open_pages()
    expect home.is_visible("Request declined: No plan on file")

    ask_for(ann, id, 2025)
    wait_for_open_pages()
    office.click("Approve 2025")
    expect office.value("Reason") == "conservation"
    office.click("Excuse the year")

    // It came while the screen was open.
    expect office.has_text(css("dialog"), "has changed since")
    office.click("Excuse the year")
    wait_for_open_pages()
    expect figures_in(home, ".verdict") == ["900", "300", "100", "1,000", "0"]
    expect not home.is_visible("Excuse requested")
  })
}

test "a request that has been withdrawn can't be approved from a screen that's behind"
    with test_tabs {
  play(() => {
    ((ann, id), admin) = (anns_permit([], volume: 1000, first_year: 2020), signed_in("admin"))
    ask_for(ann, id, 2025)
    stale = seen_by(admin, id)
    ann.open_tab("/permits/{id}").click("Withdraw request 2025")
    expect latest_event(ann, id) == "Withdrew the request to excuse 2025"
    expect admin.send(Server.excuses.grant(stale, 2025, Excuse { reason: :conservation })) fails e
      and e.code == "changed_elsewhere"
    expect decline_request(admin, id, 2025, note: "No") fails e
      and e.message == "No request for 2025 is waiting."
  })
}

test "only the holder asks, once for each year that isn't excused" {
  play(() => {
    ((ann, id), admin) = (anns_permit([], volume: 1000, first_year: 2020), signed_in("admin"))
    expect ask_for(admin, id, 2025) fails e and e.kind is :forbidden
    expect ask_for(invited("bo").0, id, 2025) fails e and e.kind is :not_found
    ask_for(ann, id, 2025)
    expect ask_for(ann, id, 2025) fails e and e.message.contains("already asked")
    expect decline_request(ann, id, 2025, note: "No") fails e and e.kind is :forbidden
    expect withdraw_request(admin, id, 2025) fails e and e.kind is :forbidden
    excuse_year(admin, id, 2025)
    expect ask_for(ann, id, 2025) fails e and e.message == "2025 is already excused."
  })
}

fn years_offered(tab: BrowserTab) -> List<Int> {
  List.filled_by(9, i => 2019 + i).filter(year => tab.is_visible("Ask to excuse {year}"))
}

test "a holder is offered a request for this year and the last five that count" with test_tabs {
  play(() => {
    ((ann, id), olga) = (anns_permit(), invited_officer("olga"))
    tab = ann.open_tab("/permits/{id}")
    expect years_offered(tab) == [2022, 2023, 2024, 2025, 2026, 2027]
    excuse_year(olga, id, 2024)
    wait_for_open_pages()
    expect years_offered(tab) == [2021, 2022, 2023, 2025, 2026, 2027]
  })
}
