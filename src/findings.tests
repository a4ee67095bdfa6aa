import tasks
import test_tabs { css }
import server/scenarios { TestClient, wait }
import ../share/units { Volume }
import ./helpers {
  add_permit, amend_permit, anns_permit, ask_for, close_permit, details_for, figures_in, find_use,
  invited, invited_officer, latest_event, report_years, seen_by, signed_in, wait_for_open_pages,
  withdraw_finding,
}
import ./main { play }

with scenarios

test "an officer puts right a report that erased a lapse, and the holder can't undo that"
    with test_tabs {
  play(() => {
    (ann, id) = anns_permit()
    home = ann.open_tab("/permits/{id}")
    home.click("Change 2024")
    home.type("Acre-feet used", "100")
    home.click("Save report")
    expect home.is_visible("Your report for 2024 is saved.")
    expect figures_in(home, ".verdict") == ["100", "0", "100", "0"]

    office = invited_officer("olga").open_tab("/permits/{id}")
    office.click("Enter finding 2024")
    office.type("Acre-feet found", "60")
    office.type("Reason for the holder", "Meter read 60")
    expect office.texts(css(".effect dd")) == ["0 → 40", "0 → 0"]
    expect office.texts(css("dialog .alert")) == ["This leaves the holder worse off."]
    office.click("Save finding")
    wait_for_open_pages()
    expect figures_in(home, ".verdict") == ["60", "40", "100", "0"]
    expect home.is_visible("Use 100 acre-feet in 2027 to keep the whole permit.")
    expect home.texts(css(".years td:nth-child(2)"))[3] == "Finding 60 Reported 100"
    expect home.texts(css(".years td:nth-child(4)"))[3] == "Reason for finding Meter read 60"
    expect home.texts(css(".chart .counted b")) == ["60", "60", "60", "60", "60"]
    latest = ann.send(Server.history.of_permit(id, none)).events[0]
    expect latest.what == "Entered a finding of 60 acre-feet for 2024" and latest.author == "olga"

    home.click("Change 2024")
    expect home.has_text(css("dialog .alert"), "your report moves no figure")
    home.type("Acre-feet used", "90")
    home.click("Save report")
    expect home.is_visible(
      "Your report for 2024 is saved. It moves no figure, since the year has a finding."
    )
    expect home.texts(css(".years td:nth-child(2)"))[3] == "Finding 60 Reported 90"
    expect figures_in(home, ".verdict") == ["60", "40", "100", "0"]

    office.reload()
    office.click("Change finding 2024")
    expect office.value("Acre-feet found") == "60.00"
    office.type("Acre-feet found", "70")
    office.type("Reason for the holder", "Meter read low")
    expect office.texts(css(".effect dd")) == ["40 → 30", "0 → 0"]
    expect office.count(css("dialog .alert")) == 0
    office.click("Save finding")
    expect figures_in(office, ".verdict") == ["70", "30", "100", "0"]

    office.click("Withdraw finding 2024")
    expect office.texts(css(".effect dd")) == ["30 → 10", "0 → 0"]
    office.type("Why the finding is withdrawn", "Wrong meter")
    office.click("Withdraw the finding")
    expect figures_in(office, ".verdict") == ["90", "10", "100", "0"]
    expect office.texts(css(".years td:nth-child(2)"))[3] == "90"
  })
}

test "a finding is refused as any decision is, or for a year that hasn't ended" {
  play(() => {
    ((ann, id), (olga, olga_id), admin) =
      (anns_permit([60]), invited("olga", :officer), signed_in("admin"))
    (olgas, closed) =
      (add_permit(olga_id, number: "O-1"), add_permit(invited("bo").1, number: "B-1"))
    for permit_id in [id, olgas, closed] { find_use(admin, permit_id, 2022, 80) }
    close_permit(admin, closed)
    stale = seen_by(olga, id)
    report_years(ann, id, 2024, [100])
    before = [id, olgas, closed].map(it => details_for(admin, it))

    expect find_use(olga, id, 2027, 5) fails e and e.message == "2027 hasn't ended yet."
    expect find_use(olga, id, 2028, 5) fails e and e.message == "2028 hasn't begun yet."
    expect find_use(olga, id, 2018, 5) fails e
      and e.message == "This permit's record begins in 2019."
    expect withdraw_finding(olga, id, 2024) fails e and e.message == "2024 has no finding."

    refusals: [(TestClient, Text, Text, Text)] = [
      (olga, id, "", "Tell the holder why."),
      (olga, id, "  ", "Tell the holder why."),
      (olga, closed, "Meter", "This permit has been closed."),
      (olga, olgas, "Meter", "Another officer has to do that, since the permit is your own."),
    ]

    for (officer, permit_id, note, message) in refusals {
      for year in [2022, 2024] {
        expect find_use(officer, permit_id, year, 5, note: note) fails e and e.message == message
      }

      expect withdraw_finding(officer, permit_id, 2022, note: note) fails e and e.message == message
    }

    expect find_use(ann, id, 2024, 5) fails e and e.kind is :forbidden
    expect withdraw_finding(ann, id, 2022) fails e and e.kind is :forbidden
    for call in [
      Server.findings.save(stale, 2024, Finding { used: 5, note: "Meter" }),
      Server.findings.withdraw(stale, 2022, "Wrong meter"),
    ] {
      expect olga.send(call) fails e and e.code == "changed_elsewhere"
    }

    expect [id, olgas, closed].map(it => details_for(admin, it)) == before
  })
}

test "the history says what was done to a finding and why, unless nothing changed" {
  play(() => {
    ((ann, id), admin) = (anns_permit([]), signed_in("admin"))
    find_use(admin, id, 2024, 60)
    find_use(admin, id, 2024, 60)
    find_use(admin, id, 2024, 60, note: "Meter 7")
    find_use(admin, id, 2024, 70.5, note: "Read low")
    withdraw_finding(admin, id, 2024)
    events = ann.send(Server.history.of_permit(id, none)).events.reversed()
    expect events[1..].map(it => "{it.what}: {it.note}") == [
      "Entered a finding of 60 acre-feet for 2024: Meter",
      "Changed the reason for the finding for 2024: Meter 7",
      "Changed the finding for 2024 from 60 to 70.5 acre-feet: Read low",
      "Withdrew the finding for 2024: Wrong meter",
    ]
  })
}

test "of several findings that are sent at once from the same version, just one is saved" {
  play(() => {
    simulate(only: [], () => {
      ((ann, id), admin) = (anns_permit([]), signed_in("admin"))
      (seen, amounts) =
        (seen_by(admin, id), [Volume.units(100), Volume.units(200), Volume.units(300)])
      replies = tasks.map_index(3, i => {
        admin.post_call(Server.findings.save(seen, 2024, Finding {
          used: amounts[i],
          note: "Meter",
        }))
      })

      expect replies.count(reply => reply.status() == 200) == 1
      expect details_for(ann, id).years.find(2024)?.finding?.used
        == amounts[replies.find_where(it => it.status() == 200) else 0]
    })
  })
}

test "a year needs no report to have a finding, and is still skipped if it's excused"
    with test_tabs {
  play(() => {
    ((ann, id), admin) = (anns_permit([]), signed_in("admin"))
    expect details_for(ann, id).summary.standing.lapsing == 100
    find_use(admin, id, 2022, 80)
    tab = admin.open_tab("/permits/{id}")
    expect figures_in(tab, ".verdict") == ["80", "80", "20", "100", "0"]
    expect tab.has_text(css(".verdict .alert"), "no report for 2023, 2024, 2025, or 2026.")
    expect tab.texts(css(".years td:nth-child(2)"))[5] == "Finding 80"
    expect tab.name_of(css(".chart li:nth-child(4)"))
      == "2022: 80 acre-feet, by an officer's finding"
    expect amend_permit(admin, id, terms => { terms.first_year = 2023 }) fails e
      and e.message == "A year before that already has something on record."

    tab.click("Excuse 2022")
    expect tab.texts(css(".effect dd")) == ["20 → 100", "80 → 0"]
    expect tab.is_visible("This leaves the holder worse off.")
    tab.click("Excuse the year")
    expect figures_in(tab, ".verdict") == ["0", "100", "100", "0"]
  })
}

test "every screen shows a year's finding in place of its report" with test_tabs {
  play(() => {
    ((ann, id), admin) = (anns_permit([10, 10, 10, 10, 10, 10, 10, 150]), signed_in("admin"))
    find_use(admin, id, 2026, 60)
    find_use(admin, id, 2019, 120)
    ask_for(ann, id, 2026)
    expect figures_in(ann.open_tab("/"), ".permit-card") == ["60", "40"]

    tab = admin.open_tab("/")
    expect figures_in(tab, ".totals") == ["100", "60", "0", "40", "0"]
    tab.visit("/requests")
    expect tab.is_visible(
      "They used 60 acre-feet that year. The permit is for 100 acre-feet today."
    )
    expect tab.texts(css(".effect dd")) == ["40 → 90", "0 → 0"]
    tab.visit("/drought?year=2026")
    expect tab.texts(css(".candidates td"))[4..] == ["60", "40 → 90", "0", "Worse off"]

    tab.visit("/permits/{id}")
    expect figures_in(tab, ".planner") == ["60", "40"]
    expect (tab.attribute(css(".chart li:nth-child(8) .bar"), "style") else "").contains(
      "height: 50%"
    )
    cells = tab.texts(css(".years td:nth-child(2)"))
    expect cells[1] == "Finding 60 Reported 150"
    expect cells[8] == "Above today's volume Finding 120 Reported 10"
  })
}

test "an officer is warned of a finding whose loss only shows later, or of withdrawing one"
    with test_tabs {
  play(() => {
    ((_, id), admin) = (anns_permit([0, 0, 0, 0, 100, 10, 10, 100]), signed_in("admin"))
    find_use(admin, id, 2025, 100)
    tab = admin.open_tab("/permits/{id}")
    expect not tab.is_visible("Enter finding 2027")
    tab.click("Enter finding 2026")
    tab.click("Save finding")
    tab.type("Acre-feet found", "-1")
    tab.type("Reason for the holder", "Meter")
    tab.click("Save finding")
    expect tab.is_visible("Enter a volume from 0 to 1,000,000,000 acre-feet.")
    tab.type("Acre-feet found", "30")
    expect tab.texts(css(".effect dd")) == ["0 → 0", "0 → 0"]
    expect tab.has_text(
      css("dialog .alert"),
      "70 acre-feet would be lapsing when 2030 ends, in place of 0.",
    )
    tab.click("Save finding")

    tab.click("Withdraw finding 2025")
    expect tab.has_text(
      css("dialog .alert"),
      "70 acre-feet would be lapsing when 2028 ends, in place of 0.",
    )
  })
}

test "a holder is told that a report moves no figure, even if the finding overtakes it"
    with test_tabs {
  play(() => {
    (ann, id) = anns_permit()
    tab = ann.open_tab("/permits/{id}")
    expect not tab.is_visible("Enter finding 2024")
    tab.click("Change 2024")
    tab.type("Acre-feet used", "100")
    tab.set_network(:late_request(2s))
    tab.click("Save report")
    tab.set_network(:ok)
    find_use(signed_in("admin"), id, 2024, 60)
    wait(3s)  // for the late report to arrive
    expect latest_event(ann, id) == "Changed the report for 2024 from 60 to 100 acre-feet"
    expect tab.is_visible(
      "Your report for 2024 is saved. It moves no figure, since the year has a finding."
    )
  })
}
