import test_tabs { BrowserTab, css, open_tab }
import server/scenarios { anonymous }
import ./helpers {
  add_permit, anns_permit, details_for, excuse_year, figures_in, id_of, invited, invited_officer,
  join_by_form, move_to, report_years, signed_in, three_permits, wait_for_search,
}
import ./main { play }

with scenarios

test "a newcomer has no permits, and a visitor is asked to sign in" with test_tabs {
  play(() => {
    expect anonymous().send(Server.permits.list()) fails e and e.kind is :signed_out
    tab = open_tab("/")
    join_by_form(tab, "ann")
    expect tab.is_visible("No permits yet")
    open_tab("/").click("Sign out")
    expect tab.is_visible("Sign in") and not tab.is_visible("No permits yet")
  })
}

// ## One permit's standing

test "a holder reads what README.md's example says that she will" with test_tabs {
  play(() => {
    tab = anns_permit([]).0.open_tab("/")
    tab.click("Hill Farm")
    expect figures_in(tab, ".verdict")[..2] == ["0", "100"]
    tab.click("Report 2026")
    tab.type("Acre-feet used", "60")
    tab.click("Save report")
    expect figures_in(tab, ".verdict")[..2] == ["60", "40"]
    expect tab.is_visible("Use 100 acre-feet in 2027 to keep the whole permit.")
    tab.type("Total acre-feet in 2027", "75")
    expect tab.is_visible("That saves 15 acre-feet.")
  })
}

test "a permit's screen says what's lapsing and what would save it" with test_tabs {
  play(() => {
    (ann, id) = anns_permit([1000, 800, 300, 500, 0, 410], volume: 1000, first_year: 2021)
    tab = ann.open_tab("/permits/{id}")
    expect tab.is_visible("Use 1,000 acre-feet in 2027 to keep the whole permit.")
    expect tab.texts(css(".reasons")) == [
      "200 acre-feet went unused for five counted years running, and can be reclaimed. "
        + "Each acre-foot used above 800 this year saves one. "
        + "300 acre-feet will start lapsing when 2027 ends, unless this year's use reaches 800.",
    ]
    expect tab.texts(css(".verdict dt"))
      == ["Safe", "Of that, at risk", "Lapsing", "Whole permit", "Used in 2027"]
    expect figures_in(tab, ".verdict") == ["800", "300", "200", "1,000", "0"]
    for (part, width) in [("safe", "50"), ("at-risk", "30"), ("lapsing", "20")] {
      expect tab.count(css(".verdict .split-bar .{part}[style*=' {width}%']")) == 1
    }

    tab.click("Report 2027 use")
    tab.type("Acre-feet used", "850.25")
    tab.click("Save report")
    expect tab.is_visible("Use 149.75 acre-feet more in 2027 to keep the whole permit.")
    expect figures_in(tab, ".verdict") == ["850.25", "149.75", "1,000", "850.25"]
  })
}

test "an officer is told what the holder has to use, unless the permit is their own"
    with test_tabs {
  play(() => {
    (ann, id) = anns_permit([], volume: 1000, first_year: 2027)
    (olga, olga_id) = invited("olga", :officer)
    expect olga.open_tab("/permits/{id}")
      .has_text(css(".reasons"), "the holder has to use the full")

    anns = add_permit(id_of(olga, "ann"), number: "A-2", volume: 1000)
    olgas = add_permit(olga_id, number: "O-1", volume: 1000)
    report_years(ann, anns, 2027, [85])
    expect olga.open_tab("/permits/{anns}").texts(css(".verdict h2"))
      == ["The holder has to use 915 acre-feet more in 2027 to keep the whole permit."]
    expect olga.open_tab("/permits/{olgas}").texts(css(".verdict h2"))
      == ["Use 1,000 acre-feet in 2027 to keep the whole permit."]
  })
}

test "a safe permit's screen says when it next has to be used in full" with test_tabs {
  play(() => {
    (ann, id) = anns_permit([10, 10, 1000, 10, 10], volume: 1000, first_year: 2022)
    tab = ann.open_tab("/permits/{id}")
    expect tab.is_visible("The whole permit is safe through 2027.")
    expect tab.has_text(css(".reasons"), "the full 1,000 acre-feet in one year by the end of 2029.")
    report_years(ann, id, 2027, [1000])
    tab.reload()
    expect tab.has_text(css(".reasons"), "by the end of 2032.")
  })
}

test "a young permit with an excused year starts lapsing just after the year that it was told"
    with test_tabs {
  play(() => {
    (ann, id) = anns_permit([10, 1000], volume: 1000, first_year: 2025)
    excuse_year(signed_in("admin"), id, 2026)
    expect ann.open_tab("/permits/{id}").has_text(css(".reasons"), "by the end of 2030.")
    move_to("2030-12-30T09:00")
    last_chance = details_for(signed_in("ann"), id).summary
    expect last_chance.year == 2030 and last_chance.status == :at_risk
    move_to("2031-01-01T09:00")
    expect details_for(signed_in("ann"), id).summary.standing.lapsing == 990
  })
}

test "a year with no report counts as no use, and is flagged while it matters" with test_tabs {
  play(() => {
    (ann, id) = anns_permit([1000], volume: 1000, first_year: 2020)
    report_years(ann, id, 2023, [250, 100, 100])
    tab = ann.open_tab("/permits/{id}")
    expect figures_in(tab, ".verdict") == ["250", "750", "1,000", "0"]
    expect tab.has_text(css(".verdict .alert"), "There's no report for 2022 or 2026.")
  })
}

test "what was at risk is lapsing once the year has turned" {
  play(() => {
    (_, id) = anns_permit([1000, 300, 500, 0, 410], volume: 1000, first_year: 2022)
    move_to("2027-12-30T13:00")
    before = details_for(signed_in("ann"), id).years.standing(1000)
    expect before.lapsing == 0 and before.at_risk == 500
    move_to("2028-01-01T13:00")
    years = details_for(signed_in("ann"), id).years
    expect years.current.year == 2028 and years.standing(1000).lapsing == 500
  })
}

// ## The chart

fn has_style(tab: BrowserTab, target: Str, style: Str) -> Bool {
  (tab.attribute(css(target), "style") else "").contains(style)
}

test "the chart draws each year to scale, with the bands that are lapsing and at risk"
    with test_tabs {
  play(() => {
    (ann, id) = anns_permit([1250, 750, 1000, 500, 250, 100], volume: 1000, first_year: 2020)
    excuse_year(signed_in("admin"), id, 2022)
    tab = ann.open_tab("/permits/{id}")
    expect tab.texts(css(".chart .earlier b")) == ["1,250"]
    expect tab.texts(css(".chart .counted b")) == ["750", "500", "250", "100", "?"]
    expect tab.name_of(css(".chart li.excused")) == "2022: 1,000 acre-feet, excused for drought"
    expect tab.name_of(css(".chart li.current")) == "2027: no report"

    // The top of the chart is the highest bar, which is 1,250.
    for i, height in [100, 60, 80, 40, 20, 8, 0, 0] {
      expect has_style(tab, ".chart li:nth-child({i + 1}) .bar", "height: {height}%")
    }

    expect has_style(tab, ".limit", "bottom: 80%")
    for (band, bottom) in [(".band.lapsing", 60), (".band.at-risk", 40)] {
      expect has_style(tab, band, "bottom: {bottom}%") and has_style(tab, band, "height: 20%")
    }
  })
}

test "the chart's scale stops at twice the permit" with test_tabs {
  play(() => {
    (ann, id) = anns_permit([60, 60, 60, 60, 60, 60, 60, 500])
    tab = ann.open_tab("/permits/{id}")
    expect tab.texts(css(".chart li:nth-child(8) b")) == ["500"]
    expect has_style(tab, ".chart li:nth-child(8) .bar", "height: 100%")
    expect has_style(tab, ".chart li:nth-child(7) .bar", "height: 30%")
    expect has_style(tab, ".limit", "bottom: 50%")
  })
}

test "the chart has twelve years, or as many as it takes to show five counted ones" with test_tabs {
  play(() => {
    (ann, id) = anns_permit([], volume: 1000, first_year: 1900)
    expect ann.open_tab("/permits/{id}").count(css(".chart li")) == 12
    for year in 2017..2027 { excuse_year(signed_in("admin"), id, year) }
    tab = ann.open_tab("/permits/{id}")
    expect tab.count(css(".chart li")) == 16 and tab.count(css(".chart li.counted")) == 5
  })
}

// ## The lists

test "a holder has a card for each of their permits, with the most urgent first" with test_tabs {
  play(() => {
    tab = three_permits().0.open_tab("/")
    expect tab.texts(css(".permit-card hgroup p"))
      == ["Permit A-2 · Elk Creek", "Permit A-1 · Elk Creek"]
    expect tab.texts(css(".permit-card .badge")) == ["Lapsing", "Safe"]
    expect figures_in(tab, ".permit-card") == ["800", "300", "200", "1,000", "0"]
    expect tab.texts(css(".advice")) == [
      "Use 980 acre-feet more in 2027 to keep the whole permit.",
      "The whole permit is safe through 2027.",
    ]
  })
}

test "the register has every permit, and its totals follow the search" with test_tabs {
  play(() => {
    _ = three_permits()
    tab = signed_in("admin").open_tab("/")
    cells = tab.texts(css(".register td:not(:first-child)"))
    expect tab.texts(css(".register .row-link")) == ["A-2", "A-1", "B-1"]
    expect cells[..9]
      == ["ann", "Elk Creek", "Lapsing", "1,000", "800", "200", "300", "0", "All in"]
    expect cells[18..]
      == ["bo", "Tam River", "At risk", "50.5", "50.5", "0", "10.5", "0", "3 missing"]
    expect figures_in(tab, ".totals") == ["2,050.5", "1,850.5", "310.5", "200", "0"]

    tab.type("Search", "elk")
    wait_for_search()
    expect tab.is_visible("2 of 3 permits")
    expect figures_in(tab, ".totals") == ["2,000", "1,800", "300", "200", "0"]
    tab.click("A-1")
    tab.back()
    expect tab.is_visible("2 of 3 permits")
  })
}

test "the spreadsheet has the rows that the register shows" with test_tabs {
  play(() => {
    _ = three_permits()
    tab = signed_in("admin").open_tab("/?search=bo")
    tab.click("Download")
    expect tab.downloads()[0].text().lines()[1..]
      == ["B-1,Hill Farm,bo,Tam River,50.50,50.50,0.00,10.50,0.00,50.50,2024 2025 2026,0.00"]
    tab.visit("/?search=A-2")
    tab.click("Download")
    expect tab.downloads().last()?.text().lines().last()
      == "A-2,Hill Farm,ann,Elk Creek,1000.00,800.00,200.00,300.00,20.00,980.00,,0.00"
  })
}

test "the spreadsheet says that this year is excused, and which year has no report" with test_tabs {
  play(() => {
    ((ann, id), olga) = (anns_permit([60; 7]), invited_officer("olga"))
    report_years(ann, id, 2027, [75])
    excuse_year(olga, id, 2027)
    tab = olga.open_tab("/")
    tab.click("Download")
    expect tab.downloads()[0].text().lines()[1..]
      == ["A-1,Hill Farm,ann,Elk Creek,100.00,60.00,40.00,0.00,75.00,excused,2026,0.00"]
  })
}

test "the guide explains each figure" with test_tabs {
  play(() => {
    tab = invited("ann").0.open_tab("/")
    tab.click("Guide")
    expect tab.texts(css(".guide h2")) == ["Safe", "At risk", "Lapsing"]
  })
}
