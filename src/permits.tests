import test_tabs { BrowserTab, css, open_tab }
import server/scenarios { anonymous, move_clock }
import ./account { join_by_form, signed_in }
import ./main { play }
import ./reports { anns_permit, report_years }

with scenarios

test "a newcomer has no permits, and a visitor is asked to sign in" with test_tabs {
  play(() => {
    expect anonymous().send(Server.permits.list()) fails e and e.kind is :signed_out
    tab = open_tab("/")
    join_by_form(tab, "ann")
    expect tab.is_visible("No permits yet")
    open_tab("/").click("Sign out")
    expect tab.is_visible("Sign in") and not tab.is_visible("No permits yet")
  })
}

// ## One permit's standing

// The numbers in each of the figures that `place` has, in order.
pub fn figures_in(tab: BrowserTab, place: Str) -> List<Text> {
  tab.texts(css("{place} .figures dd")).map(text => text.replace(" ac-ft", ""))
}

test "a permit's screen says what's lapsing and what would save it" with test_tabs {
  play(() => {
    (ann, id) = anns_permit(2021, [1000, 800, 300, 500, 0, 410])
    tab = ann.open_tab("/permits/{id}")
    expect tab.is_visible("Use 1,000 acre-feet in 2027 to keep the whole permit.")
    expect tab.texts(css(".reasons")) == [
      "200 acre-feet went unused for five counted years running, and can be reclaimed. "
        + "Each acre-foot used above 800 this year saves one. "
        + "300 acre-feet will start lapsing when 2027 ends, unless this year's use reaches 800.",
    ]
    expect tab.texts(css(".verdict dt"))
      == ["Safe", "Of that, at risk", "Lapsing", "Whole permit", "Used in 2027"]
    expect figures_in(tab, ".verdict") == ["800", "300", "200", "1,000", "0"]
    for (part, width) in [("safe", "50"), ("at-risk", "30"), ("lapsing", "20")] {
      expect tab.count(css(".verdict .split-bar .{part}[style*=' {width}%']")) == 1
    }

    tab.click("Report 2027 use")
    tab.type("Acre-feet used", "850.25")
    tab.click("Save report")
    expect tab.is_visible("Use 149.75 acre-feet more in 2027 to keep the whole permit.")
    expect figures_in(tab, ".verdict") == ["850.25", "149.75", "1,000", "850.25"]
  })
}

test "a safe permit's screen says when it next has to be used in full" with test_tabs {
  play(() => {
    (ann, id) = anns_permit(2022, [10, 10, 1000, 10, 10])
    tab = ann.open_tab("/permits/{id}")
    expect tab.is_visible("The whole permit is safe through 2027.")
    expect tab.has_text(css(".reasons"), "the full 1,000 acre-feet in one year by the end of 2029.")
    report_years(ann, id, 2027, [1000])
    tab.reload()
    expect tab.has_text(css(".reasons"), "by the end of 2032.")
  })
}

test "a year with no report counts as no use, and is flagged while it matters" with test_tabs {
  play(() => {
    (ann, id) = anns_permit(2020, [1000])
    report_years(ann, id, 2023, [250, 100, 100])
    tab = ann.open_tab("/permits/{id}")
    expect figures_in(tab, ".verdict") == ["250", "750", "1,000", "0"]
    expect tab.has_text(css(".verdict .alert"), "There's no report for 2022 or 2026.")
  })
}

test "what was at risk is lapsing once the year has turned" {
  play(() => {
    (_, id) = anns_permit(2022, [1000, 300, 500, 0, 410])
    move_clock(7_300h)  // to December 30
    before = signed_in("ann").send(Server.permits.one(id)).years.standing(1000)
    expect before.lapsing == 0 and before.at_risk == 500
    move_clock(48h)
    years = signed_in("ann").send(Server.permits.one(id)).years
    expect years.current.year == 2028 and years.standing(1000).lapsing == 500
  })
}
