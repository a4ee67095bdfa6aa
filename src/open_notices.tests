import test_tabs { css }
import server/scenarios
import ./helpers {
  add_permit, ann_and_olga_at, anns_permit, answer_notice, ask_for, excuse_year, id_of, invited,
  invited_officer, report_years, serve_notice, signed_in, withdraw_notice,
}
import ./main { play }

with scenarios

test "officers see the open notices by last day and number, and which are answered or ready"
    with test_tabs {
  play(() => {
    ((ann, a_1), olga) = (anns_permit(), invited_officer("olga"))
    (admin, ann_id) = (signed_in("admin"), id_of(olga, "ann"))
    expect olga.open_tab("/notices").is_visible("No notice is open.")
    [a_10, a_9, z_1, a_2, a_3] =
      ["A-10", "a-9", "Z-1", "A-2", "A-3"].map(it => add_permit(ann_id, number: it)) else never
    serve_notice(olga, a_2, last_day: "2027-12-01")
    serve_notice(olga, z_1, last_day: "2027-04-30")
    for id in [a_10, a_9, a_1, a_3, add_permit(id_of(admin, "olga"), number: "O-1")] {
      serve_notice(admin, id, last_day: "2027-05-01")
    }

    withdraw_notice(olga, a_3)
    answer_notice(ann, a_1)
    report_years(ann, a_1, 2027, [75])
    report_years(ann, a_9, 2027, [100])
    ask_for(ann, a_10, 2026)
    expect ann.send(Server.open_notices.list()) fails e and e.kind is :forbidden
    expect not ann.open_tab("/").is_visible("Notices")

    office = ann_and_olga_at("2027-05-02T00:00").1.open_tab("/")
    office.click("Notices")
    expect office.texts(css(".open-notices .row-link"))
      == ["Z-1", "A-1", "a-9", "A-10", "O-1", "A-2"]
    expect office.texts(css(".open-notices tr:nth-child(2) td"))[1..]
      == ["ann", "May 1, 2027", "40", "25", "Answered", "Ready"]
    expect office.count(css(".open-notices td", text: "No answer")) == 5
    expect office.texts(css(".open-notices td:last-child")) == [
      "Ready",
      "Ready",
      "Nothing is lapsing",
      "A request is waiting",
      "Ready for another officer",
      "Not yet",
    ]
    office.click("A-1")
    expect office.is_visible("Reclaim")
  })
}

test "sorted by their obstacles, the notices that can take nothing come first, as one group"
    with test_tabs {
  play(() => {
    ((_, ann_id), officer) = (invited("ann"), invited_officer("olga"))
    [ready, used, asked, early, excused, too_old, also_excused] =
      List.filled_by(7, i => add_permit(ann_id, number: "A-{i + 1}")) else never
    serve_notice(officer, too_old)
    (ann, olga) = ann_and_olga_at("2028-01-15T09:00")
    for id in [ready, used, asked, excused, also_excused] {
      serve_notice(olga, id, last_day: "2028-04-01")
    }

    serve_notice(olga, early, last_day: "2028-12-01")
    report_years(ann, used, 2028, [100])
    ask_for(ann, asked, 2026)
    for id in [excused, also_excused] { excuse_year(olga, id, 2028) }

    office = ann_and_olga_at("2028-06-01T09:00").1.open_tab("/notices")
    office.click(css("th button", text: "Can it be reclaimed?"))
    expect office.texts(css(".open-notices td:last-child")) == [
      "2028 is excused",
      "Too old",
      "2028 is excused",
      "Not yet",
      "A request is waiting",
      "Nothing is lapsing",
      "Ready",
    ]
  })
}
