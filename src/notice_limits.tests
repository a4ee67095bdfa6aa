// A notice can take nothing while one of its years is excused, or once it's too old.
import test_tabs { css }
import server/scenarios { checkpoint }
import ./helpers {
  ann_and_olga_at, anns_permit, day, details_for, excuse_year, figures_in, invited, invited_officer,
  mail_since, reclaim_water, report_years, sell_to, serve_notice, signed_in, take_back_excuse,
  wait_for_mail, wait_for_open_pages, water_of, withdraw_notice,
}
import ./main { play }

with scenarios

const excused = "The notice can take nothing while 2027 is excused."
const too_old = "The notice is too old to take anything. Its last day was over 365 days ago."

// The id of Ann's permit, on which Olga has served the usual notice.
fn under_notice() -> Text {
  ((_, id), olga) = (anns_permit(), invited_officer("olga"))
  serve_notice(olga, id)
  wait_for_mail()
  id
}

fn expect_no_reclaim_at(when: Str, id: Str, reason: Str) {
  olga = ann_and_olga_at(when).1
  (before, since) = (details_for(olga, id), checkpoint())
  expect reclaim_water(olga, id) fails e and e.message == reason
  expect details_for(olga, id) == before and before.notice is not none
  expect mail_since(since).is_empty()
}

// The screens give the reason, in place of what the notice would take and when to report.
fn expect_screens_to_say(id: Str, reason: Str, label: Str) {
  (home, office) = (signed_in("ann").open_tab("/"), signed_in("olga").open_tab("/notices"))
  expect home.texts(css(".permit-card .notice")) == [reason]
  expect not home.texts(css(".advice"))[0].contains("eport")
  expect office.texts(css(".open-notices td"))[3..] == ["40", "0", "No answer", label]

  home.click("Hill Farm")
  office.click("A-1")
  for tab in [home, office] {
    expect tab.texts(css(".notice .obstacle")) == [reason]
    expect figures_in(tab, ".notice") == ["40", "April 30, 2027"]
    expect not tab.texts(css(".verdict h2"))[0].contains("eport") and not tab.is_visible("Reclaim")
    tab.close()
  }
}

// ## An excused year

test "a holder whose full use is then excused loses nothing without a new notice" with test_tabs {
  play(() => {
    id = under_notice()
    report_years(signed_in("ann"), id, 2027, [100])
    excuse_year(ann_and_olga_at("2027-08-01T09:00").1, id, 2027)
    expect water_of(signed_in("ann"), id) == [100, 60, 40, 0]
    for when in ["2027-08-01T10:00", "2028-01-01T09:00"] {
      expect_no_reclaim_at(when, id, excused)
      expect_screens_to_say(id, excused, "2027 is excused")
    }

    withdraw_notice(signed_in("olga"), id)
    serve_notice(signed_in("olga"), id, last_day: "2028-03-01")
    olga = ann_and_olga_at("2028-03-02T00:00").1
    reclaim_water(olga, id)
    expect water_of(olga, id) == [60, 60, 0, 40]
  })
}

test "no notice is served while this year is excused" with test_tabs {
  play(() => {
    ((_, id), olga) = (anns_permit(), invited_officer("olga"))
    excuse_year(olga, id, 2027)
    (before, since) = (details_for(olga, id), checkpoint())
    expect serve_notice(olga, id) fails e
      and e.message == "No notice can be served while 2027 is excused."
    expect details_for(olga, id) == before and mail_since(since).is_empty()
    expect not olga.open_tab("/permits/{id}").is_visible("Serve notice")
  })
}

test "an excuse doesn't stop a reclaim if it's for an earlier year, or is taken back" {
  year = each(2026, 2027)
  play(() => {
    (id, officer) = (under_notice(), signed_in("olga"))
    excuse_year(officer, id, year)
    if year == 2027 { take_back_excuse(officer, id, year) }

    olga = ann_and_olga_at("2027-05-01T00:00").1
    reclaim_water(olga, id)
    expect water_of(olga, id) == [60, 60, 0, 40]
  })
}

test "an officer who is about to reclaim when the year is excused is told why they can't"
    with test_tabs {
  play(() => {
    id = under_notice()
    office = ann_and_olga_at("2027-05-01T00:00").1.open_tab("/permits/{id}")
    office.click("Reclaim")
    excuse_year(signed_in("admin"), id, 2027)
    wait_for_open_pages()
    expect office.texts(css("dialog .alert")) == [excused]
    expect not office.has_text(css("dialog"), "40")
  })
}

// ## A notice that's too old

test "a notice serves for 365 days after its last day, and not a minute more" {
  is_in_time = each(true, false)
  play(() => {
    id = under_notice()
    if is_in_time {
      reclaim_water(ann_and_olga_at("2028-04-29T23:59").1, id)
      expect water_of(signed_in("ann"), id) == [60, 60, 0, 40]
    } else {
      expect_no_reclaim_at("2028-04-30T00:00", id, too_old)
    }
  })
}

test "a notice that was met isn't used for a lapse years later" with test_tabs {
  play(() => {
    id = under_notice()
    report_years(signed_in("ann"), id, 2027, [100])
    expect_no_reclaim_at("2033-01-01T00:00", id, too_old)
    expect water_of(signed_in("ann"), id) == [100, 0, 100, 0]
    expect_screens_to_say(id, too_old, "Too old")
  })
}

test "a notice's age is given first, and otherwise the earliest year that's excused"
    with test_tabs {
  play(() => {
    id = under_notice()
    olga = ann_and_olga_at("2028-02-01T09:00").1
    for year in [2028, 2027] { excuse_year(olga, id, year) }
    expect_no_reclaim_at("2028-02-01T10:00", id, excused)
    expect_screens_to_say(id, excused, "2027 is excused")

    take_back_excuse(olga, id, 2027)
    still_excused = "The notice can take nothing while 2028 is excused."
    expect_no_reclaim_at("2028-02-01T11:00", id, still_excused)
    expect_screens_to_say(id, still_excused, "2028 is excused")

    expect_no_reclaim_at("2028-04-30T00:00", id, too_old)
    expect_screens_to_say(id, too_old, "Too old")
  })
}

// ## After a sale

test "both limits go by the day of a sale and the new last day, even for a sale back" {
  is_sold_back = each(false, true)
  play(() => {
    (id, _) = (under_notice(), invited("bo"))
    excuse_year(signed_in("olga"), id, 2027)
    officer = ann_and_olga_at("2028-06-01T09:00").1
    sell_to("bo", officer, id)
    if is_sold_back { sell_to("ann", officer, id) }
    expect details_for(officer, id).notice?.served.last_day == day("2028-07-31")

    olga = ann_and_olga_at("2028-08-01T00:00").1
    reclaim_water(olga, id)
    expect water_of(olga, id) == [60, 60, 0, 40]
  })
}

test "a buyer loses nothing while the year of the sale is excused" {
  play(() => {
    (id, _) = (under_notice(), invited("bo"))
    excuse_year(signed_in("olga"), id, 2027)
    sell_to("bo", ann_and_olga_at("2027-12-31T23:00").1, id)
    wait_for_mail()
    expect_no_reclaim_at("2028-03-01T00:00", id, excused)
  })
}
