import calls { Edit }
import test_tabs { css }
import server/scenarios
import ../share/years { Report }
import ./helpers {
  add_permit, amend_permit, ann_and_olga_at, anns_permit, ask_for, details_for, invited,
  invited_officer, latest_event, reclaim_water, report_years, reverse_reclaim, serve_notice,
  signed_in, size_of_screen, wait_for_open_pages, withdraw_request,
}
import ./main { play }
import ./reports

with scenarios

test "an officer works through the requests, apart from their own" with test_tabs {
  play(() => {
    (ann, id) = anns_permit([900, 600, 300, 500, 0, 410], volume: 1000, first_year: 2021)
    (olga, olga_id) = invited("olga", :officer)
    for year in [2022, 2025] { ask_for(ann, id, year) }
    ask_for(olga, add_permit(olga_id, number: "O-1"), 2026)
    expect signed_in("admin").send(Server.inbox.count()) == 3
    expect ann.send(Server.inbox.count()) == 0
    expect ann.send(Server.inbox.list()) fails e and e.kind is :forbidden

    tab = olga.open_tab("/requests")
    expect tab.texts(css("nav .badge")) == ["2"]
    expect tab.texts(css(".request h2")) == ["Hill Farm, 2022", "Hill Farm, 2025"]
    expect tab.is_visible(
      "They used 600 acre-feet that year. The permit is for 1,000 acre-feet today."
    )
    expect tab.texts(css(".effect dd")) == ["400 → 100", "100 → 400", "400 → 100", "100 → 300"]

    tab.click("Approve 2025 for A-1")
    tab.click("Excuse the year")
    expect latest_event(ann, id) == "Excused 2025 for conservation"
    tab.click("Decline 2022 for A-1")
    tab.type("Why it's declined", "No plan on file")
    tab.click("Decline the request")
    expect tab.is_visible("Nothing is waiting") and tab.count(css("nav .badge")) == 0
  })
}

test "a request that's swapped for another after the officer has read it isn't approved"
    with test_tabs {
  play(() => {
    (ann, id) = anns_permit([], volume: 1000, first_year: 2021)
    ask_for(ann, id, 2025, note: "Fallowed under approved plan CP-1")
    tab = signed_in("admin").open_tab("/requests")
    withdraw_request(ann, id, 2025)
    ask_for(ann, id, 2025, note: "Didn't need the water")
    wait_for_open_pages()
    tab.click("Approve 2025 for A-1")
    tab.click("Excuse the year")
    expect latest_event(ann, id) == "Asked for 2025 to be excused for conservation"
    expect tab.has_text(css("dialog"), "has changed since")
  })
}

test "no list grows with how many years a permit has on record" with test_tabs {
  play(() => {
    ((ann, id), admin) = (anns_permit([500; 8], volume: 1000, first_year: 2020), signed_in("admin"))
    ask_for(ann, id, 2026)
    screens = ["/", "/requests", "/drought"]
    sizes = screens.map(address => size_of_screen(admin, address))
    amend_permit(admin, id, terms => { terms.first_year = 1980 })
    report_years(ann, id, 1980, [500; 40])

    // That's less than a byte for each year.
    for i, address in screens { expect size_of_screen(admin, address) - sizes[i] < 40 }
  })
}

test "after a reclaim, a request gives the year's use apart from today's volume" with test_tabs {
  play(() => {
    ((_, id), officer) = (anns_permit(), invited_officer("olga"))
    serve_notice(officer, id)
    (ann, olga) = ann_and_olga_at("2027-05-02T09:00")
    ask_for(ann, id, 2026)
    tab = olga.open_tab("/requests")
    expect tab.texts(css(".request p.muted"))
      == ["They used 60 acre-feet that year. The permit is for 100 acre-feet today."]

    reclaim_water(olga, id)
    correction = Edit<Report?>.of(Report { used: 60 }, Report { used: 90 })
    _ = ann.send(Server.reports.save(id, 2026, correction))
    tab.reload()
    expect tab.texts(css(".request p.muted")) == [
      "They used 90 acre-feet that year. The permit is for 60 acre-feet today, and 40 acre-feet has been reclaimed.",
    ]
  })
}

type VolumeChange = reclaim | reverse | correct
type VolumeChanges = List<VolumeChange> where it.size <= 4

test "whatever has become of the volume, a request gives just the use as its year's" (
  changes: VolumeChanges,
  is_reported: Bool,
) with test_tabs {
  set_time_limit(2m)
  play(() => {
    (_, id) = anns_permit(List.filled(if is_reported { 8 } else { 7 }, Volume(60)))
    _ = invited_officer("olga")
    var volume = 100, unreversed = List<Int>()
    for change in changes {
      (olga, permit) = (signed_in("olga"), details_for(signed_in("olga"), id))
      match change {
        :reclaim => {
          serve_notice(olga, id, amount: 10, last_day: "{permit.today.plus_days(60) else never}")
          reclaim_water(ann_and_olga_at("{permit.today.plus_days(61) else never}T09:00").1, id)
          unreversed.push(permit.past_notices.size)
          volume -= 10
        }
        :reverse => {
          reverse_reclaim(olga, id, index: unreversed.pop() else continue)
          volume += 10
        }
        :correct => {
          amend_permit(olga, id, terms => { terms.volume += 7 })
          volume += 7
        }
      }
    }

    ask_for(signed_in("ann"), id, 2026)
    use = if is_reported { "They used 60 acre-feet that" } else { "There's no report for that" }
    reclaimed = 10 * unreversed.size
    remark = if reclaimed > 0 { ", and {reclaimed} acre-feet has been reclaimed" } else { "" }
    expect signed_in("olga").open_tab("/requests").texts(css(".request p.muted"))
      == ["{use} year. The permit is for {volume} acre-feet today{remark}."]
  })
}
