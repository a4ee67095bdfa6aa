// What becomes of Edit permit when someone else changes the permit meanwhile.
import test_tabs { BrowserTab, css }
import server/scenarios { TestClient, wait }
import ./excuses { seen_by }
import ./main { play }
import ./notices { details_for }
import ./people { invited }
import ./reclaims { reclaimed_permit, reverse_reclaim }
import ./register { amend_permit }
import ./reports { report_years }

with scenarios, test_tabs

fn open_form(officer: TestClient, id: Str) -> BrowserTab {
  tab = officer.open_tab("/permits/{id}")
  tab.click("Edit permit")
  tab
}

// Presses Save, and returns whether that was stopped over someone else's change.
fn is_stopped(tab: BrowserTab, officer: TestClient, id: Str) -> Bool {
  before = seen_by(officer, id).value
  tab.click("Save permit")
  if tab.count(css("dialog")) == 0 { return false }
  expect seen_by(officer, id).value == before
  tab.has_text(css("dialog"), "has changed since")
}

// ## Being stopped once

test "another officer's change stops one save, and the next keeps both" {
  set_time_limit(2m)

  // After no delay, the page hasn't yet heard of a change.
  (is_reversal, delay) = (each(false, true), each(0s, 15s))
  report_delays: [Duration?] = [none, 0s, 15s]
  report_delay = each(report_delays)
  play(() => {
    ((ann, olga, id), (omar, _)) = (reclaimed_permit([60; 8]), invited("omar", :officer))
    tab = open_form(olga, id)
    tab.type("Place of use", "Mill")
    if is_reversal {
      reverse_reclaim(omar, id)
    } else {
      amend_permit(omar, id, terms => { terms.source = "Tam River" })
    }

    wait(delay)
    expect is_stopped(tab, olga, id) and tab.has_text(css("dialog"), "while you were editing")
    if report_delay is some(time) {
      report_years(ann, id, 2027, [5])
      wait(time)
      expect is_stopped(tab, olga, id)
    }

    expect not is_stopped(tab, olga, id)
    saved = details_for(olga, id).summary
    expect saved.place == "Mill"
      and saved.source == if is_reversal { "Elk Creek" } else { "Tam River" }
    expect saved.volume == if is_reversal { 100 } else { 60 }
  })
}
