// What becomes of Edit permit when someone else changes the permit meanwhile.
import test_tabs { BrowserTab, css, role }
import server/scenarios { TestClient }
import ./helpers {
  add_permit, amend_permit, anns_permit, details_for, invited, invited_officer, reclaimed_permit,
  report_years, reverse_reclaim, seen_by, sell_to, signed_in, wait_for_open_pages,
}
import ./main { play }
import ./people
import ./records { Name }
import ./register { Terms }

with scenarios, test_tabs

fn open_form(officer: TestClient, id: Str) -> BrowserTab {
  tab = officer.open_tab("/permits/{id}")
  tab.click("Edit permit")
  tab
}

// Presses Save, and returns whether that was stopped over someone else's change.
fn is_stopped(tab: BrowserTab, officer: TestClient, id: Str) -> Bool {
  before = seen_by(officer, id).value
  tab.click("Save permit")
  if tab.count(css("dialog")) == 0 { return false }
  expect seen_by(officer, id).value == before
  tab.has_text(css("dialog"), "has changed since")
}

// ## Being stopped once

// What happens after the first stop. A change is "heard" if it reaches the page before the press.
type Sequel = nothing | unheard_report | heard_report

test "another officer's change stops one save, and the next keeps both" {
  set_time_limit(2m)
  (is_reversal, is_heard, sequel) = (each(false, true), each(false, true), each(Sequel.all))
  play(() => {
    ((ann, olga, id), omar) = (reclaimed_permit([60; 8]), invited_officer("omar"))
    tab = open_form(olga, id)
    tab.type("Place of use", "Mill")
    if is_reversal {
      reverse_reclaim(omar, id)
    } else {
      amend_permit(omar, id, terms => { terms.source = "Tam River" })
    }

    if is_heard { wait_for_open_pages() }
    expect is_stopped(tab, olga, id) and tab.has_text(css("dialog"), "while you were editing")
    if sequel is not :nothing {
      report_years(ann, id, 2027, [5])
      if sequel is :heard_report { wait_for_open_pages() }
      expect is_stopped(tab, olga, id)
    }

    expect not is_stopped(tab, olga, id)
    saved = details_for(olga, id).summary
    expect saved.place == "Mill"
      and saved.source == if is_reversal { "Elk Creek" } else { "Tam River" }
    expect saved.volume == if is_reversal { 100 } else { 60 }
  })
}

// What someone else does while the form is open. Olga has typed a place of use of her own.
type Meddling = report | river | river_and_back | place | volume | report_and_river

// What she does before she next presses Save. A press with a blank field tells her of no change.
type Detour = straight | blank_field | start_again

data Round { meddling: Meddling, is_heard: Bool, detour: Detour }
type Rounds = List<Round> where it.size <= 3

fn meddle(meddling: Meddling, turn: Int, ann: TestClient, omar: TestClient, id: Str) {
  if meddling is :report | :report_and_river { report_years(ann, id, 2027 - turn, [5]) }
  if meddling is :river | :river_and_back | :report_and_river {
    was = details_for(omar, id).summary.source
    amend_permit(omar, id, terms => { terms.source = "River {turn}" })
    if meddling is :river_and_back {
      amend_permit(omar, id, terms => { terms.source = was })
    }
  }

  if meddling is :place {
    amend_permit(omar, id, terms => { terms.place = "Farm {turn}" })
  }

  if meddling is :volume {
    amend_permit(omar, id, terms => { terms.volume += 10 })
  }
}

test "whatever changes between two presses stops one save, and the save undoes none of it" (
  rounds: Rounds,
) {
  set_time_limit(2m)
  play(() => {
    ((ann, id), olga) = (anns_permit([]), invited_officer("olga"))
    omar = invited_officer("omar")
    tab = open_form(olga, id)
    tab.type("Place of use", "Mill")
    for turn, round in rounds {
      meddle(round.meddling, turn, ann, omar, id)
      if round.is_heard { wait_for_open_pages() }
      if round.detour is :blank_field {
        tab.type("Permit number", "")
        tab.click("Save permit")
        tab.type("Permit number", "A-1")
      } else if round.detour is :start_again {
        tab.click("Cancel")
        tab.click("Edit permit")
        tab.type("Place of use", "Mill")
      }

      expect is_stopped(tab, olga, id)
      if tab.is_visible("Keep mine") { tab.click("Keep mine") }
      wait_for_open_pages()
    }

    theirs = details_for(olga, id).terms else never
    expect not is_stopped(tab, olga, id)
    expect details_for(olga, id).terms == Terms { ..theirs, place: "Mill" }

    // No stop is left over for her next decision.
    tab.click("Close permit")
    tab.type("Why it's closed", "Surrendered")
    tab.click("Close it")
    expect details_for(olga, id).summary.is_closed
  })
}

// ## Naming a buyer

test "of two officers who sell a permit at once, the second is told who bought it" {
  set_time_limit(2m)
  (is_heard, choice) = (each(false, true), each("Keep mine", "Use theirs"))
  play(() => {
    ((_, id), olga) = (anns_permit(), invited_officer("olga"))
    omar = invited_officer("omar")
    ((_, bo_id), _) = (invited("bo"), invited("cy"))
    tab = open_form(olga, id)
    tab.type("Holder", "cy@example.com (cy)")
    sell_to("bo", omar, id)
    if is_heard { wait_for_open_pages() }
    expect is_stopped(tab, olga, id) and not tab.screen().contains(bo_id)
    expect tab.has_text(css("dialog"), "This changed to “bo@example.com (bo)”")

    tab.click(choice)
    holder = if choice == "Keep mine" { "cy" } else { "bo" }
    expect tab.value("Holder") == "{holder}@example.com ({holder})"
    expect not is_stopped(tab, olga, id) and details_for(olga, id).summary.holder == holder
  })
}

// Bo may be unknown to Olga's form when it opens, or be someone whom it doesn't offer.
type Buyer = known | newcomer | disabled | namesake

test "whoever buys, and whatever else clashes, the form gives an address and never an id" {
  set_time_limit(2m)
  (buyer, has_picked, is_heard) = (each(Buyer.all), each(false, true), each(false, true))
  play(() => {
    ((_, id), olga) = (anns_permit(), invited_officer("olga"))
    (omar, _) = (invited_officer("omar"), invited("cy"))
    name = if buyer is :namesake { "cy" } else { "Bo Lund" }
    early_id: Text? = if buyer is :newcomer { none } else { invited("bo", full_name: name).1 }
    if buyer is :disabled {
      omar.send(Server.people.set_disabled(early_id else never, true))
    }

    tab = open_form(olga, id)
    tab.type("Place of use", "Mill")
    if has_picked { tab.type("Holder", "cy@example.com (cy)") }

    bo_id = early_id else invited("bo", full_name: name).1
    amend_permit(omar, id, terms => { (terms.holder_id, terms.place) = (bo_id, "Dairy") })
    if is_heard { wait_for_open_pages() }
    expect is_stopped(tab, olga, id)
    shown = tab.screen() + tab.value("Holder")
    expect shown.contains("bo@example.com ({name})")
    expect olga.send(Server.people.list()).all(person => not shown.contains(person.id))

    if has_picked {
      tab.click(css(".field-pairs > :nth-child(2) button", text: "Use theirs"))
    }

    tab.click("Use theirs")
    expect not is_stopped(tab, olga, id) and details_for(olga, id).terms?.holder_id == bo_id
  })
}

test "whatever a holder calls themselves, they keep a permit that's edited, and can buy one" (
  name: Name,
) {
  set_time_limit(2m)
  play(() => {
    ((_, eve_id), admin) = (invited("eve", full_name: name), signed_in("admin"))
    id = add_permit(invited("ann").1)
    tab = open_form(admin, id)
    tab.type("Holder", "eve@example.com")
    tab.click(role(:option))
    tab.click("Save permit")
    tab.click("Edit permit")
    tab.type("Place of use", "Mill")
    tab.click("Save permit")
    expect details_for(admin, id).terms is some(terms)
      and terms.holder_id == eve_id
      and terms.place == "Mill"
  })
}
