import tasks
import test_tabs { BrowserTab, css, role }
import server/scenarios { TestClient }
import ./helpers {
  add_permit, amend_permit, amendment, anns_permit, ask_for, details_for, figures_in, invited,
  invited_officer, latest_event, move_to, report_years, seen_by, signed_in, terms_for,
  wait_for_open_pages,
}
import ./main { play }
import ./people
import ./permits

with scenarios

fn numbers_seen_by(client: TestClient) -> List<Text> {
  client.send(Server.permits.list()).map(it => it.summary.number)
}

fn fill_in_permit(tab: BrowserTab, number: Str, volume: Str) {
  tab.type("Permit number", number)
  tab.type("Holder", "ann@example.com (ann)")
  tab.type("Place of use", "Hill Farm")
  tab.type("River or creek", "Elk Creek")
  tab.type("Acre-feet a year", volume)
  tab.type("First year on record", "2020")
  tab.click("Add permit")
}

test "an officer enters a permit, and is told what's wrong with it" with test_tabs {
  play(() => {
    (ann, ann_id) = invited("ann")
    _ = add_permit(ann_id, number: "A-1")
    tab = invited_officer("olga").open_tab("/")
    tab.click("New permit")
    fill_in_permit(tab, "A-2", "0")
    expect tab.is_visible("A permit's volume has to be more than 0.")
    fill_in_permit(tab, " a-1", "250.5")
    expect tab.is_visible("Another permit has that number.")
    fill_in_permit(tab, " A-2 ", "250.5")
    expect numbers_seen_by(ann) == ["A-1", "A-2"]
    expect ann.send(Server.permits.list())[1].summary.volume == 250.5
  })
}

test "holders see only their own permits, and officers see them all" {
  play(() => {
    ((ann, ann_id), (bo, bo_id)) = (invited("ann"), invited("bo"))
    _ = (add_permit(ann_id, number: "A-1"), add_permit(bo_id, number: "B-1"))
    expect numbers_seen_by(ann) == ["A-1"] and numbers_seen_by(bo) == ["B-1"]
    expect numbers_seen_by(invited_officer("olga")) == ["A-1", "B-1"]
  })
}

test "a permit is refused from a holder, for oneself, for nobody and for the future"
    with test_tabs {
  play(() => {
    ((ann, ann_id), (olga, olga_id)) = (invited("ann"), invited("olga", :officer))
    expect not ann.open_tab("/").is_visible("New permit")
    expect ann.send(Server.register.add(terms_for(ann_id))) fails e and e.kind is :forbidden
    expect olga.send(Server.register.add(terms_for(olga_id))) fails e
      and e.message == "Another officer has to do that, since the permit is your own."
    expect olga.send(Server.register.add(terms_for("nobody"))) fails e
      and e.message == "Choose a holder who has an account."
    expect olga.send(Server.register.add(terms_for(ann_id, first_year: 2028))) fails e
      and e.message == "That year hasn't begun yet."
    expect numbers_seen_by(olga).is_empty()
  })
}

test "a number is refused if it looks like another, or could" {
  play(() => {
    ((ann, ann_id), admin) = (invited("ann"), signed_in("admin"))
    (first, second) = (add_permit(ann_id, number: "A-1"), add_permit(ann_id, number: "B 1"))
    taken = "Another permit has that number."
    for twin in ["A\u{200b}-1", "A\u{2011}1", "a-1"] {
      expect add_permit(ann_id, number: twin) fails e and e.message == taken
      expect amend_permit(admin, second, terms => { terms.number = twin }) fails e
        and e.message == taken
    }

    expect add_permit(ann_id, number: "B  1") fails e and e.message == taken
    for odd in ["\u{410}-1", "\u{202e}1-A", "C\u{200b}-1"] {
      expect add_permit(ann_id, number: odd) fails e and e.message.starts_with("Use only Latin")
    }

    amend_permit(admin, first, terms => { terms.number = "a-1" })
    _ = add_permit(ann_id, number: "Á-1")
    expect numbers_seen_by(ann) == ["a-1", "B 1", "Á-1"]
  })
}

test "of two look-alikes that are already saved, either can keep its number or be given another" {
  var db = State {}
  for (id, number) in [("first", "A-1"), ("twin", "A\u{200b}-1"), ("odd", "B\u{200b}-1")] {
    db.permits.insert(id, Permit {
      number,
      holder_id: "ann",
      place: "Farm",
      source: "Elk Creek",
      volume: 100,
      first_year: 2020,
    })
  }

  expect check_number(db, "first", each("A-1", "A-2")) succeeds
  expect check_number(db, "twin", each("A\u{200b}-1", "A-2")) succeeds
  expect check_number(db, "odd", "B-1") succeeds
  expect check_number(db, "twin", "A-1") fails e and e.message == "Another permit has that number."
  expect check_number(db, "new", "B-1") fails e and e.message == "Another permit has that number."
}

test "of several officers who enter the same number at once, one succeeds" {
  play(() => {
    simulate(only: [], () => {
      ((ann, ann_id), admin) = (invited("ann"), signed_in("admin"))
      twins = ["A 1", "A  1", "a 1"].map(number => Server.register.add(terms_for(ann_id, number)))
      replies = tasks.map_index(3, i => admin.post_call(twins[i]))
      expect replies.map(reply => reply.status()).sorted() == [200, 400, 400]
      expect numbers_seen_by(ann).size == 1
    })
  })
}

test "an invitation can't be withdrawn from someone who holds a permit" {
  play(() => {
    admin = signed_in("admin")
    admin.send(Server.people.invite("Cy", "cy@example.com", :holder))
    cy = admin.send(Server.people.list()).first_where(it => it.name == "Cy") else never
    _ = add_permit(cy.id)
    expect admin.send(Server.people.withdraw(cy.id)) fails e
      and e.message == "They hold a permit. Give it to someone else first."
  })
}

// ## Picking a holder

// What the Holder field shows once an officer has searched for `typed` and picked its one match.
fn holder_picked_by(typed: Str) -> Text {
  tab = signed_in("admin").open_tab("/")
  tab.click("New permit")
  tab.type("Holder", typed)
  tab.click(role(:option))
  tab.value("Holder")
}

test "a stranger's name can't pass for a holder's name and address" with test_tabs {
  play(() => {
    // The blanks push the rest of the label out of the field.
    _ = invited("eve", full_name: "Ann (ann@example.com){"\u{2800}".repeat(70)}")
    expect holder_picked_by("ann@example.com").first_bytes(30).contains("eve@example.com")
  })
}

test "whatever someone calls themselves, they're offered by their confirmed address first" (
  name: Name,
) with test_tabs {
  set_time_limit(2m)
  play(() => {
    _ = invited("eve", full_name: name)
    expect holder_picked_by("eve@example.com").starts_with("eve@example.com ")
  })
}

// ## Changing a permit

test "an officer corrects a volume, and is shown what that does" with test_tabs {
  play(() => {
    (ann, id) = anns_permit([300, 600, 500, 0, 410], volume: 1000, first_year: 2022)
    tab = signed_in("admin").open_tab("/permits/{id}")
    tab.click("Edit permit")
    expect tab.value("Holder") == "ann@example.com (ann)"
    tab.type("Acre-feet a year", "550")
    expect tab.is_visible("This takes away 50 acre-feet of safe water.")
    tab.type("Acre-feet a year", "1500")
    expect tab.has_text(css("dialog .alert"), "Extra water is lapsing at once")
    tab.type("Acre-feet a year", "600")
    tab.type("River or creek", "Tam River")
    expect tab.texts(css(".effect dd")) == ["600 → 600", "400 → 0"]
      and tab.count(css("dialog .alert")) == 0
    tab.type("Why the volume is corrected", "The deed says 600")
    tab.click("Save permit")
    expect figures_in(tab, ".verdict") == ["600", "0", "600", "0"]
    expect latest_event(ann, id)
      == "Changed the source from Elk Creek to Tam River, and the volume from 1,000 to 600 acre-feet"
    expect ann.send(Server.history.of_permit(id, none)).events[0].note == "The deed says 600"
  })
}

test "spaces around a name aren't saved, and are no change" with test_tabs {
  play(() => {
    ((ann, id), olga) = (anns_permit(), invited_officer("olga"))
    (tab, before) = (olga.open_tab("/permits/{id}"), seen_by(olga, id).value)
    tab.click("Edit permit")
    tab.type("Place of use", "  Hill Farm ")
    tab.click("Save permit")
    expect tab.count(css("dialog")) == 0 and seen_by(olga, id).value == before

    tab.click("Edit permit")
    tab.type("River or creek", " Tam River ")
    tab.click("Save permit")
    expect latest_event(ann, id) == "Changed the source from Elk Creek to Tam River"
  })
}

test "a new volume needs a reason, and no other change does" {
  play(() => {
    ((ann, id), admin) = (anns_permit([], volume: 1000, first_year: 2022), signed_in("admin"))
    loaded = details_for(admin, id)
    notes: [Note?] = [none, "", " "]
    for note in notes {
      expect admin.send(amendment(loaded, terms => { terms.volume = 90 }, note: note)) fails e
        and e.message == "Tell the holder why."
    }

    _ = admin.send(amendment(loaded, terms => { terms.place = "Mill" }, note: none))
    expect latest_event(ann, id) == "Changed the place of use from Hill Farm to Mill"
  })
}

test "an officer who changes a permit's first year is shown what that costs its holder"
    with test_tabs {
  play(() => {
    (ann, id) = anns_permit([100, 100], volume: 1000, first_year: 2025)
    tab = signed_in("admin").open_tab("/permits/{id}")
    tab.click("Edit permit")
    tab.type("First year on record", "2023")
    expect tab.texts(css("dialog .alert")) == ["This puts 900 acre-feet more at risk this year."]
    tab.type("First year on record", "2015")
    expect tab.texts(css(".effect dd")) == ["1,000 → 100", "0 → 900"]
    expect tab.texts(css("dialog .alert")) == ["This takes away 900 acre-feet of safe water."]
    tab.type("Acre-feet a year", "50")
    expect tab.texts(css("dialog .alert")) == ["This takes away 950 acre-feet of safe water."]
    tab.type("Why the volume is corrected", "Miscopied")
    tab.click("Save permit")
    expect details_for(ann, id).summary.standing.safe == 50
  })
}

test "a permit that changes hands takes its record, and its seller loses sight of it" {
  play(() => {
    (ann, id) = anns_permit([300, 600, 500, 0, 410], volume: 1000, first_year: 2022)
    (bo, bo_id) = invited("bo")
    amend_permit(signed_in("admin"), id, terms => { terms.holder_id = bo_id })
    expect details_for(bo, id).summary.standing.lapsing == 400
    expect latest_event(bo, id) == "Changed the holder from ann to bo"
    expect numbers_seen_by(ann).is_empty()
    expect report_years(ann, id, 2027, [5]) fails e and e.kind is :not_found
  })
}

test "a change is refused if it's for one's own permit, is stale, or would drop a report" {
  play(() => {
    (ann, id) = anns_permit([300], volume: 1000, first_year: 2022)
    (olga, olga_id) = invited("olga", :officer)
    olgas = add_permit(olga_id, number: "O-1")
    expect amend_permit(ann, id, terms => { terms.volume = 5000 }) fails e and e.kind is :forbidden
    expect amend_permit(olga, olgas, terms => { terms.volume = 5000 }) fails e
      and e.kind is :forbidden
    expect amend_permit(olga, id, terms => { terms.holder_id = olga_id }) fails e
      and e.kind is :forbidden
    expect amend_permit(olga, id, terms => { terms.first_year = 2023 }) fails e
      and e.message == "A year before that already has something on record."

    stale = details_for(olga, id)
    amend_permit(signed_in("admin"), id, terms => { terms.volume = 800 })
    expect olga.send(amendment(stale, terms => { terms.place = "Mill" })) fails e
      and e.code == "changed_elsewhere"
  })
}

test "a volume isn't lowered from a screen that hasn't seen the latest report" {
  play(() => {
    (ann, id) = anns_permit([300, 600, 500, 0, 410], volume: 1000, first_year: 2022)
    admin = signed_in("admin")
    lowering = amendment(details_for(admin, id), terms => { terms.volume = 600 })
    report_years(ann, id, 2027, [900])
    expect admin.send(lowering) fails e and e.code == "changed_elsewhere"
    expect details_for(ann, id).summary.volume == 1000
  })
}

test "a volume isn't lowered from a screen that missed a request, though no figure has moved" {
  play(() => {
    ((ann, id), admin) = (anns_permit([60; 8], volume: 1000, first_year: 2019), signed_in("admin"))
    amend_permit(admin, id, terms => { terms.volume = 100 })
    loaded = details_for(admin, id)
    ask_for(ann, id, 2026)
    expect details_for(admin, id).summary == loaded.summary
    expect admin.send(amendment(loaded, terms => { terms.volume = 60 })) fails e
      and e.code == "changed_elsewhere"
    expect details_for(ann, id).summary.volume == 100

    amend_permit(admin, id, terms => { terms.volume = 60 })
    expect details_for(ann, id).summary.volume == 60
  })
}

test "an officer who is editing a permit when its holder asks for an excuse is stopped once"
    with test_tabs {
  play(() => {
    (ann, id) = anns_permit([600; 8], volume: 1000, first_year: 2019)
    office = signed_in("admin").open_tab("/permits/{id}")
    office.click("Edit permit")
    office.type("Acre-feet a year", "600")
    office.type("Why the volume is corrected", "Miscopied")
    ask_for(ann, id, 2026)
    if each(false, true) { wait_for_open_pages() }
    office.click("Save permit")
    expect office.has_text(css("dialog"), "has changed since")
    expect latest_event(ann, id) == "Asked for 2026 to be excused for conservation"
    office.click("Save permit")
    expect latest_event(ann, id) == "Changed the volume from 1,000 to 600 acre-feet"
  })
}

test "a permit isn't amended from a screen that was loaded last year" {
  play(() => {
    (_, id) = anns_permit([800, 300, 500, 0, 410], volume: 1000, first_year: 2022)
    move_to("2027-12-30T13:00")
    loaded = details_for(signed_in("admin"), id)
    move_to("2028-01-01T13:00")
    expect signed_in("admin").send(amendment(loaded, terms => { terms.volume = 800 })) fails e
      and e.code == "changed_elsewhere"
  })
}
