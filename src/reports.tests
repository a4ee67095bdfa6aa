import tasks
import test_tabs { css }
import server/scenarios { TestClient, kill, start, wait }
import ../share/units { Volume }
import ./helpers {
  add_permit, amend_permit, anns_permit, details_for, first_report, invited, move_to, signed_in,
}
import ./main { play }

with scenarios

fn used_in(client: TestClient, permit_id: Str, year: Year) -> Volume? {
  details_for(client, permit_id).years.find(year)?.report?.used
}

test "a holder reports this year, fills in a late year and corrects another" with test_tabs {
  play(() => {
    tab = anns_permit([300, 0], volume: 1000, first_year: 2024).0.open_tab("/")
    tab.click("Hill Farm")
    tab.click("Report 2027 use")
    tab.type("Acre-feet used", "-5")
    tab.click("Save report")
    expect tab.is_visible("Enter a volume from 0 to 1,000,000,000 acre-feet.")
    tab.type("Acre-feet used", "12.75")
    tab.click("Save report")
    expect tab.texts(css(".years td:nth-child(2)")) == ["12.75", "No report", "0", "300"]

    tab.click("Report 2026")
    tab.type("Acre-feet used", "1200")
    expect tab.is_visible("That's 200 acre-feet above today's volume.")
    tab.click("Save report")
    tab.click("Change 2024")
    expect tab.value("Acre-feet used") == "300.00"
    tab.type("Acre-feet used", "310")
    tab.type("Note (optional)", "Meter was misread")
    tab.click("Save report")
    expect tab.texts(css(".years td:nth-child(2)"))
      == ["12.75", "Above today's volume 1,200", "0", "310"]
    expect tab.is_visible("Meter was misread")
  })
}

test "use is only flagged once it's above the permit" with test_tabs {
  play(() => {
    (ann, id) = anns_permit([1000, 1000.01], volume: 1000, first_year: 2026)
    expect ann.open_tab("/permits/{id}").texts(css(".years td:nth-child(2)"))
      == ["Over the permit 1,000.01", "1,000"]
  })
}

test "a year that has ended isn't called over the permit once the volume is lowered"
    with test_tabs {
  play(() => {
    (ann, id) = anns_permit([100, 60, 60, 60, 60, 60, 60, 60])
    amend_permit(signed_in("admin"), id, terms => { terms.volume = 60 })
    tab = ann.open_tab("/permits/{id}")
    expect tab.texts(css(".years td:nth-child(2)"))[7..] == ["60", "Above today's volume 100"]
    tab.click("Change 2019")
    expect tab.is_visible("That's 40 acre-feet above today's volume.")
    expect tab.count(css(".years .badge, .alert")) == 0
    tab.click("Cancel")

    tab.click("Report 2027 use")
    tab.type("Acre-feet used", "70")
    expect tab.texts(css("dialog .alert")) == ["That's 10 acre-feet more than the permit allows."]
    tab.click("Save report")
    expect tab.texts(css(".years td:nth-child(2)"))[0] == "Over the permit 70"
  })
}

test "whatever the volume has become, only this year can be accused of going over it"
    with test_tabs {
  set_time_limit(2m)
  volumes: [Volume] = [0.01, 59.99, 60, 100]
  (volume, this_year) = (each(volumes), each(2027, 2028))
  play(() => {
    used: [Volume] = [100, 60, 0, 120, 60, 0, 100, 60, 100]
    (_, id) = anns_permit(used)
    amend_permit(signed_in("admin"), id, terms => { terms.volume = volume })
    if this_year == 2028 { move_to("2028-03-01T09:00") }

    tab = signed_in(each("ann", "admin")).open_tab("/permits/{id}")
    cells = tab.texts(css(".years td:nth-child(2)")).reversed()
    for i, amount in used {
      (is_above, has_ended) = (amount > volume, 2019 + i < this_year)
      expect cells[i].contains("Over the permit") == (is_above and not has_ended)
      expect cells[i].contains("Above today's volume") == (is_above and has_ended)
    }
  })
}

test "only its holder reports on a permit, and a stranger can't tell that it exists"
    with test_tabs {
  play(() => {
    (ann, id) = anns_permit([], volume: 1000, first_year: 2020)
    ((bo, _), admin) = (invited("bo"), signed_in("admin"))
    hidden = "There's no such permit, or it isn't yours."
    expect bo.send(first_report(id, 2026, 5)) fails e and e.message == hidden
    expect details_for(bo, "no-such-id") fails e and e.message == hidden
    expect bo.open_tab("/permits/{id}").is_visible(hidden)

    office = admin.open_tab("/permits/{id}")
    expect office.is_visible("Hill Farm") and not office.is_visible("Report 2026")
    expect admin.send(first_report(id, 2026, 5)) fails e
      and e.message == "Only the permit's holder can do that."
    expect used_in(ann, id, 2026) is none
  })
}

test "two holders can make the very same report" {
  play(() => {
    ((ann, anns), (bo, bo_id)) = (anns_permit([], volume: 1000, first_year: 2020), invited("bo"))
    report = Report { used: 60, note: "Pump broke" }
    for (holder, id) in [(ann, anns), (bo, add_permit(bo_id, number: "B-1"))] {
      _ = holder.send(Server.reports.save(id, 2026, Edit<Report?>.of(none, report)))
      expect details_for(holder, id).years.find(2026)?.report == report
    }
  })
}

test "a report is refused for a year that the permit doesn't have" {
  play(() => {
    (ann, id) = anns_permit([], volume: 1000, first_year: 2020)
    expect ann.send(first_report(id, 2028, 5)) fails e and e.message == "2028 hasn't begun yet."
    expect ann.send(first_report(id, 2019, 5)) fails e
      and e.message == "This permit's record begins in 2020."
  })
}

test "of several first reports that are sent at once, one is saved and the rest are refused" {
  play(() => {
    simulate(only: [], () => {
      (ann, id) = anns_permit([], volume: 1000, first_year: 2020)
      amounts: [Volume] = [100, 200, 300]
      replies = tasks.map_index(3, i => ann.post_call(first_report(id, 2026, amounts[i])))
      expect replies.count(reply => reply.status() == 200) == 1
      expect used_in(ann, id, 2026) == amounts[replies.find_where(it => it.status() == 200) else 0]
    })
  })
}

test "a report survives a lost reply and a restart" with test_tabs {
  play(() => {
    (ann, id) = anns_permit([], volume: 1000, first_year: 2020)
    tab = ann.open_tab("/permits/{id}")
    tab.click("Report 2026")
    tab.type("Acre-feet used", "400")
    tab.set_network(each(:lost_request(1), :lost_reply(1)))
    tab.click("Save report")
    wait(45s)  // for the page to send it again
    expect not tab.is_visible("Save report") and tab.is_visible("400")
    kill()
    start([])
    expect used_in(ann, id, 2026) == 400
  })
}

test "a report doesn't overwrite one from another device until the holder says so" with test_tabs {
  play(() => {
    (ann, id) = anns_permit([100], volume: 1000, first_year: 2026)
    (laptop, phone) =
      (ann.open_tab("/permits/{id}"), ann.open_tab("/permits/{id}", browser: "phone"))
    for (tab, typed) in [(laptop, "200"), (phone, "300")] {
      tab.click("Change 2026")
      tab.type("Acre-feet used", typed)
    }

    laptop.click("Save report")
    phone.click("Save report")
    expect used_in(ann, id, 2026) == 200
    phone.click("Keep mine")
    phone.click("Save report")
    expect used_in(ann, id, 2026) == 300
  })
}
