// Scenes run the real main on a simulated network, disk and clock.
import test_tabs { css }
import server/scenarios { TestClient }
import ./helpers {
  day, decline_request, details_for, excuse_year, mailed_code, marked_in, move_to, reclaim_water,
  reopen_permit, sell_to, serve_notice, signed_in, water_of,
}
import ./permits
import ./reset
import ./valley { valley }  // so that stet eval has it

// Starts the server and runs a scene. Put any settings that the server needs here, as in "LIMIT=5".
pub fn play(scene: fn()) { scenarios.run(main, settings: usual_settings(), scene) }

fn usual_settings() -> List<Text> {
  [
    "ADMIN_EMAIL=admin@example.com",
    "ADMIN_PASSWORD=a-password",
    "SMTP={scenarios.mail_relay_address("smtp")}",
    "MAIL_FROM=app@example.com",
    "SITE_URL=https://app.example",
  ]
}

// The store's files, as the last release without notices left them in January 2027. Ann's A-1 was
// lowered from 120 to 100, has 60 reported for each of 2019 to 2026, and has a request waiting for
// 2026. Her A-2, for 120, is closed. Their passwords were random, and weren't kept.
const old_0: [u8] = embed "../test/support/old_register/state.0"
const old_1: [u8] = embed "../test/support/old_register/state.1"
const old_end: [u8] = embed "../test/support/old_register/state.end"

// Runs a scene on a store's three files, as its admin.
fn play_on(first: [u8], second: [u8], end: [u8], scene: fn(TestClient)) {
  files: [(Str, [u8])] = [
    ("data/state.0", first),
    ("data/state.1", second),
    ("data/state.end", end),
  ]
  scenarios.run(main, settings: usual_settings(), files: files, () => {
    since = scenarios.checkpoint()
    scenarios.anonymous().send(Server.reset.send_link("admin@example.com"))
    scenarios.anonymous().send(Server.reset.set_password(mailed_code("admin", since), "a-password"))
    scene(signed_in("admin"))
  })
}

test "a register from before notices opens with nothing reclaimed, and its request is in time"
    with scenarios {
  play_on(old_0, old_1, old_end, officer => {
    [lowered, closed] = officer.send(Server.permits.list()).map(it => it.summary) else never
    expect water_of(officer, lowered.id) == [100, 60, 40, 0] and not lowered.is_closed
    expect water_of(officer, closed.id) == [120, 0, 120, 0] and closed.is_closed
    reopen_permit(officer, closed.id)

    serve_notice(officer, lowered.id)
    move_to("2027-05-01T00:00")
    later = signed_in("admin")
    expect reclaim_water(later, lowered.id) fails e
      and e.message == "A request that was made in time is still waiting."
    decline_request(later, lowered.id, 2026, note: "Not dry")
    reclaim_water(later, lowered.id)
    expect water_of(later, lowered.id) == [60, 60, 0, 40]
  })
}

// The same from the last release in which a sale ended a notice. On 9 January 2027, Ann's A-1 and
// A-2 each got a notice for 40 with 10 March as its last day. She answered both, and sold A-1 to
// Bo.
const sale_0: [u8] = embed "../test/support/old_sale/state.0"
const sale_1: [u8] = embed "../test/support/old_sale/state.1"
const sale_end: [u8] = embed "../test/support/old_sale/state.end"

test "a notice that an earlier sale ended stays ended, and one that was open can be passed on"
    with scenarios, test_tabs {
  play_on(sale_0, sale_1, sale_end, officer => {
    [sold, kept] = officer.send(Server.permits.list()).map(it => it.summary) else never
    office = officer.open_tab("/")
    expect marked_in(office) == ["A-2"]
    office.visit("/permits/{sold.id}?tab=notices")
    expect office.texts(css(".past-notices .what"))
      == ["Ended on Jan 9, 2027, when the permit changed hands"]
    sell_to("ann", officer, sold.id)
    expect details_for(officer, sold.id).notice is none

    expect details_for(officer, kept.id).notice.map(it => (it.served.last_day, it.served.answer))
      == some((day("2027-03-10"), some("New pump in March")))
    sell_to("bo", officer, kept.id)
    expect details_for(officer, kept.id).notice?.served is some(notice)
      and (notice.amount, notice.last_day) == (40, day("2027-04-30"))
      and notice.answer is none
  })
}

test "a notice that an earlier release served has the same limits" with scenarios {
  play_on(sale_0, sale_1, sale_end, officer => {
    id = officer.send(Server.permits.list())[1].id
    excuse_year(officer, id, 2027)
    move_to("2028-03-09T23:59")
    expect reclaim_water(signed_in("admin"), id) fails e and e.message.contains("2027 is excused")
    move_to("2028-03-10T00:00")
    expect reclaim_water(signed_in("admin"), id) fails e and e.message.contains("too old")
  })
}
