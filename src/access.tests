import calls { Edit, Seen }
import server/access_test { Customer }
import server/scenarios { Reply, TestClient, anonymous }
import server/two_worlds
import ../share/years { Excuse, Finding }
import ./closing
import ./drought
import ./excuses
import ./findings
import ./helpers {
  add_permit, amend_permit, amendment, anns_permit, answer_notice, answering, ask_for, close_permit,
  day, details_for, excuse_year, find_use, first_report, id_of, invited, joined, move_to,
  reclaim_water, report_years, seen_by, serve_notice, signed_in, terms_for, withdraw_request,
}
import ./history { Version }
import ./main { play }
import ./notices
import ./people
import ./reclaims
import ./register
import ./requests

// This fails if a user can see or change what's another's, or use what's only for staff. It finds
// each export by itself.
test "each route keeps users apart" with scenarios {
  set_time_limit(5m)
  access_test.run(play, set_up_users, [
    :shared("/_calls/account/join"),
    :shared("/_calls/reset/*"),
  ])
}

// Each of these plays a scene twice, changing only a secret, and fails if any route then sends an
// outsider something different.
test "a holder can't tell what another has reported" with scenarios {
  set_time_limit(5m)
  two_worlds.run(play, worlds => {
    ((ann, id), (bo, bo_id)) = (anns_permit([500], volume: 1000, first_year: 2020), invited("bo"))
    _ = add_permit(bo_id, number: "B-1", volume: 1000, first_year: 2020)
    _ = worlds.secretly(
      owner: ann,
      outsiders: [bo, anonymous()],
      () => ann.post_call(first_report(id, 2026, 700)),
    )
    _ = bo.post_call(first_report(id, 2026, 5))
    pry([bo, anonymous()], id, bo_id, events: 2)
  })
}

test "a holder can't tell that another has a permit" with scenarios {
  set_time_limit(5m)
  two_worlds.run(play, worlds => {
    ((ann, ann_id), (bo, bo_id), admin) = (invited("ann"), invited("bo"), signed_in("admin"))
    added = worlds.secretly(
      owner: ann,
      outsiders: [bo, anonymous()],
      () => admin.post_call(Server.register.add(terms_for(ann_id, volume: 1000, first_year: 2020))),
    )
    pry([bo, anonymous()], added.text_at(""), bo_id, events: 0)
  })
}

type Secret =
  | excuse
  | taking_back
  | drought
  | finding
  | new_finding
  | finding_withdrawn
  | request
  | withdrawal
  | refusal
  | closing
  | new_volume
  | new_holder

// Ann's permit has a finding for 2021, an excuse for 2022, and a request for 2023.
fn make_secret(
  secret: Secret,
  ann: TestClient,
  admin: TestClient,
  id: Str,
  buyer_id: Str,
) -> Reply {
  permit = details_for(admin, id)
  (seen, excuse) = (Seen.of(permit.version), Excuse { reason: :drought, note: "Dry" })
  finding = Finding { used: 900, note: "Meter" }
  match secret {
    :excuse => admin.post_call(Server.excuses.grant(seen, 2023, excuse))
    :taking_back => admin.post_call(Server.excuses.revoke(seen, 2022, "Not dry"))
    :drought => admin.post_call(Server.drought.declare(Seen.of([permit.version]), 2026, "Dry"))
    :finding => admin.post_call(Server.findings.save(seen, 2026, finding))
    :new_finding => admin.post_call(Server.findings.save(seen, 2021, finding))
    :finding_withdrawn => admin.post_call(Server.findings.withdraw(seen, 2021, "Wrong meter"))
    :request => ann.post_call(Server.requests.ask(id, 2026, excuse))
    :withdrawal => ann.post_call(Server.requests.withdraw(seen, 2023))
    :refusal => admin.post_call(Server.excuses.decline(seen, 2023, "Not dry"))
    :closing => admin.post_call(Server.closing.close(seen, "Surrendered"))
    :new_volume => admin.post_call(amendment(permit, terms => { terms.volume = 500 }))
    :new_holder => admin.post_call(amendment(permit, terms => { terms.holder_id = buyer_id }))
  }
}

test "a holder can't tell what has been asked or decided about another's permit" with scenarios {
  set_time_limit(10m)
  secret = each(Secret.all)
  two_worlds.run(play, worlds => {
    (ann, id) = anns_permit([500], volume: 1000, first_year: 2020)
    ((bo, bo_id), (_, cy_id)) = (invited("bo"), invited("cy"))
    (admin, bos) =
      (signed_in("admin"), add_permit(bo_id, number: "B-1", volume: 1000, first_year: 2020))
    find_use(admin, id, 2021, 300)
    excuse_year(admin, id, 2022)
    ask_for(ann, id, 2023)
    _ = worlds.secretly(
      owner: ann,
      outsiders: [bo, anonymous()],
      () => make_secret(secret, ann, admin, id, cy_id),
    )
    pry([bo, anonymous()], id, bo_id, events: 5)

    // Nor does it show in what he does with his own.
    report_years(bo, bos, 2026, [5])
    for year in [2022, 2023] { ask_for(bo, bos, year) }
    withdraw_request(bo, bos, 2023)
  })
}

type NoticeSecret = notice | answer | withdrawal | sale | reclaim | reversal

test "a holder can't tell of another's notice, answer or reclaim" with scenarios {
  set_time_limit(10m)
  secret = each(NoticeSecret.all)
  two_worlds.run(play, worlds => {
    (_, id) = anns_permit([500], volume: 1000, first_year: 2020)
    ((_, bo_id), (_, cy_id)) = (invited("bo"), invited("cy"))
    bos = add_permit(bo_id, number: "B-1", volume: 1000, first_year: 2020)
    serve_notice(signed_in("admin"), bos, last_day: "2027-12-31")
    if secret is not :notice { serve_notice(signed_in("admin"), id) }
    if secret is :reclaim | :reversal { move_to("2027-05-01T09:00") }
    (ann, bo, admin) = (signed_in("ann"), signed_in("bo"), signed_in("admin"))
    if secret is :reversal { reclaim_water(admin, id) }
    permit = details_for(admin, id)
    seen = Seen.of(permit.version)
    _ = worlds.secretly(owner: ann, outsiders: [bo, anonymous()], () => match secret {
      :notice => admin.post_call(Server.notices.serve(seen, 40, day("2027-04-30"), "Unused"))
      :answer => ann.post_call(answering(permit, "New pump"))
      :withdrawal => admin.post_call(Server.notices.withdraw(seen, "In error"))
      :sale => admin.post_call(amendment(permit, terms => { terms.holder_id = cy_id }))
      :reclaim => admin.post_call(Server.reclaims.reclaim(seen, "Unused"))
      :reversal =>
        admin.post_call(Server.reclaims.reverse(seen, permit.past_notices[0].id, "Appeal"))
    })

    pry([bo, anonymous()], id, bo_id, events: permit.version.event_count)
    _ = bo.post_call(answering(permit, "Mine"))
    answer_notice(bo, bos)
  })
}

test "a seller can't tell who has their permit now, or what's done with it" with scenarios {
  set_time_limit(5m)
  is_about_buyer = each(true, false)
  two_worlds.run(play, worlds => {
    (ann, id) = anns_permit([500], volume: 1000, first_year: 2020)
    ((bo, bo_id), (_, cy_id)) = (invited("bo"), invited("cy"))
    admin = signed_in("admin")
    ask_for(ann, id, 2023)
    amend_permit(admin, id, terms => { terms.holder_id = bo_id })
    _ = worlds.secretly(owner: bo, outsiders: [ann, anonymous()], () => {
      if is_about_buyer {
        make_secret(:new_holder, bo, admin, id, cy_id)
      } else {
        bo.post_call(first_report(id, 2026, 700))
      }
    })

    pry([ann, anonymous()], id, id_of(admin, "ann"), events: 4)
  })
}

test "a seller can't tell how the buyer answers their notice" with scenarios {
  set_time_limit(5m)
  two_worlds.run(play, worlds => {
    ((ann, id), (bo, bo_id)) = (anns_permit([500], volume: 1000, first_year: 2020), invited("bo"))
    admin = signed_in("admin")
    serve_notice(admin, id)
    amend_permit(admin, id, terms => { terms.holder_id = bo_id })
    permit = details_for(bo, id)
    _ = worlds.secretly(
      owner: bo,
      outsiders: [ann, anonymous()],
      () => bo.post_call(answering(permit, "Replanting")),
    )
    pry([ann, anonymous()], id, id_of(admin, "ann"), events: permit.version.event_count)
    _ = ann.post_call(answering(permit, "Mine"))
  })
}

// Sends the writes whose arguments have to agree, which two_worlds can't make up. The permit has
// had `events` before the secret, so this guesses its version both with the secret and without.
fn pry(outsiders: [TestClient], id: Str, holder_id: Str, events: Int) {
  terms = terms_for(holder_id, volume: 1000, first_year: 2020)
  excuse = Excuse { reason: :drought, note: "Dry" }
  for outsider in outsiders {
    _ = outsider.post_call(Server.register.add(terms))
    for year in [2022, 2023, 2026] {
      _ = outsider.post_call(Server.requests.ask(id, year, excuse))
    }

    for event_count in [events, events + 1] {
      seen = Seen.of(Version { permit_id: id, event_count, year: 2027 })
      _ = outsider.post_call(Server.register.amend(id, seen, Edit.of(terms, terms), "No"))
      for call in [
        Server.requests.withdraw(seen, 2023),
        Server.excuses.grant(seen, 2023, excuse),
        Server.excuses.decline(seen, 2023, "No"),
        Server.excuses.revoke(seen, 2022, "No"),
        Server.findings.save(seen, 2026, Finding { used: 5, note: "No" }),
        Server.findings.withdraw(seen, 2021, "No"),
        Server.drought.declare(Seen.of([seen.value]), 2026, "Dry"),
        Server.closing.close(seen, "No"),
        Server.closing.reopen(seen),
        Server.notices.serve(seen, 5, day("2027-12-31"), "No"),
        Server.notices.withdraw(seen, "No"),
        Server.reclaims.reclaim(seen, "No"),
        Server.reclaims.reverse(seen, "no-such-id", "No"),
      ] {
        _ = outsider.post_call(call)
      }
    }
  }
}

test "only officers can tell what someone's email address is" with scenarios {
  set_time_limit(5m)
  two_worlds.run(play, worlds => {
    (admin, (bo, bo_id)) = (signed_in("admin"), invited("bo"))
    _ = worlds.secretly_either(
      owner: admin,
      outsiders: [bo, anonymous()],
      () => admin.post_call(Server.people.invite("Ann", "ann@example.com", :holder)),
      () => admin.post_call(Server.people.invite("Ann", "amy@example.com", :holder)),
    )
    pry([bo, anonymous()], "no-such-id", bo_id, events: 0)
  })
}

// List what a lower role may use after `except`, so that a route that's added later is refused too.
const only_for_admins = """
  /_calls/people/* except /_calls/people/list /_calls/people/invite /_calls/people/withdraw
  /_calls/people/set_disabled
  """

// This is called for each of two users, on one server. If the test can't make an export work, it
// prints a line to add here, and a release waits for that.
fn set_up_users(name: Str) -> Customer {
  (user, signed_out, admin) = (joined(name), joined("old-{name}"), signed_in("admin"))
  expect signed_out.post("/_calls/sign_out", "").status() == 204
  ((clerk, _), (leaver, leaver_id)) =
    (invited("clerk-{name}", :officer), invited("left-{name}", :officer))
  use_each_route(name, user, admin)
  Customer {
    people: [user],
    staff: [copy admin, copy clerk],  // They may see every user's data.
    staff_only: [
      "/_calls/people/*", "/_calls/register/*", "/_calls/excuses/*", "/_calls/closing/*",
      "/_calls/drought/*", "/_calls/findings/*", "/_calls/inbox/list", "/_calls/notices/*",
      "/_calls/reclaims/*", "/_calls/open_notices/*",
    ],
    refused: [(signed_out, "/_calls/account/my_name"), (clerk, only_for_admins)],
    leavers: [(leaver, admin.new_call(Server.people.set_disabled(leaver_id, true)))],
  }
}

// The test can't make up the version that a decision needs, so this sends one of each.
fn use_each_route(name: Str, holder: TestClient, admin: TestClient) {
  holder_id = id_of(admin, name)
  ids = List.filled_by(8, i => {
    terms = terms_for(holder_id, number: "{name} {i}", volume: 1000, first_year: 2020)
    admin.send(Server.register.add(register.Terms { ..terms, place: "{name} farm" }))
  })

  report_years(holder, ids[0], 2024, [300, 400])
  for year in [2020, 2021, 2025] { ask_for(holder, ids[0], year, note: "{name} fallowed") }
  withdraw_request(holder, ids[0], 2020)
  excuse_year(admin, ids[1], 2022)
  find_use(admin, ids[5], 2022, 300, note: "{name}'s meter")
  close_permit(admin, ids[2], note: "Closed for {name}")
  serve_notice(admin, ids[0], note: "Unused by {name}")
  answer_notice(holder, ids[0], "{name} has a new pump")

  // Others only get to try these if nothing comes after them, not even a read for the next one.
  amending = amendment(details_for(admin, ids[3]), terms => { terms.volume = 900 })
  once_only = [
    Server.drought.declare(Seen.of([seen_by(admin, ids[4]).value]), 2026, "Dry for {name}"),
    Server.excuses.decline(seen_by(admin, ids[0]), 2021, "Not for {name}"),
    Server.excuses.revoke(seen_by(admin, ids[1]), 2022, "Not for {name}"),
    Server.closing.reopen(seen_by(admin, ids[2])),
    Server.findings.withdraw(seen_by(admin, ids[5]), 2022, "Not {name}'s meter"),
    Server.findings.save(seen_by(admin, ids[6]), 2022, Finding {
      used: 300,
      note: "{name}'s meter",
    }),
    Server.notices.serve(seen_by(admin, ids[7]), 40, day("2027-12-31"), "Unused by {name}"),
  ]

  _ = admin.send(amending)
  for decision in once_only { admin.send(decision) }
}
