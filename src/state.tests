// These tests break each rule on purpose. The mutations never do, so nothing else would notice if
// one were weakened.
import time
import ../share/reclaiming { Ending }
import ../share/units { Volume }
import ./records { SavedReversal }

fn permit_of(holder_id: Str, number: Str = "A-1") -> Permit {
  Permit { number, holder_id, place: "Farm", source: "Elk Creek", volume: 100, first_year: 2020 }
}

// Ann and Bo are holders. Olga and Otto are officers, and Otto holds a permit too.
fn sample_state() -> State {
  var sample = State {}
  for id in ["ann", "bo", "olga", "otto"] { sample.names.insert(id, "Someone") }
  sample.permits.insert("anns", permit_of("ann", number: "A-1"))
  sample.permits.insert("ottos", permit_of("otto", number: "A-2"))
  sample.permits.insert("closed", Permit { ..permit_of("ann", number: "A-3"), is_closed: true })
  report(edit sample, "anns", 2022)
  request(edit sample, "anns", 2023)
  request(edit sample, "anns", 2025)
  request(edit sample, "ottos", 2023)
  excuse(edit sample, "anns", 2024)
  find(edit sample, "ottos", 2021)
  sample.permits.insert("warned", permit_of("ann", number: "A-4"))
  serve(edit sample, "warned", notice_until(0))
  sample.permits.insert("due", permit_of("ann", number: "A-5"))
  serve(edit sample, "due", notice_until(-1))
  sample.permits.insert("selling", permit_of("ann", number: "A-7"))
  serve(edit sample, "selling", running_notice())
  sample.permits.insert("emptied", emptied())
  for (id, notice_id) in [("emptied", "first"), ("emptied", "second"), ("due", "earlier")] {
    file_notice(edit sample, id, SavedNotice { ..notice_until(-1), id: notice_id }, :reclaimed(40))
  }

  file_notice(edit sample, "anns", notice_until(-1))
  record(edit sample, "anns")
  sample.daily_changes.put(("anns", "ann", time.date(now())), 299)
  sample
}

fn now() -> Moment {
  time.parse("2027-03-01T09:00:00Z") else panic("that's a time")
}

fn record(
  edit db: State,
  permit_id: Str,
  author_id: Str = "olga",
  at: Moment = now(),
  note: Str = "Why",
) {
  event = SavedEvent { author_id, at, what: "Did something", note }
  db.history.insert((permit_id, "{db.history.size()}"), Private(permit_id, event))
}

fn add_to_count(edit db: State, id: Str, holder_id: Str, more: Int = 1, at: Moment = now()) {
  key: (Text, Text, time.Date) = (id, holder_id, time.date(at))
  db.daily_changes.put(key, (db.daily_changes.get(key) else 0) + more)
}

fn is_as_in_sample(db: State, id: Str) -> Bool {
  sample = sample_state()
  db.permits.get(id) == sample.permits.get(id)
    and db.reports.all().under(id).to_list() == sample.reports.all().under(id).to_list()
    and db.findings.all().under(id).to_list() == sample.findings.all().under(id).to_list()
    and db.excuses.all().under(id).to_list() == sample.excuses.all().under(id).to_list()
    and db.requests.all().under(id).to_list() == sample.requests.all().under(id).to_list()
    and db.notices.get(id) == sample.notices.get(id)
    and db.past_notices.all().under(id).to_list() == sample.past_notices.all().under(id).to_list()
}

// As `broken_unrecorded`, for an edit that's recorded in the history of each permit that it
// changes.
fn broken_rule(user_id: Str, make_edit: fn(edit State)) -> Text? {
  broken_unrecorded(user_id, db => {
    make_edit(edit db)
    for id in ["anns", "ottos", "closed", "new", "warned", "due", "selling", "emptied"] {
      if is_as_in_sample(db, id) { continue }
      record(edit db, id, author_id: user_id)
      if db.permits.get(id)?.holder_id == user_id { add_to_count(edit db, id, user_id) }
    }
  })
}

// Returns the name of the rule that stops `user_id` from making this edit in 2027, if any does.
fn broken_unrecorded(user_id: Str, make_edit: fn(edit State)) -> Text? {
  var after = sample_state()
  make_edit(edit after)
  broken_between(sample_state(), after, user_id)
}

fn broken_between(before: State, after: State, user_id: Str) -> Text? {
  role = if user_id is "olga" | "otto" { Role.officer } else { Role.holder }
  var tx = saved_state.fake_tx(user_id, now(), role.rank())
  saved_state.run_rules(before, after, edit tx)
  tx.broken_rule.map(broken => "{broken.text()}")
}

test "only an officer sets someone else's name" {
  expect broken_rule(each("ann", "olga"), db => db.names.put("ann", "Ann")) is none
  expect broken_rule("bo", db => db.names.put("ann", "Ann"))
    == "only an officer sets someone else's name"
}

test "only an officer changes a permit, and never their own" {
  rule = "only an officer changes a permit, and never their own"
  expect broken_rule("olga", db => db.permits.put("anns", permit_of("bo"))) is none
  expect broken_rule(each("ann", "bo"), db => db.permits.put("anns", permit_of("bo"))) == rule
  expect broken_rule("olga", db => db.permits.put("anns", permit_of("olga"))) == rule
  expect broken_rule("otto", db => db.permits.put("ottos", permit_of("bo", number: "A-2"))) == rule
}

test "a new number is plain, and looks like no other" {
  rule = "a new number is plain, and looks like no other"
  expect broken_rule("olga", db => db.permits.put("anns", permit_of("ann", number: "B 1"))) is none
  expect broken_rule("olga", db => db.permits.put("anns", permit_of("ann", number: "B\u{200b}1")))
    == rule
  expect broken_rule("olga", db => {
    db.permits.put("anns", permit_of("ann", number: "B 1"))
    db.permits.put("ottos", permit_of("otto", number: "B  1"))
  }) == rule
}

test "every permit's holder has an account" {
  rule = "every permit's holder has an account"
  expect broken_rule("olga", db => db.names.remove("bo")) is none
  expect broken_rule("olga", db => db.names.remove("ann")) == rule
  expect broken_rule("olga", db => db.permits.put("anns", permit_of("nobody"))) == rule
}

fn report(edit db: State, id: Str, year: Int) {
  db.reports.put((id, year), Private(id, SavedReport { used: 5 }))
}

test "only its holder reports on a permit" {
  expect broken_rule("ann", db => report(edit db, "anns", 2026)) is none
  expect broken_rule(each("bo", "olga"), db => report(edit db, "anns", 2026))
    == "only its holder reports on a permit"
}

fn excuse(edit db: State, id: Str, year: Int) {
  db.excuses.put((id, year), Private(id, SavedExcuse { reason: :drought }))
}

test "only an officer excuses a year, and never their own" {
  rule = "only an officer excuses a year, and never their own"
  expect broken_rule("otto", db => excuse(edit db, "anns", 2026)) is none
  expect broken_rule(each("ann", "bo"), db => excuse(edit db, "anns", 2026)) == rule
  expect broken_rule("otto", db => excuse(edit db, "ottos", 2026)) == rule
}

fn find(edit db: State, id: Str, year: Int, used: Volume = 5) {
  db.findings.put((id, year), Private(id, SavedFinding { used, note: "Meter" }))
}

test "only an officer makes, changes or withdraws a finding, and never their own" {
  user_id = each("olga", "otto", "ann")
  rule: Text? = if user_id == "olga" {
    none
  } else {
    "only an officer changes a finding, and never their own"
  }

  expect broken_rule(user_id, db => find(edit db, "ottos", each(2021, 2022), used: 6)) == rule
  expect broken_rule(user_id, db => db.findings.remove(("ottos", 2021))) == rule
}

test "a finding never alters a report" {
  expect broken_rule("olga", db => {
    find(edit db, "anns", 2022)
    db.reports.remove(("anns", 2022))
  }) == "only its holder reports on a permit"
}

test "a finding is for a year that has ended, on an open permit, and is in its history" {
  expect broken_rule("olga", db => find(edit db, "anns", each(2020, 2026))) is none
  expect broken_rule("olga", db => find(edit db, "anns", each(2027, 2028)))
    == "a finding is for a year that has ended"
  expect broken_rule("olga", db => find(edit db, "closed", 2026))
    == "a closed permit's years don't change"
  expect broken_unrecorded("olga", db => find(edit db, "anns", 2026))
    == "every change to a permit is in its history"
}

test "a finding isn't before its permit's first year" {
  rule = "a row belongs to one of its permit's years"
  later = Permit { ..permit_of("otto", number: "A-2"), first_year: 2022 }
  expect broken_rule("olga", db => find(edit db, "anns", 2019)) == rule
  expect broken_rule("olga", db => db.permits.put("ottos", later)) == rule
}

test "an excuse is for one of the permit's years so far" {
  expect broken_rule("olga", db => excuse(edit db, "anns", 2028))
    == "nothing is saved for a year that hasn't begun"
  expect broken_rule("olga", db => excuse(edit db, "anns", 2019))
    == "a row belongs to one of its permit's years"
}

test "a report is for one of the permit's years so far" {
  expect broken_rule("ann", db => report(edit db, "anns", each(2020, 2027))) is none
  expect broken_rule("ann", db => report(edit db, "anns", 2028))
    == "nothing is saved for a year that hasn't begun"
  expect broken_rule("ann", db => report(edit db, "anns", 2019))
    == "a row belongs to one of its permit's years"
}

test "every change to a permit is in its history, which is never changed" {
  rule = "every change to a permit is in its history"
  expect broken_unrecorded("ann", db => report(edit db, "anns", 2026)) == rule
  expect broken_unrecorded("olga", db => excuse(edit db, "anns", 2026)) == rule
  expect broken_unrecorded("olga", db => db.permits.put("anns", permit_of("bo"))) == rule
  expect broken_unrecorded("olga", db => db.history.remove(("anns", "0")))
    == "the history is never changed"
}

test "a permit can't be removed, or begin after a year that has a row" {
  rule = "a row belongs to one of its permit's years"
  later = Permit { ..permit_of("ann"), first_year: 2022 }
  expect broken_rule("olga", db => db.permits.remove("anns"))
    == "a permit is never deleted, and a closed one is only reopened or given water back"
  expect broken_rule("olga", db => db.permits.put("anns", later)) is none
  expect broken_rule("olga", db => db.permits.put("anns", Permit { ..later, first_year: 2023 }))
    == rule
}

test "a closed permit's years don't change" {
  rule = "a closed permit's years don't change"
  expect broken_rule("ann", db => report(edit db, "closed", 2026)) == rule
  expect broken_rule("olga", db => excuse(edit db, "closed", 2026)) == rule
}

fn request(edit db: State, id: Str, year: Int, asked_on: time.Date? = time.date(now())) {
  db.requests.put((id, year), Private(id, SavedRequest { reason: :drought, asked_on }))
}

test "only its holder makes a request, and only an officer answers" {
  rule = "only its holder makes a request, and only an officer answers"
  expect broken_rule("ann", db => request(edit db, "anns", 2026)) is none
  expect broken_rule(each("bo", "olga"), db => request(edit db, "anns", 2026)) == rule
  expect broken_rule("ann", db => db.requests.remove(("anns", 2023))) is none
  expect broken_rule("bo", db => db.requests.remove(("anns", 2023))) == rule
}

test "an event is private to its own permit" {
  event = SavedEvent { author_id: "olga", at: now(), what: "Did something", note: "" }
  expect broken_unrecorded("olga", db => {
    excuse(edit db, "anns", 2026)
    db.history.put(("anns", "9"), Private("ottos", event))
  }) == "an event is private to its own permit"
}

fn decline(edit db: State, id: Str, note: Str = "", why: Str = "No") {
  db.requests.put((id, 2023), Private(id, SavedRequest {
    reason: :drought,
    note,
    refusal: why,
    asked_on: time.date(now()),
  }))
}

test "only another officer declines a request, and they can't reword it" {
  rule = "only its holder makes a request, and only an officer answers"
  expect broken_rule("olga", db => decline(edit db, each("anns", "ottos"))) is none
  expect broken_rule("ann", db => decline(edit db, "anns")) == rule
  expect broken_rule("otto", db => decline(edit db, "ottos")) == rule
  expect broken_rule("olga", db => decline(edit db, "anns", note: "I never asked")) == rule
}

test "an officer ends a request only by excusing its year, or declining with a reason" {
  rule = "an officer ends a request only by excusing its year, or declining with a reason"
  expect broken_rule("olga", db => db.requests.remove(("anns", 2025))) == rule
  expect broken_rule("olga", db => decline(edit db, "anns", why: each("", " "))) == rule

  (id, year) = (each("anns", "ottos"), each(2025, 2026))
  expect broken_rule("olga", db => {
    db.requests.remove(("anns", 2025))
    excuse(edit db, id, year)
  }) == if id == "anns" and year == 2025 { none } else { rule }

  // An officer who holds a permit withdraws its request as any holder does.
  expect broken_rule("otto", db => db.requests.remove(("ottos", 2023))) is none
}

test "a request is for one of the permit's years so far" {
  expect broken_rule("ann", db => request(edit db, "anns", 2028))
    == "nothing is saved for a year that hasn't begun"
  expect broken_rule("ann", db => request(edit db, "anns", 2019))
    == "a row belongs to one of its permit's years"
}

test "an excused year has no request" {
  rule = "an excused year has no request"
  expect broken_rule("ann", db => request(edit db, "anns", 2024)) == rule
  expect broken_rule("olga", db => excuse(edit db, "anns", 2023)) == rule
}

test "a closed permit is only reopened" {
  rule = "a permit is never deleted, and a closed one is only reopened or given water back"
  reopened = permit_of("ann", number: "A-3")
  expect broken_rule("olga", db => db.permits.put("closed", reopened)) is none
  expect broken_rule("olga", db => db.permits.put("closed", Permit {
    ..reopened,
    volume: 5,
    is_closed: each(true, false),
  })) == rule
}

test "an event says who made the change, and when" {
  rule = "an event says who made the change, and when"
  (user_id, at) = (each("olga", "otto"), each(now(), now() - 1s))
  expect broken_unrecorded(user_id, db => {
    excuse(edit db, "anns", 2026)
    record(edit db, "anns", author_id: "olga", at: at)
  }) == if user_id == "olga" and at == now() { none } else { rule }
}

test "every entry in a permit's history comes with a change to that permit" {
  rule = "every entry in a permit's history comes with a change to that permit"
  expect broken_rule("olga", db => db.permits.insert("new", permit_of("bo", number: "B-1"))) is none

  bystander = each("anns", "closed", "no-such-id")
  expect broken_rule("olga", db => {
    db.permits.insert("new", permit_of("bo", number: "B-1"))
    record(edit db, bystander)
  }) == rule

  expect broken_rule("olga", db => {
    excuse(edit db, "ottos", 2026)
    record(edit db, bystander)
  }) == rule

  // Putting a row back as it was is no change.
  expect broken_rule("olga", db => {
    excuse(edit db, "anns", 2024)
    record(edit db, bystander)
  }) == rule
}

test "a holder's changes are counted, up to 300 a day" {
  rule = "a holder's changes are counted, up to 300 a day"

  // Ann has made 299 today.
  (entries, counted, at) = (each(1, 2), each(-299, 0, 1, 2), each(now(), now() + 24h))
  expect broken_unrecorded("ann", db => {
    report(edit db, "anns", 2026)
    for _ in 0..entries { record(edit db, "anns", author_id: "ann") }
    add_to_count(edit db, "anns", "ann", more: counted, at: at)
  }) == if (entries, counted, at) == (1, 1, now()) { none } else { rule }
}

test "nothing but a holder's own change moves their count" {
  (rule, user_id) = ("a holder's changes are counted, up to 300 a day", each("ann", "olga"))
  expect broken_rule(user_id, db => add_to_count(edit db, "anns", "ann", more: each(-1, 1))) == rule
  expect broken_rule(user_id, db => db.daily_changes.remove(("anns", "ann", time.date(now()))))
    == rule
  expect broken_rule("olga", db => {
    excuse(edit db, "anns", 2026)
    add_to_count(edit db, "anns", each("ann", "olga"))
  }) == rule
}

// ## Notices

// The sample's permit "warned" has `notice_until(0)`, whose last day is today. The last day for
// "due" was yesterday.
fn notice_until(days: Int) -> SavedNotice {
  today = time.date(now())
  last_day = today.plus_days(days) else panic("that's a date")
  SavedNotice { id: "first", served_on: today, amount: 40, last_day, note: "Unused" }
}

fn serve(edit db: State, id: Str, notice: SavedNotice = notice_until(60)) {
  db.notices.put(id, Private(id, notice))
}

fn file_notice(edit db: State, id: Str, notice: SavedNotice, ending: Ending = :withdrawn) {
  past = SavedPastNotice { notice, ending, ended_on: time.date(now()), note: "Why" }
  db.past_notices.put((id, notice.id), Private(id, past))
}

fn end_notice(edit db: State) {
  file_notice(edit db, "warned", notice_until(0))
  db.notices.remove("warned")
}

test "only an officer serves or ends a notice, and never their own" {
  rule = "only an officer serves or ends a notice, and never their own"
  expect broken_rule("olga", db => serve(edit db, each("anns", "ottos"))) is none
  expect broken_rule(each("ann", "otto"), db => serve(edit db, "ottos")) == rule
  expect broken_rule("olga", db => end_notice(edit db)) is none
  expect broken_rule(each("ann", "bo"), db => end_notice(edit db)) == rule
}

test "a notice gives 60 to 365 days to answer" {
  (rule, days) = ("a notice gives 60 to 365 days to answer", each(59, 60, 365, 366))
  expect broken_rule("olga", db => serve(edit db, "anns", notice_until(days)))
    == if days is 60 | 365 { none } else { rule }

  postdated = SavedNotice { ..notice_until(60), served_on: time.date(now() + 24h) }
  answered = SavedNotice { ..notice_until(60), answer: "I agree" }
  sold = SavedNotice { ..notice_until(60), sold_on: time.date(now() + 24h) }
  expect broken_rule("olga", db => serve(edit db, "anns", each(postdated, answered, sold))) == rule
}

test "no notice is served in an excused year" {
  year = each(2026, 2027)
  expect broken_rule("olga", db => {
    excuse(edit db, "anns", year)
    serve(edit db, "anns")
  }) == if year == 2027 { "no notice is served in an excused year" } else { none }
}

test "an open notice changes only by a sale, or its holder's answer until its last day ends" {
  rule = "an open notice changes only by a sale, or its holder's answer until its last day ends"
  answered = SavedNotice { ..notice_until(0), answer: "New pump" }
  expect broken_rule("ann", db => serve(edit db, "warned", answered)) is none
  expect broken_rule(each("bo", "olga"), db => serve(edit db, "warned", answered)) == rule

  late = SavedNotice { ..notice_until(-1), answer: "New pump" }
  expect broken_rule("ann", db => serve(edit db, "due", late)) == rule
  for altered in [SavedNotice { ..answered, amount: 1 }, SavedNotice { ..answered, answer: " " }] {
    expect broken_rule("ann", db => serve(edit db, "warned", altered)) == rule
  }
}

test "a notice is on an open permit, is private to it, and is in its history" {
  expect broken_rule("olga", db => serve(edit db, "closed")) == "a closed permit gets no notice"
  expect broken_rule("olga", db => db.notices.put("anns", Private("ottos", notice_until(60))))
    == "a notice is private to its own permit"
  expect broken_unrecorded("olga", db => serve(edit db, "anns"))
    == "every change to a permit is in its history"
}

// The sample's permit "selling" has this, which gives 90 days and has 10 of them left.
fn running_notice() -> SavedNotice {
  SavedNotice {
    ..notice_until(10),
    served_on: notice_until(-200).last_day,
    sold_on: notice_until(-80).last_day,
    answer: "New pump",
  }
}

fn sell(edit db: State) { db.permits.put("selling", permit_of("bo", number: "A-7")) }

test "a notice goes with a permit that's sold, unanswered and with its whole time" {
  rule = "a notice goes with a permit that's sold, unanswered and with its whole time"
  passed = SavedNotice {
    ..running_notice(),
    last_day: notice_until(90).last_day,
    answer: none,
    sold_on: time.date(now()),
  }

  notice = each(
    passed,
    running_notice(),
    SavedNotice { ..passed, last_day: notice_until(each(10, 60, 89, 91, 210)).last_day },
    SavedNotice { ..passed, amount: 39 },
    SavedNotice { ..passed, note: "Other" },
    SavedNotice { ..passed, answer: "New pump" },
    SavedNotice { ..passed, sold_on: running_notice().sold_on },
  )
  expect broken_rule("olga", db => {
    sell(edit db)
    serve(edit db, "selling", notice)
  }) == if notice == passed { none } else { rule }

  expect broken_rule("olga", db => {
    sell(edit db)
    file_notice(edit db, "selling", running_notice(), :transferred)
    db.notices.remove("selling")
  }) == rule

  // Nothing but a sale starts its time again.
  expect broken_rule(each("ann", "olga"), db => serve(edit db, "selling", passed))
    == "an open notice changes only by a sale, or its holder's answer until its last day ends"
}

test "while a notice is open, its permit stays open and keeps its volume" {
  warned = permit_of("ann", number: "A-4")
  changed = each(Permit { ..warned, is_closed: true }, Permit { ..warned, volume: 90 })
  expect broken_rule("olga", db => db.permits.put("warned", Permit { ..warned, place: "Mill" }))
    is none
  expect broken_rule("olga", db => db.permits.put("warned", changed))
    == "while a notice is open, its permit stays open and keeps its volume"
}

test "a notice ends once, and is kept as it was" {
  rule = "a notice ends once, and is kept as it was"
  expect broken_rule("olga", db => db.notices.remove("warned")) == rule
  expect broken_rule("olga", db => file_notice(edit db, each("warned", "ottos"), notice_until(0)))
    == rule
  expect broken_rule("olga", db => {
    file_notice(edit db, "warned", notice_until(-1))
    db.notices.remove("warned")
  }) == rule
}

test "a request has the day on which it was made" {
  days: [time.Date?] = [none, time.date(now() - 24h), time.date(now() + 24h)]
  expect broken_rule("ann", db => request(edit db, "anns", 2026, asked_on: each(days)))
    == "a request has the day on which it was made"
}

// ## Reclaims

fn set_water(edit db: State, id: Str, volume: Volume, reclaimed: Volume) {
  _ = db.permits.update(id, permit => { permit = Permit { ..permit, volume, reclaimed } })
}

// Ends the notice, which is for 40, and leaves the permit's water to the caller.
fn file_reclaim(edit db: State, id: Str, taken: Volume) {
  file_notice(edit db, id, notice_until(if id == "due" { -1 } else { 0 }), :reclaimed(taken))
  db.notices.remove(id)
}

test "a reclaim comes after its notice's last day, and takes no more than that named" {
  rule = "a reclaim comes after its notice's last day, and takes no more than that named"
  amounts: [Volume] = [40, 40.01]
  (id, taken) = (each("due", "warned"), each(amounts))
  expect broken_rule("olga", db => {
    file_reclaim(edit db, id, taken)
    set_water(edit db, id, 100 - taken, taken)
  }) == if id == "due" and taken == 40 { none } else { rule }
}

test "a reclaim comes within 365 days of its notice's last day, with none of its years excused" {
  rule = "a reclaim comes within 365 days of its notice's last day, with none of its years excused"

  // The notice was served in 2024, and sold in 2025 or not at all.
  (age, excused, is_sold) = (each(365, 366), each(2023..=2027), each(false, true))
  notice = SavedNotice {
    ..notice_until(-age),
    served_on: notice_until(-900).last_day,
    sold_on: if is_sold { notice_until(-500).last_day } else { none },
  }

  var before = sample_state()
  serve(edit before, "due", notice)
  excuse(edit before, "due", excused)
  var after = copy before
  file_notice(edit after, "due", notice, :reclaimed(40))
  after.notices.remove("due")
  set_water(edit after, "due", 60, 40)
  record(edit after, "due")
  is_fair = age == 365 and excused < if is_sold { 2025 } else { 2024 }
  expect broken_between(before, after, "olga") == if is_fair { none } else { rule }
}

test "what reclaims take goes from the volume to the total reclaimed" {
  rule = "what reclaims take goes from the volume to the total reclaimed"
  waters: [(Volume, Volume)] = [(100, 0), (60, 0), (100, 40), (50, 40), (50, 50)]
  (volume, reclaimed) = each(waters)
  expect broken_rule("olga", db => {
    file_reclaim(edit db, "due", 40)
    set_water(edit db, "due", volume, reclaimed)
  }) == rule

  expect broken_rule("olga", db => set_water(edit db, "anns", 60, 40)) == rule
  entered = Permit { ..permit_of("bo", number: "B-1"), reclaimed: 40 }
  expect broken_rule("olga", db => db.permits.insert("new", entered)) == rule
}

test "a volume is corrected only with a reason, and with no notice open" {
  rule = "a volume is corrected only with a reason, and with no notice open"
  note = each("Miscopied", " ")
  expect broken_unrecorded("olga", db => {
    set_water(edit db, "anns", 90, 0)
    record(edit db, "anns", note: note)
  }) == if note == " " { rule } else { none }

  expect broken_rule("olga", db => {
    end_notice(edit db)
    set_water(edit db, "warned", 90, 0)
  }) == rule
}

// ## Reversals

// The reclaims "first" and "second" took 40 each.
fn emptied() -> Permit {
  Permit {
    ..permit_of("ann", number: "A-6"),
    volume: 0,
    reclaimed: 80,
    is_closed: true,
    closed_by: "second",
  }
}

fn mark_reversed(edit db: State, id: Str, notice_id: Str, note: Str = "Appeal") {
  row = db.past_notices.get((id, notice_id)) else panic("the sample has it")
  past = row.read(private_rows.read_as(id)) else panic("that's its owner")
  reversal = SavedReversal { reversed_on: time.date(now()), note }
  db.past_notices.put((id, notice_id), Private(id, SavedPastNotice { ..past, reversal }))
}

test "a permit that a reclaim closed is reopened by reversing that one, and by nothing else" {
  rule = "a permit is never deleted, and a closed one is only reopened or given water back"
  (notice_id, reopens, place) = (each("first", "second"), each(true, false), each("Farm", "Mill"))
  refilled = Permit { ..emptied(), volume: 40, reclaimed: 40, place }
  reopened = Permit { ..refilled, is_closed: false, closed_by: none }
  expect broken_rule("olga", db => {
    mark_reversed(edit db, "emptied", notice_id)
    db.permits.put("emptied", if reopens { reopened } else { refilled })
  }) == if reopens == (notice_id == "second") and place == "Farm" { none } else { rule }

  expect broken_rule("olga", db => db.permits.put("emptied", reopened)) == rule
}

test "a reversal returns just what its reclaim took" {
  expect broken_rule("olga", db => {
    mark_reversed(edit db, "emptied", "first")
    if each(true, false) { set_water(edit db, "emptied", 50, 30) }
  }) == "what reclaims take goes from the volume to the total reclaimed"
}

test "two reversals at once don't pass for one" {
  expect broken_rule("olga", db => {
    for notice_id in ["first", "second"] { mark_reversed(edit db, "emptied", notice_id) }
    reopened = Permit { ..emptied(), volume: 40, reclaimed: 40, is_closed: false, closed_by: none }
    db.permits.put("emptied", reopened)
  }) == "what reclaims take goes from the volume to the total reclaimed"
}

test "a past notice changes only by one reversal of its reclaim, with no notice open" {
  rule = "a past notice changes only by one reversal of its reclaim, with no notice open"
  expect broken_rule("olga", db => db.past_notices.remove((each("anns", "emptied"), "first")))
    == rule
  expect broken_rule("olga", db => file_notice(edit db, "emptied", notice_until(-1))) == rule
  expect broken_rule("olga", db => mark_reversed(edit db, "anns", "first")) == rule
  expect broken_rule("olga", db => mark_reversed(edit db, "due", "earlier")) == rule

  var once = sample_state()
  mark_reversed(edit once, "emptied", "first")
  var twice = copy once
  mark_reversed(edit twice, "emptied", "first", note: "Again")
  tx = saved_state.fake_tx("olga", now(), Role.officer.rank())
  expect not reclaim_rules.change_only_by_one_reversal(once, twice, tx)
}
