// The helpers that scenes share. Only `play`, which starts one, is in main.tests, as it needs main.
// main.
//
// `Server.FILE.NAME(…)` makes the call that the page would. A client's `send` sends it and returns
// the result, or fails as it would on the page. `post_call` returns the whole reply.
import calls { Edit, Seen }
import test_tabs { BrowserTab, css }
import time
import server/scenarios {
  Checkpoint, Reply, TestClient, anonymous, as_user, becomes_true, checkpoint, last_as_reply,
  move_clock, wait,
}
import ../share/joining { anyone_may_join }
import ../share/units { AcreFeet, Volume, Year }
import ../share/years { Excuse, Finding, Note, Reason, Report }
import ./account
import ./answers
import ./closing
import ./excuses
import ./findings
import ./history { Version }
import ./notices
import ./people
import ./permits { Details }
import ./reclaims
import ./register { Terms }
import ./reports
import ./requests
import ./reset
import ./roles { Role }

// ## People

pub fn joined(name: Str) -> TestClient {
  if not anyone_may_join { return invited(name).0 }
  since = checkpoint()
  _ = post_join(name, none)
  as_user(name).with_login(post_join(name, mailed_code(name, since)))
}

pub fn post_join(name: Str, code: Text?) -> Reply {
  anonymous().post_call(Server.account.join(name, "{name}@example.com", "a-password", code))
}

// Returns the code in the newest mail to them, which starts with that or with a link that ends in
// it.
pub fn mailed_code(name: Str, since: Checkpoint) -> Text {
  to_them: Text = "MAIL {name.lower_ascii()}@example.com"
  expect becomes_true(20s, () => not since.outgoing_calls(to_them).is_empty())
  line = copy last_as_reply(since.outgoing_calls(to_them)).body.lines()[0]
  Text(line.cut('#').1 else line)
}

// The settings in `play` add an admin, who is `signed_in("admin")`.
pub fn signed_in(name: Str) -> TestClient {
  signing_in = Server.account.sign_in("{name}@example.com", "a-password")
  as_user(name).with_login(anonymous().post_call(signing_in))
}

// Returns someone whom the admin has invited, and their account's id.
pub fn invited(name: Str, role: Role = :holder, full_name: Str? = none) -> (TestClient, Text) {
  (admin, since) = (signed_in("admin"), checkpoint())
  admin.send(Server.people.invite(full_name else name, "{name}@example.com", role))
  anonymous().send(Server.reset.set_password(mailed_code(name, since), "a-password"))
  (signed_in(name), id_of(admin, name))
}

pub fn invited_officer(name: Str) -> TestClient { invited(name, :officer).0 }

pub fn id_of(staff: TestClient, name: Str) -> Text {
  everyone = staff.send(Server.people.list())
  copy (everyone.first_where(it => it.email == "{name}@example.com") else panic("not listed")).id
}

pub fn join_by_form(tab: BrowserTab, name: Str) {
  if not anyone_may_join {
    _ = invited(name)
    return sign_in_by_form(tab, name, "a-password")
  }

  tab.click("Create an account")
  tab.type("Email", "{name}@example.com")
  tab.type("Name", name)
  tab.type("Password", "a-password")
  since = checkpoint()
  tab.click("Join")
  tab.type("Code", mailed_code(name, since))
  tab.click("Join")
}

pub fn sign_in_by_form(tab: BrowserTab, name: Str, password: Str) {
  tab.type("Email", "{name}@example.com")
  tab.type("Password", password)
  tab.click("Sign in")
}

// ## Time

pub fn day(text: Str) -> time.Date { time.Date.parse(text) else panic("that's a date") }

// Moves the server's clock on to a time such as "2027-05-01T00:00". Sessions may end meanwhile.
pub fn move_to(when: Str) {
  target = time.parse("{when}:00Z") else panic("that's a time")
  move_clock(Duration.from_ms(target.ms() - checkpoint().at))
}

// Moves the clock on, and signs in Ann and Olga again.
pub fn ann_and_olga_at(when: Str) -> (TestClient, TestClient) {
  move_to(when)
  (signed_in("ann"), signed_in("olga"))
}

// Gives each open page time to hear of a change that someone else has made.
pub fn wait_for_open_pages() { wait(15s) }

// A table searches only once the typing has paused.
pub fn wait_for_search() { wait(1s) }

// Lets the mail that's queued go out, so that it isn't taken for a later step's.
pub fn wait_for_mail() { wait(20s) }

// Gives a mail that couldn't be sent time to be tried again.
pub fn wait_for_mail_retry() { wait(15m) }

// ## Permits to start from

// Unless a test says otherwise, a permit is A-1, for 100 acre-feet from 2019.
const usual_volume: Volume = 100
const usual_first_year = 2019

pub fn terms_for(
  holder_id: Str,
  number: Str = "A-1",
  volume: Volume = usual_volume,
  first_year: Year = usual_first_year,
) -> Terms {
  Terms { number, holder_id, place: "Hill Farm", source: "Elk Creek", volume, first_year }
}

// The admin enters a permit. This returns its id.
pub fn add_permit(
  holder_id: Str,
  number: Str = "A-1",
  volume: Volume = usual_volume,
  first_year: Year = usual_first_year,
) -> Text {
  signed_in("admin").send(Server.register.add(terms_for(holder_id, number, volume, first_year)))
}

// Ann is invited and given a permit, and reports `used` from its first year on. This returns her
// and its id. With no arguments, 60 is safe and 40 is lapsing.
pub fn anns_permit(
  used: [Volume] = [60, 60, 60, 60, 60, 60, 60, 60],
  volume: Volume = usual_volume,
  first_year: Year = usual_first_year,
) -> (TestClient, Text) {
  (ann, ann_id) = invited("ann")
  id = add_permit(ann_id, volume: volume, first_year: first_year)
  report_years(ann, id, first_year, used)
  (ann, id)
}

// Olga is invited, and reclaims 40 of Ann's permit on 1 May. This returns Ann, Olga and its id.
pub fn reclaimed_permit(amounts: [Volume]) -> (TestClient, TestClient, Text) {
  ((_, id), officer) = (anns_permit(amounts), invited_officer("olga"))
  serve_notice(officer, id)
  wait_for_mail()
  (ann, olga) = ann_and_olga_at("2027-05-01T00:00")
  reclaim_water(olga, id)
  wait_for_mail()
  (ann, olga, id)
}

// Ann holds A-1, which is safe, and A-2, which is lapsing. Bo holds B-1, which is at risk.
pub fn three_permits() -> (TestClient, TestClient) {
  ((ann, ann_id), (bo, bo_id), admin) = (invited("ann"), invited("bo"), signed_in("admin"))
  safe = add_permit(ann_id, number: "A-1", volume: 1000, first_year: 2026)
  report_years(ann, safe, 2026, [1000])
  lapsing = add_permit(ann_id, number: "A-2", volume: 1000, first_year: 2020)
  report_years(ann, lapsing, 2022, [800, 300, 500, 0, 410, 20])
  terms = terms_for(bo_id, number: "B-1", volume: 50.5, first_year: 2020)
  at_risk = admin.send(Server.register.add(Terms { ..terms, source: "Tam River" }))
  report_years(bo, at_risk, 2022, [60, 40])
  (ann, bo)
}

// ## What a holder does

pub fn first_report(id: Str, year: Year, used: Volume) -> calls.ExportCall<Report?> {
  Server.reports.save(id, year, Edit<Report?>.of(none, Report { used }))
}

// Reports one amount for each year, starting at `first_year`.
pub fn report_years(holder: TestClient, id: Str, first_year: Year, amounts: [Volume]) {
  for i, used in amounts { _ = holder.send(first_report(id, first_year + i, used)) }
}

pub fn ask_for(holder: TestClient, id: Str, year: Year, note: Str = "We lined the ditch") {
  holder.send(Server.requests.ask(id, year, Excuse { reason: :conservation, note }))
}

pub fn withdraw_request(holder: TestClient, id: Str, year: Year) {
  holder.send(Server.requests.withdraw(seen_by(holder, id), year))
}

pub fn answering(seen: Details, answer: Note?) -> calls.ExportCall<Note?> {
  change = Edit<Note?>.of(seen.notice?.served.answer, answer)
  Server.answers.save(seen.summary.id, seen.notice?.served.id else "", change)
}

pub fn answer_notice(holder: TestClient, id: Str, answer: Note? = "New pump in March") {
  _ = holder.send(answering(details_for(holder, id), answer))
}

// The holder changes something for 2026, and then changes it back.
pub fn change_back_and_forth(holder: TestClient, id: Str, times: Int, is_request: Bool = false) {
  (usual, other) = (Report { used: 300 }, Report { used: 301 })
  for _ in 0..times {
    if is_request {
      ask_for(holder, id, 2026)
      withdraw_request(holder, id, 2026)
    } else {
      _ = holder.send(Server.reports.save(id, 2026, Edit<Report?>.of(usual, other)))
      _ = holder.send(Server.reports.save(id, 2026, Edit<Report?>.of(other, usual)))
    }
  }
}

// ## What an officer does

pub fn amend_permit(client: TestClient, id: Str, change: fn(edit Terms)) {
  _ = client.send(amendment(details_for(client, id), change))
}

// As on the page, the reason is sent only with a new volume.
pub fn amendment(
  seen: Details,
  change: fn(edit Terms),
  note: Note? = "Miscopied",
) -> calls.ExportCall<Terms> {
  saved = seen.terms else terms_for("nobody")
  var terms = copy saved
  change(edit terms)
  reason = if terms.volume != seen.summary.volume { note } else { none }
  Server.register.amend(seen.summary.id, Seen.of(seen.version), Edit.of(saved, terms), reason)
}

pub fn sell_to(name: Str, officer: TestClient, id: Str) {
  buyer_id = id_of(officer, name)
  amend_permit(officer, id, terms => { terms.holder_id = buyer_id })
}

pub fn close_permit(officer: TestClient, id: Str, note: Str = "Surrendered") {
  officer.send(Server.closing.close(seen_by(officer, id), note))
}

pub fn reopen_permit(officer: TestClient, id: Str) {
  officer.send(Server.closing.reopen(seen_by(officer, id)))
}

pub fn excuse_year(client: TestClient, id: Str, year: Year, reason: Reason = :drought) {
  client.send(Server.excuses.grant(seen_by(client, id), year, Excuse { reason }))
}

pub fn take_back_excuse(officer: TestClient, id: Str, year: Year, note: Str = "Not dry") {
  officer.send(Server.excuses.revoke(seen_by(officer, id), year, note))
}

pub fn decline_request(officer: TestClient, id: Str, year: Year, note: Str = "No plan") {
  officer.send(Server.excuses.decline(seen_by(officer, id), year, note))
}

pub fn find_use(officer: TestClient, id: Str, year: Year, used: Volume, note: Str = "Meter") {
  officer.send(Server.findings.save(seen_by(officer, id), year, Finding { used, note }))
}

pub fn withdraw_finding(officer: TestClient, id: Str, year: Year, note: Str = "Wrong meter") {
  officer.send(Server.findings.withdraw(seen_by(officer, id), year, note))
}

pub fn serve_notice(
  officer: TestClient,
  id: Str,
  amount: Volume = 40,
  last_day: Str = "2027-04-30",
  note: Str = "Unused since 2019",
) {
  officer.send(Server.notices.serve(seen_by(officer, id), amount, day(last_day), note))
}

pub fn withdraw_notice(officer: TestClient, id: Str, note: Str = "Served in error") {
  officer.send(Server.notices.withdraw(seen_by(officer, id), note))
}

pub fn reclaim_water(officer: TestClient, id: Str, note: Str = "Still unused") {
  officer.send(Server.reclaims.reclaim(seen_by(officer, id), note))
}

// `index` is the place of the reclaim's notice among the permit's past ones, oldest first.
pub fn reverse_reclaim(officer: TestClient, id: Str, index: Int = 0, note: Str = "Appeal upheld") {
  permit = details_for(officer, id)
  notice_id = permit.past_notices.get(index)?.id else "no-such-id"
  officer.send(Server.reclaims.reverse(Seen.of(permit.version), notice_id, note))
}

// ## Reading from the server

pub fn details_for(client: TestClient, id: Str) -> Details { client.send(Server.permits.one(id)) }

pub fn seen_by(client: TestClient, id: Str) -> Seen<Version> {
  Seen.of(details_for(client, id).version)
}

// The volume, what's safe, what's lapsing and what stands reclaimed.
pub fn water_of(client: TestClient, id: Str) -> List<AcreFeet> {
  summary = details_for(client, id).summary
  [summary.volume, summary.standing.safe, summary.standing.lapsing, summary.reclaimed]
}

pub fn latest_event(client: TestClient, id: Str) -> Text {
  copy client.send(Server.history.of_permit(id, none)).events[0].what
}

// Gives the mail time to arrive, and returns the text of each to `name`, or else to anyone.
pub fn mail_since(since: Checkpoint, name: Str? = none) -> List<Text> {
  wait_for_mail()
  to: Text = if name is some(them) { "MAIL {them}@example.com" } else { "MAIL" }
  since.outgoing_calls(to).map(call => last_as_reply([copy call]).body.replace("\r\n", "\n"))
}

// ## Reading the page

// The numbers in each of the figures that `place` has, in order.
pub fn figures_in(tab: BrowserTab, place: Str) -> List<Text> {
  tab.texts(css("{place} .figures dd")).map(text => text.replace(" ac-ft", ""))
}

// The numbers of the permits that it marks as having a notice.
pub fn marked_in(register: BrowserTab) -> List<Text> {
  register.texts(css(".register tr:has(.has-notice) .row-link"))
}

// How many bytes an officer is sent on loading a screen.
pub fn size_of_screen(officer: TestClient, address: Str) -> Int {
  tab = officer.open_tab(address)
  so_far = tab.received_text().size  // This counts all that their browser has ever been sent.
  tab.reload()
  size = tab.received_text().size - so_far
  tab.close()
  size
}
