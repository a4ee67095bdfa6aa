// Takes random steps on both the server and a plain model of one permit, written from NOTES.md. The
// proofs say what's never accepted, and this also shows that everything else is.
import calls { Edit, Seen }
import random
import time
import server/scenarios { Reply, TestClient, checkpoint, kill, start, wait }
import ../share/units { Volume }
import ./closing
import ./drought
import ./excuses
import ./findings
import ./helpers { add_permit, amendment, answering, day, details_for, invited, move_to, signed_in }
import ./history
import ./main { play }
import ./notices
import ./permits { Details }
import ./reclaims
import ./reports
import ./requests

// Olga is an officer, who may come to hold the permit.
type Person = ann | bo | olga | admin

type Deed =
  | report
  | ask
  | withdraw
  | excuse
  | drought
  | take_back
  | decline
  | find
  | withdraw_finding
  | close
  | reopen
  | set_volume
  | set_first_year
  | transfer
  | serve
  | withdraw_notice
  | answer
  | reclaim
  | reverse

// Each deed uses only some of the other fields. `days` is how far off a notice's last day is, and
// `past` is the place of a past notice.
data Step {
  by: Person,
  deed: Deed,
  year: Year,
  amount: Volume,
  note: Text,
  buyer: Person,
  days: Int,
  past: Int,
}

// Days are counted from 1970.
data ModelNotice { amount: Volume, last_day: Int, answer: Text? = none }

// `taken` is 0 unless it ended in a reclaim.
data ModelPast { taken: Volume = 0, is_reversed: Bool = false }

data Model {
  holder: Person = :ann,
  volume: Volume = 1000,
  first_year: Year = 2021,
  this_year: Year = 2027,
  today: Int = day("2027-03-01").day_number(),
  is_closed: Bool = false,
  notice: ModelNotice? = none,
  whole_time: Int = 0,  // the days that the open notice gave when it was served
  had_since: Int = 0,   // the year in which it was served, or last sold
  past: List<ModelPast> = [],
  closed_by: Int? = none,  // the place of the past notice whose reclaim closed it
  asked_on: Map<Int, Int> = Map(),
  mailed: List<Person> = [],
  reports: Map<Int, Report> = Map(),
  findings: Map<Int, Finding> = Map(),
  excused: Set<Int> = Set(),
  waiting: Set<Int> = Set(),
  declined: Set<Int> = Set(),
  authors: List<Person> = [:admin],  // of the history's entries
}

fn Model.accepts(self, step: Step) -> Bool {
  Step { by, deed, year, note, buyer, .. } = step
  may_act = if deed is :report | :ask | :withdraw | :answer {
    by == @holder
  } else {
    by is :olga | :admin and by != @holder
  }

  if not may_act or (deed is not :reverse and @is_closed != (deed is :reopen)) { return false }

  has_year = @first_year <= year <= @this_year
  match deed {
    :report => has_year
    :ask => has_year and note != "" and not @excused.has(year) and not @waiting.has(year)
    :withdraw => @waiting.has(year)
    :excuse | :drought => has_year and not @excused.has(year)
    :take_back => @excused.has(year) and note != ""
    :decline => @waiting.has(year) and note != ""
    :find => @first_year <= year < @this_year and note != ""
    :withdraw_finding => @findings.has(year) and note != ""
    :close => note != ""
    :reopen => @closed_by is none
    :set_volume => step.amount == @volume or (note != "" and @notice is none)
    :set_first_year => year <= @this_year
      and (
        @reports.keys() + @findings.keys() + @excused.keys() + @waiting.keys() + @declined.keys()
      ).all(it => it >= year)
    :transfer => buyer != by
    :serve => @notice is none
      and note != ""
      and step.amount <= @volume - @safe()
      and 60 <= step.days <= 365
      and not @excused.has(@this_year)
    :withdraw_notice => @notice is not none and note != ""
    :answer => @notice is some(notice) and @today <= notice.last_day and note != ""
    :reclaim => @notice is some(notice)
      and notice.last_day < @today <= notice.last_day + 365
      and @excused.keys().all(it => it < @had_since)
      and note != ""
      and @safe() < @volume
      and @waiting.keys().all(it => (@asked_on.get(it) else never) > notice.last_day)
    :reverse => @past.get(step.past) is some(past)
      and past.taken > 0
      and not past.is_reversed
      and @notice is none
      and note != ""
  }
}

fn Model.apply(edit self, step: Step) {
  Step { by, deed, year, amount, note, buyer, days, past } = step
  before = copy self
  if deed is :ask | :withdraw | :excuse | :drought | :decline {
    _ = (@waiting.swap_remove(year), @declined.swap_remove(year))
  }

  match deed {
    :report => @reports[year] = Report { used: amount, note }
    :ask => {
      _ = @waiting.add(year)
      @asked_on[year] = @today
    }
    :withdraw => {}
    :excuse | :drought => _ = @excused.add(year)
    :take_back => _ = @excused.swap_remove(year)
    :decline => _ = @declined.add(year)
    :find => @findings[year] = Finding { used: amount, note }
    :withdraw_finding => _ = @findings.swap_remove(year)
    :close | :reopen => @is_closed = deed is :close
    :set_volume => @volume = amount
    :set_first_year => @first_year = year
    :transfer => @holder = buyer
    :serve => {
      @notice = ModelNotice { amount, last_day: @today + days }
      (@whole_time, @had_since) = (days, @this_year)
    }
    :withdraw_notice => {}
    :answer => if edit @notice is some(notice) { notice.answer = note }
    :reclaim => {
      taken = min(@notice?.amount else never, @volume - @safe())
      @volume -= taken
      if @volume == 0 { (@is_closed, @closed_by) = (true, @past.size) }
      @past.push(ModelPast { taken })
      @notice = none
    }
    :reverse => {
      @volume += @past[past].taken
      @past[past].is_reversed = true
      if @closed_by == past { (@is_closed, @closed_by) = (false, none) }
    }
  }

  if @notice is not none and deed is :withdraw_notice | :close {
    @past.push(ModelPast {})
    @notice = none
  }

  if @holder != before.holder and before.notice is some(notice) {
    @notice = ModelNotice { amount: notice.amount, last_day: @today + @whole_time }
    @had_since = @this_year
    @mailed.push(@holder)
  }

  if deed is :serve | :withdraw_notice | :reclaim | :reverse { @mailed.push(@holder) }

  if self != before { @authors.push(by) }
}

fn Model.used(self, year: Int) -> Volume {
  @findings.get(year)?.used else @reports.get(year)?.used else 0
}

fn Model.safe(self) -> Volume {
  var counted = List<Volume>()
  for year in reverse @first_year..@this_year {
    if counted.size < 5 and not @excused.has(year) { counted.push(@used(year)) }
  }

  if counted.size < 5 { return @volume }
  if not @excused.has(@this_year) { counted.push(@used(@this_year)) }
  min(@volume, counted.max() else 0)
}

// Most steps are by someone who may take them, and follow up a request, an excuse or a finding
// if there is one.
fn Model.draw(self, edit dice: random.Rng, deeds: [Deed]) -> Step {
  deed = if @is_closed and dice.below(2) == 0 {
    if @closed_by is none { Deed.reopen } else { Deed.reverse }
  } else {
    deeds[dice.below(deeds.size)]
  }

  usual = if deed is :report | :ask | :withdraw | :answer { @holder } else { Person.admin }
  likely = if deed is :take_back {
    @excused.keys()
  } else if deed is :excuse and dice.below(3) == 0 {
    [@this_year]
  } else if deed is :withdraw | :decline | :excuse {
    @waiting.keys()
  } else if deed is :withdraw_finding or (deed is :report and dice.below(2) == 0) {
    @findings.keys()
  } else if deed is :find {
    @reports.keys()
  } else {
    []
  }

  amounts: [Volume] = [0.01, 400, 1000, 1200]
  Step {
    by: if dice.below(4) == 0 { Person.all[dice.below(4)] } else { usual },
    deed,
    year: if likely.first() is some(year) and dice.below(4) > 0 {
      year
    } else {
      2018 + dice.below(@this_year - 2016)
    },
    amount: amounts[dice.below(4)],
    note: if dice.below(4) == 0 { "" } else { "Because" },
    buyer: Person.all[dice.below(3)],
    days: [59, 60, 60, 61, 365, 366][dice.below(6)],
    past: if dice.below(2) == 0 {
      @past.find_last_where(it => it.taken > 0) else 0
    } else {
      dice.below(@past.size + 1)
    },
  }
}

fn send(client: TestClient, step: Step, permit: Details, buyer_id: Str) -> Reply {
  Step { deed, year, amount, note, .. } = step
  (id, seen, excuse) =
    (permit.summary.id, Seen.of(permit.version), Excuse { reason: :drought, note })
  match deed {
    :report => {
      change = Edit<Report?>.of(permit.years.find(year)?.report, Report { used: amount, note })
      client.post_call(Server.reports.save(id, year, change))
    }
    :ask => client.post_call(Server.requests.ask(id, year, excuse))
    :withdraw => client.post_call(Server.requests.withdraw(seen, year))
    :excuse => client.post_call(Server.excuses.grant(seen, year, excuse))
    :drought => client.post_call(Server.drought.declare(Seen.of([permit.version]), year, note))
    :take_back => client.post_call(Server.excuses.revoke(seen, year, note))
    :decline => client.post_call(Server.excuses.decline(seen, year, note))
    :find => client.post_call(Server.findings.save(seen, year, Finding { used: amount, note }))
    :withdraw_finding => client.post_call(Server.findings.withdraw(seen, year, note))
    :close => client.post_call(Server.closing.close(seen, note))
    :reopen => client.post_call(Server.closing.reopen(seen))
    :set_volume =>
      client.post_call(amendment(permit, terms => { terms.volume = amount }, note: note))
    :set_first_year => client.post_call(amendment(permit, terms => { terms.first_year = year }))
    :transfer => client.post_call(amendment(permit, terms => { terms.holder_id = buyer_id }))
    :serve => {
      last_day = permit.today.plus_days(step.days) else never
      client.post_call(Server.notices.serve(seen, amount, last_day, note))
    }
    :withdraw_notice => client.post_call(Server.notices.withdraw(seen, note))
    :answer => client.post_call(answering(permit, note))
    :reclaim => client.post_call(Server.reclaims.reclaim(seen, note))
    :reverse => {
      notice_id = permit.past_notices.get(step.past)?.id else ""
      client.post_call(Server.reclaims.reverse(seen, notice_id, note))
    }
  }
}

fn expect_to_match(model: Model, holder: TestClient, id: Str) {
  permit = details_for(holder, id)
  (summary, records) = (permit.summary, permit.years.all())
  expect summary.is_own and summary.is_closed == model.is_closed
  expect (summary.standing.safe, summary.standing.lapsing)
    == (model.safe(), model.volume - model.safe())
  expect records.size == model.this_year - model.first_year + 1
  for i, record in records {
    year = model.first_year + i
    expect record.year == year and record.report == model.reports.get(year)
    expect record.finding == model.findings.get(year) and record.used() == model.used(year)
    expect (record.excuse is not none) == model.excused.has(year)
    expect record.is_waiting() == model.waiting.has(year)
    expect (record.request?.refusal is not none) == model.declined.has(year)
  }

  expect summary.reclaimed == model.past.filter(it => not it.is_reversed).sum(it => it.taken)
  expect permit.notice.map(it => ModelNotice {
    amount: it.served.amount,
    last_day: it.served.last_day.day_number(),
    answer: it.served.answer,
  }) == model.notice

  expect permit.past_notices.map(it => ModelPast {
    taken: if it.ending is :reclaimed(taken) { taken } else { 0 },
    is_reversed: it.reversal is not none,
  }) == model.past

  authors =
    holder.send(Server.history.of_permit(id, none)).events.map(event => event.author.lower_ascii())
  expect authors.reversed() == model.authors.map(person => Text(person.name))
}

// The people's account ids, but for the admin's, and the permit's id.
fn set_up() -> (List<Text>, Text) {
  ids: List<Text> = [invited("ann").1, invited("bo").1, invited("olga", :officer).1]
  id = add_permit(ids[0], volume: 1000, first_year: 2021)
  (ids, id)
}

fn Model.take_steps(
  edit self,
  edit dice: random.Rng,
  count: Int,
  deeds: [Deed],
  ids: [Text],
  id: Str,
) {
  clients = Person.all.map(person => signed_in(person.name))
  for _ in 0..count {
    step = @draw(edit dice, deeds)
    seen = details_for(clients[Int(Person.admin)], id)
    status = send(clients[Int(step.by)], step, seen, ids[Int(step.buyer)]).status()
    expect (step, status == 200) == (step, @accepts(step))
    expect status is 200 | 400 | 403 | 404
    if status == 200 { @apply(step) }
    expect_to_match(self, clients[Int(@holder)], id)
  }
}

fn Model.go_to(edit self, day_number: Int) {
  date = time.Date.from_day_number(day_number)
  move_to("{date}T09:00")
  (@today, @this_year) = (day_number, date.year)
}

test "the server accepts just what the rules allow, over restarts and the turn of the year" (
  seed: u32,
) with scenarios {
  set_time_limit(5m)
  play(() => {
    (ids, id) = set_up()
    var model = Model {}, dice = random.new(seed)
    for _ in 0..2 {
      model.take_steps(edit dice, 27, Deed.all, ids, id)
      kill()
      start([])
      model.go_to(model.today + 366)
    }
  })
}

// So that a notice often lasts until it can be reclaimed, these seldom end one.
const about_notices: List<Deed> = [
  :serve, :serve, :serve, :serve, :reclaim, :reclaim, :reclaim, :reclaim, :reclaim, :reverse,
  :reverse, :answer, :answer, :ask, :decline, :excuse, :take_back, :report, :set_volume, :transfer,
]

test "the same goes around each notice's last day, and just the holder is mailed" (seed: u32)
    with scenarios {
  set_time_limit(5m)
  play(() => {
    ((ids, id), since) = (set_up(), checkpoint())
    var model = Model {}, dice = random.new(seed)
    for _ in 0..8 {
      model.take_steps(edit dice, 9, about_notices, ids, id)
      model.take_steps(edit dice, 1, Deed.all, ids, id)
      wait(5s)  // for this round's mail to go out
      days_late = [0, 0, 0, 1, 1, 1, 365, 366][dice.below(8)]
      model.go_to(max(model.today + 1, (model.notice?.last_day else 0) + days_late))
    }

    for person in Person.all {
      expect since.outgoing_calls("MAIL {person.name}@example.com").size
        == model.mailed.count(it => it == person)
    }
  })
}
