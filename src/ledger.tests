// Takes random steps on both the server and a plain model of one permit, written from NOTES.md. The
// proofs say what's never accepted, and this also shows that everything else is.
import calls { Edit, Seen }
import random
import server/scenarios { Reply, TestClient, kill, move_clock, start }
import ../share/units { Volume }
import ./account { signed_in }
import ./closing
import ./drought
import ./excuses
import ./findings
import ./history
import ./main { play }
import ./people { invited }
import ./permits { Details }
import ./register { add_permit, amendment }
import ./reports
import ./requests

// Olga is an officer, who may come to hold the permit.
type Person = ann | bo | olga | admin

type Deed =
  | report
  | ask
  | withdraw
  | excuse
  | drought
  | take_back
  | decline
  | find
  | withdraw_finding
  | close
  | reopen
  | set_volume
  | set_first_year
  | transfer

// Each deed uses only some of the other fields.
data Step { by: Person, deed: Deed, year: Year, amount: Volume, note: Text, buyer: Person }

data Model {
  holder: Person = :ann,
  volume: Volume = 1000,
  first_year: Year = 2021,
  this_year: Year = 2027,
  is_closed: Bool = false,
  reports: Map<Int, Report> = Map(),
  findings: Map<Int, Finding> = Map(),
  excused: Set<Int> = Set(),
  waiting: Set<Int> = Set(),
  declined: Set<Int> = Set(),
  authors: List<Person> = [:admin],  // of the history's entries
}

fn Model.accepts(self, step: Step) -> Bool {
  Step { by, deed, year, note, buyer, .. } = step
  may_act = if deed is :report | :ask | :withdraw {
    by == @holder
  } else {
    by is :olga | :admin and by != @holder
  }

  if not may_act or @is_closed != (deed is :reopen) { return false }

  has_year = @first_year <= year <= @this_year
  match deed {
    :report => has_year
    :ask => has_year and note != "" and not @excused.has(year) and not @waiting.has(year)
    :withdraw => @waiting.has(year)
    :excuse | :drought => has_year and not @excused.has(year)
    :take_back => @excused.has(year) and note != ""
    :decline => @waiting.has(year) and note != ""
    :find => @first_year <= year < @this_year and note != ""
    :withdraw_finding => @findings.has(year) and note != ""
    :close => note != ""
    :reopen => true
    :set_volume => step.amount == @volume or note != ""
    :set_first_year => year <= @this_year
      and (
        @reports.keys() + @findings.keys() + @excused.keys() + @waiting.keys() + @declined.keys()
      ).all(it => it >= year)
    :transfer => buyer != by
  }
}

fn Model.apply(edit self, step: Step) {
  Step { by, deed, year, amount, note, buyer } = step
  before = copy self
  if deed is :ask | :withdraw | :excuse | :drought | :decline {
    _ = (@waiting.swap_remove(year), @declined.swap_remove(year))
  }

  match deed {
    :report => @reports[year] = Report { used: amount, note }
    :ask => _ = @waiting.add(year)
    :withdraw => {}
    :excuse | :drought => _ = @excused.add(year)
    :take_back => _ = @excused.swap_remove(year)
    :decline => _ = @declined.add(year)
    :find => @findings[year] = Finding { used: amount, note }
    :withdraw_finding => _ = @findings.swap_remove(year)
    :close | :reopen => @is_closed = deed is :close
    :set_volume => @volume = amount
    :set_first_year => @first_year = year
    :transfer => @holder = buyer
  }

  if self != before { @authors.push(by) }
}

fn Model.used(self, year: Int) -> Volume {
  @findings.get(year)?.used else @reports.get(year)?.used else 0
}

fn Model.safe(self) -> Volume {
  var counted = List<Volume>()
  for year in reverse @first_year..@this_year {
    if counted.size < 5 and not @excused.has(year) { counted.push(@used(year)) }
  }

  if counted.size < 5 { return @volume }
  if not @excused.has(@this_year) { counted.push(@used(@this_year)) }
  min(@volume, counted.max() else 0)
}

// Most steps are by someone who may take them, and follow up a request, an excuse or a finding
// if there is one.
fn Model.draw(self, edit dice: random.Rng) -> Step {
  deed = if @is_closed and dice.below(2) == 0 {
    Deed.reopen
  } else {
    Deed.all[dice.below(Deed.all.size)]
  }

  usual = if deed is :report | :ask | :withdraw { @holder } else { Person.admin }
  likely = if deed is :take_back {
    @excused.keys()
  } else if deed is :withdraw | :decline | :excuse {
    @waiting.keys()
  } else if deed is :withdraw_finding or (deed is :report and dice.below(2) == 0) {
    @findings.keys()
  } else if deed is :find {
    @reports.keys()
  } else {
    []
  }

  amounts: [Volume] = [0.01, 400, 1000, 1200]
  Step {
    by: if dice.below(4) == 0 { Person.all[dice.below(4)] } else { usual },
    deed,
    year: if likely.first() is some(year) and dice.below(4) > 0 {
      year
    } else {
      2018 + dice.below(@this_year - 2016)
    },
    amount: amounts[dice.below(4)],
    note: if dice.below(4) == 0 { "" } else { "Because" },
    buyer: Person.all[dice.below(3)],
  }
}

fn send(client: TestClient, step: Step, permit: Details, buyer_id: Str) -> Reply {
  Step { deed, year, amount, note, .. } = step
  (id, seen, excuse) =
    (permit.summary.id, Seen.of(permit.version), Excuse { reason: :drought, note })
  match deed {
    :report => {
      change = Edit<Report?>.of(permit.years.find(year)?.report, Report { used: amount, note })
      client.post_call(Server.reports.save(id, year, change))
    }
    :ask => client.post_call(Server.requests.ask(id, year, excuse))
    :withdraw => client.post_call(Server.requests.withdraw(seen, year))
    :excuse => client.post_call(Server.excuses.grant(seen, year, excuse))
    :drought => client.post_call(Server.drought.declare(Seen.of([permit.version]), year, note))
    :take_back => client.post_call(Server.excuses.revoke(seen, year, note))
    :decline => client.post_call(Server.excuses.decline(seen, year, note))
    :find => client.post_call(Server.findings.save(seen, year, Finding { used: amount, note }))
    :withdraw_finding => client.post_call(Server.findings.withdraw(seen, year, note))
    :close => client.post_call(Server.closing.close(seen, note))
    :reopen => client.post_call(Server.closing.reopen(seen))
    :set_volume =>
      client.post_call(amendment(permit, terms => { terms.volume = amount }, note: note))
    :set_first_year => client.post_call(amendment(permit, terms => { terms.first_year = year }))
    :transfer => client.post_call(amendment(permit, terms => { terms.holder_id = buyer_id }))
  }
}

fn expect_to_match(model: Model, holder: TestClient, id: Str) {
  permit = holder.send(Server.permits.one(id))
  (summary, records) = (permit.summary, permit.years.all())
  expect summary.is_own and summary.is_closed == model.is_closed
  expect (summary.standing.safe, summary.standing.lapsing)
    == (model.safe(), model.volume - model.safe())
  expect records.size == model.this_year - model.first_year + 1
  for i, record in records {
    year = model.first_year + i
    expect record.year == year and record.report == model.reports.get(year)
    expect record.finding == model.findings.get(year) and record.used() == model.used(year)
    expect (record.excuse is not none) == model.excused.has(year)
    expect record.is_waiting() == model.waiting.has(year)
    expect (record.request?.refusal is not none) == model.declined.has(year)
  }

  authors =
    holder.send(Server.history.of_permit(id, none)).events.map(event => event.author.lower_ascii())
  expect authors.reversed() == model.authors.map(person => Text(person.name))
}

test "the server accepts just what the rules allow, over restarts and the turn of the year" (
  seed: u32,
) with scenarios {
  set_time_limit(5m)
  play(() => {
    ids = [invited("ann").1, invited("bo").1, invited("olga", :officer).1]
    id = add_permit(ids[0], first_year: 2021)
    var model = Model {}, dice = random.new(seed)
    for _ in 0..2 {
      clients = Person.all.map(person => signed_in(person.name))
      for _ in 0..20 {
        step = model.draw(edit dice)
        seen = clients[Int(Person.admin)].send(Server.permits.one(id))
        status = send(clients[Int(step.by)], step, seen, ids[Int(step.buyer)]).status()
        expect (step, status == 200) == (step, model.accepts(step))
        expect status is 200 | 400 | 403 | 404
        if status == 200 { model.apply(step) }
        expect_to_match(model, clients[Int(model.holder)], id)
      }

      kill()
      start([])
      move_clock(8_784h)
      model.this_year += 1
    }
  })
}
