// What officers do to the register of permits.
import calls { Edit, Seen }
import server/backend { Staff, Tx, User }
import ../share/units { Year }
import ../share/volumes { acre_feet, figure }
import ../share/years { Note }
import ./access
import ./account
import ./decisions
import ./history
import ./history { Version }
import ./ledger
import ./notice_mail
import ./notices
import ./numbers
import ./on_record
import ./records { Name, Permit, PermitNumber, EnteredVolume }
import ./state { State }

// What an officer fills in. The holder is none until they've picked one.
pub data Terms {
  number: PermitNumber,
  holder_id: Text?,
  place: Name,
  source: Name,
  volume: EnteredVolume,
  first_year: Year,
}

// A permit that has been wholly reclaimed has no terms to edit.
pub fn Terms.of_permit(permit: Permit) -> Terms? {
  Permit { number, holder_id, place, source, volume, first_year, .. } = permit
  Terms { number, holder_id, place, source, volume: try EnteredVolume.of(volume), first_year }
}

fn Terms.of_open(permit: Permit) -> Terms {
  Terms.of_permit(permit) else panic("an open permit has some water")
}

// The sources that permits already name, which the form suggests so that they're spelled alike.
export query sources(_: Staff, db: State) -> List<Text> {
  var names = Set<Text>()
  for row in db.permits.all() { names.add(row.value().source) }
  names.keys().sorted()
}

// Returns the new permit's id.
export mutation add(_: Staff, edit db: State, edit tx: Tx, terms: Terms) -> Text {
  id = tx.new_id()
  permit = checked_permit(db, tx, id, terms)
  access.permit_action(tx, :decide, permit)
  holder = account.name_of(db, permit.holder_id)
  grant = "{acre_feet(permit.volume)} a year from {permit.first_year}"
  history.record(edit db, edit tx, id, "Entered permit {permit.number} for {holder}, with {grant}")
  db.permits.insert(id, permit)
  id
}

// Corrects a permit, or gives it to a new holder along with its record and any open notice. `note`
// is the reason, which only a new volume needs.
export mutation amend(
  staff: Staff,
  edit db: State,
  edit tx: Tx,
  id: Text,
  seen: Seen<Version>,
  change: Edit<Terms>,
  note: Note?,
) -> Terms {
  claim if succeeds {
    seen.value.permit_id == id and history.is_latest(old db, tx.now, seen.value)
  }

  // No year is touched, and an open notice changes only if the holder does.
  claim on_record.has_same_years(db, old db)
  claim if succeeds {
    (old db).permits.row(id) is some(was)
      and db.permits.row(id) is some(now)
      and (now.holder_id, now.volume, now.first_year)
        == (result.holder_id else "", result.volume, result.first_year)
      and now.reclaimed == was.reclaimed
      and (now.holder_id != was.holder_id or identical(db.notices, (old db).notices))
  }

  claim if succeeds and db.permits.row(id)?.holder_id != (old db).permits.row(id)?.holder_id {
    on_record.is_passed_on(old db, db, id, tx.now)
  }

  // One mail is queued just if a notice has changed hands, and it's for the new holder.
  claim if succeeds {
    is_sold = db.permits.row(id)?.holder_id != (old db).permits.row(id)?.holder_id
    notice_mail.tell_holder.calls.size == if is_sold and (old db).notices.has(id) { 1 } else { 0 }
  }

  claim if succeeds {
    every notice_mail.tell_holder(opened: told) returned _ {
      told.id == id and db.permits.row(id) == told.permit
    }
  }

  // This doesn't use `decisions.open`, since a fault in the terms is told before a stale version.
  opened = access.open_to(:decide, db, User.of_staff(staff), tx, id)
  saved = opened.permit
  permit = checked_permit(db, tx, id, change.over(Terms.of_open(saved)))
  access.permit_action(tx, :decide, permit)
  decisions.check_seen(db, tx, opened, seen)
  if db.has_rows_before(id, permit.first_year) {
    fail calls.invalid("A year before that already has something on record.", field: "first_year")
  }

  if permit.volume != saved.volume and db.notices.has(id) {
    fail calls.invalid("The volume can't be edited while a notice is open.", field: "volume")
  }

  reason = note else ""
  if permit.volume != saved.volume { decisions.check_reason(reason) }

  if permit != saved {
    var what = "Changed {differences(db, saved, permit).join(", and ")}"
    db.permits.put(id, permit)
    if permit.holder_id != saved.holder_id and db.notices.has(id) {
      last_day = notices.pass_on(edit db, edit tx, access.open(db, User.of_staff(staff), id))
      what.add(". The notice went with the permit, with {last_day} as its last day")
    }

    history.record(edit db, edit tx, id, what, note: reason)
  }

  Terms.of_open(permit)
}

fn differences(db: State, was: Permit, now: Permit) -> List<Text> {
  var parts = List<Text>()
  if was.number != now.number { parts.push("the number from {was.number} to {now.number}") }
  if was.holder_id != now.holder_id {
    (seller, buyer) = (account.name_of(db, was.holder_id), account.name_of(db, now.holder_id))
    parts.push("the holder from {seller} to {buyer}")
  }

  if was.place != now.place {
    parts.push("the place of use from {was.place} to {now.place}")
  }

  if was.source != now.source { parts.push("the source from {was.source} to {now.source}") }
  if was.volume != now.volume {
    parts.push("the volume from {figure(was.volume)} to {acre_feet(now.volume)}")
  }

  if was.first_year != now.first_year {
    parts.push("the first year from {was.first_year} to {now.first_year}")
  }

  parts
}

fn checked_permit(db: State, tx: Tx, id: Str, terms: Terms) -> Permit {
  holder_id = terms.holder_id else ""
  if not db.names.has(holder_id) {
    fail calls.invalid("Choose a holder who has an account.", field: "holder_id")
  }

  if terms.first_year > ledger.year_at(tx.now) {
    fail calls.invalid("That year hasn't begun yet.", field: "first_year")
  }

  number = PermitNumber.of(Text(terms.number.trim())) else terms.number
  check_number(db, id, number)
  Permit {
    number,
    holder_id,
    place: Name.of(Text(terms.place.trim())) else terms.place,
    source: Name.of(Text(terms.source.trim())) else terms.source,
    volume: terms.volume,
    first_year: terms.first_year,
    reclaimed: db.permits.get(id)?.reclaimed else 0,
    closed_by: none,  // Only an open permit is amended.
  }
}

// A permit may keep the number that it has, even one from before numbers had to be plain.
fn check_number(db: State, id: Str, number: Str) {
  saved = db.permits.get(id)?.number
  if saved == number { return }

  look = numbers.look_of(number)
  its_own = if saved is some(was) and numbers.look_of(was) == look { 1 } else { 0 }
  if db.permits.count_by(it => it.look, look) > its_own {
    fail calls.invalid("Another permit has that number.", field: "number")
  }

  if not numbers.is_plain(number) {
    fail calls.invalid(
      "Use only Latin letters, digits, spaces and plain punctuation. If you pasted it, type it instead.",
      field: "number",
    )
  }
}
