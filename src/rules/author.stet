// Who is making a change, as the rules see it. They don't ask access.stet, or a mistake there would
// change the rule along with the code.
import server/backend { Tx }
import ../roles { Role }
import ../state { State }

pub fn is_officer(tx: Tx) -> Bool { tx.role >= Role.officer.rank() }

pub fn is_holder(db: State, tx: Tx, permit_id: Str) -> Bool {
  db.permits.get(permit_id)?.holder_id == tx.user_id
}

pub fn is_another_officer(db: State, tx: Tx, permit_id: Str) -> Bool {
  is_officer(tx) and not is_holder(db, tx, permit_id)
}
