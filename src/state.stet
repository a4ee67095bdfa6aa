// What the server saves, and the rules that every change has to follow. Rows are held in memory,
// and each change is synced to a log on disk before the reply is sent.
import unicode
import server/members
import server/saved_state
import server/store
import ./records { Name, Permit }
import ./roles { Role }

pub type State {
  pub names: store.Table<Text, Name> = store.Table(),  // by account id
  pub permits: store.Table<Text, Permit, store.InMemory, PermitIndexes> = store.Table(),  // by id
}

pub State is store.Tables

pub data PermitIndexes { holder: store.Index<Text>, number: store.Index<Text> }

pub PermitIndexes is store.Indexes<Text, Permit> {
  fn add_keys(edit self, _id: Text, permit: Permit) {
    @holder.add(permit.holder_id)
    @number.add_unique(unicode.name_key(permit.number))
  }
}

pub const database = saved_state.Database<State>.new()

// Users sign in with an email address that they've shown is theirs. Their session is in a cookie.
pub const store_options: saved_state.Options = saved_state.Options {
  members: members.Options {
    token_transport: :cookie,
    names: :confirmed_emails,
    top_role: Role.admin.rank(),  // so that an admin who leaves can be removed by another
  },
}

pub State is saved_state.Stored {
  keeps_members = true
  keeps_jobs = true
  staff_role = Role.officer.rank()  // The lowest rank for an export that takes `Staff`.

  // This runs after every change, whichever mutation, job or sign-up made it. If a rule is broken,
  // nothing is saved. Each `proved require` shows that no mutation can break its rule.
  fn rules(before: State, after: State, edit tx: saved_state.Tx) {
    State { names, permits } = after
    is_officer = tx.role >= Role.officer.rank()

    only_own_name = names.all_changes(before.names, (member_id, _, _) => member_id == tx.user_id)
    tx.guard_rule("only an officer sets someone else's name", only_own_name or is_officer)

    by_another_officer = permits.all_changes(before.permits, (_, old_permit, new_permit) => {
      is_officer and old_permit?.holder_id != tx.user_id and new_permit?.holder_id != tx.user_id
    })

    kept_permits =
      tx.keeps_rule("only an officer changes a permit, and never their own", by_another_officer)
    proved require kept_permits
  }

  // These run after every change too, and a new release tests them on the rows that it starts with.
  fn invariants(before: State, after: State, edit checks: saved_state.Checks) {
    State { names, permits } = after

    holders_exist = permits.all_new_values(
      before.permits,
      permit => permit.holder_id,
      id => names.has(id),
    )
      and names.all_changes(before.names, (id, _, _) => {
        names.has(id) or permits.count_by(it => it.holder, id) == 0
      })

    checks.guard_rule("every permit's holder has an account", holders_exist)
  }
}
