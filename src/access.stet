// Who may do what. Handlers get a worker's id only through this module.
import error
import json { Json }
import server/http { SignedIn }
import server/members { Member, Members }
import server/saved_state { Tx }
import server/verbs
import ./paging { Page, Wanted }
import ./state { database, Purchase, State }

// A role may do all that the lower ones may, but only a worker has an allowance. Ranks are stored
// with the accounts, so they can't be renumbered. Every rank above `owner`'s is an owner too.
pub table Role | rank: Int {
  worker       | 0
  register     | 1
  manager      | 2
  owner        | 3
}

pub Role is Json

// A handler's first parameter is one of these, or a `SignedIn` if a worker may call it too.
pub type Register = verbs.HasRole<Text, 1>
pub type Manager = http.Staff<Text>

pub fn role_of(member: Member) -> Role {
  Role.all.last_where(role => role.rank <= member.role) else panic("no rank is negative")
}

// The rank of an owner who is added by OWNER_NAME. An account can only be disabled, enabled or
// reset from a higher rank, and `POST /accounts` gives none above `Role.owner`'s.
pub fn new_owner_rank(accounts: [Member]) -> Int {
  claim result > Role.owner.rank and every member in accounts { result > member.role }

  max(accounts.map(member => member.role).max() else 0, Role.owner.rank) + 1
}

// `by_name` leaves out an email address that isn't confirmed, in case a stranger signed up with it.
// Here none is ever confirmed, and only a manager adds accounts.
pub fn account_named(accounts: Members, name: Str) -> Member {
  error.found(accounts.any_by_name(name))
}

// A worker whose records the caller may see.
pub check Worker { pub id: Text, pub name: Text, pub has_left: Bool }

fn is_worker(member: Member) -> Bool { role_of(member) is :worker }

fn as_worker(member: Member) -> Worker {
  Worker { id: member.id, name: member.name, has_left: member.disabled }
}

fn find_worker(name: Str) -> Worker {
  member = account_named(database.members(), name)
  if not is_worker(member) { fail error.not_found() }
  as_worker(member)
}

// Workers see only themselves. Another worker's name gets 404, as if nobody had it.
pub fn worker(caller: SignedIn<Text>, name: Str) -> Worker {
  claim if succeeds and caller.role <= Role.worker.rank { result.id == caller.id }

  found = find_worker(name)
  if found.id != caller.id and caller.role < Role.register.rank { fail error.not_found() }
  found
}

// A register needs a worker's allowance, but has no need to know when they worked.
pub fn worker_for_shifts(caller: SignedIn<Text>, name: Str) -> Worker {
  claim if succeeds and caller.role < Role.manager.rank { result.id == caller.id }

  if caller.role == Role.register.rank { fail error.forbidden() }
  worker(caller, name)
}

pub fn managed_worker(_: Manager, name: Str) -> Worker { find_worker(name) }

// The workers, in the order of the accounts. This goes one account at a time, since other roles are
// in between, and each page has to end at the cursor just before the next worker.
pub fn managed_workers(_: Manager, wanted: Wanted) -> Page<Worker> {
  accounts = database.members()
  var found = List<Worker>(), cursor = wanted.from
  loop {
    page = accounts.list(cursor, 1)
    if page.items.first() is some(member) and is_worker(member) {
      if found.size == wanted.limit { return Page { items: found, next: cursor } }
      found.push(as_worker(member))
    }

    cursor = page.next else return Page { items: found, next: none }
  }
}

fn account(tx: Tx, id: Str) -> Member {
  tx.members.get(id) else panic("accounts are never removed")
}

pub fn caller_name(tx: Tx) -> Text { account(tx, tx.user_id).name }

// Asks again inside a change, since the worker may have been disabled after they were looked up.
pub fn has_left(tx: Tx, worker: Worker) -> Bool { account(tx, worker.id).disabled }

// The ids of all the workers who are disabled.
pub fn leavers(tx: Tx) -> Set<Text> {
  disabled = tx.members.list().items.filter(member => member.disabled and is_worker(member))
  Set.of(disabled.map(member => member.id))
}

// Someone else's receipt gets 404, as if it didn't exist.
pub fn purchase(state: State, worker: Worker, id: Str) -> Purchase {
  claim if succeeds { result.worker == worker.id }

  found = error.found(state.purchases.get(id))
  if found.worker != worker.id { fail error.not_found() }
  found
}
