// Who may do what. Handlers get a worker's id only through this module.
import error
import server/http { SignedIn }
import ./state { database }

// A worker whose records the caller may see.
pub check Worker { pub id: Text, pub name: Text }

// Another worker's name gets 404, as if nobody had it.
pub fn worker(caller: SignedIn<Text>, name: Str) -> Worker {
  member = error.found(database.members().by_name(name))
  if member.id != caller.id { fail error.not_found() }
  Worker { id: member.id, name: member.name }
}
