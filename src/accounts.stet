// Logging in, and the accounts that managers keep. Nobody can sign themselves up.
import json { Json }
import server/account
import server/http { Anyone, Created, NoLimit, Reply, Request, Response, SignedIn }
import server/members { Member }
import server/verbs { Verbs }
import ./access { Manager, Role }
import ./paging { Page, Wanted }
import ./state { database }

pub fn add_routes(edit router: http.Router<Text>) {
  router.write("POST /logout", log_out)
  router.read("GET /accounts", list)
  router.write("POST /accounts/:name/disable", disable)
  router.write("POST /accounts/:name/enable", enable)

  // These hash a password, so they get a longer time limit.
  router.with(members.slow, group => {
    group.write("POST /login", log_in)
    group.write("PUT /password", change_password)
    group.write("POST /accounts", add)
    group.write("PUT /accounts/:name/password", reset_password)
  })
}

// server/members limits the rate of logins itself. The reply has the same `role` for every owner.
fn log_in(_: Anyone<NoLimit>, request: Request) -> Response {
  members.log_in(request, members.login_in(request, "name"), database, (_, member) => {
    Member { ..member, role: access.role_of(member).rank }.to_response()
  })
}

fn log_out(caller: SignedIn<Text>, request: Request) -> Response {
  members.log_out(request, caller, database)
}

data PasswordChange is Json { password: account.Password, new_password: account.Password }

fn change_password(caller: SignedIn<Text>, request: Request, change: PasswordChange) -> Response {
  members.new_password(request, caller, change.password, change.new_password, database, (_, _) => {
    http.json(200, "\{}")
  })
}

data AccountView is Json { name: Text, role: Role, disabled: Bool }

fn view(member: Member) -> AccountView {
  AccountView { name: member.name, role: access.role_of(member), disabled: member.disabled }
}

fn list(_: Manager, wanted: Wanted) -> Page<AccountView> {
  page = database.members().list(wanted.from, wanted.limit)
  Page { items: page.items.map(view), next: page.next }
}

data NewAccount is Json { name: Text, password: Text, role: Role }

fn add(caller: Manager, request: Request, new: NewAccount) -> Response {
  password = members.hash_password(new.password, database)
  database.write(request, caller, (_, tx) => {
    member = members.add_account(edit tx, new.name, password, database)
    members.set_role(edit tx, member.id, new.role.rank, members.as_staff(caller), database)
    Created(AccountView { name: member.name, role: new.role, disabled: false }).respond()
  })
}

data NewPassword is Json { password: Text }

fn reset_password(caller: Manager, request: Request, name: Str, new: NewPassword) -> Response {
  password = members.hash_password(new.password, database)
  database.write(request, caller, (_, tx) => {
    member = access.account_named(tx.members, name)
    members.set_password(edit tx, member.id, password, members.as_staff(caller), database)
    http.empty(204)
  })
}

// Accounts are disabled and never removed, since a worker who has left may still return something.
fn disable(caller: Manager, request: Request, name: Str) -> Response {
  database.write(request, caller, (_, tx) => {
    member = access.account_named(tx.members, name)
    members.disable(edit tx, member.id, members.as_staff(caller), database)
    http.empty(204)
  })
}

fn enable(caller: Manager, request: Request, name: Str) -> Response {
  database.write(request, caller, (_, tx) => {
    member = access.account_named(tx.members, name)
    members.enable(edit tx, member.id, members.as_staff(caller), database)
    http.empty(204)
  })
}
