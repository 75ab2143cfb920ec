// The accounts of the office's partners and clerks. Nobody can sign themselves up.
import error
import json { Json }
import server/account
import server/http { Anyone, Created, NoLimit, Reply, Request, Response }
import server/members
import server/verbs { Verbs }
import /src/access { Clerk, Partner, partner_role }
import /src/state { database }
import ./paging { Paging }

pub fn add_routes(edit router: http.Router<Text>) {
  router.write("POST /logout", log_out)
  router.read("GET /staff", list)
  router.write("PUT /staff/:id/access", set_access)

  // Hashing a password needs a longer time limit.
  router.with(members.slow, group => {
    group.write("POST /login", log_in)
    group.write("PUT /me/password", change_password)
    group.write("POST /staff", create)
  })
}

// server/members limits guessing by itself.
fn log_in(_: Anyone<NoLimit>, request: Request) -> Response {
  members.log_in_by_name(request, database)
}

fn log_out(caller: Clerk, request: Request) -> Response {
  members.log_out(request, caller, database)
}

data Passwords is Json { old_password: account.Password, new_password: account.Password }

fn change_password(caller: Clerk, request: Request, passwords: Passwords) -> Response {
  Passwords { old_password, new_password } = passwords
  members.new_password(request, caller, old_password, new_password, database, (_, member) => {
    http.json_of(200, view(member))
  })
}

table Role | rank: Int {
  clerk    | 0
  partner  | partner_role
}

data PersonView is Json { id: Text, name: Text, role: Role, disabled: Bool }

fn view(member: members.Member) -> PersonView {
  role: Role = if member.role >= partner_role { :partner } else { :clerk }
  PersonView { id: member.id, name: member.name, role, disabled: member.disabled }
}

data StaffPage is Json { staff: List<PersonView>, next: Text? }

fn list(_: Clerk, paging: Paging) -> StaffPage {
  page = database.members().list(paging.cursor, paging.limit)
  StaffPage { staff: page.items.map(view), next: page.next }
}

data NewPerson is Json { name: Text, password: Text, role: Role }

fn create(caller: Partner, request: Request, new: NewPerson) -> Response {
  hash = members.hash_password(new.password, database)
  database.write(request, caller, (_, tx) => {
    id = members.add_account(edit tx, new.name, hash, database).id
    members.set_role(edit tx, id, new.role.rank, members.allowed_by_app(), database)
    Created(view(error.found(tx.members.get(id)))).respond()
  })
}

data Access is Json { role: Role, disabled: Bool }

// An account is disabled and never removed, since the records say who made them. Partners can't
// change their own access, so the office always has one left.
fn set_access(caller: Partner, request: Request, id: Str, access: Access) -> Response {
  database.write(request, caller, (_, tx) => {
    if id == tx.user_id {
      fail error.conflict("ask another partner", code: "own_account")
    }

    permission = members.allowed_by_app()
    members.set_role(edit tx, id, access.role.rank, permission, database)
    if access.disabled {
      members.disable(edit tx, id, permission, database)
    } else {
      members.enable(edit tx, id, permission, database)
    }

    http.json_of(200, view(error.found(tx.members.get(id))))
  })
}
