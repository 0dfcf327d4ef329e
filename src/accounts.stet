// Accounts and signing in. Nobody joins by themselves: an admin adds each member.
import error
import json { Json }
import server/account
import server/http { Anyone, Created, NoLimit, Reply, Request, Response }
import server/members { Member }
import server/verbs { Verbs }
import ./roles { Admin, Engineer, Role }
import ./state { database }

pub fn add_routes(edit router: http.Router<Text>) {
  router.write("POST /logout", log_out)
  router.read("GET /members", list)
  router.write("PUT /members/:id", set_access)

  // These hash a password, so they get a longer time limit.
  router.with(members.slow, group => {
    group.write("POST /login", log_in)
    group.write("POST /password", change_password)
    group.write("POST /members", add)
  })
}

data MemberView is Json { id: Text, name: Text, role: Role, disabled: Bool }

fn view(member: Member) -> MemberView {
  role = roles.role_at(member.role)
  MemberView { id: member.id, name: member.name, role, disabled: member.disabled }
}

// server/members limits guessing itself.
fn log_in(_: Anyone<NoLimit>, request: Request) -> Response {
  members.log_in(request, members.login_in(request, "name"), database, (_, member) => {
    http.json_of(200, view(member))
  })
}

fn log_out(caller: Engineer, request: Request) -> Response {
  members.log_out(request, caller, database)
}

data NewPassword is Json { old_password: account.Password, password: account.Password }

fn change_password(caller: Engineer, request: Request, new: NewPassword) -> Response {
  members.new_password(request, caller, new.old_password, new.password, database, (_, member) => {
    http.json_of(200, view(member))
  })
}

data MemberList is Json { members: List<MemberView> }

fn list(_: Engineer) -> MemberList {
  MemberList { members: database.members().list().items.map(member => view(member)) }
}

data NewMember is Json { name: Text, password: Text, role: Role }

fn add(caller: Admin, request: Request, new: NewMember) -> Response {
  password = members.hash_password(new.password, database)
  database.write(request, caller, (_, tx) => {
    id = members.add_account(edit tx, new.name, password, database).id
    members.set_role(edit tx, id, new.role.level, members.as_staff(caller), database)
    Created(view(error.found(tx.members.get(id)))).respond()
  })
}

data Access is Json { role: Role, disabled: Bool }

// Members are disabled and never removed, since batches record who submitted and approved them.
fn set_access(caller: Admin, request: Request, id: Str, access: Access) -> Response {
  database.write(request, caller, (_, tx) => {
    permission = members.as_staff(caller)
    if access.disabled {
      members.disable(edit tx, id, permission, database)
    } else {
      members.enable(edit tx, id, permission, database)
    }

    members.set_role(edit tx, id, access.role.level, permission, database)
    http.json_of(200, view(error.found(tx.members.get(id))))
  })
}
