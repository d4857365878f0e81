// The routes for people. Nobody joins by themselves: a supervisor adds them.
import json { Json }
import server/account
import server/http { Anyone, Created, NoLimit, Reply, Request, Response, SignedIn, Staff }
import server/members { Member }
import server/verbs { Verbs }
import ./access { Role }
import ./paging { Page, Wanted }
import ./state { database }

pub fn add_routes(edit router: http.Router<Text>) {
  router.write("POST /logout", log_out)
  router.read("GET /people", list)
  router.write("DELETE /people/:id", disable)

  // These hash a password, so they get a longer time limit.
  router.with(members.slow, group => {
    group.write("POST /login", log_in)
    group.write("POST /password", change_password)
    group.write("POST /people", add)
  })
}

// server/members limits the rate of logins itself.
fn log_in(_: Anyone<NoLimit>, request: Request) -> Response {
  members.log_in_by_name(request, database)
}

fn log_out(caller: SignedIn<Text>, request: Request) -> Response {
  members.log_out(request, caller, database)
}

data PasswordChange is Json { old_password: account.Password, password: account.Password }

fn change_password(caller: SignedIn<Text>, request: Request, change: PasswordChange) -> Response {
  members.new_password(
    request,
    caller,
    change.old_password,
    change.password,
    database,
    (_, member) => { member.to_response() },
  )
}

data Person is Json { id: Text, name: Text, role: Role, disabled: Bool }

fn person(member: Member) -> Person {
  role = Role.all.first_where(each => each.rank == member.role) else panic("every rank has a role")
  Person { id: member.id, name: member.name, role, disabled: member.disabled }
}

fn list(_: SignedIn<Text>, wanted: Wanted) -> Page<Person> {
  page = database.members().list(wanted.from, wanted.limit)
  Page { items: page.items.map(member => person(member)), next: page.next }
}

data NewPerson is Json { name: Text, password: Text, role: Role }

fn add(caller: Staff<Text>, request: Request, new: NewPerson) -> Response {
  password = members.hash_password(new.password, database)
  database.write(request, caller, (_, tx) => {
    member = members.add_account(edit tx, new.name, password, database)
    members.set_role(edit tx, member.id, new.role.rank, members.as_staff(caller), database)
    Created(Person { id: member.id, name: member.name, role: new.role, disabled: false }).respond()
  })
}

// The account stays, because reports and approvals name it.
fn disable(caller: Staff<Text>, request: Request, id: Str) -> Response {
  database.write(request, caller, (_, tx) => {
    members.disable(edit tx, id, members.as_staff(caller), database)
    http.empty(204)
  })
}
