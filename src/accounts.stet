// Accounts. Nobody can sign up: managers come from the settings, and add the operators.
import json { Json }
import server/account { Password }
import server/http { Anyone, Created, NoLimit, Reply, Request, Response, SignedIn, Staff }
import server/members { Member }
import server/verbs { Verbs }
import ./paging { Listing, Wanted }
import ./state { database, manager_role }

pub fn add_routes(edit router: http.Router<Text>) {
  router.write("POST /logout", log_out)
  router.read("GET /people", list)
  router.write("POST /people/:id/disable", disable)

  // These hash a password, so they get a longer time limit.
  router.with(members.slow, group => {
    group.write("POST /login", log_in)
    group.write("POST /password", change_password)
    group.write("POST /people", add_operator)
  })
}

// Adds the manager that the settings name, if she's new. Her role is above all of the others, and
// that's what lets her disable them.
pub fn add_manager() {
  role = database.members().list().items.map(member => member.role + 1).max() else manager_role
  members.add_admin_from_env("MANAGER_NAME", "MANAGER_PASSWORD", database, role)
}

// server/members limits the rate of logins itself.
fn log_in(_: Anyone<NoLimit>, request: Request) -> Response {
  members.log_in_by_name(request, database)
}

fn log_out(caller: SignedIn<Text>, request: Request) -> Response {
  members.log_out(request, caller, database)
}

data PersonView is Json { id: Text, name: Text, is_manager: Bool, is_disabled: Bool }

fn view(member: Member) -> PersonView {
  PersonView {
    id: member.id,
    name: member.name,
    is_manager: member.role >= manager_role,
    is_disabled: member.disabled,
  }
}

data NewPassword is Json { password: Password, new_password: Password }

fn change_password(caller: SignedIn<Text>, request: Request, form: NewPassword) -> Response {
  members.new_password(
    request,
    caller,
    form.password,
    form.new_password,
    database,
    (_, member) => http.json_of(200, view(member)),
  )
}

data NewOperator is Json { name: Text, password: Text }

fn add_operator(manager: Staff<Text>, request: Request, new: NewOperator) -> Response {
  password = members.hash_password(new.password, database)
  database.write(request, manager, (_, tx) => {
    member = members.add_account(edit tx, new.name, password, database)
    Created(view(member.to_member())).respond()
  })
}

fn list(_: SignedIn<Text>, wanted: Wanted) -> Listing<PersonView> {
  page = database.members().list(wanted.from, wanted.limit)
  Listing { items: page.items.map(member => view(member)), next: page.next }
}

// An account is never removed, so that the record of who adjusted a gate keeps its meaning.
fn disable(manager: Staff<Text>, request: Request, id: Str) -> Response {
  database.write(request, manager, (_, tx) => {
    members.disable(edit tx, id, members.as_staff(manager), database)
    http.empty(204)
  })
}
