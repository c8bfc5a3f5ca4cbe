// The café's staff: their roles, their accounts, and logging in and out.
import json { Json }
import settings
import server/account
import server/http { Anyone, Created, NoLimit, Reply, Request, Response, SignedIn }
import server/members
import server/saved_state { Tx }
import server/verbs { HasRole, Verbs }
import ./state { database, Signature, owner_role, waiter_role }

// Each role may also do all that the ones below it may.
pub type Cook = SignedIn<Text>
pub type Waiter = HasRole<Text, waiter_role>
pub type Owner = http.Staff<Text>

// The id of the account that OWNER_NAME names at this start, if there is one.
pub data NamedOwner { id: Text? }

pub fn named_owner() -> NamedOwner {
  name = settings.text("OWNER_NAME") else return NamedOwner { id: none }
  NamedOwner { id: database.members().by_name(name)?.id }
}

// Whether `caller` may list and dismiss `other`, even if that's an owner too.
fn outranks(caller: Str, other: Str) -> Bool {
  settings.Given<NamedOwner>.get().id == caller and other != caller
}

pub fn signature(tx: Tx) -> Signature {
  member = tx.members.get(tx.user_id) else panic("whoever is signed in has an account")
  Signature { by: member.name, at: tx.now }
}

pub fn add_routes(edit router: http.Router<Text>) {
  router.write("POST /logout", log_out)
  router.read("GET /staff", list_staff)
  router.write("DELETE /staff/:id", dismiss)

  // These hash a password, so they get a longer time limit.
  router.with(members.slow, group => {
    group.write("POST /login", log_in)
    group.write("POST /password", change_password)
    group.write("POST /staff", hire)
  })
}

// server/members limits wrong guesses itself.
fn log_in(_: Anyone<NoLimit>, request: Request) -> Response {
  members.log_in_by_name(request, database)
}

fn log_out(caller: SignedIn<Text>, request: Request) -> Response {
  members.log_out(request, caller, database)
}

data NewPassword is Json { old_password: account.Password, password: account.Password }

fn change_password(caller: SignedIn<Text>, request: Request, form: NewPassword) -> Response {
  members.new_password(request, caller, form.old_password, form.password, database, (_, member) => {
    member.to_response()
  })
}

type Job = cook | waiter
data Hire is Json { name: Text, password: Text, job: Job }

// Nobody can hire an owner, so that's no Job.
type Title = cook | waiter | owner
data Employee is Json { id: Text, name: Text, job: Title }
data Employees is Json { staff: List<Employee> }

fn hire(owner: Owner, request: Request, new: Hire) -> Response {
  password = members.hash_password(new.password, database)
  database.write(request, owner, (_, tx) => {
    member = members.add_account(edit tx, new.name, password, database)
    if new.job is :waiter {
      members.set_role(edit tx, member.id, waiter_role, members.as_staff(owner), database)
    }

    job: Title = if new.job is :waiter { :waiter } else { :cook }
    Created(Employee { id: member.id, name: member.name, job }).respond()
  })
}

fn list_staff(owner: Owner) -> Employees {
  staff = database.members().list().items.filter_map(member => {
    if member.role >= owner_role and not outranks(owner.id, member.id) { return none }
    some(Employee { id: member.id, name: member.name, job: title_of(member.role) })
  })

  Employees { staff }
}

fn title_of(role: Int) -> Title {
  if role >= owner_role { :owner } else if role == waiter_role { :waiter } else { :cook }
}

fn dismiss(owner: Owner, request: Request, id: Str) -> Response {
  database.write(request, owner, (_, tx) => {
    // An owner's own permission covers only waiters and cooks.
    permission = if outranks(tx.user_id, id) {
      members.allowed_by_app()
    } else {
      members.as_staff(owner)
    }

    members.remove_account(edit tx, id, permission, database)
    http.empty(204)
  })
}
