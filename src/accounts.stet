// Signing up, logging in and out, changing passwords, listing accounts, appointing stewards, and
// shutting accounts out.
import error
import json { Json }
import server/account
import server/http { Anyone, NoLimit, Request, Response, SignedIn, Staff }
import server/members
import server/verbs { Verbs }
import ./access
import ./jobs
import ./machine_keys
import ./paging { Wanted }
import ./state { database, Minutes }

pub fn add_routes(edit router: http.Router<Text>) {
  router.write("POST /logout", log_out)
  router.read("GET /members", list_members)
  router.write("PUT /members/:id/role", set_role)
  router.write("PUT /members/:id/access", set_access)

  // These hash a password, so they get a longer time limit.
  router.with(members.slow, group => {
    group.write("POST /join", join)
    group.write("POST /login", log_in)
    group.write("POST /password", change_password)
  })
}

// server/members limits the rate of these two itself.
fn join(_: Anyone<NoLimit>, request: Request) -> Response {
  members.sign_up_by_name(request, database)
}

fn log_in(_: Anyone<NoLimit>, request: Request) -> Response {
  members.log_in_by_name(request, database)
}

fn log_out(caller: SignedIn<Text>, request: Request) -> Response {
  members.log_out(request, caller, database)
}

data NewPassword is Json { old_password: account.Password, new_password: account.Password }

// Only a member changes their password. A steward who could reset it could spend their allowance.
fn change_password(caller: SignedIn<Text>, request: Request, form: NewPassword) -> Response {
  members.new_password(
    request,
    caller,
    form.old_password,
    form.new_password,
    database,
    (_, member) => member.to_response(),
  )
}

data MemberView {
  id: Text,
  name: Text,
  is_steward: Bool,
  shut_out: Bool,
  monthly_minutes: Minutes?,
  open_jobs: Int,
  open_segments: Int,
}

data MemberPage { members: List<MemberView>, next: Text? }
MemberView is Json { writes_null = true }
MemberPage is Json { writes_null = true }

fn list_members(_: Staff<Text>, request: Request, wanted: Wanted) -> MemberPage {
  page = database.members().list(wanted.from, wanted.limit)
  database.read(request, state => {
    members = page.items.map(member => MemberView {
      id: member.id,
      name: member.name,
      is_steward: access.is_steward(member.role),
      shut_out: member.disabled,
      monthly_minutes: state.allowances.get(member.id)?.monthly_minutes,
      open_jobs: state.open_job_count(member.id),
      open_segments: state.open_segment_count(member.id),
    })

    MemberPage { members, next: page.next }
  })
}

data NewRole is Json { is_steward: Bool }

// A steward can change only those of a lower role, so only the head steward can dismiss one.
fn set_role(steward: Staff<Text>, request: Request, id: Str, new: NewRole) -> Response {
  database.write(request, steward, (_, tx) => {
    role = if new.is_steward { access.steward_role } else { 0 }
    members.set_role(edit tx, id, role, members.as_staff(steward), database)
    if not new.is_steward { machine_keys.revoke_made_by(edit tx, id) }
    http.json_of(200, new)
  })
}

data NewAccess is Json { shut_out: Bool }

// As with a role, a steward can do this only to someone of a lower one.
fn set_access(steward: Staff<Text>, request: Request, id: Str, new: NewAccess) -> Response {
  database.write(request, steward, (state, tx) => {
    tx.allow_when_full()  // This member's quotes may be what filled the memory.
    was_shut_out = error.found(tx.members.get(id)).disabled
    if new.shut_out {
      members.disable(edit tx, id, members.as_staff(steward), database)
      machine_keys.revoke_made_by(edit tx, id)

      // A job that was running stays stopped if it stops, even if this request is repeated.
      if not was_shut_out { jobs.cancel_waiting(edit state, tx, id) }
    } else {
      members.enable(edit tx, id, members.as_staff(steward), database)
    }

    http.json_of(200, new)
  })
}
