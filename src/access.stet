// Who may do what. Handlers look inside jobs only through these functions, and don't test the
// caller themselves.

import error
import server/http
import server/private_rows { Private }
import server/saved_state { Tx }
import ./job { Job, Plan }
import ./state { State }

pub const steward_role = 1

// The steward who is named in the server's settings, and who can dismiss the others.
pub const head_steward_role = 2

pub fn is_steward(role: Int) -> Bool { role >= steward_role }

type Kind = member | steward

// Who is asking. The fields are private, so that handlers can't make one up.
pub check Viewer { id: Text, kind: Kind }

pub fn viewer_for(caller: http.SignedIn<Text>) -> Viewer {
  claim result.id == caller.id and (result.kind is :member or caller.role >= steward_role)

  Viewer { id: caller.id, kind: if is_steward(caller.role) { :steward } else { :member } }
}

// Who a change is for. Use this inside a change, so that a proof of the rules knows it too.
pub fn writer_for(tx: Tx) -> Viewer {
  claim result.id == tx.user_id and (result.kind is :member or tx.role >= steward_role)

  Viewer { id: tx.user_id, kind: if is_steward(tx.role) { :steward } else { :member } }
}

// Returns none if the viewer may not see this row.
pub fn read<T>(viewer: Viewer, stored: Private<T>) -> read T? {
  claim if result is not none and viewer.kind is :member { stored.owner == viewer.id }

  stored.read(private_rows.read_as(if viewer.kind is :member { viewer.id } else { stored.owner }))
}

// A job, with its id and the id of the member who pays for it.
pub data Entry { id: Text, member: Text, job: Job }

pub fn read_entry(viewer: Viewer, id: Str, stored: Private<Job>) -> Entry? {
  Entry { id, member: stored.owner, job: try read(viewer, stored) }
}

// Another member's job gets 404, as if it didn't exist.
pub fn entry(state: State, viewer: Viewer, id: Str) -> Entry {
  error.found(read_entry(viewer, id, error.found(state.jobs.get(id))))
}

pub fn plan(state: State, viewer: Viewer, id: Str) -> Plan {
  stored = error.found(state.plans.get(id))
  error.found(read(viewer, stored))
}

// To order a job is to ask for it to be cut at its member's expense.
pub type Action = order | cancel

table may(action: Action, kind: Kind, is_own_job: Bool) -> Bool {
  :order or :cancel | _        | true => true
  :cancel           | :steward | _    => true
  _                 | _        | _    => false
}

// Returns a job that the viewer may act on, to be changed and then passed to `State.save`.
pub fn entry_to(action: Action, state: State, viewer: Viewer, id: Str) -> Entry {
  found = entry(state, viewer, id)
  if not may(action, viewer.kind, found.member == viewer.id) { fail error.forbidden() }
  found
}
