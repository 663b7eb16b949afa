// Who may do what. Handlers look inside jobs only through these functions, and don't test the
// caller themselves.

import error
import server/http
import server/private_rows { Private }
import server/saved_state { Tx }
import ./drawing { Layer }
import ./job { Job, Reporter }
import ./meter { Meter }
import ./state { State }

pub const steward_role = 1

// The steward who is named in the server's settings, and who can dismiss the others.
pub const head_steward_role = 2

pub fn is_steward(role: Int) -> Bool { role >= steward_role }

type Kind = member | steward | machine

// The library gives this prefix to a team key's caller, and to nobody else. The machine's are the
// only such keys.
pub fn is_machine(id: Str) -> Bool { id.starts_with("key:") }

fn kind_of(id: Str, role: Int) -> Kind {
  if is_machine(id) { :machine } else if is_steward(role) { :steward } else { :member }
}

// Who is asking. The fields are private, so that handlers can't make one up.
pub check Viewer { id: Text, kind: Kind }

pub fn viewer_for(caller: http.SignedIn<Text>) -> Viewer {
  claim result.id == caller.id
  claim result.kind is :member or caller.role >= steward_role or is_machine(caller.id)

  Viewer { id: caller.id, kind: kind_of(caller.id, caller.role) }
}

// Who a change is for. Use this inside a change, so that a proof of the rules knows it too.
pub fn writer_for(tx: Tx) -> Viewer {
  claim result.id == tx.user_id
  claim result.kind is :member or tx.role >= steward_role or is_machine(tx.user_id)

  Viewer { id: tx.user_id, kind: kind_of(tx.user_id, tx.role) }
}

// Returns none if the viewer may not see this row.
pub fn read<T>(viewer: Viewer, stored: Private<T>) -> read T? {
  claim if result is not none and viewer.kind is :member { stored.owner == viewer.id }

  stored.read(private_rows.read_as(if viewer.kind is :member { viewer.id } else { stored.owner }))
}

// A job, with its id and the id of the member who pays for it.
pub data Entry { id: Text, member: Text, job: Job }

pub fn read_entry(viewer: Viewer, id: Str, stored: Private<Job>) -> Entry? {
  Entry { id, member: stored.owner, job: try read(viewer, stored) }
}

// Another member's job gets 404, as if it didn't exist.
pub fn entry(state: State, viewer: Viewer, id: Str) -> Entry {
  error.found(read_entry(viewer, id, error.found(state.jobs.get(id))))
}

pub fn layers(state: State, viewer: Viewer, id: Str) -> List<Layer> {
  error.found(state.plans.read(id, stored => error.found(read(viewer, stored)?.layers)))
}

pub fn meter(state: State, viewer: Viewer, id: Str) -> Meter {
  error.found(state.plans.read(id, stored => error.found(read(viewer, stored)?.meter)))
}

// To order a job is to ask for it to be cut at its member's expense.
pub type Action = order | cancel | see_queue | start | report | forgive

table may(action: Action, kind: Kind, is_own_job: Bool) -> Bool {
  :order or :cancel     | _                    | true => true
  :cancel               | :steward             | _    => true
  :forgive              | :steward             | _    => true
  :start                | :machine             | _    => true
  :see_queue or :report | :steward or :machine | _    => true
  _                     | _                    | _    => false
}

pub fn Viewer.permit(self, action: Action) {
  if not may(action, @kind, false) { fail error.forbidden() }
}

// How a run names a viewer who may report it.
pub fn Viewer.as_reporter(self) -> Reporter {
  if @kind is :machine { :machine } else { :steward(@id) }
}

// Returns a job that the viewer may act on, to be changed and then passed to `State.save`.
pub fn entry_to(action: Action, state: State, viewer: Viewer, id: Str) -> Entry {
  found = entry(state, viewer, id)
  if not may(action, viewer.kind, found.member == viewer.id) { fail error.forbidden() }
  found
}
