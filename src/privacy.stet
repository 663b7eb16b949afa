// Proves that a member who asks for a job by its id learns nothing of another member's, not even
// that it exists. Nothing calls this code.
import error
import server/http { SignedIn }
import ./access { Action, Entry }
import ./drawing { Layer }
import ./state { State }

// The ways in which a route finds a job by its id. A route that changes one begins with `act`.
pub type Lookup = show | show_layers | act(Action)

type Outcome = job(Entry) | layers(List<Layer>) | refused(error.Error)

fn look_up(state: State, caller: SignedIn<Text>, lookup: Lookup, id: Str) -> Outcome {
  viewer = access.viewer_for(caller)
  match lookup {
    :show => :job(access.entry(state, viewer, id))
    :show_layers => :layers(access.layers(state, viewer, id))
    :act(action) => :job(access.entry_to(action, state, viewer, id))
  }
}

fn outcome_of(state: State, caller: SignedIn<Text>, lookup: Lookup, id: Str) -> Outcome {
  look_up(state, caller, lookup, id) catch refusal { :refused(refusal) }
}

// Removing another member's job and its drawing makes no difference to any result or refusal.
pub fn others_job_changes_no_lookup(
  edit state: State,
  caller: SignedIn<Text>,
  lookup: Lookup,
  asked_id: Str,
  hidden_id: Str,
) -> ProofOnly<Bool> fails nothing {
  claim result

  // This doesn't ask `access` who is staff, or a slip there would change the rule with the code.
  is_staff = caller.role >= 1 or caller.id.starts_with("key:")
  is_own =
    state.jobs.get(hidden_id)?.owner == caller.id or state.plans.get(hidden_id)?.owner == caller.id
  if is_staff or is_own { return proof_only(true) }

  before = outcome_of(state, caller, lookup, asked_id)
  state.jobs.remove(hidden_id)
  state.plans.remove(hidden_id)
  after = outcome_of(state, caller, lookup, asked_id)
  proof_only(identical(before, after))
}
