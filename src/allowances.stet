// Each member's monthly allowance. An account has none until a steward enrolls it.
import error
import json { Json }
import time
import server/http { Request, Response, SignedIn, Staff }
import server/verbs { Verbs }
import ./job { month_of }
import ./state { Allowance, database, Minutes, State }

pub fn add_routes(edit router: http.Router<Text>) {
  router.read("GET /allowance", show)
  router.write("PUT /members/:id/allowance", set_allowance)
}

pub data Balance is Json {
  month: time.YearMonth,
  allowance_ms: Int,
  charged_ms: Int,
  held_ms: Int,
  available_ms: Int,
}

// Charges belong to a month. Holds don't, so a job that waits past the end of one month takes its
// time from the next.
pub fn balance(state: State, member: Str, now: Moment) -> Balance {
  claim succeeds == (state.allowances.row(member) is not none)
  claim if succeeds and state.allowances.row(member) is some(allowed) {
    taken_ms = state.total_charged(member, month_of(now)) + state.total_held(member)
    result.available_ms == max(allowed.monthly_minutes * 60_000 - taken_ms, 0)
  }

  allowance = state.allowances.get(member) else fail not_enrolled()
  allowance_ms = allowance.monthly_minutes * 60_000
  month = month_of(now)
  charged_ms = state.total_charged(member, month)
  held_ms = state.total_held(member)

  // A steward may lower an allowance below what's already taken.
  available_ms = max(allowance_ms - charged_ms - held_ms, 0)
  Balance { month, allowance_ms, charged_ms, held_ms, available_ms }
}

fn show(caller: SignedIn<Text>, request: Request) -> Balance {
  now = Clock.now()
  database.read(request, state => balance(state, caller.id, now))
}

fn not_enrolled() -> error.Error {
  error.new(403, "Ask a steward for an allowance first.", code: "not_enrolled")
}

data NewAllowance is Json { monthly_minutes: Minutes }

fn set_allowance(steward: Staff<Text>, request: Request, id: Str, new: NewAllowance) -> Response {
  database.write(request, steward, (state, tx) => {
    _ = error.found(tx.members.get(id))
    state.allowances.put(id, Allowance { monthly_minutes: new.monthly_minutes })
    http.json_of(200, new)
  })
}
