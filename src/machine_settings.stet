// The settings that quotes are worked out from. Changing them doesn't alter a quote that's been
// made.
import server/http { Request, Response, SignedIn, Staff }
import server/verbs { Verbs }
import ./pricing { Settings }
import ./state { database }

pub fn add_routes(edit router: http.Router<Text>) {
  router.read("GET /settings", show)
  router.write("PATCH /settings", change)
}

fn show(_: SignedIn<Text>) -> Settings { database.state().settings }

fn change(steward: Staff<Text>, request: Request, patch: http.Patch<Settings>) -> Response {
  database.write(request, steward, (state, _) => {
    // allow(mass-assignment): a steward may set every one of the settings.
    state.settings = patch.applied_to(state.settings)
    http.json_of(200, state.settings)
  })
}
