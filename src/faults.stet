// The routes by which stewards find and forgive the runs that a fault stopped.
import server/http { Request, Response, SignedIn, Staff }
import server/verbs { Verbs }
import ./access
import ./job_view { JobPage, page_of, view_of }
import ./paging { Wanted }
import ./state { database }

pub fn add_routes(edit router: http.Router<Text>) {
  router.read("GET /faults", list)
  router.write("POST /jobs/:id/runs/:number/forgive", forgive)
}

// The jobs that have a run which could be forgiven, newest first.
fn list(caller: SignedIn<Text>, request: Request, wanted: Wanted) -> JobPage {
  database.read(request, state => {
    viewer = access.viewer_for(caller)
    viewer.permit(:forgive)
    page_of(state.jobs.all_by(it => it.forgivable).reversed(), viewer, wanted)
  })
}

fn forgive(steward: Staff<Text>, request: Request, id: Str, number: Int) -> Response {
  database.write(request, steward, (state, tx) => {
    var entry = access.entry_to(:forgive, state, access.writer_for(tx), id)
    entry.job.forgive(number, tx.user_id)
    state.save(entry)
    http.json_of(200, view_of(entry))
  })
}
