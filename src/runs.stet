// The routes by which the machine takes jobs and reports on them.
import server/http { Request, SignedIn }
import server/verbs { Verbs }
import ./access
import ./job_view { JobPage, view_of }
import ./machine_keys
import ./paging { Wanted }
import ./state { database }

pub fn add_routes(edit router: http.Router<Text>) {
  router.with(machine_keys.open_to_machine, group => { group.read("GET /queue", show_queue) })
}

// The jobs that are accepted or running, in the order that they were quoted.
fn show_queue(caller: SignedIn<Text>, request: Request, wanted: Wanted) -> JobPage {
  database.read(request, state => {
    viewer = access.viewer_for(caller)
    viewer.permit(:see_queue)
    rows = state.jobs.all_by(it => it.queue)
    page = rows.page(wanted.from, wanted.limit, (id, stored) => {
      view_of(try access.read_entry(viewer, id, stored))
    })

    JobPage { jobs: page.items, next: page.next }
  })
}
