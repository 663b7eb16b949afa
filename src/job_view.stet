// A job, and a page of jobs, as the API shows them.
import json { Json }
import server/private_rows { Private }
import server/store
import ./access { Entry, Viewer }
import ./job { Job, Report, Reporter, Run, Status }
import ./meter { Position, Quote }
import ./paging { Wanted }

pub data RunView {
  number: Int,
  report: Report,
  reported_by: Text?,
  ended_at: Moment,
  charge_ms: Int,
  forgiven_by: Text?,
}

pub data JobView {
  id: Text,
  member_id: Text,
  name: Text,
  material: Text,
  status: Status,
  quote: Quote,
  quoted_at: Moment,
  expires_at: Moment?,
  held_ms: Int,
  charged_ms: Int,
  current_run: Int?,
  cut_from: Position?,  // where the current or the next run begins
  runs: List<RunView>,
}

pub JobView is Json

pub data JobPage { jobs: List<JobView>, next: Text? }
pub JobPage is Json { writes_null = true }

// Jobs in the order of one of their indexes.
pub type JobRows = store.Iter<Text, Private<Job>, store.InMemory, store.ByIndex<Text>>

// Leaves out any job that the viewer may not see.
pub fn page_of(take rows: JobRows, viewer: Viewer, wanted: Wanted) -> JobPage {
  page = rows.page(wanted.from, wanted.limit, (id, stored) => {
    view_of(try access.read_entry(viewer, id, stored))
  })

  JobPage { jobs: page.items, next: page.next }
}

pub fn view_of(entry: Entry) -> JobView {
  job = entry.job
  JobView {
    id: entry.id,
    member_id: entry.member,
    name: job.name,
    material: job.material,
    status: job.status,
    quote: job.quote,
    quoted_at: job.quoted_at,
    expires_at: job.expires_at(),
    held_ms: job.held_ms(),
    charged_ms: job.charged_ms(),
    current_run: job.current_run(),
    cut_from: if job.status.is_open { job.reached } else { none },
    runs: List.filled_by(job.runs.size, i => view_of_run(i + 1, job.runs[i])),
  }
}

fn view_of_run(number: Int, run: Run) -> RunView {
  RunView {
    number,
    report: run.report,
    reported_by: run.reported_by.map(name_of),
    ended_at: run.ended_at,
    charge_ms: run.charge_ms,
    forgiven_by: run.forgiven_by,
  }
}

fn name_of(reporter: Reporter) -> Text {
  match reporter {
    :machine => "machine"
    :steward(id) => id
  }
}
