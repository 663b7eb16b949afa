// A job as the API shows it.
import json { Json }
import ./access { Entry }
import ./job { Status }
import ./meter { Quote }

pub data JobView {
  id: Text,
  member_id: Text,
  name: Text,
  material: Text,
  status: Status,
  quote: Quote,
  quoted_at: Moment,
  held_ms: Int,
}

pub JobView is Json

pub data JobPage { jobs: List<JobView>, next: Text? }
pub JobPage is Json { writes_null = true }

pub fn view_of(entry: Entry) -> JobView {
  job = entry.job
  JobView {
    id: entry.id,
    member_id: entry.member,
    name: job.name,
    material: job.material,
    status: job.status,
    quote: job.quote,
    quoted_at: job.quoted_at,
    held_ms: job.held_ms(),
  }
}
