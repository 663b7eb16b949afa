// Restarts servers that are full of jobs of every shape. A list that grows by doubling wastes the
// most when it's one longer than a power of two, so the layers have each such length.
import ./restart_helpers { run_all, Trial }
import ./sample_jobs { large_job, zigzags }

fn main() {
  run_all(List.filled_by(8, i => {
    line_count = (32_768 >> i) + 1
    Trial { job: zigzags(line_count, min(1 << i, 100)) }
  }))

  run_all([
    Trial { job: large_job(25_000, 2) },
    Trial { job: large_job(25_000, 2), are_sent_together: true },
    Trial { member_count: 25, job: zigzags(4100, 2), are_sent_together: true, signal: :kill },
  ])
}
