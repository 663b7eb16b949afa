// Restarts full servers of several sizes, after a clean stop and after a kill.
import ./restart_helpers { run_all, Trial }
import ./sample_jobs { zigzags }

fn main() {
  run_all([
    Trial { job: zigzags(33_000) },
    Trial { job: zigzags(33_000), signal: :kill },
    Trial { job: zigzags(5000), least_taken: 80 },
    Trial { job: zigzags(5000), least_taken: 80, signal: :kill },
    Trial { memory: "512M", member_count: 25, job: zigzags(4100, 8) },
    Trial { memory: "1G", member_count: 25, job: zigzags(4100, 8) },
  ])
}
