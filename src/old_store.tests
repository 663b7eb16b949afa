// The folder old_store has what the server saved before it had expiry or `reported_by`. On
// 2027-01-06, Ann was quoted four quick strips. One is running, one has stopped at 50 mm, one is
// accepted and one is still a quote.
import server/scenarios { day, kill, start, wait }
import ./main
import ./workshop { finished, log_in, set_clock }

const state_0: [u8] = embed "old_store/state.0"
const state_1: [u8] = embed "old_store/state.1"
const state_end: [u8] = embed "old_store/state.end"

const running = "/jobs/0664693d2f0010c1d09995e1a42fabb4"
const stopped = "/jobs/0664693d2efc281a76bef533c48aa54c"
const accepted = "/jobs/0664693d2ef45894a54f9371c084a00b"
const quoted = "/jobs/0664693d2ef070d4aeb0fd2aa99cc132"

test "old data keeps its prices and charges, its quotes expire, and its runs have no reporter"
    with scenarios {
  // A scene can't check a password that was hashed outside it, so this adds a steward.
  scenarios.run(
    main.main,
    autostart: false,
    settings: ["STEWARD_NAME=kim", "STEWARD_PASSWORD=kim password"],
    files: [("data/state.0", state_0), ("data/state.1", state_1), ("data/state.end", state_end)],
    () => {
      set_clock("2027-01-07T12:00:00Z")
      start([])
      kim = log_in("kim")
      expect kim.get(quoted).text_at("expires_at") == "2027-01-13T16:30:21.094Z"

      wait(7 * day)
      expect kim.put("{stopped}/runs/1", workshop.ended("stopped", 0, 50)).status() == 200
      expect kim.put("{running}/runs/1", finished).status() == 200

      kill()
      start([])
      expect not kim.get(stopped).contains("reported_by")
      for (path, status, charged_ms) in [
        (quoted, "expired", 0),
        (accepted, "accepted", 0),
        (stopped, "stopped", 3337),
        (running, "finished", 6674),
      ] {
        job = kim.get(path)
        expect job.text_at("status") == status
        expect job.int_at("quote.total_ms") == 6674 and job.int_at("charged_ms") == charged_ms
      }
    },
  )
}
