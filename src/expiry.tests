import runtime
import tasks
import server/scenarios { day, hour, kill, start, wait }
import ./workshop {
  accepted_job, account_of, ended, enroll, finished, new_machine, quick_strip, quoted_job, run,
  set_clock, with_server,
}

// What Sam sees of Ann's open jobs and segments.
fn open_counts() -> (Int, Int) {
  ann = account_of("ann")
  (ann.at("open_jobs").int(), ann.at("open_segments").int())
}

test "a quote can be accepted for 168 hours, and then expires" with scenarios {
  with_server(() => {
    set_clock("2027-01-06T11:00:00Z")
    ann = enroll("ann", 120)
    set_clock("2027-01-06T12:00:00Z")
    paths = tasks.map_index(2, _ => quoted_job(ann, quick_strip))
    (first, second) = (paths[0], paths[1])
    for path in paths {
      expect ann.get(path).text_at("expires_at") == "2027-01-13T12:00:00.000Z"
    }

    expect open_counts() == (2, 2)

    set_clock("2027-01-13T11:59:59Z")
    expect ann.post("{first}/accept", "").status() == 200
    set_clock("2027-01-13T12:00:00Z")
    refused = ann.post("{second}/accept", "")
    expect refused.status() == 409 and refused.text_at("error") == "quote_expired"

    wait(hour)
    expired = ann.get(second)
    expect expired.text_at("status") == "expired" and not expired.contains("expires_at")
    expect expired.int_at("quote.total_ms") == 6674
    expect ann.get("{second}/layers").status() == 404
    expect ann.get(first).text_at("status") == "accepted"
    expect not ann.get(first).contains("expires_at")
    expect open_counts() == (1, 1)
    expect ann.get("/allowance").int_at("held_ms") == 6674

    // Setting the clock back doesn't revive it.
    set_clock("2027-01-07T12:00:00Z")
    expect ann.post("{second}/accept", "").text_at("error") == "quote_expired"
    expect ann.post("{second}/cancel", "").text_at("error") == "wrong_status"
  })
}

test "an old job that's stopped doesn't expire" with scenarios {
  with_server(() => {
    set_clock("2027-01-06T12:00:00Z")
    (ann, machine) = (enroll("ann", 120), new_machine())
    path = accepted_job(ann, quick_strip)
    _ = run(machine, path, ended("stopped", 0, 50))

    wait(14 * day)
    expect ann.get(path).text_at("status") == "stopped" and ann.get(path).int_at("held_ms") == 3337
    expect ann.post("{path}/accept", "").text_at("error") == "wrong_status"
    expect ann.post("{path}/resume", "").status() == 200
    expect run(machine, path, finished).text_at("status") == "finished"
    expect ann.get("/allowance").int_at("charged_ms") == 6674
  })
}

test "quotes that ran out while the server was off expire once it starts" with scenarios {
  with_server(() => {
    ann = enroll("ann", 120)
    for _ in 0..200 { expect ann.post("/jobs", quick_strip).status() == 201 }
    expect ann.post("/jobs", quick_strip).status() == 409

    kill()
    wait(8 * day)
    start([])
    wait(hour)
    expect open_counts() == (0, 0)
    expect ann.post("/jobs", quick_strip).status() == 201
  })
}

test "a quote expires even when memory is exhausted" with scenarios {
  with_server(() => {
    ann = enroll("ann", 120)
    path = quoted_job(ann, quick_strip)
    runtime.simulate_memory_shortage(true)
    expect ann.post("/jobs", quick_strip).status() == 507
    wait(169h)
    expect ann.get(path).text_at("status") == "expired"
  })
}

test "whatever fails as a quote's time runs out, it's accepted with its drawing or expired without"
    with scenarios {
  with_server(() => {
    ann = enroll("ann", 120)
    set_clock("2027-03-02T12:00:00Z")
    paths = List.filled_by(2, _ => quoted_job(ann, quick_strip))
    set_clock("2027-03-09T11:59:59.999Z")
    replies = simulate(() => tasks.map_index(2, i => {
      wait(i * 3s)
      ann.post("{paths[i]}/accept", "")
    }))

    wait(hour)
    status = ann.get(paths[0]).text_at("status")
    is_accepted = status == "accepted"
    expect is_accepted or (status == "expired" and replies[0].end is not :status(200))
    expect ann.get("{paths[0]}/layers").status() == if is_accepted { 200 } else { 404 }
    expect ann.get("/allowance").int_at("held_ms") == if is_accepted { 6674 } else { 0 }
    expect ann.get(paths[1]).text_at("status") == "expired"
  })
}
