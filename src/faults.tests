import tasks
import server/scenarios { day, wait }
import ./workshop {
  accepted_job, ended, enroll, finished, id_of, log_in, new_machine, run, with_server,
}

test "a forgiven run is given back, and its path isn't charged when the job resumes"
    with scenarios {
  with_server(() => {
    (sam, ann, machine) = (log_in("sam"), enroll("ann", 1), new_machine())
    path = accepted_job(ann)
    _ = run(machine, path, ended("fault", 0, 50))
    expect sam.get("/faults").int_at("jobs.0.runs.0.charge_ms") == 7504

    forgiven = sam.post("{path}/runs/1/forgive", "")
    expect forgiven.int_at("charged_ms") == 0
    expect forgiven.text_at("runs.0.forgiven_by") == id_of("sam")
    expect sam.get("/faults").int_at("jobs.size") == 0
    expect ann.get("/allowance").int_at("available_ms") == 37_005

    _ = ann.post("{path}/resume", "")
    expect run(machine, path, finished).int_at("charged_ms") == 22_995
  })
}

test "only a steward forgives, and only a run that a fault stopped" with scenarios {
  with_server(() => {
    (sam, ann, machine) = (log_in("sam"), enroll("ann", 1), new_machine())
    path = accepted_job(ann)
    for report in [ended("fault", 0, 10), ended("stopped", 0, 20), "{finished}"] {
      _ = run(machine, path, report)
      _ = ann.post("{path}/resume", "")
    }

    expect ann.post("{path}/runs/1/forgive", "").status() == 403
    expect machine.post("{path}/runs/1/forgive", "").status() == 401
    expect ann.get("/faults").status() == 403
    expect sam.post("{path}/runs/{each(2, 3)}/forgive", "").text_at("error") == "not_a_fault"
    expect sam.post("{path}/runs/{each(0, 4)}/forgive", "").status() == 404
    expect ann.get("/allowance").int_at("charged_ms") == 30_499
  })
}

test "when a run is forgiven twice at once, it's given back once" with scenarios {
  with_server(() => {
    (sam, ann, machine) = (log_in("sam"), enroll("ann", 2), new_machine())
    _ = run(machine, accepted_job(ann), finished)
    path = accepted_job(ann)
    _ = run(machine, path, ended("fault", 0, 50))
    statuses = simulate(
      only: [],
      () => tasks.map_index(2, _ => sam.post("{path}/runs/1/forgive", "").status()),
    )
    expect statuses.has(200) and statuses.has(409)
    expect ann.get("/allowance").int_at("charged_ms") == 30_499
  })
}

test "forgiving last month's run adds nothing to this month" with scenarios {
  with_server(() => {
    path = accepted_job(enroll("ann", 1))
    _ = run(new_machine(), path, ended("fault", 0, 50))
    wait(31 * day)
    before = log_in("ann").get("/allowance").body
    expect log_in("sam").post("{path}/runs/1/forgive", "").int_at("charged_ms") == 0
    expect log_in("ann").get("/allowance").body == before
  })
}
