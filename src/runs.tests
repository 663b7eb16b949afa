import runtime
import tasks
import server/scenarios { day, kill, wait }
import ./workshop {
  accepted_job, appoint, ended, enroll, finished, id_of, log_in, new_machine, quick_strip,
  quoted_job, refusal, run, strip, with_ann, with_server,
}

test "a stopped job pays for what was cut, and resuming it pays for the rest" with scenarios {
  with_server(() => {
    (ann, machine) = (enroll("ann", 1), new_machine())
    path = accepted_job(ann)
    expect run(machine, path, ended("stopped", 0, 50)).int_at("charged_ms") == 7504
    expect ann.get("/allowance").body
      == `{"month":"2027-03","allowance_ms":60000,"charged_ms":7504,"held_ms":22995,"available_ms":29501}`

    expect machine.post("{path}/start", "").text_at("error") == "wrong_status"
    expect ann.post("{path}/resume", "").json_at("cut_from.along_mm") == "50.000"
    done = run(machine, path, finished)
    expect done.text_at("status") == "finished" and done.int_at("runs.1.charge_ms") == 22_995
    expect ann.get("/allowance").int_at("charged_ms") == 30_499
    expect ann.get("/allowance").int_at("held_ms") == 0
  })
}

test "a repeated report changes nothing, even once the next run has begun" with scenarios {
  with_server(() => {
    (ann, machine) = (enroll("ann", 1), new_machine())
    path = accepted_job(ann)
    _ = run(machine, path, ended("stopped", 0, 50))
    _ = ann.post("{path}/resume", "")
    _ = machine.post("{path}/start", "")

    repeated = machine.put("{path}/runs/1", ended("stopped", 0, 50))
    expect repeated.int_at("current_run") == 2 and repeated.int_at("charged_ms") == 7504
    expect machine.put("{path}/runs/1", finished).text_at("error") == "already_reported"
    expect machine.put("{path}/runs/{each(0, 3, Int.min_value())}", finished).status() == 404
  })
}

test "a run shows who reported it first, even after a restart" with scenarios {
  with_server(() => {
    (ann, bo, kim, machine) = (enroll("ann", 120), appoint("bo"), appoint("kim"), new_machine())
    (path, halfway) = (accepted_job(ann, quick_strip), ended("stopped", 0, 50))
    _ = machine.post("{path}/start", "")
    for reporter in [bo, machine, kim] {
      reply = reporter.put("{path}/runs/1", halfway)
      expect reply.status() == 200 and reply.text_at("runs.0.reported_by") == id_of("bo")
    }

    _ = ann.post("{path}/resume", "")
    expect run(machine, path, finished).text_at("runs.1.reported_by") == "machine"
    expect bo.put("{path}/runs/2", finished).text_at("runs.1.reported_by") == "machine"

    kill()
    scenarios.start([])
    expect ann.get(path).text_at("runs.0.reported_by") == id_of("bo")
    expect ann.get(path).text_at("runs.1.reported_by") == "machine"
  })
}

test "only the machine starts a job, and a member can't report on their own" with scenarios {
  with_server(() => {
    (sam, ann, machine) = (log_in("sam"), enroll("ann", 1), new_machine())
    path = accepted_job(ann)
    expect ann.post("{path}/start", "").status() == 403
    expect sam.post("{path}/start", "").status() == 403
    expect machine.post("{path}/start", "").status() == 200
    expect ann.put("{path}/runs/1", ended("fault", 0, 0)).status() == 403
    expect sam.put("{path}/runs/1", ended("fault", 0, 0)).int_at("charged_ms") == 0
  })
}

test "a lowered limit stops a job from starting or resuming, but not from ending" with scenarios {
  with_server(() => {
    (ann, machine) = (enroll("ann", 2), new_machine())
    (running, waiting) = (accepted_job(ann), accepted_job(ann))
    _ = machine.post("{running}/start", "")
    _ = log_in("sam").put("/materials/plywood", `{"max_power":79}`)
    expect machine.post("{waiting}/start", "").text_at("error") == "power_over_limit"
    expect machine.put("{running}/runs/1", ended("stopped", 0, 50)).status() == 200
    expect ann.post("{running}/resume", "").text_at("error") == "power_over_limit"
  })
}

test "a withdrawn material holds its jobs up until it's allowed again" with scenarios {
  with_ann(ann => {
    (sam, machine, quoted) = (log_in("sam"), new_machine(), quoted_job(ann, quick_strip))
    (waiting, running) = (accepted_job(ann, quick_strip), accepted_job(ann, quick_strip))
    expect machine.post("{running}/start", "").status() == 200
    expect sam.delete("/materials/plywood").status() == 204
    expect machine.get("/queue").int_at("jobs.size") == 2

    stopped = machine.put("{running}/runs/1", ended("stopped", 0, 50))
    expect stopped.status() == 200 and stopped.int_at("charged_ms") == 3337
    requests = [(ann, "{quoted}/accept"), (machine, "{waiting}/start"), (ann, "{running}/resume")]
    for (client, path) in requests {
      expect refusal(client.post(path, "")) == "422 unknown_material"
    }

    expect sam.put("/materials/plywood", `{"max_power":85}`).status() == 200
    for (client, path) in requests { expect client.post(path, "").status() == 200 }
  })
}

test "a report has three decimal places, and may be 0.01 mm past its segment" with scenarios {
  with_ann(ann => {
    (machine, path) = (new_machine(), accepted_job(ann, quick_strip))
    (first_run, at_end) = ("{path}/runs/1", ended("stopped", 0, 100))
    expect machine.post("{path}/start", "").status() == 200
    expect machine.put(first_run, at_end.replace("100", "33.3333")).status() == 400
    expect refusal(machine.put(first_run, at_end.replace("100", "100.011"))) == "422 not_on_path"

    stopped = machine.put(first_run, at_end.replace("100", "100.01"))
    expect stopped.status() == 200 and stopped.text_at("status") == "stopped"
    expect stopped.int_at("charged_ms") == 6674 and stopped.int_at("held_ms") == 0
    expect ann.post("{path}/resume", "").status() == 200
    expect run(machine, path, finished).int_at("runs.1.charge_ms") == 0
  })
}

test "a new month forgets charges and keeps holds, even if the allowance is cut" with scenarios {
  with_server(() => {
    (ann, machine) = (enroll("ann", 1), new_machine())
    path = accepted_job(ann)
    _ = run(machine, path, ended("stopped", 0, 50))

    wait(31 * day)
    returned = log_in("ann")
    expect returned.get("/allowance").body
      == `{"month":"2027-04","allowance_ms":60000,"charged_ms":0,"held_ms":22995,"available_ms":37005}`

    workshop.set_allowance("ann", 0)
    expect returned.post("{path}/resume", "").status() == 200
    expect run(machine, path, finished).status() == 200
    expect returned.get("/allowance").int_at("charged_ms") == 22_995
    expect returned.get("/allowance").int_at("available_ms") == 0
  })
}

test "when a job is started and canceled at once, only one of them happens" with scenarios {
  with_server(() => {
    (ann, machine) = (enroll("ann", 1), new_machine())
    path = accepted_job(ann)
    statuses = simulate(only: [], () => tasks.map_index(2, i => {
      reply = if i == 0 { machine.post("{path}/start", "") } else { ann.post("{path}/cancel", "") }
      reply.status()
    }))

    expect statuses.has(200) and statuses.has(409)
  })
}

// This runs with a crash, a power loss, a full disk or a failed sync at each write in turn.
test "whatever fails, a report that's acknowledged is kept, and is charged once" with scenarios {
  with_server(() => {
    (ann, machine) = (enroll("ann", 1), new_machine())
    path = accepted_job(ann)
    _ = machine.post("{path}/start", "")
    report = ended("fault", 0, 50)
    replies = simulate(() => tasks.map_index(2, _ => machine.put("{path}/runs/1", report)))
    if replies.any(reply => reply.end is :status(200)) {
      expect ann.get(path).int_at("charged_ms") == 7504
    }

    expect machine.put("{path}/runs/1", report).int_at("runs.size") == 1
    expect ann.get("/allowance").int_at("charged_ms") == 7504
  })
}

// This shortage is deeper than quotes can cause, and the store lets only stewards add data in it.
// test/full_memory.stet has the one that quotes do cause.
test "when memory is exhausted, a steward can still end a run, or the machine can try again"
    with scenarios {
  with_server(() => {
    (sam, ann, machine) = (log_in("sam"), enroll("ann", 1), new_machine())
    path = accepted_job(ann)
    runtime.simulate_memory_shortage(true)
    expect ann.post("/jobs", strip(80)).status() == 507
    expect machine.post("{path}/start", "").status() == 200

    (report, charge_ms) =
      each((ended("stopped", 0, 50), 7504), (ended("fault", 0, 50), 7504), ("{finished}", 30_499))

    by_machine = each(true, false)
    if by_machine and report != finished {
      expect machine.put("{path}/runs/1", report).status() == 507
      runtime.simulate_memory_shortage(false)
    }

    reporter = if by_machine { machine } else { sam }
    expect reporter.put("{path}/runs/1", report).status() == 200
    expect ann.get("/allowance").int_at("charged_ms") == charge_ms

    _ = ann.post("{path}/cancel", "")
    expect ann.get("/allowance").int_at("held_ms") == 0
  })
}
