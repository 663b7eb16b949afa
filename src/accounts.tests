import runtime
import tasks
import server/scenarios { as_user, kill, Reply, start, TestClient }
import ./workshop {
  accepted_job, account_of, ended, enroll, finished, id_of, key_holder, make_key, new_machine,
  quick_strip, quoted_job, run, sign_up, try_password, with_server,
}

const shut_out = `{"shut_out":true}`
const let_in = `{"shut_out":false}`

test "a steward pages through the members" with scenarios {
  with_server(() => {
    (sam, _) = (workshop.log_in("sam"), sign_up("ann"))
    first = sam.get("/members?limit=1")
    expect first.text_at("members.0.name") == "sam" and first.int_at("members.size") == 1

    second = sam.get("/members?limit=1&from={first.text_at("next")}")
    expect second.text_at("members.0.name") == "ann" and second.json_at("next") == "null"
    expect second.json_at("members.0.monthly_minutes") == "null"
  })
}

test "a steward sees how many open jobs and segments each account has" with scenarios {
  with_server(() => {
    (ann, machine) = (enroll("ann", 120), new_machine())
    second_line = `{"type":"line","from":[100,0],"to":[100,9]}`
    _ = quoted_job(ann, quick_strip.replace("[100,0]}", "[100,0]},{second_line}"))
    _ = accepted_job(ann)
    _ = machine.post("{accepted_job(ann)}/start", "")
    _ = run(machine, accepted_job(ann), ended("stopped", 0, 50))

    // These two are over.
    _ = run(machine, accepted_job(ann), finished)
    _ = ann.post("{accepted_job(ann)}/cancel", "")

    listed = workshop.log_in("sam").get("/members")
    expect listed.int_at("members.0.open_jobs") == 0
    expect listed.int_at("members.0.open_segments") == 0
    expect listed.int_at("members.1.open_jobs") == 4
    expect listed.int_at("members.1.open_segments") == 5
  })
}

test "a steward appoints others, and only the head steward dismisses them" with scenarios {
  with_server(() => {
    (sam, ann, bo) = (workshop.log_in("sam"), sign_up("ann"), sign_up("bo"))
    (appoint, dismiss) = (`{"is_steward":true}`, `{"is_steward":false}`)
    expect ann.put("/members/{id_of("ann")}/role", appoint).status() == 403
    expect sam.put("/members/{id_of("ann")}/role", appoint).status() == 200
    expect ann.put("/members/{id_of("bo")}/role", appoint).status() == 200

    expect ann.put("/members/{id_of(each("bo", "sam"))}/role", dismiss).status() == 403
    expect sam.put("/members/{id_of("bo")}/role", dismiss).status() == 200
    expect bo.get("/members").status() == 403
  })
}

test "shutting out cancels the jobs that aren't running, and keeps every charge" with scenarios {
  with_server(() => {
    (ann, bo, machine) = (enroll("ann", 120), workshop.appoint("bo"), new_machine())
    others = quoted_job(enroll("kim", 1), quick_strip)
    (quoted, accepted) = (quoted_job(ann, quick_strip), accepted_job(ann, quick_strip))
    (stopped, running) = (accepted_job(ann, quick_strip), accepted_job(ann, quick_strip))
    ended_runs = run(machine, stopped, ended("stopped", 0, 50)).json_at("runs")
    _ = machine.post("{running}/start", "")

    ann_access = "/members/{id_of("ann")}/access"
    expect bo.put(ann_access, shut_out).status() == 200
    if each(false, true) {
      kill()
      start([])
    }

    expect account_of("ann").at("shut_out").bool()
    for path in [quoted, accepted, stopped] {
      expect bo.get(path).text_at("status") == "canceled"
      expect bo.get("{path}/layers").status() == 404
    }

    expect bo.get(stopped).json_at("runs") == ended_runs
    expect bo.get(others).text_at("status") == "quoted"
    queue = machine.get("/queue")
    expect queue.int_at("jobs.size") == 1 and running == "/jobs/{queue.text_at("jobs.0.id")}"
    expect ann.get("/jobs").status() == 401
    expect try_password("ann", "ann password").status() == 403
    expect machine.put("{running}/runs/1", finished).status() == 200

    expect bo.put(ann_access, let_in).status() == 200
    expect not account_of("ann").at("shut_out").bool()
    expect ann.get("/jobs").status() == 401
    balance = workshop.log_in("ann").get("/allowance")
    expect balance.int_at("allowance_ms") == 7_200_000
    expect balance.int_at("charged_ms") == 10_011 and balance.int_at("held_ms") == 0
  })
}

test "repeating either request changes nothing, even for a job that has stopped since"
    with scenarios {
  with_server(() => {
    (sam, ann, machine) = (workshop.log_in("sam"), enroll("ann", 120), new_machine())
    (path, ann_access) = (accepted_job(ann, quick_strip), "/members/{id_of("ann")}/access")
    expect sam.put(ann_access, let_in).status() == 200
    expect ann.get(path).text_at("status") == "accepted"

    _ = machine.post("{path}/start", "")
    expect sam.put(ann_access, shut_out).status() == 200
    expect machine.put("{path}/runs/1", ended("stopped", 0, 50)).int_at("charged_ms") == 3337
    expect sam.put(ann_access, shut_out).status() == 200
    expect sam.get(path).text_at("status") == "stopped"
    expect sam.post("{path}/resume", "").status() == 403
    expect machine.post("{path}/start", "").status() == 409

    expect sam.put(ann_access, let_in).status() == 200
    expect workshop.log_in("ann").post("{path}/resume", "").status() == 200
    expect run(machine, path, finished).int_at("charged_ms") == 6674
  })
}

test "only the head steward changes a steward's access, and nobody their own" with scenarios {
  with_server(() => {
    (sam, ann, bo) = (workshop.log_in("sam"), enroll("ann", 120), workshop.appoint("bo"))
    _ = workshop.appoint("kim")
    expect sam.put("/members/{id_of("kim")}/access", each(shut_out, let_in)).status() == 200

    body = each(shut_out, let_in)
    for (caller, name) in [
      (ann, "bo"),
      (ann, "ann"),
      (bo, "kim"),
      (bo, "bo"),
      (bo, "sam"),
      (sam, "sam"),
    ] {
      expect caller.put("/members/{id_of(name)}/access", body).status() == 403
    }

    expect sam.put("/members/nobody/access", body).status() == 404
    expect sam.put("/members/{id_of("ann")}/access", `{}`).status() == 400
    expect new_machine().put("/members/{id_of("ann")}/access", body).status() == 401
  })
}

test "a steward who is let back in has their role, and not their keys" with scenarios {
  with_server(() => {
    (sam, bo, laser) = (workshop.log_in("sam"), workshop.appoint("bo"), new_machine())
    spare = key_holder(make_key(bo, "bo"))
    expect spare.get("/queue").status() == 200
    for body in [shut_out, let_in] {
      expect sam.put("/members/{id_of("bo")}/access", body).status() == 200
      expect spare.get("/queue").status() == 401 and laser.get("/queue").status() == 200
    }

    expect workshop.log_in("bo").get("/members").status() == 200
  })
}

test "a new role or allowance doesn't let someone back in" with scenarios {
  with_server(() => {
    (sam, _) = (workshop.log_in("sam"), sign_up("ann"))
    expect sam.put("/members/{id_of("ann")}/access", shut_out).status() == 200
    expect sam.put("/members/{id_of("ann")}/role", `{"is_steward":true}`).status() == 200
    workshop.set_allowance("ann", 5)
    expect try_password("ann", "ann password").status() == 403
  })
}

test "an account can be shut out when memory is exhausted" with scenarios {
  with_server(() => {
    (sam, path) = (workshop.log_in("sam"), accepted_job(enroll("ann", 120)))
    ann_access = "/members/{id_of("ann")}/access"
    runtime.simulate_memory_shortage(true)
    expect sam.put(ann_access, shut_out).status() == 200
    expect sam.get(path).text_at("status") == "canceled"
  })
}

test "nothing that races with shutting out leaves a session, a key or a waiting job"
    with scenarios {
  with_server(() => {
    (sam, bo, machine) = (workshop.log_in("sam"), workshop.appoint("bo"), new_machine())
    workshop.set_allowance("bo", 120)
    (quoted, accepted) = (quoted_job(bo, quick_strip), accepted_job(bo))
    bo_access = "/members/{id_of("bo")}/access"

    // Bo is shut out before, while or after his password is checked.
    delay = each(0ms, 5ms, 20ms, 50ms)
    replies = simulate(only: [], () => tasks.map_index(6, i => match i {
      0 => {
        scenarios.wait(delay)
        sam.put(bo_access, shut_out)
      }
      1 => machine.post("{accepted}/start", "")
      2 => try_password("bo", "bo password")
      3 => make_key(bo, "bo")
      4 => bo.post("{quoted}/accept", "")
      else => bo.post("/jobs", quick_strip)
    }))

    expect replies[0].status() == 200
    expect account_of("bo").at("open_jobs").int() == if replies[1].status() == 200 { 1 } else { 0 }
    expect sam.get("/machine-keys").int_at("keys.size") == 1
    expect sam.put(bo_access, let_in).status() == 200
    if replies[2].status() == 200 {
      expect as_user("bo").with_login(replies[2]).get("/jobs").status() == 401
    }
  })
}

fn send_passwords(client: TestClient, current: Str, wanted: Str) -> Reply {
  body = json.object().put("old_password", current).put("new_password", wanted)
  client.post("/password", body.finish())
}

test "a new password ends every session, and outlasts a restart" with scenarios {
  with_server(() => {
    sessions = [enroll("ann", 120), workshop.log_in("ann")]
    expect send_passwords(sessions[0], "a bad guess", "a better one").status() == 403
    expect send_passwords(sessions[0], "ann password", each("short", "password")).status() == 400
    for session in sessions { expect session.get("/allowance").status() == 200 }

    changed = send_passwords(sessions[0], "ann password", "a better one")
    expect changed.status() == 200
    for session in sessions { expect session.get("/allowance").status() == 401 }
    expect as_user("ann").with_login(changed, token_at: "token").get("/allowance").status() == 200

    kill()
    start([])
    expect try_password("ann", "ann password").status() == 401
    expect try_password("ann", "a better one").status() == 200
  })
}

test "the head steward's new password keeps their keys, and the setting doesn't undo it"
    with scenarios {
  with_server(() => {
    (sam, machine) = (workshop.log_in("sam"), new_machine())
    expect send_passwords(machine, "sam password", "a better one").status() == 401
    expect send_passwords(sam, "sam password", "a better one").status() == 200

    kill()
    start([])
    expect machine.get("/queue").status() == 200
    expect try_password("sam", "sam password").status() == 401
    expect try_password("sam", "a better one").status() == 200
  })
}

test "a login that races with a new password doesn't outlast it" with scenarios {
  with_server(() => {
    ann = sign_up("ann")
    delay = each(0ms, 5ms, 10ms, 20ms, 50ms)
    replies = simulate(only: [], () => tasks.map_index(2, i => {
      if i == 0 { return send_passwords(ann, "ann password", "a better one") }
      scenarios.wait(delay)
      try_password("ann", "ann password")
    }))

    expect replies[0].status() == 200
    if replies[1].status() == 200 {
      expect as_user("thief").with_login(replies[1]).get("/jobs").status() == 401
    }
  })
}
