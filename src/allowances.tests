import server/scenarios
import ./workshop {
  accepted_job, ended, enroll, finished, id_of, log_in, new_machine, quick_strip, quoted_job, run,
  sign_up, with_server,
}

test "an account has no allowance until a steward gives it one" with scenarios {
  with_server(() => {
    ann = sign_up("ann")
    expect ann.get("/allowance").text_at("error") == "not_enrolled"
    expect ann.put("/members/{id_of("ann")}/allowance", `{"monthly_minutes":9}`).status() == 403
    expect ann.get("/members").status() == 403

    workshop.set_allowance("ann", 90)
    expect ann.get("/allowance").int_at("allowance_ms") == 5_400_000
  })
}

test "an allowance needs a real member and a real number" with scenarios {
  with_server(() => {
    sam = log_in("sam")
    expect sam.put("/members/nobody/allowance", `{"monthly_minutes":9}`).status() == 404
    expect sam.put("/members/{id_of("sam")}/allowance", `{"monthly_minutes":-1}`).status() == 400
  })
}

test "a steward pages through the members" with scenarios {
  with_server(() => {
    (sam, _) = (log_in("sam"), sign_up("ann"))
    first = sam.get("/members?limit=1")
    expect first.text_at("members.0.name") == "sam" and first.int_at("members.size") == 1

    second = sam.get("/members?limit=1&from={first.text_at("next")}")
    expect second.text_at("members.0.name") == "ann" and second.json_at("next") == "null"
    expect second.json_at("members.0.monthly_minutes") == "null"
  })
}

test "a steward sees how many open jobs and segments each account has" with scenarios {
  with_server(() => {
    (ann, machine) = (enroll("ann", 120), new_machine())
    second_line = `{"type":"line","from":[100,0],"to":[100,9]}`
    _ = quoted_job(ann, quick_strip.replace("[100,0]}", "[100,0]},{second_line}"))
    _ = accepted_job(ann)
    _ = machine.post("{accepted_job(ann)}/start", "")
    _ = run(machine, accepted_job(ann), ended("stopped", 0, 50))

    // These two are over.
    _ = run(machine, accepted_job(ann), finished)
    _ = ann.post("{accepted_job(ann)}/cancel", "")

    listed = log_in("sam").get("/members")
    expect listed.int_at("members.0.open_jobs") == 0
    expect listed.int_at("members.0.open_segments") == 0
    expect listed.int_at("members.1.open_jobs") == 4
    expect listed.int_at("members.1.open_segments") == 5
  })
}
