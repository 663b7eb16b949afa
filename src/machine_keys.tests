import server/scenarios { as_user }
import ./workshop {
  accepted_job, enroll, finished, id_of, log_in, new_machine, sign_up, strip, with_server,
}

test "only a steward with their password makes a key" with scenarios {
  with_server(() => {
    expect enroll("ann", 1)
        .post("/machine-keys", `{"label":"a","password":"ann password"}`)
        .status()
      == 403
    expect log_in("sam").post("/machine-keys", `{"label":"a","password":"a bad guess"}`).status()
      == 403
    expect log_in("sam").get("/machine-keys").int_at("keys.size") == 0
  })
}

test "the machine sees the queue and its drawings, until its key is revoked" with scenarios {
  with_server(() => {
    (sam, ann, machine) = (log_in("sam"), enroll("ann", 1), new_machine())
    _ = ann.post("/jobs", strip(10))
    path = accepted_job(ann)
    queue = machine.get("/queue")
    expect queue.int_at("jobs.size") == 1 and path == "/jobs/{queue.text_at("jobs.0.id")}"
    expect machine.get("{path}/layers").int_at("layers.0.power") == 80
    expect sam.get("/queue").status() == 200 and ann.get("/queue").status() == 403

    expect machine.post("{path}/cancel", "").status() == 401
    expect machine.post("/jobs", strip(10)).status() == 401

    expect sam.delete("/machine-keys/{sam.get("/machine-keys").text_at("keys.0.id")}").status()
      == 204
    expect machine.get("/queue").status() == 401
  })
}

test "a dismissed steward can't use a key that they made to see or charge a job" with scenarios {
  with_server(() => {
    (sam, ann, bo) = (log_in("sam"), enroll("ann", 1), sign_up("bo"))
    role = "/members/{id_of("bo")}/role"
    expect sam.put(role, `{"is_steward":true}`).status() == 200
    made = bo.post("/machine-keys", `{"label":"spare","password":"bo password"}`)
    spare = as_user("spare").with_login(made, token_at: "key")
    expect sam.put(role, `{"is_steward":false}`).status() == 200

    path = accepted_job(ann)
    replies = [
      spare.get("{path}/layers"),
      spare.post("{path}/start", ""),
      spare.put("{path}/runs/1", finished),
    ]
    expect ann.get("/allowance").int_at("charged_ms") == 0
    expect replies.map(reply => reply.status()) == [401, 401, 401]
  })
}
