// Tests of the whole server, which find each route by themselves.
import json
import server/access_test { Customer }
import server/request_search
import server/scenarios { anonymous }
import server/two_worlds
import ./svg/samples { file_with }
import ./workshop {
  accepted_job, ended, enroll, log_in, new_machine, red_layer, run, strip, svg_job, three_layers,
  with_server,
}

fn set_up_customer(name: Str) -> Customer {
  password = "{name} password"
  passwords = json.object().put("old_password", password).put("new_password", password)
  _ = enroll(name, 2).post("/password", passwords.finish())
  (member, spare, sam) = (log_in(name), log_in(name), log_in("sam"))
  _ = sam.put("/materials/felt", `{"max_power":20}`)
  _ = member.post("/jobs", strip(50).replace("strip", name))
  disk = file_with("<circle cx='9' cy='9' r='5' stroke='red'/>")
  _ = member.post("/jobs/svg", svg_job(disk, red_layer + `,{"color":"none","skip":true}`))
  machine = new_machine()
  path = accepted_job(member)
  _ = run(machine, path, ended("fault", 0, 50))
  _ = member.post("{path}/resume", "")
  _ = run(machine, path, ended("fault", 1, 50))
  _ = sam.post("{path}/runs/1/forgive", "")
  layered = accepted_job(member, three_layers)
  _ = run(machine, layered, ended("stopped", 0, 50))
  _ = member.post("{layered}/resume", `{"from_layer":1}`)
  Customer {
    people: [member],
    staff: [sam, machine],
    staff_only: [
      "/materials/:name", "PATCH /settings", "/members/*", "/machine-keys/*", "/queue", "/faults",
      "/jobs/:id/start", "/jobs/:id/runs/*",
    ],
    leavers: [(spare, spare.new_request("POST", "/logout", ""))],
  }
}

test "each route keeps members apart" with scenarios {
  set_time_limit(5m)
  access_test.run(with_server, set_up_customer, [
    :shared("GET /materials"),
    :shared("GET /settings"),
  ])
}

test "no sequence of requests breaks a rule" (seed: request_search.Seed) with scenarios {
  set_time_limit(2m)
  request_search.run(with_server, seed, set_up_customer)
}

// Ann has these jobs in only one of two worlds, and the others must be sent the same in both. One
// is a quote. The other is queued again after a fault, so it's in every index and total.
test "no other member can tell that Ann has a job" with scenarios {
  set_time_limit(2m)
  two_worlds.run(with_server, worlds => {
    (ann, bo) = (set_up_customer("ann").people[0], set_up_customer("bo").people[0])
    machine = new_machine()
    _ = worlds.secretly(owner: ann, outsiders: [bo, anonymous()], () => {
      path = accepted_job(ann)
      _ = run(machine, path, ended("fault", 0, 50))
      expect ann.post("{path}/resume", "").status() == 200
      ann.post("/jobs", strip(60))
    })
  })
}
