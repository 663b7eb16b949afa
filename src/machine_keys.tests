import tasks
import server/scenarios { kill, start, TestClient }
import ./workshop {
  accepted_job, appoint, enroll, finished, id_of, key_holder, log_in, make_key, new_machine,
  sign_up, strip, with_server,
}

test "only a steward with their password makes a key" with scenarios {
  with_server(() => {
    expect make_key(enroll("ann", 1), "ann").status() == 403
    expect log_in("sam").post("/machine-keys", `{"label":"a","password":"a bad guess"}`).status()
      == 403
    expect log_in("sam").get("/machine-keys").int_at("keys.size") == 0
  })
}

test "the machine sees the queue and its drawings, until its key is revoked" with scenarios {
  with_server(() => {
    (sam, ann, machine) = (log_in("sam"), enroll("ann", 1), new_machine())
    _ = ann.post("/jobs", strip(10))
    path = accepted_job(ann)
    queue = machine.get("/queue")
    expect queue.int_at("jobs.size") == 1 and path == "/jobs/{queue.text_at("jobs.0.id")}"
    expect machine.get("{path}/layers").int_at("layers.0.power") == 80
    expect sam.get("/queue").status() == 200 and ann.get("/queue").status() == 403

    expect machine.post("{path}/cancel", "").status() == 401
    expect machine.post("/jobs", strip(10)).status() == 401

    expect sam.delete("/machine-keys/{sam.get("/machine-keys").text_at("keys.0.id")}").status()
      == 204
    expect machine.get("/queue").status() == 401
  })
}

test "a dismissed steward can't use a key that they made to see or charge a job" with scenarios {
  with_server(() => {
    (sam, ann) = (log_in("sam"), enroll("ann", 1))
    spare = key_holder(make_key(appoint("bo"), "bo"))
    expect sam.put("/members/{id_of("bo")}/role", `{"is_steward":false}`).status() == 200

    path = accepted_job(ann)
    replies = [
      spare.get("{path}/layers"),
      spare.post("{path}/start", ""),
      spare.put("{path}/runs/1", finished),
    ]
    expect ann.get("/allowance").int_at("charged_ms") == 0
    expect replies.map(reply => reply.status()) == [401, 401, 401]
  })
}

type Person = bo | kim
type Event = appoint(Person) | dismiss(Person) | make_key(Person) | crash
type Events = List<Event> where it.size <= 12
type HeldKey { maker: Person, client: TestClient, is_from_this_term: Bool = true }

test "whatever someone got as a steward works until they're dismissed, and no longer" (
  events: Events,
) with scenarios {
  set_time_limit(2m)
  with_server(() => {
    (sam, laser, path) = (log_in("sam"), new_machine(), accepted_job(enroll("ann", 1)))
    people = Person.all.map(person => sign_up(person.name))
    opening: List<Event> = [:appoint(:bo), :make_key(:bo), :appoint(:kim), :make_key(:kim)]
    var in_office = [false, false], keys = List<HeldKey>()
    for event in opening + events + [Event.dismiss(:bo)] {
      match event {
        :appoint(person) | :dismiss(person) => {
          body = json.object().put("is_steward", event is :appoint(_)).finish()
          expect sam.put("/members/{id_of(person.name)}/role", body).status() == 200
          in_office[Int(person)] = event is :appoint(_)
        }
        :make_key(maker) => {
          made = make_key(people[Int(maker)], maker.name)
          expect made.status() == if in_office[Int(maker)] { 201 } else { 403 }
          if made.status() == 201 { keys.push(HeldKey { maker, client: key_holder(made) }) }
        }
        :crash => {
          kill()
          start([])
        }
      }

      expect laser.get(path).status() == 200
      for i, person in people {
        expect person.get(path).status() == if in_office[i] { 200 } else { 404 }
      }

      for edit key in keys {
        if not in_office[Int(key.maker)] { key.is_from_this_term = false }
        expect key.client.get(path).status() == if key.is_from_this_term { 200 } else { 401 }
      }
    }
  })
}

test "a key that's made just as its steward is dismissed doesn't survive" with scenarios {
  with_server(() => {
    (sam, bo) = (log_in("sam"), appoint("bo"))
    role = "/members/{id_of("bo")}/role"

    // The dismissal comes before, while or after Bo's password is checked.
    delay = each(0ms, 5ms, 10ms, 20ms, 50ms)
    replies = simulate(only: [], () => tasks.map_index(2, i => {
      if i == 0 { return make_key(bo, "bo") }
      scenarios.wait(delay)
      sam.put(role, `{"is_steward":false}`)
    }))

    expect replies[1].status() == 200
    expect sam.get("/machine-keys").int_at("keys.size") == 0
  })
}
