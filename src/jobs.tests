import tasks
import server/scenarios
import ./workshop { enroll, log_in, quoted_job, set_clock, strip, with_server }

test "a job is shown to its member and to stewards, and to nobody else" with scenarios {
  with_server(() => {
    (ann, bo) = (enroll("ann", 1), enroll("bo", 1))
    path = quoted_job(ann, strip(50)) + each("", "/layers")
    expect ann.get(path).status() == 200 and log_in("sam").get(path).status() == 200
    expect bo.get(path).status() == 404 and bo.get("/jobs").int_at("jobs.size") == 0
  })
}

test "accepting a quote holds its time, and canceling gives it back" with scenarios {
  with_server(() => {
    ann = enroll("ann", 1)
    first = ann.post("/jobs", strip(80))
    expect first.json_at("fits_allowance") == "true"
    path = "/jobs/{first.text_at("id")}"
    expect ann.post("{path}/accept", "").int_at("held_ms") == 30_499
    expect ann.post("{path}/accept", "").text_at("error") == "wrong_status"

    second = ann.post("/jobs", strip(80))
    expect second.json_at("fits_allowance") == "false"
    expect second.int_at("allowance.available_ms") == 29_501
    expect ann.post("/jobs/{second.text_at("id")}/accept", "").text_at("error") == "over_allowance"

    expect ann.post("{path}/cancel", "").text_at("status") == "canceled"
    expect ann.post("{path}/{each("accept", "cancel")}", "").text_at("error") == "wrong_status"
    expect ann.get("{path}/layers").status() == 404
    expect ann.post("/jobs/{second.text_at("id")}/accept", "").status() == 200
  })
}

test "when two quotes that fit one at a time are accepted at once, one is refused" with scenarios {
  with_server(() => {
    ann = enroll("ann", 1)
    paths = List.filled_by(2, _ => quoted_job(ann, strip(80)))
    statuses =
      simulate(only: [], () => tasks.map_index(2, i => ann.post("{paths[i]}/accept", "").status()))
    expect statuses.has(200) and statuses.has(409)
    expect ann.get("/allowance").int_at("held_ms") == 30_499
  })
}

test "a quote can't be accepted after its limit is lowered" with scenarios {
  with_server(() => {
    ann = enroll("ann", 1)
    path = quoted_job(ann, strip(80))
    expect log_in("sam").put("/materials/plywood", `{"max_power":79}`).status() == 200
    expect ann.post("{path}/accept", "").text_at("error") == "power_over_limit"
  })
}

test "a quote whose time is up is refused for that, whatever its power or the allowance"
    with scenarios {
  with_server(() => {
    ann = enroll("ann", 1)
    set_clock("2027-03-02T12:00:00Z")
    path = quoted_job(ann, strip(80))
    expect ann.get(path).text_at("expires_at") == "2027-03-09T12:00:00.000Z"

    _ = log_in("sam").put("/materials/plywood", each(`{"max_power":80}`, `{"max_power":79}`))
    workshop.set_allowance("ann", each(1, 0))
    set_clock("2027-03-09T12:00:00Z")
    refused = ann.post("{path}/accept", "")
    expect refused.status() == 409 and refused.text_at("error") == "quote_expired"
    expect ann.get("/allowance").int_at("held_ms") == 0
  })
}

test "a steward may cancel a member's job, but not accept it" with scenarios {
  with_server(() => {
    path = quoted_job(enroll("ann", 1), strip(80))
    expect enroll("bo", 1).post("{path}/{each("accept", "cancel")}", "").status() == 404
    expect log_in("sam").post("{path}/accept", "").status() == 403
    expect log_in("sam").post("{path}/cancel", "").status() == 200
  })
}
