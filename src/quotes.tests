import server/scenarios { kill, start }
import ./workshop {
  enroll, log_in, quick_strip, quoted_job, refusal, sign_up, strip, with_ann, with_server,
}

test "a quote shows cutting, travel and wear, and survives a crash" with scenarios {
  with_server(() => {
    ann = enroll("ann", 1)
    quoted = ann.post("/jobs", strip(80))
    expect quoted.status() == 201 and quoted.text_at("status") == "quoted"
    expect quoted.json_at("quote")
      == `{"cutting_ms":20010,"travel_ms":483,"wear_ms":10006,"total_ms":30499}`

    kill()
    start([])
    expect ann.get("/jobs").json_at("jobs.0.quote") == quoted.json_at("quote")
    expect ann.get("/jobs/{quoted.text_at("id")}/layers").int_at("layers.0.passes") == 2
  })
}

test "a request that repeats its idempotency key makes no second job, even after a crash"
    with scenarios {
  with_ann(ann => {
    keyed = ann.with_header("Idempotency-Key", "strip-1")
    (first, second) = (keyed.post("/jobs", quick_strip), keyed.post("/jobs", quick_strip))
    kill()
    start([])
    for reply in [first, second, keyed.post("/jobs", quick_strip)] {
      expect reply.status() == 201 and reply.text_at("id") == first.text_at("id")
    }

    expect refusal(keyed.post("/jobs", quick_strip.replace("strip", "other"))) == "409 key_reused"
    expect ann.get("/jobs").int_at("jobs.size") == 1
  })
}

test "a job is refused if any layer is over the material's limit" with scenarios {
  with_server(() => {
    ann = enroll("ann", 1)
    hot_layer =
      `{"speed":9,"power":81,"passes":1,"segments":[{"type":"line","from":[0,0],"to":[1,0]}]}`
    refused = ann.post("/jobs", each(strip(81), strip(10).replace("]}]}]", "]}]},{hot_layer}]")))
    expect refused.status() == 422 and refused.text_at("error") == "power_over_limit"
    expect ann.post("/jobs", strip(1).replace("plywood", "pvc")).text_at("error")
      == "unknown_material"
    expect ann.get("/jobs").int_at("jobs.size") == 0
  })
}

test "a quote needs an enrolled member and a real path" with scenarios {
  with_server(() => {
    expect sign_up("bo").post("/jobs", strip(50)).text_at("error") == "not_enrolled"

    ann = enroll("ann", 1)
    expect ann.post("/jobs", strip(50).replace("[100,0]", "[0,0]")).text_at("error") == "no_length"
    layers = each("[]", `[{"speed":9,"power":9,"passes":1,"segments":[]}]`)
    expect ann.post("/jobs", `{"name":"a","material":"plywood","layers":` + layers + "}").status()
      == 400
  })
}

test "new settings change new quotes, and not old ones" with scenarios {
  with_server(() => {
    ann = enroll("ann", 1)
    path = quoted_job(ann, strip(80))
    expect log_in("sam").patch("/settings", `{"wear_above_power":80}`).status() == 200
    expect ann.post("/jobs", strip(80)).int_at("quote.wear_ms") == 0
    expect ann.get(path).int_at("quote.wear_ms") == 10_006
  })
}
