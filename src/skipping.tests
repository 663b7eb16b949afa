// Scenes in which a member resumes a job from a later layer.
import json
import tasks
import server/scenarios { kill, Reply, start, TestClient }
import ./meter { Along, Position }
import ./svg/samples { file_with }
import ./workshop {
  accepted_job, ended, enroll, finished, log_in, new_machine, quoted_job, red_layer, refusal, run,
  svg_job, three_layers, with_ann,
}

fn at(layer: Size, pass: Size, along_mm: Along) -> Position {
  Position { layer, pass, segment: 0, along_mm }
}

// The path as far as here costs 10,494 ms.
const midway = at(0, 1, 50)
const stopped_midway = ended("stopped", 1, 50)

fn cut_from(reply: Reply, field: Str = "cut_from") -> Position {
  json.decode<Position>(reply.json_at(field))
}

// One of Ann's jobs.
type AnnsJob { ann: TestClient, machine: TestClient, path: Text }

fn with_stopped_job(scene: fn(AnnsJob), report: Str = stopped_midway) {
  with_ann(ann => {
    job = AnnsJob { ann, machine: new_machine(), path: accepted_job(ann, three_layers) }
    expect job.run(report).int_at("quote.total_ms") == 34_340
    scene(job)
  })
}

fn AnnsJob.show(self) -> Reply { @ann.get(@path) }

fn AnnsJob.run(self, report: Str) -> Reply { run(@machine, @path, report) }

fn AnnsJob.resume(self, body: Str) -> Reply { @ann.post("{@path}/resume", body) }

// `layer` is JSON, and may be of any kind.
fn AnnsJob.resume_from(self, layer: Str) -> Reply { @resume(`{"from_layer":` + layer + "}") }

test "a job resumes from the start of a later layer, even after a restart" with scenarios {
  with_stopped_job(job => {
    (quote, layers) = (job.show().json_at("quote"), job.ann.get("{job.path}/layers").body)
    resumed = job.resume_from("1")
    expect resumed.status() == 200 and resumed.text_at("status") == "accepted"
    expect cut_from(resumed) == at(1, 0, 0)
    expect cut_from(job.machine.get("/queue"), "jobs.0.cut_from") == at(1, 0, 0)

    kill()
    start([])
    started = job.machine.post("{job.path}/start", "")
    expect started.int_at("current_run") == 2 and cut_from(started) == at(1, 0, 0)
    expect started.json_at("quote") == quote and job.ann.get("{job.path}/layers").body == layers
  })
}

test "a job may skip ahead each time that it stops, and pays only for what was cut" with scenarios {
  with_stopped_job(job => {
    _ = job.resume_from("1")
    expect cut_from(job.run(ended("stopped", 0, 20, layer: 1))) == at(1, 0, 20)
    expect refusal(job.resume_from("1")) == "422 bad_layer"
    resumed = job.resume_from("2")
    expect resumed.status() == 200 and cut_from(resumed) == at(2, 0, 0)
    expect job.run(finished).int_at("charged_ms") == 10_494 + 1336 + 10_011
  })
}

test "a layer that isn't a later one, or isn't a whole number, is refused and changes nothing"
    with scenarios {
  with_stopped_job(job => {
    before = job.show()
    expect before.text_at("status") == "stopped" and cut_from(before) == midway
    for layer in ["0", "3", "-1", "9223372036854775807", "9".repeat(60_000), "-" + "9".repeat(20)] {
      expect refusal(job.resume_from(layer)) == "422 bad_layer"
      expect job.show().body == before.body
    }

    for layer in ["1.5", `"next"`, `"1"`, `"9007199254740993"`, "1.0", "1e0", "true", "[1]"] {
      expect job.resume_from(layer).status() == 400
      expect job.show().body == before.body
    }

    // A slip in the body mustn't send the machine over the same layer again.
    for body in [`{"layer":1}`, `{"from_layer":1`, "from_layer=1", "1"] {
      expect job.resume(body).status() == 400
      expect job.show().body == before.body
    }

    resumed = job.resume_from("2")
    expect resumed.status() == 200 and cut_from(resumed) == at(2, 0, 0)
  })
}

test "with no layer, a job resumes where it stopped" with scenarios {
  with_stopped_job(job => {
    resumed = job.resume(each("", `{}`, `{"from_layer":null}`))
    expect resumed.status() == 200 and cut_from(resumed) == midway
    expect job.run(finished).int_at("charged_ms") == 34_340
  })
}

test "going on from the very end of a layer skips nothing, and costs the whole quote"
    with scenarios {
  with_stopped_job(report: ended("stopped", 2, 100), scene: job => {
    expect job.show().int_at("charged_ms") == 20_988
    expect cut_from(job.resume_from("1")) == at(1, 0, 0)
    expect job.run(finished).int_at("charged_ms") == 34_340
  })
}

test "only its member skips a job, and only within its material's limit" with scenarios {
  with_stopped_job(job => {
    (bo, sam, before) = (enroll("bo", 120), log_in("sam"), job.show().body)
    body = each(`{"from_layer":1}`, `{"from_layer":9}`, `{"from_layer":99999999999999999999}`)
    expect bo.post("{job.path}/resume", body).status() == 404
    expect sam.post("{job.path}/resume", body).status() == 403
    expect job.machine.post("{job.path}/resume", body).status() == 401

    _ = sam.put("/materials/plywood", `{"max_power":70}`)
    expect refusal(job.resume(body)) == "422 power_over_limit"
    expect job.show().body == before
  })
}

test "only a stopped job skips, whatever the layer" with scenarios {
  with_stopped_job(stopped => {
    (ann, layer) = (stopped.ann, each("1", "9", "99999999999999999999"))
    job = AnnsJob { ..stopped, path: quoted_job(ann, three_layers) }
    expect refusal(job.resume_from(layer)) == "409 wrong_status"
    for (client, verb) in [(ann, "accept"), (job.machine, "start")] {
      before = client.post("{job.path}/{verb}", "").body
      expect refusal(job.resume_from(layer)) == "409 wrong_status"
      expect job.show().body == before
    }

    // These two no longer have a drawing to look the layer up in.
    expect job.machine.put("{job.path}/runs/1", finished).status() == 200
    expect ann.post("{stopped.path}/cancel", "").status() == 200
    for closed in [job, stopped] {
      expect refusal(closed.resume_from(layer)) == "409 wrong_status"
    }
  })
}

test "skipped path isn't charged, and its time is free again once the job is over" with scenarios {
  with_stopped_job(job => {
    (layer, rest_ms) = each(("1", 3341 + 10_011), ("2", 10_011))
    resumed = job.resume_from(layer)
    expect resumed.int_at("charged_ms") == 10_494 and resumed.int_at("held_ms") == 34_340 - 10_494
    expect job.run(finished).int_at("runs.1.charge_ms") == rest_ms
    expect job.ann.get("/allowance").int_at("available_ms") == 120 * 60_000 - 10_494 - rest_ms
  })
}

test "a report from skipped path is free, and doesn't send the machine back" with scenarios {
  with_stopped_job(job => {
    _ = job.resume_from("2")
    expect cut_from(job.machine.put("{job.path}/runs/1", stopped_midway)) == at(2, 0, 0)
    (layer, pass, along_mm) = each((0, 2, 10), (1, 0, 50), (2, 0, 0))
    stopped = job.run(ended("fault", pass, along_mm, layer))
    expect stopped.int_at("runs.1.charge_ms") == 0 and cut_from(stopped) == at(2, 0, 0)

    kill()
    start([])
    expect refusal(job.resume_from("1")) == "422 bad_layer"
    expect cut_from(job.resume("")) == at(2, 0, 0)
    expect job.run(finished).int_at("charged_ms") == 10_494 + 10_011
  })
}

test "of several requests to resume at once, one takes effect, and the rest change nothing"
    with scenarios {
  with_stopped_job(job => {
    choices = [("1", at(1, 0, 0)), ("2", at(2, 0, 0)), ("null", midway)]
    statuses =
      simulate(only: [], () => tasks.map_index(3, i => job.resume_from(choices[i].0).status()))
    expect statuses.sorted() == [200, 409, 409]
    winner = statuses.find(200) else panic("one got 200")
    expect cut_from(job.machine.post("{job.path}/start", "")) == choices[winner].1
  })
}

// This runs with a crash, a power loss, a full disk or a failed sync at each write in turn.
test "whatever fails, a skip that's acknowledged is kept, and none is half made" with scenarios {
  with_stopped_job(job => {
    before = job.show().body
    reply = simulate(() => job.resume_from("1"))
    after = job.show()
    is_skipped = after.text_at("status") == "accepted" and cut_from(after) == at(1, 0, 0)
    expect is_skipped or (after.body == before and reply.end is not :status(200))
  })
}

test "a file's layers are counted as its drawing has them, and not as its colors were listed"
    with scenarios {
  with_ann(ann => {
    lines = ["blue", "red", "lime"].map(color => "<path d='M0 100h100' stroke='{color}'/>")
    colors = [`{"color":"blue","skip":true}`, red_layer, red_layer.replace("#ff0000", "lime")]
    quoted = ann.post("/jobs/svg", svg_job(file_with(lines.join("")), colors.join(",")))
    job = AnnsJob { ann, machine: new_machine(), path: "/jobs/{quoted.text_at("id")}" }
    expect ann.post("{job.path}/accept", "").status() == 200
    _ = job.run(ended("stopped", 0, 50))
    expect ann.get("{job.path}/layers").int_at("layers.size") == 2
    expect refusal(job.resume_from("2")) == "422 bad_layer"
    expect cut_from(job.resume_from("1")) == at(1, 0, 0)
  })
}
