// Takes the largest job that the limits allow through the built server, with a kill on the way.
// It runs in an empty folder, with the program's path in PROGRAM and its address in URL.
import exec
import json { Json }
import settings
import web

// Starts the server, and waits until it says that it's ready.
fn start() -> exec.Child {
  program = settings.program("PROGRAM") else panic("PROGRAM isn't set")
  options = exec.Start {
    output: :pipe,
    error: :inherit,
    overrides: exec.any_environment(),
    settings: [
      exec.EnvVar { name: "STEWARD_NAME", value: "sam" },
      exec.EnvVar { name: "STEWARD_PASSWORD", value: "sam password" },
    ],
  }

  :started(server) = exec.start(program, options) else panic("the server didn't start")
  if Exec.stream(server, :output)?.next() is none { panic("the server didn't start") }
  server
}

fn call(client: web.Client, method: Str, path: Url, body: Str, status: Int) -> json.Doc {
  request = web.Request {
    method,
    body: if body == "" { :empty } else { :bytes("application/json", body) },
  }

  :response(response) = client.send(path, request) else panic("{method} got no response")
  if response.status != status { panic("{method} got {response.status}, and not {status}") }
  json.parse(response.body)
}

// Each segment is half of a circle, and begins where the one before it ended.
fn large_job(segment_count: Int) -> Text {
  halves = List.filled_by(segment_count, i => {
    `{"type":"arc","center":[123.456789,123.456789],"radius":0.1,"start_angle":`
      + "{i % 2 * 180}"
      + `,"sweep":180}`
  })

  `{"name":"large","material":"plywood","layers":[{"speed":50,"power":80,"passes":100,"segments":[`
    + halves.join(",")
    + "]}]}"
}

fn main() {
  url = settings.url("URL") else panic("URL isn't set")
  var server = start()
  guest = web.Client { site: web.site(url) }
  session = call(guest, "POST", "/login", `{"name":"sam","password":"sam password"}`, 200)
  sam = web.Client {
    site: web.site(url),
    auth: web.bearer_from_secret(copy session.at("token").text(), url),
  }

  key = call(sam, "POST", "/machine-keys", `{"label":"laser","password":"sam password"}`, 201)
  machine = web.Client {
    site: web.site(url),
    auth: web.bearer_from_secret(copy key.at("key").text(), url),
  }

  _ = call(sam, "PUT", "/materials/plywood", `{"max_power":80}`, 200)
  _ = call(
    sam,
    "PUT",
    "/members/{session.at("id").text()}/allowance",
    `{"monthly_minutes":1000000}`,
    200,
  )

  // One more segment is too many, and so is a sixth open job of this size.
  _ = call(sam, "POST", "/jobs", large_job(50_001), 413)
  largest = large_job(50_000)
  quoted = call(sam, "POST", "/jobs", largest, 201)
  for status in [201, 201, 201, 201, 409] { _ = call(sam, "POST", "/jobs", largest, status) }

  id = quoted.at("id").text()
  quote_ms = quoted.at("quote").at("total_ms").int()
  _ = call(sam, "POST", "/jobs/{id}/accept", "", 200)
  drawing = call(machine, "GET", "/jobs/{id}/layers", "", 200)
  if drawing.at("layers").item(0).at("segments").item(49_999).at("start_angle").int() != 180 {
    panic("the drawing has changed")
  }

  _ = call(machine, "POST", "/jobs/{id}/start", "", 200)
  halfway = `{"outcome":"fault","at":{"layer":0,"pass":50,"segment":0,"along_mm":0}}`
  first_ms = call(machine, "PUT", "/jobs/{id}/runs/1", halfway, 200).at("charged_ms").int()
  if (2 * first_ms - quote_ms).abs() > quoted.at("quote").at("travel_ms").int() {
    panic("half of the job wasn't charged as half")
  }

  _ = exec.stop(server, :kill, 0s)
  server = start()
  _ = call(sam, "POST", "/jobs/{id}/resume", "", 200)
  _ = call(machine, "POST", "/jobs/{id}/start", "", 200)
  _ = call(machine, "PUT", "/jobs/{id}/runs/2", `{"outcome":"finished"}`, 200)
  if call(sam, "GET", "/allowance", "", 200).at("charged_ms").int() != quote_ms {
    panic("the runs don't add up to the quote")
  }

  if exec.stop(server, :term, 10s) is not :exited(0) { panic("the server didn't stop cleanly") }
}
