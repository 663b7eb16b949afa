// Helpers for the scripts. Each runs in an empty folder, with the built program's path in PROGRAM
// and its address in URL.
import exec
import json { Json }
import settings
import web

// Starts the server, and waits until it says that it's ready.
pub fn start(more_settings: [exec.EnvVar] = []) -> exec.Child {
  program = settings.program("PROGRAM") else panic("PROGRAM isn't set")
  options = exec.Start {
    output: :pipe,
    error: :inherit,
    overrides: exec.any_environment(),
    settings: [
      exec.EnvVar { name: "STEWARD_NAME", value: "sam" },
      exec.EnvVar { name: "STEWARD_PASSWORD", value: "sam password" },
    ] + more_settings,
  }

  :started(server) = exec.start(program, options) else panic("the server didn't start")
  if Exec.stream(server, :output)?.next() is none { panic("the server didn't start") }
  server
}

pub fn send(client: web.Client, method: Str, path: Url, body: Str) -> web.Response {
  request = web.Request {
    method,
    body: if body == "" { :empty } else { :bytes("application/json", body) },
  }

  :response(response) = client.send(path, request) else panic("{method} got no response")
  response
}

pub fn call(client: web.Client, method: Str, path: Url, body: Str, status: Int) -> json.Doc {
  response = send(client, method, path, body)
  if response.status != status { panic("{method} got {response.status}, and not {status}") }
  json.parse(response.body)
}

// Each segment is half of a circle, and begins where the one before it ended.
pub fn large_job(segment_count: Int) -> Text {
  halves = List.filled_by(segment_count, i => {
    `{"type":"arc","center":[123.456789,123.456789],"radius":0.1,"start_angle":`
      + "{i % 2 * 180}"
      + `,"sweep":180}`
  })

  `{"name":"large","material":"plywood","layers":[{"speed":50,"power":80,"passes":100,"segments":[`
    + halves.join(",")
    + "]}]}"
}

// Allows plywood, and returns the clients of Sam, who has the largest allowance, and the machine.
pub fn set_up() -> (web.Client, web.Client) {
  url = settings.url("URL") else panic("URL isn't set")
  guest = web.Client { site: web.site(url) }
  session = call(guest, "POST", "/login", `{"name":"sam","password":"sam password"}`, 200)
  sam = web.Client {
    site: web.site(url),
    auth: web.bearer_from_secret(copy session.at("token").text(), url),
  }

  key = call(sam, "POST", "/machine-keys", `{"label":"laser","password":"sam password"}`, 201)
  machine = web.Client {
    site: web.site(url),
    auth: web.bearer_from_secret(copy key.at("key").text(), url),
  }

  _ = call(sam, "PUT", "/materials/plywood", `{"max_power":80}`, 200)
  _ = call(
    sam,
    "PUT",
    "/members/{session.at("id").text()}/allowance",
    `{"monthly_minutes":1000000}`,
    200,
  )

  (sam, machine)
}
