// Helpers for the scripts. Each runs in an empty folder, with the built program's path in PROGRAM
// and its address in URL.
import exec
import json { Json }
import settings
import web

// Starts the server, and waits until it says that it's ready.
pub fn start(more_settings: [exec.EnvVar] = []) -> exec.Child {
  program = settings.program("PROGRAM") else panic("PROGRAM isn't set")
  options = exec.Start {
    output: :pipe,
    error: :inherit,
    overrides: exec.any_environment(),
    settings: [
      exec.EnvVar { name: "STEWARD_NAME", value: "sam" },
      exec.EnvVar { name: "STEWARD_PASSWORD", value: "sam password" },
    ] + more_settings,
  }

  :started(server) = exec.start(program, options) else panic("the server didn't start")
  if Exec.stream(server, :output)?.next() is none { panic("the server didn't start") }
  server
}

pub fn send(client: web.Client, method: Str, path: Url, body: Str) -> web.Response {
  request = web.Request {
    method,
    body: if body == "" { :empty } else { :bytes("application/json", body) },
  }

  :response(response) = client.send(path, request) else panic("{method} got no response")
  response
}

pub fn call(client: web.Client, method: Str, path: Url, body: Str, status: Int) -> json.Doc {
  response = send(client, method, path, body)
  if response.status != status { panic("{method} got {response.status}, and not {status}") }
  json.parse(response.body)
}

// Each layer has `segment_count` halves of a circle, and each begins where the one before it ended.
pub fn large_job(segment_count: Int, layer_count: Int = 1) -> Text {
  halves = List.filled_by(segment_count, i => {
    `{"type":"arc","center":[123.456789,123.456789],"radius":0.1,"start_angle":`
      + "{i % 2 * 180}"
      + `,"sweep":180}`
  })

  layer = `{"speed":50,"power":80,"passes":100,"segments":[` + halves.join(",") + "]}"
  layers = List.filled(layer_count, layer)
  `{"name":"large","material":"plywood","layers":[` + layers.join(",") + "]}"
}

// A request for a job from a file whose shapes are red, unless they say otherwise.
pub fn svg_job(content: Str) -> Text {
  file = "<svg width='200mm' height='100mm' viewBox='0 0 200 100' stroke='red'>{content}</svg>"
  `{"name":"drawn","material":"plywood","svg":`
    + json.quote(file)
    + `,"layers":[{"color":"red","speed":15,"power":50,"passes":1}]}`
}

// Each point is 1 mm from the last.
pub fn polyline(point_count: Int) -> Text {
  "<polyline points='{List.filled_by(point_count, i => "{i % 2},0").join(" ")}'/>"
}

// Allows plywood, and returns the clients of Sam, who has the largest allowance, and the machine.
pub fn set_up() -> (web.Client, web.Client) {
  url = settings.url("URL") else panic("URL isn't set")
  guest = web.Client { site: web.site(url) }
  session = call(guest, "POST", "/login", `{"name":"sam","password":"sam password"}`, 200)
  sam = web.Client {
    site: web.site(url),
    auth: web.bearer_from_secret(copy session.at("token").text(), url),
  }

  key = call(sam, "POST", "/machine-keys", `{"label":"laser","password":"sam password"}`, 201)
  machine = web.Client {
    site: web.site(url),
    auth: web.bearer_from_secret(copy key.at("key").text(), url),
  }

  _ = call(sam, "PUT", "/materials/plywood", `{"max_power":80}`, 200)
  _ = call(
    sam,
    "PUT",
    "/members/{session.at("id").text()}/allowance",
    `{"monthly_minutes":1000000}`,
    200,
  )

  (sam, machine)
}

pub fn new_member(sam: web.Client, name: Str, minutes: Int) -> web.Client {
  url = settings.url("URL") else panic("URL isn't set")
  form = json.object().put("name", name).put("password", "a long password").finish()
  joined = call(web.Client { site: web.site(url) }, "POST", "/join", form, 200)
  allowance = json.object().put("monthly_minutes", minutes).finish()
  _ = call(sam, "PUT", "/members/{joined.at("id").text()}/allowance", allowance, 200)
  web.Client {
    site: web.site(url),
    auth: web.bearer_from_secret(copy joined.at("token").text(), url),
  }
}

// Each layer's lines go from (0, 0) to (1, 0) and back.
pub fn zigzags(line_count: Int, layer_count: Int = 1) -> Text {
  lines = List.filled_by(line_count, i => {
    "\{\"type\":\"line\",\"from\":[{i % 2},0],\"to\":[{1 - i % 2},0]}"
  })

  layer = `{"speed":50,"power":50,"passes":1,"segments":[` + lines.join(",") + "]}"
  `{"name":"zigzag","material":"plywood","layers":[`
    + List.filled(layer_count, layer).join(",")
    + "]}"
}
