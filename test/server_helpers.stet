// Starts, sets up, calls and stops the built server. Each script runs in an empty folder, with the
// program's path in PROGRAM and its address in URL.
import exec
import json
import settings
import web

// The least that README.md says to give the server.
pub const least_memory: Literal = "256M"

// Starts the server, and waits until it says that it's ready. With no `memory`, the server chooses
// its own limit.
pub fn start(memory: Literal? = least_memory) -> exec.Child {
  program = settings.program("PROGRAM") else panic("PROGRAM isn't set")
  var variables: List<exec.EnvVar> = [
    exec.EnvVar { name: "STEWARD_NAME", value: "sam" },
    exec.EnvVar { name: "STEWARD_PASSWORD", value: "sam password" },
  ]

  if memory is some(limit) {
    variables.push(exec.EnvVar { name: "STET_MEMORY", value: "{limit}" })
  }

  options = exec.Start {
    output: :pipe,
    error: :inherit,
    overrides: exec.any_environment(),
    settings: variables,
  }

  :started(server) = exec.start(program, options) else panic("the server didn't start")
  if Exec.stream(server, :output)?.next() is none { panic("the server didn't start") }
  server
}

pub fn stop_cleanly(take server: exec.Child, time_limit: Duration) {
  if exec.stop(server, :term, time_limit) is not :exited(0) {
    panic("the server didn't stop cleanly")
  }
}

pub fn send(client: web.Client, method: Str, path: Url, body: Str) -> web.Response {
  request = web.Request {
    method,
    body: if body == "" { :empty } else { :bytes("application/json", body) },
  }

  :response(response) = client.send(path, request) else panic("{method} got no response")
  response
}

pub fn call(client: web.Client, method: Str, path: Url, body: Str, status: Int) -> json.Doc {
  response = send(client, method, path, body)
  if response.status != status { panic("{method} got {response.status}, and not {status}") }
  json.parse(response.body)
}

// Allows plywood, and returns the clients of Sam, who has the largest allowance, and the machine.
pub fn set_up() -> (web.Client, web.Client) {
  url = settings.url("URL") else panic("URL isn't set")
  guest = web.Client { site: web.site(url) }
  session = call(guest, "POST", "/login", `{"name":"sam","password":"sam password"}`, 200)
  sam = web.Client {
    site: web.site(url),
    auth: web.bearer_from_secret(copy session.at("token").text(), url),
  }

  key = call(sam, "POST", "/machine-keys", `{"label":"laser","password":"sam password"}`, 201)
  machine = web.Client {
    site: web.site(url),
    auth: web.bearer_from_secret(copy key.at("key").text(), url),
  }

  _ = call(sam, "PUT", "/materials/plywood", `{"max_power":80}`, 200)
  _ = call(
    sam,
    "PUT",
    "/members/{session.at("id").text()}/allowance",
    `{"monthly_minutes":1000000}`,
    200,
  )

  (sam, machine)
}

pub fn new_member(sam: web.Client, name: Str, minutes: Int) -> web.Client {
  url = settings.url("URL") else panic("URL isn't set")
  form = json.object().put("name", name).put("password", "a long password").finish()
  joined = call(web.Client { site: web.site(url) }, "POST", "/join", form, 200)
  allowance = json.object().put("monthly_minutes", minutes).finish()
  _ = call(sam, "PUT", "/members/{joined.at("id").text()}/allowance", allowance, 200)
  web.Client {
    site: web.site(url),
    auth: web.bearer_from_secret(copy joined.at("token").text(), url),
  }
}
