// Helpers for the scenes, which run the real server on a simulated network, disk and clock.
import json
import time
import server/scenarios { Reply, TestClient, anonymous, as_user }
import ./main

// Starts the server with one steward, Sam, who allows plywood at up to 80% power.
pub fn with_server(scene: fn()) {
  scenarios.run(main.main, settings: ["STEWARD_NAME=sam", "STEWARD_PASSWORD=sam password"], () => {
    expect log_in("sam").put("/materials/plywood", `{"max_power":80}`).status() == 200
    scene()
  })
}

// Also raises plywood's limit to 85%, and enrolls Ann with 120 minutes.
pub fn with_ann(scene: fn(TestClient)) {
  with_server(() => {
    expect log_in("sam").put("/materials/plywood", `{"max_power":85}`).status() == 200
    scene(enroll("ann", 120))
  })
}

// Such as "422 off_page".
pub fn refusal(reply: Reply) -> Text { "{reply.status()} {reply.text_at("error")}" }

// Sets the server's clock, without letting any time pass.
pub fn set_clock(to: Str) {
  wanted = time.parse(to) else panic("that's a time")
  scenarios.move_clock(wanted - Moment.from_ms(scenarios.checkpoint().at))
}

pub fn sign_up(name: Str) -> TestClient {
  as_user(name).with_login(anonymous().post("/join", "name={name}&password={name}+password", :form))
}

pub fn try_password(name: Str, password: Str) -> Reply {
  anonymous().post("/login", "name={name}&password={password.percent_encode()}", :form)
}

pub fn log_in(name: Str) -> TestClient {
  as_user(name).with_login(try_password(name, "{name} password"))
}

// An account as `GET /members` shows it.
pub fn account_of(name: Str) -> json.Doc {
  listed = log_in("sam").get("/members")
  for i in 0..listed.int_at("members.size") {
    if listed.text_at("members.{i}.name") == name {
      return json.parse(listed.json_at("members.{i}"))
    }
  }

  panic("there's no such member")
}

pub fn id_of(name: Str) -> Text { account_of(name).at("id").text() }

pub fn set_allowance(name: Str, minutes: Int) {
  body = json.object().put("monthly_minutes", minutes).finish()
  expect log_in("sam").put("/members/{id_of(name)}/allowance", body).status() == 200
}

// Signs someone up, and gives them an allowance.
pub fn enroll(name: Str, minutes: Int) -> TestClient {
  member = sign_up(name)
  set_allowance(name, minutes)
  member
}

// Signs someone up, and makes them a steward.
pub fn appoint(name: Str) -> TestClient {
  steward = sign_up(name)
  expect log_in("sam").put("/members/{id_of(name)}/role", `{"is_steward":true}`).status() == 200
  steward
}

// A job that cuts a 100 mm line. By default each pass takes 10,005 ms, and going back for the
// second takes 483 ms. At 80% power, wear adds half of each pass, which rounds to 5,003 ms.
pub fn strip(power: Int, speed: Int = 10, passes: Int = 2) -> Text {
  line = `{"type":"line","from":[0,0],"to":[100,0]}`
  layer = "\{\"speed\":{speed},\"power\":{power},\"passes\":{passes},\"segments\":[{line}]}"
  `{"name":"strip","material":"plywood","layers":[` + layer + "]}"
}

// It's quoted at 6,674 ms, and half of it costs 3,337 ms.
pub const quick_strip = strip(50, speed: 15, passes: 1)

// Its layers cost 20,988, 3,341 and 10,011 ms, which makes 34,340.
pub const three_layers = """
  \{"name":"bracket","material":"plywood","layers":[
    \{"speed":15,"power":50,"passes":3,"segments":[\{"type":"line","from":[0,0],"to":[100,0]}]},
    \{"speed":15,"power":50,"passes":1,"segments":[\{"type":"line","from":[100,0],"to":[100,50]}]},
    \{"speed":15,"power":80,"passes":1,"segments":[\{"type":"line","from":[100,50],"to":[0,50]}]}]}
  """

// A request for a job from an SVG file. `layers` is the JSON between the list's brackets.
pub fn svg_job(svg: Str, layers: Str = red_layer) -> Text {
  `{"name":"drawn","material":"plywood","svg":` + json.quote(svg) + `,"layers":[` + layers + "]}"
}

pub const red_layer = `{"color":"#ff0000","speed":15,"power":50,"passes":1}`

// It's quoted at 30,499 ms.
const hot_strip = strip(80)

// Has a member get a quote, and returns the job's path.
pub fn quoted_job(member: TestClient, body: Str) -> Text {
  "/jobs/{member.post("/jobs", body).text_at("id")}"
}

// Has a member get a quote and accept it, and returns the job's path.
pub fn accepted_job(member: TestClient, body: Str = hot_strip) -> Text {
  path = quoted_job(member, body)
  expect member.post("{path}/accept", "").status() == 200
  path
}

pub fn make_key(maker: TestClient, name: Str) -> Reply {
  maker.post(
    "/machine-keys",
    json.object().put("label", name).put("password", "{name} password").finish(),
  )
}

// A client that signs in with the key that `make_key` made.
pub fn key_holder(made: Reply) -> TestClient { as_user("laser").with_login(made, token_at: "key") }

pub fn new_machine() -> TestClient { key_holder(make_key(log_in("sam"), "sam")) }

pub const finished = `{"outcome":"finished"}`

// A report that a run ended this far into one of a layer's passes, in its first segment.
pub fn ended(outcome: Str, pass: Int, along_mm: Int, layer: Int = 0) -> Text {
  at = json.object()
    .put("layer", layer)
    .put("pass", pass)
    .put("segment", 0)
    .put("along_mm", along_mm)
  json.object().put("outcome", outcome).object("at", at).finish()
}

// Has the machine start a job and then send this report.
pub fn run(machine: TestClient, path: Str, report: Str) -> Reply {
  machine.put("{path}/runs/{machine.post("{path}/start", "").int_at("current_run")}", report)
}
