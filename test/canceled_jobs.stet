// Has four members quote and cancel for as long as they can. Ann must still get her quotes.
import exec
import json
import tasks
import web
import ./built { call, new_member, send, set_up, start, zigzags }

fn quote_and_cancel(member: web.Client) {
  job = zigzags(1).replace("zigzag", "😀".repeat(100))
  for _ in 0..60_000 {
    response = send(member, "POST", "/jobs", job)
    if response.status != 201 { return }
    _ = call(member, "POST", "/jobs/{json.parse(response.body).at("id").text()}/cancel", "", 200)
  }
}

fn main() {
  settings = [exec.EnvVar { name: "STET_MEMORY", value: "256M" }]
  var server = start(settings)
  (sam, _) = set_up()
  ann = new_member(sam, "ann", 120)
  members = List.filled_by(4, i => new_member(sam, "member{i}", 0))
  _ = tasks.map(members, member => quote_and_cancel(member))
  _ = call(ann, "POST", "/jobs", zigzags(3), 201)

  _ = exec.stop(server, :term, 30s)
  server = start(settings)
  _ = call(ann, "POST", "/jobs", zigzags(3), 201)

  // What they have left behind is small, so two members still have room for all that they may have.
  largest = zigzags(49_998)
  for member in [ann, sam] {
    for _ in 0..5 { _ = call(member, "POST", "/jobs", largest, 201) }
  }

  if exec.stop(server, :term, 30s) is not :exited(0) { panic("the server didn't stop cleanly") }
}
