// Has four members quote and cancel for as long as they can. Ann must still get her quotes.
import json
import tasks
import web
import ./sample_jobs { zigzags }
import ./server_helpers { call, new_member, send, set_up, start, stop_cleanly }

fn quote_and_cancel(member: web.Client) {
  job = zigzags(1).replace("zigzag", "😀".repeat(100))
  for _ in 0..60_000 {
    response = send(member, "POST", "/jobs", job)
    if response.status != 201 { return }
    _ = call(member, "POST", "/jobs/{json.parse(response.body).at("id").text()}/cancel", "", 200)
  }
}

fn main() {
  var server = start()
  (sam, _) = set_up()
  ann = new_member(sam, "ann", 120)
  members = List.filled_by(4, i => new_member(sam, "member{i}", 0))
  _ = tasks.map(members, member => quote_and_cancel(member))
  _ = call(ann, "POST", "/jobs", zigzags(3), 201)

  stop_cleanly(server, 30s)
  server = start()
  _ = call(ann, "POST", "/jobs", zigzags(3), 201)

  // What they have left behind is small, so two members still have room for all that they may have.
  largest = zigzags(49_998)
  for member in [ann, sam] {
    for _ in 0..5 { _ = call(member, "POST", "/jobs", largest, 201) }
  }

  stop_cleanly(server, 30s)
}
