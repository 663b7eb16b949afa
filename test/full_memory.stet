// Has members ask for quotes until there's no room for another. The jobs that were accepted before
// then must still run, and canceling one or shutting a member out must still work.
import web
import ./sample_jobs { large_job, polyline, svg_job }
import ./server_helpers { call, new_member, send, set_up, start, stop_cleanly }

fn fill_with_quotes(members: [web.Client]) {
  for segment_count in [50_000, 5000, 200, 1] {
    job = large_job(segment_count)
    for member in members {
      while send(member, "POST", "/jobs", job).status == 201 {}
    }
  }
}

fn accepted_job(sam: web.Client) -> Text {
  id = copy call(sam, "POST", "/jobs", large_job(50_000), 201).at("id").text()
  _ = call(sam, "POST", "/jobs/{id}/accept", "", 200)
  id
}

fn shut_out_largest(sam: web.Client) {
  listed = call(sam, "GET", "/members", "", 200)
  accounts =
    listed.at("members").items().map(it => (it.at("open_segments").int(), copy it.at("id").text()))
  (_, id) = accounts.max() else panic("there are members")
  _ = call(sam, "PUT", "/members/{id}/access", `{"shut_out":true}`, 200)
}

fn main() {
  server = start()
  (sam, machine) = set_up()
  (to_cut, to_cancel) = (accepted_job(sam), accepted_job(sam))

  // They have no minutes, so none of their quotes could ever be accepted.
  latecomer = new_member(sam, "latecomer", 0)
  members = List.filled_by(12, i => new_member(sam, "member{i}", 0))
  fill_with_quotes(members)
  _ = call(latecomer, "POST", "/jobs", large_job(1), 507)
  _ = call(latecomer, "POST", "/jobs/svg", svg_job(polyline(50_001)), 507)

  _ = call(machine, "POST", "/jobs/{to_cut}/start", "", 200)
  halfway = `{"outcome":"fault","at":{"layer":0,"pass":50,"segment":0,"along_mm":0}}`
  _ = call(machine, "PUT", "/jobs/{to_cut}/runs/1", halfway, 200)
  _ = call(sam, "POST", "/jobs/{to_cut}/resume", "", 200)
  _ = call(machine, "GET", "/jobs/{to_cut}/layers", "", 200)
  _ = call(machine, "POST", "/jobs/{to_cut}/start", "", 200)
  _ = call(sam, "POST", "/jobs/{to_cancel}/cancel", "", 200)
  _ = call(machine, "PUT", "/jobs/{to_cut}/runs/2", `{"outcome":"finished"}`, 200)

  // Those two drawings are gone, which makes room again.
  _ = call(latecomer, "POST", "/jobs", large_job(1), 201)

  // So does shutting out the two members who have the most segments.
  fill_with_quotes(members)
  _ = call(latecomer, "POST", "/jobs", large_job(1), 507)
  for _ in 0..2 { shut_out_largest(sam) }
  _ = call(latecomer, "POST", "/jobs", large_job(1), 201)
  stop_cleanly(server, 10s)
}
