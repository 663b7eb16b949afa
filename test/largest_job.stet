// Takes the largest job that the limits allow through the built server, with a kill on the way.
import exec
import web
import ./sample_jobs { large_job }
import ./server_helpers { call, set_up, start, stop_cleanly }

// The job has 100 layers that are alike, and cuts only the first and the last.
fn skip_to_last_layer(sam: web.Client, machine: web.Client) {
  id = copy call(sam, "POST", "/jobs", large_job(500, layer_count: 100), 201).at("id").text()
  _ = call(sam, "POST", "/jobs/{id}/accept", "", 200)
  _ = call(machine, "POST", "/jobs/{id}/start", "", 200)
  after_first = `{"outcome":"stopped","at":{"layer":1,"pass":0,"segment":0,"along_mm":0}}`
  first_ms = call(machine, "PUT", "/jobs/{id}/runs/1", after_first, 200).at("charged_ms").int()

  _ = call(sam, "POST", "/jobs/{id}/resume", `{"from_layer":100}`, 422)
  _ = call(sam, "POST", "/jobs/{id}/resume", `{"from_layer":99}`, 200)
  _ = call(machine, "POST", "/jobs/{id}/start", "", 200)
  done = call(machine, "PUT", "/jobs/{id}/runs/2", `{"outcome":"finished"}`, 200)

  // Only the first layer has any travel.
  if done.at("charged_ms").int() != 2 * first_ms - done.at("quote").at("travel_ms").int() {
    panic("the job wasn't charged for just its two layers")
  }
}

fn main() {
  var server = start(memory: none)
  (sam, machine) = set_up()

  // One more segment is too many, and so is a sixth open job of this size.
  _ = call(sam, "POST", "/jobs", large_job(50_001), 413)
  largest = large_job(50_000)
  quoted = call(sam, "POST", "/jobs", largest, 201)
  for status in [201, 201, 201, 201, 409] { _ = call(sam, "POST", "/jobs", largest, status) }

  id = quoted.at("id").text()
  quote_ms = quoted.at("quote").at("total_ms").int()
  _ = call(sam, "POST", "/jobs/{id}/accept", "", 200)
  drawing = call(machine, "GET", "/jobs/{id}/layers", "", 200)
  if drawing.at("layers").item(0).at("segments").item(49_999).at("start_angle").int() != 180 {
    panic("the drawing has changed")
  }

  _ = call(machine, "POST", "/jobs/{id}/start", "", 200)
  halfway = `{"outcome":"fault","at":{"layer":0,"pass":50,"segment":0,"along_mm":0}}`
  first_ms = call(machine, "PUT", "/jobs/{id}/runs/1", halfway, 200).at("charged_ms").int()
  if (2 * first_ms - quote_ms).abs() > quoted.at("quote").at("travel_ms").int() {
    panic("half of the job wasn't charged as half")
  }

  _ = exec.stop(server, :kill, 0s)
  server = start(memory: none)
  _ = call(sam, "POST", "/jobs/{id}/resume", "", 200)
  _ = call(machine, "POST", "/jobs/{id}/start", "", 200)
  _ = call(machine, "PUT", "/jobs/{id}/runs/2", `{"outcome":"finished"}`, 200)
  if call(sam, "GET", "/allowance", "", 200).at("charged_ms").int() != quote_ms {
    panic("the runs don't add up to the quote")
  }

  skip_to_last_layer(sam, machine)
  stop_cleanly(server, 10s)
}
