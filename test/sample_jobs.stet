// Requests for jobs of any size, for the scripts to send.
import json

// Each layer has `segment_count` halves of a circle, and each begins where the one before it ended.
pub fn large_job(segment_count: Int, layer_count: Int = 1) -> Text {
  halves = List.filled_by(segment_count, i => {
    `{"type":"arc","center":[123.456789,123.456789],"radius":0.1,"start_angle":`
      + "{i % 2 * 180}"
      + `,"sweep":180}`
  })

  job_of("large", halves, layer_count, power: 80, passes: 100)
}

// Each layer's lines go from (0, 0) to (1, 0) and back.
pub fn zigzags(line_count: Int, layer_count: Int = 1) -> Text {
  lines = List.filled_by(line_count, i => {
    "\{\"type\":\"line\",\"from\":[{i % 2},0],\"to\":[{1 - i % 2},0]}"
  })

  job_of("zigzag", lines, layer_count, power: 50, passes: 1)
}

// A job whose layers are all alike. Each segment is JSON.
fn job_of(name: Str, segments: [Text], layer_count: Int, power: Int, passes: Int) -> Text {
  layer =
    "\{\"speed\":50,\"power\":{power},\"passes\":{passes},\"segments\":[{segments.join(",")}]}"
  layers = List.filled(layer_count, layer).join(",")
  "\{\"name\":\"{name}\",\"material\":\"plywood\",\"layers\":[{layers}]}"
}

// A request for a job from a file whose shapes are red, unless they say otherwise.
pub fn svg_job(content: Str) -> Text {
  file = "<svg width='200mm' height='100mm' viewBox='0 0 200 100' stroke='red'>{content}</svg>"
  `{"name":"drawn","material":"plywood","svg":`
    + json.quote(file)
    + `,"layers":[{"color":"red","speed":15,"power":50,"passes":1}]}`
}

// Each point is 1 mm from the last.
pub fn polyline(point_count: Int) -> Text {
  "<polyline points='{List.filled_by(point_count, i => "{i % 2},0").join(" ")}'/>"
}
