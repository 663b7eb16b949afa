// Sends the largest and the most awkward SVG files to a server of 256 MB. Each has to be answered
// within 10 seconds, and a refusal has to leave no job behind.
import json
import tasks
import web
import ./sample_jobs { polyline, svg_job }
import ./server_helpers { call, set_up, start, stop_cleanly }

const line = "<line y1='100' x2='100' y2='100'/>"

// Repeats the text until it's nearly as much as a request may have.
fn filled(text: Str) -> Text { text.repeat(8_300_000 / text.size) }

fn upload(member: web.Client, content: Str, status: Int) -> json.Doc {
  (body, began) = (svg_job(content), Clock.monotonic())
  reply = call(member, "POST", "/jobs/svg", body, status)
  if Clock.monotonic() - began > 10s { panic("a file took more than 10 seconds") }
  reply
}

fn expect_refusal(member: web.Client, content: Str, status: Int, code: Str) {
  if upload(member, content, status).at("error").text() != code { panic("the code isn't {code}") }
}

// The line is all that should be cut.
fn expect_just_line(member: web.Client, more: Str) {
  quoted = upload(member, more + line, 201)
  if quoted.at("quote").at("total_ms").int() != 6674 { panic("the quote isn't the line's") }
}

fn main() {
  server = start()
  (sam, _) = set_up()

  expect_refusal(sam, polyline(50_002), 413, "too_many_segments")
  expect_refusal(sam, polyline(50_001) + line, 413, "too_many_segments")
  expect_refusal(sam, "<g>".repeat(100_000) + line + "</g>".repeat(100_000), 413, "too_complex")
  expect_refusal(
    sam,
    "<path d='M9 50{filled("c0-40 80-40 80 0s-80 40-80 0")}'/>",
    413,
    "too_many_segments",
  )
  expect_refusal(sam, "<style>{filled(".a,")}.a\{stroke:red}</style>", 413, "too_complex")
  expect_refusal(sam, "<line stroke='rgb({filled("1 ")})'/>", 422, "unsupported")

  colorful = List.filled_by(300_000, i => "<rect stroke='#{i.hex(6)}'/>").join("")
  if upload(sam, colorful, 422).at("message").text().count("#") != 300_000 {
    panic("some colors weren't named")
  }

  if call(sam, "GET", "/jobs", "", 200).at("jobs").items().count() > 0 {
    panic("a refusal made a job")
  }

  _ = upload(sam, polyline(50_001), 201)
  expect_just_line(sam, "<path d='M9 9{filled("t0 0")}'/>")
  expect_just_line(sam, filled("<g/>"))
  expect_just_line(sam, filled("<text/>"))
  expect_just_line(sam, "<g style='fill:{filled("(")}'/>")
  expect_just_line(sam, "<style>.a\{stroke:blue;marker:url(#m)}</style><g class='{filled("a ")}'/>")

  // These would take more than all of the memory, if they were converted at once.
  classes = List.filled_by(100_000, i => ".a{i}\{stroke:{"x".repeat(60)}}").join("")
  _ = tasks.map_index(12, _ => expect_just_line(sam, "<style>{classes}</style>"))
  expect_just_line(sam, "")
  stop_cleanly(server, 10s)
}
