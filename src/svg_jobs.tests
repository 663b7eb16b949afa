import tasks
import server/scenarios { kill, Reply, start, TestClient }
import ./drawing { Segment, Vector }
import ./shapes { arc, line }
import ./svg/samples { distance_to_cut, file_with }
import ./workshop {
  account_of, ended, finished, new_machine, red_layer, refusal, run, sign_up, strip, svg_job,
  with_ann,
}

const bottom_edge = `<line x1="0" y1="100" x2="100" y2="100" stroke="red"/>`

fn red_path(outline: Str, more: Str = "") -> Text { "<path d='{outline}' stroke='red' {more}/>" }

fn upload(member: TestClient, content: Str, layers: Str = red_layer) -> Reply {
  member.post("/jobs/svg", svg_job(file_with(content), layers))
}

fn segments_of(member: TestClient, quoted: Reply, layer: Int = 0) -> List<Segment> {
  drawn = member.get("/jobs/{quoted.text_at("id")}/layers")
  json.decode<List<Segment>>(drawn.json_at("layers.{layer}.segments"))
}

test "a job from a file is quoted, stopped, resumed and charged like any other" with scenarios {
  with_ann(ann => {
    quoted = upload(ann, bottom_edge)
    expect quoted.status() == 201 and quoted.int_at("quote.total_ms") == 6674
    expect quoted.json_at("size_mm") == "[100,0]" and quoted.json_at("fits_allowance") == "true"
    expect segments_of(ann, quoted) == [line(0.0, 0.0, 100.0, 0.0)]

    (path, machine) = ("/jobs/{quoted.text_at("id")}", new_machine())
    expect ann.post("{path}/accept", "").status() == 200
    expect run(machine, path, ended("stopped", 0, 50)).int_at("charged_ms") == 3337
    kill()
    start([])
    expect ann.post("{path}/resume", "").status() == 200
    expect run(machine, path, finished).text_at("status") == "finished"
    expect ann.get("/allowance").int_at("charged_ms") == 6674
    expect not ann.post("/jobs", strip(50)).contains("size_mm")
  })
}

test "the root gives the page's size and scale" with scenarios {
  with_ann(ann => {
    inches = `<svg width="4in" height="2in"><path d="M96 96h96" stroke="#F00"/></svg>`
    expect segments_of(ann, ann.post("/jobs/svg", svg_job(inches)))
      == [line(25.4, 25.4, 50.8, 25.4)]

    fitted =
      `<svg width="100mm" height="100mm" viewBox="10 0 50 25">` + red_path("M10 0H60") + "</svg>"
    expect segments_of(ann, ann.post("/jobs/svg", svg_job(fitted)))
      == [line(0.0, 75.0, 100.0, 75.0)]
    expect refusal(ann.post("/jobs/svg", svg_job(inches.replace("4in", "100%")))) == "422 no_size"
  })
}

test "shapes are cut by color, and cost what their drawing does" with scenarios {
  with_ann(ann => {
    content = `<style>.a{stroke:#00f}</style>`
      + `<g transform="translate(10,10) scale(2)" style="stroke:rgb(255,0,0)">`
      + `<rect width="20" height="10"/><circle class="a" stroke="red" cx="10" cy="5" r="2"/></g>`
    quoted = upload(ann, content, `{"color":"blue","speed":100,"power":20,"passes":1},` + red_layer)
    expect quoted.int_at("quote.total_ms") == 9002 and quoted.json_at("size_mm") == "[40,20]"
    expect segments_of(ann, quoted, 0) == [arc(30.0, 80.0, 4.0, 0.0, -360.0)]
    expect segments_of(ann, quoted, 1) == [
      line(10.0, 90.0, 50.0, 90.0),
      line(50.0, 90.0, 50.0, 70.0),
      line(50.0, 70.0, 10.0, 70.0),
      line(10.0, 70.0, 10.0, 90.0),
    ]

    layers = ann.get("/jobs/{quoted.text_at("id")}/layers").json_at("layers")
    again = ann.post("/jobs", `{"name":"again","material":"plywood","layers":` + layers + "}")
    expect again.json_at("quote") == quoted.json_at("quote")
  })
}

fn are_joined_lines(segments: [Segment]) -> Bool {
  segments.all(segment => segment is :line(_))
    and every i in 1..segments.size { segments[i - 1].end().place == segments[i].start().place }
}

test "an arc stays an arc, and other curves become joined lines" with scenarios {
  with_ann(ann => {
    half = upload(ann, red_path("M10 50a20 20 0 0140 0"))
    expect segments_of(ann, half) == [arc(30.0, 50.0, 20.0, 180.0, -180.0)]
    expect half.int_at("quote.total_ms") == 4516 and half.json_at("size_mm") == "[40,20]"
    mirrored = upload(ann, red_path("M10 50a20 20 0 0140 0", "transform='matrix(1 0 0 -1 0 100)'"))
    expect segments_of(ann, mirrored) is [:arc(flipped)] and flipped.sweep == 180.0

    curve = segments_of(ann, upload(ann, red_path("M10 50C10 10 90 10 90 50")))
    expect are_joined_lines(curve) and distance_to_cut(Vector { x: 50.0, y: 80.0 }, curve) <= 0.05
    expect curve.first()?.start().place == Vector { x: 10.0, y: 50.0 }
    expect curve.last()?.end().place == Vector { x: 90.0, y: 50.0 }

    stretched = upload(ann, `<circle cx="5" cy="5" r="2" transform="scale(20,10)" stroke="red"/>`)
    oval = segments_of(ann, stretched)
    expect are_joined_lines(oval) and stretched.json_at("size_mm") == "[80,40]"
    for degrees in 0..360 {
      angle = F64(degrees).to_radians()
      point = Vector { x: 100.0 + 40.0 * angle.cos(), y: 50.0 + 20.0 * angle.sin() }
      expect distance_to_cut(point, oval) <= 0.05
    }
  })
}

test "what an editor adds is ignored, but text and dashes are refused" with scenarios {
  with_ann(ann => {
    triangle = "M10 10L10 10 20 10 20 20 10 10Z"
    plain = segments_of(ann, upload(ann, red_path(triangle)))
    expect plain.size == 3

    prolog = `<?xml version="1.0" encoding="UTF-8"?><!DOCTYPE svg PUBLIC "-//W3C//DTD SVG 1.1//EN" `
      + `"http://www.w3.org/Graphics/SVG/1.1/DTD/svg11.dtd">`
    content =
      `<sodipodi:namedview xmlns:sodipodi="http://sodipodi.sourceforge.net/DTD/sodipodi-0.dtd"/>`
        + `<defs><circle r="5" stroke="red"/></defs><g style="display:none"><text>Ann</text></g>`
        + red_path(triangle, "style='stroke-dasharray:none'")
    expect segments_of(ann, ann.post("/jobs/svg", svg_job(prolog + file_with(content)))) == plain

    labeled = upload(ann, red_path(triangle) + `<text id="label">Ann</text>`)
    expect refusal(labeled) == "422 unsupported"
    expect labeled.text_at("message") == `The text "label" isn't supported.`
    expect refusal(upload(ann, red_path(triangle, "stroke-dasharray='2 1'"))) == "422 unsupported"
  })
}

test "every color has to be listed once, and only those that are cut count" with scenarios {
  with_ann(ann => {
    content = bottom_edge
      + `<line x2="300" stroke="blue" stroke-dasharray="2 1"/><rect width="9" height="9"/>`
    unknown = upload(ann, content)
    expect refusal(unknown) == "422 unknown_color" and unknown.contains("#0000ff, none.")

    others = `{"color":"lime","speed":15,"power":100,"passes":1},`
      + `{"color":"blue","skip":true},{"color":"none","skip":true},`
    expect refusal(upload(ann, content, others + red_layer.replace("50", "86")))
      == "422 power_over_limit"
    expect refusal(upload(ann, content, others + `{"color":"red","skip":true}`))
      == "422 nothing_to_cut"
    for wrong in [
      `{"color":"red","skip":true},{"color":"#f00","skip":true}`,
      `{"color":"none","speed":15,"power":50,"passes":1}`,
      `{"color":"reddish","skip":true}`,
      `{"color":"red","speed":15,"power":50}`,
      `{"color":"red","speed":15,"power":101,"passes":1}`,
      `{"color":"red","speed":15,"power":50,"passes":1,"skip":true}`,
    ] {
      expect refusal(upload(ann, content, wrong)) == "400 bad_request"
    }

    expect account_of("ann").at("open_jobs").int() == 0
    quoted = upload(ann, content, others + red_layer)
    expect quoted.int_at("quote.total_ms") == 6674
    expect ann.get("/jobs/{quoted.text_at("id")}/layers").int_at("layers.size") == 1
  })
}

test "a file has to be whole and on its page, and come from an enrolled member" with scenarios {
  with_ann(ann => {
    for content in ["<g>", red_path("M0 0L10"), red_path("M0 0H9", "transform='spin(3)'")] {
      expect refusal(upload(ann, content)) == "400 bad_svg"
    }

    with_entity = `<!DOCTYPE svg [<!ENTITY a "b">]>` + file_with(bottom_edge)
    expect refusal(ann.post("/jobs/svg", svg_job(with_entity))) == "400 bad_svg"
    expect refusal(upload(ann, red_path("M0 0H200.2"))) == "422 off_page"
    expect account_of("ann").at("open_jobs").int() == 0
    expect upload(ann, red_path("M0 0H200.05")).status() == 201

    expect refusal(upload(sign_up("bo"), bottom_edge)) == "403 not_enrolled"
    expect upload(new_machine(), bottom_edge).status() == 401
  })
}

test "files that arrive together each get their own answer" with scenarios {
  with_ann(ann => {
    contents = [bottom_edge, "<g>", red_path("M10 50a20 20 0 0140 0")]
    replies = simulate(only: [], () => tasks.map_index(3, i => upload(ann, contents[i])))
    expect replies[0].int_at("quote.total_ms") == 6674
    expect refusal(replies[1]) == "400 bad_svg"
    expect replies[2].int_at("quote.total_ms") == 4516
    expect account_of("ann").at("open_jobs").int() == 2
  })
}

test "a file's own text is never saved, logged or followed" with scenarios {
  with_ann(ann => {
    since = scenarios.checkpoint()
    link = "<a href='http://example.com/unsaved'><title>unsaved</title>{bottom_edge}</a>"
    expect upload(ann, link).status() == 201
    expect upload(ann, "<image id='unsaved' href='http://example.com/a.png'/>").contains("unsaved")
    expect scenarios.count_writes_containing("unsaved") == 0
    expect since.places_reached("unsaved").is_empty() and since.outgoing_calls("GET").is_empty()
  })
}

const short_line = `<line stroke="red" x2="9"/>`

// The size of what's cut, or the refusal. Blue is skipped.
fn size_of(member: TestClient, content: Str) -> Text {
  reply = upload(member, content, red_layer + `,{"color":"blue","skip":true}`)
  if reply.status() == 201 { reply.json_at("size_mm") } else { refusal(reply) }
}

// The same, for the short line and a styled square of 20 mm.
fn styled_size(member: TestClient, css: Str, attributes: Str) -> Text {
  size_of(member, "<style>{css}</style>{short_line}<rect width='20' height='20' {attributes}/>")
}

test "an odd style is cut as CSS says, or else is refused" with scenarios {
  with_ann(ann => {
    (hidden, blue) = (`class="a" stroke="red"`, `class="a" stroke="blue"`)
    for (css, attributes, size) in [
      (`@font-face{font-family:x;src:url(Ann's.ttf)} .a{display:none}`, hidden, "[9,0]"),
      (`@font-face{src:url(data:a;base64,AA/*AA)} .a{display:none}`, hidden, "[9,0]"),
      (`.b{fill:url(a[1.png)}.a{stroke:red}`, blue, "[20,20]"),
      ("", `stroke="blue" style="fill:url(ann's.svg#p);stroke:red"`, "[20,20]"),
      ("", `stroke="blue" style="fill:url(a/*b);stroke:red"`, "[20,20]"),
      ("", `stroke="blue" style="str\oke:red"`, "[20,20]"),
      ("", `stroke="red" style="-webkit-display:none"`, "[20,20]"),
      ("", `stroke="blue" style="-webkit-stroke:red"`, "[9,0]"),
      (`.a/**/b{stroke:red}`, `class="ab" stroke="blue"`, "[9,0]"),
      (`.a{stroke:blue;stroke:rgb(255,0%,0)}`, `class="a"`, "[9,0]"),
    ] {
      got = styled_size(ann, css, attributes)
      expect got == size or got == "422 unsupported"
    }
  })
}

test "ordinary comments, fonts and editors' properties are taken" with scenarios {
  with_ann(ann => {
    quoted = `/* fonts */ @font-face{font-family:x;src:url("Ann's.ttf")} .a{display:none}`
    expect styled_size(ann, quoted, `class="a" stroke="red"`) == "[9,0]"
    embedded = `@font-face{font-family:x;src:url(data:font/woff;base64,AA/+AA==)} .a{stroke:red}`
    expect styled_size(ann, embedded, `class="a" stroke="blue"`) == "[20,20]"
    style = "fill:url(#p);font-family:'DejaVu Sans';stroke:red;-inkscape-stroke:hairline"
    expect styled_size(ann, "", "stroke='blue' style=\"{style}\"") == "[20,20]"
  })
}

test "a sheet may name its charset, in quotes" with scenarios {
  with_ann(ann => {
    blue = `class="a" stroke="blue"`
    expect styled_size(ann, `@charset 'utf-8';.a{stroke:red}`, blue) == "[20,20]"
    expect styled_size(ann, `@charset utf-8;.a{stroke:red}`, blue) == "422 unsupported"
  })
}

test "an event handler is ignored, and so is animation inside a skipped shape" with scenarios {
  with_ann(ann => {
    for (rest, size) in [
      (`stroke="red" onload="this.remove()">`, "[20,20]"),
      (`stroke="blue"><set attributeName="stroke" to="red"/>`, "[9,0]"),
      (`stroke="red"><set attributeName="stroke" to="blue"/>`, "422 unsupported"),
    ] {
      expect size_of(ann, "{short_line}<rect width='20' height='20' {rest}</rect>") == size
    }
  })
}

test "text that has no characters is ignored" with scenarios {
  with_ann(ann => {
    for empty in [
      `<text id="text1"><tspan/></text>`,
      `<text xml:space="preserve"> <tspan x="1" y="1"> </tspan></text>`,
      "<text>&#8203;</text>",
      "<text><title>Ann</title></text>",
    ] {
      expect size_of(ann, short_line + empty) == "[9,0]"
    }

    flowed = upload(ann, short_line + `<flowRoot id="f"/>`)
    expect flowed.status() == 422
      and flowed.text_at("message") == `The flowRoot "f" isn't supported.`
    expect refusal(upload(ann, short_line + `<text id="text1"><tspan/><tspan>Ann</tspan></text>`))
      == "422 unsupported"
  })
}

test "a path may move away and back, but not so far that it would be cut in the wrong place"
    with scenarios {
  with_ann(ann => {
    outline = "M10.3 50m1e16 0m-1e16 0h10"
    expect refusal(upload(ann, red_path(outline))) == "422 unsupported"
    expect segments_of(ann, upload(ann, red_path(outline.replace("1e16", "1e3"))))
      == [line(10.3, 50.0, 20.3, 50.0)]
  })
}

fn moved_line(transform: Str) -> Text {
  "<line id='a' stroke='red' x1='10' y1='50' x2='20' y2='50' transform='{transform}'/>"
}

test "a huge transform is refused for its size, unless it puts the shape off the page"
    with scenarios {
  with_ann(ann => {
    expect size_of(ann, moved_line("rotate(720000000)")) == "[10,0]"
    expect size_of(ann, moved_line("translate(1e12)")) == "422 off_page"
    for transform in ["rotate(1080000000)", "translate(1e12) translate(-1e12)"] {
      refused = upload(ann, moved_line(transform))
      expect refusal(refused) == "422 unsupported"
      expect refused.text_at("message")
        == `The size of the numbers that place line "a" isn't supported.`
    }
  })
}
