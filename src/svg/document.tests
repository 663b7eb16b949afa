import ./samples { blue, empty_layer, file_with, red_palette }

// Cuts red and then blue, and skips gray.
fn usual_palette() -> Palette { red_palette(also_cut: [blue], skipped: [:rgb(0x808080)]) }

// Each layer's lines by their lengths, or else the refusal's code.
fn outcome(file: Str) -> Text {
  layers = convert(file, usual_palette()) catch e { return e.reason.name }
  layers.map(layer => layer.segments.map(segment => "{segment.length()}").join(" ")).join(" | ")
}

// The content goes in a red group, after a line whose length is 1.
fn with_line(content: Str) -> Text { file_with("<g stroke='red'><line x2='1'/>{content}</g>") }

fn message_for(content: Str) -> Text {
  _ = convert(with_line(content), usual_palette()) catch e { return e.message }
  panic("the file wasn't refused")
}

test "layers are in the palette's order, and shapes in the file's" {
  shapes = "<line x2='2' stroke='blue'/><a><line x2='3'/></a><line x2='4' class='b'/><line x2='5'/>"
  sheet = `<defs><style type="text/css">.b<!-- c --><![CDATA[{stroke:blue}]]></style></defs>`
  expect outcome(with_line(shapes + sheet)) == "1 3 5 | 2 4"
}

test "a stroke and a transform reach into nested groups, and no further" {
  inner = "<g transform='scale(3)' stroke='gray'><line x2='1' stroke='blue'/><line x2='9'/></g>"
  outer = "<g transform='scale(2)'>{inner}<line x2='1' stroke='gray' style='stroke:inherit'/></g>"
  expect outcome(with_line("{outer}<line x2='4'/>")) == "1 2 4 | 6"
}

test "what's hidden, only defined, or an editor's own is ignored" {
  junk = "<line x2='2' stroke='lime'/><path d='?'/><text>a</text><image/><use href='#a'/>"
  content = each(
    "<g display='none'><g display='inline' visibility='visible'>{junk}</g></g>",
    "<g style='visibility:hidden'>{junk}</g>",
    "<g transform='scale(1,0)'>{junk}</g>",
    "<defs>{junk}</defs><clipPath>{junk}</clipPath><symbol>{junk}</symbol>",
    "<title>a</title><metadata>{junk}</metadata><!-- {junk} -->",
    "<e:line xmlns:e='editor' x2='2'>{junk}</e:line><line xmlns='editor' x2='2'/>",
    "<g inkscape:transform='?' clip-path='url(#a)'/>",
  )

  expect outcome(with_line(content)) == "1"
}

test "a child can undo its parent's visibility, dashes, markers and stroke" {
  parent = "visibility='hidden' stroke-dasharray='1' marker-end='url(#a)' stroke='url(#b)'"
  child = "visibility:visible;stroke-dasharray:none;marker:none;stroke:red"
  expect outcome(with_line("<g {parent}><line x2='2' style='{child}'/></g>")) == "1 2"
}

test "a style that would change a cut is refused, unless the shape is skipped" {
  style = each(
    "clip-path='url(#a)'",
    "style='mask:url(#a)'",
    "filter='url(#a)'",
    "marker-start='url(#a)'",
    "stroke-dasharray='2 1'",
    "style='transform:scale(2)'",
    "transform='scale(2)' transform-origin='center'",
    "transform='scale(0)' style='transform:none'",
    "systemLanguage='fr'",
  )

  content = each("<line x2='2' {style}/>", "<g {style}><g><line x2='2'/></g></g>")
  expect outcome(with_line(content)) == "unsupported"
  expect outcome(with_line("<g stroke='gray'>{content}</g>")) == "1"
}

test "a skipped shape may be off the page or in any unit, but not broken" {
  expect outcome(with_line("<line stroke='gray' x2='{each("900", "2em")}'/>")) == "1"
  expect outcome(with_line("<line stroke='gray' {each("x2", "transform")}='?'/>")) == "bad_svg"
}

test "anything else that could be seen, or could change what's seen, is refused" {
  content = each(
    "<text stroke='gray'>a</text>",
    "<text><tref href='#a'/></text>",
    "<text><line x2='2'/></text>",
    "<text visibility='hidden'><a visibility='visible'>a</a></text>",
    "<image href='http://example.com/a.png'/>",
    "<use href='#a'/>",
    "<svg/>",
    "<switch/>",
    "<flowRoot/>",
    "<g clip-path='url(#a)'><line x2='2' clip-path='none'/></g>",
    "<line x2='2'><animate attributeName='x2' to='3'/></line>",
    "<line x2='2'><line x2='3'/></line>",
    "<text visibility='hidden'><tspan visibility='visible'>a</tspan></text>",
    "<svg visibility='hidden'><line x2='2' visibility='visible'/></svg>",
    "<defs><line id='a' x2='2' visibility='visible'/></defs><use href='#a' visibility='hidden'/>",
    "<defs><script/></defs>",
    "<defs><set href='#a'/></defs>",
    "<style media='print'/>",
    "<link xmlns='http://www.w3.org/1999/xhtml'/>",
  )

  expect outcome(with_line(content)) == "unsupported"
}

type TextTag = tspan | textPath | a
type Visibility = inherit | hidden | visible

table Characters | xml: Str        | is_ink: Bool {
  nothing        | "<!-- a -->"    | false
  spaces         | " \t\r\n&#160;" | false
  letter         | " a "           | true
  reference      | "&#97;"         | true
  section        | "<![CDATA[a]]>" | true
}

// An element's characters come before and after the next one, which is inside it.
data TextPart { tag: TextTag, visibility: Visibility, before: Characters, after: Characters }
type TextParts = List<TextPart> where 1 <= it.size <= 3

test "text is ignored if it's blank, and refused if any character shows" (parts: TextParts) {
  var opening = "", closing = "", is_visible = true, has_ink = false, shows_ink = false
  for i, part in parts {
    tag = if i == 0 { "text" } else { part.tag.name }
    opening.add("<{tag} visibility='{part.visibility}'>{part.before.xml}")
    closing = "{part.after.xml}</{tag}>{closing}"
    if part.visibility is not :inherit { is_visible = part.visibility is :visible }
    if part.before.is_ink or part.after.is_ink {
      has_ink = true
      shows_ink = shows_ink or is_visible
    }
  }

  got = outcome(with_line("{opening}{closing}<line x2='2'/>"))
  if shows_ink { expect got == "unsupported" } else if not has_ink { expect got == "1 2" }
}

test "a shape isn't cut where rounding may have moved it" {
  content = each(
    "<line x1='1e15' x2='1000000000000010.07' transform='translate(-1e15)'/>",
    "<line x2='2' transform='translate(1e17) translate(5) translate(-1e17)'/>",
    "<path d='M10.3 50m1e18 0m-1e18 0h-10'/>",
  )

  expect outcome(with_line(content)) == "unsupported"
  expect outcome(with_line("<line x1='1e9' x2='1000000002' transform='translate(-1e9)'/>")) == "1 2"
  expect outcome(with_line("<line x2='1e15'/>")) == "off_page"
}

test "a path with huge numbers is refused for those, even if it ends off the page" {
  outline = each("M0 0m1e12 0m-1e12 0h900", "M0 0A5 5 1080000000 0 1 900 0")
  expect outcome(with_line("<path d='{outline}'/>")) == "unsupported"
}

test "ordinary numbers don't add up to too much, however many there are" {
  turned = "<g transform='rotate(45 100 50)'>".repeat(8000) + "<line x2='2'/>" + "</g>".repeat(8000)
  expect outcome(with_line(turned)) == "1 2"
  expect outcome(with_line("<path d='M0 0{"m199 99m-199-99".repeat(50_000)}h2'/>")) == "1 2"
}

test message_for {
  "<text id='label'>a</text>"                                       => `The text "label" isn't supported.`
  "<g id='a' mask='url(#m)'><rect id='b'/></g>"                     => `The rect "b" can't be cut: mask on g "a" isn't supported.`
  "<g clip-path='url(#c)'><rect stroke='url(#s)'/></g>"             => "The rect can't be cut: a gradient or pattern stroke on rect isn't supported."
  "<text id='a' visibility='hidden'><g visibility='visible'>a</g></text>" => `The text "a" isn't supported.`
  "<use id='a' visibility='hidden'/><g visibility='visible'/>"      => `The use "a" isn't supported.`
  "<use visibility='hidden'/><image visibility='visible'/>"         => "The image isn't supported."
  "<line id='a' x2='201'/>"                                         => `The line "a" goes more than 0.1 mm off the page.`
  "<rect stroke='lime'/><rect stroke='none'/><rect stroke='#0f0'/>" => "These colors need a layer, or to be skipped: #00ff00, none."
}

fn with_root(attributes: Str) -> Text {
  outcome("<svg width='1in' height='1in' stroke='red' {attributes}><line x2='1in'/></svg>")
}

test with_root {
  ""                                       => "25.4"
  "xmlns='other'"                          => "bad_svg"
  "display='none'"                         => "nothing_to_cut"
  "transform='rotate(45)'"                 => "unsupported"
  "transform='scale(1)'"                   => "25.4"
  "transform='translate(1) translate(-1)'" => "unsupported"
  "transform='rotate(1080000000)'"         => "unsupported"
  "style='width:2in'"                      => "unsupported"
}

test "a file may cut 100 colors, from a longer list" {
  var palette: Palette = Map()
  for shade in 0..200 { palette[:rgb(u32(shade))] = empty_layer }
  lines = List.filled_by(101, i => "<line x2='1' stroke='rgb(0,0,{i})'/>")
  expect convert(file_with(lines[..100].join("")), palette).size == 100
  expect convert(file_with(lines.join("")), palette) fails Refusal { reason: :bad_request, .. }
}
