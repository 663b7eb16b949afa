import ./refusal { Refusal }
import ./samples { element_in }

fn declared(css: Str, attributes: Str) -> Text {
  var sheet = Sheet()
  sheet.read(css)
  shown = sheet.style_of(element_in("<g {attributes}/>")).declarations.map(it => match it.value {
    :color(color) => color.spelling()
    :unsupported(what) => "{what}?"
    else => "{it.property}={it.value}"
  })

  shown.join(" ")
}

test "attributes give way to later rules, then to the style, and then to what's important" {
  (css, attributes) = each(
    ("", "stroke='blue'"),
    (`.a{stroke:blue}`, "class='a' stroke='red'"),
    (`.a{stroke:red}.b{stroke:blue}`, "class=' b  a '"),
    (`.b{stroke:red} .a{stroke:red} .c,.b{stroke:red;stroke:blue;}`, "class='b a'"),
    (`.a{stroke:red}`, "style='stroke:red; STROKE : Blue' class='a'"),
    (`.a{stroke:blue!important}.a{stroke:red}`, "style='stroke:red' class='a'"),
    (`.a{stroke:red!important}`, "style='stroke:blue ! IMPORTANT;stroke:red' class='a'"),
    (`.A{stroke:red}.ab{stroke:red}`, "stroke='blue' style='stroke:' class='a'"),
  )

  expect declared(css, attributes) == "#0000ff"
}

test "comments, strings and fonts don't hide a rule or make one" {
  css = `@charset "utf-8"; @font-face{src:url("#a;}")} /* .a{stroke:red} */ text,*{fill:red}`
    + `.a/**/{stroke:/*;*/blue;font-family:'a;stroke:red}'`
  expect declared(css, "class='a' style='/*stroke:red*/fill:url(a;stroke:red)'") == "#0000ff"
}

test "any other rule that could change a cut is refused" {
  selector = each("g", "#a", "*", "g.a", ".a.b", ".a .b", ".a:hover", ".a,g", ".1", "@media print")
  expect declared(selector + `{stroke:red}`, "") fails Refusal { reason: :unsupported, .. }
  expect declared("@import url(a.css);", "") fails Refusal { reason: :unsupported, .. }
}

fn inline(list: Str) -> Text { declared("", "style='{list}'") }

test inline {
  "stroke:inherit;display:none"            => "stroke=inherit display=hidden"
  "stroke:initial;visibility:collapse"     => "none visibility=hidden"
  "stroke:url(#a)"                         => "a gradient or pattern stroke?"
  "stroke:currentColor"                    => "the stroke currentcolor?"
  "display:inline;stroke-dasharray:0, 0px" => "display=plain dashes=plain"
  "display:contents;stroke-dasharray:0 1"  => "display? stroke-dasharray?"
  "marker:url(#a);marker-mid:none"         => "marker-start? marker_mid=plain marker-end?"
  "-webkit-clip-path:circle();mask:none"   => "clip-path? mask=plain"
  "transform:scale(2);rotate:none"         => "a transform in CSS?"
  "r:5px"                                  => "r?"
  `\73troke:red`                           => "a CSS escape or nested rule?"
  "vector-effect:non-scaling-stroke;-inkscape-stroke:hairline" => ""
}

test "a sheet's size is limited" {
  expect declared(`.a{stroke:red}`.repeat(100_000), "class='a'") == "#ff0000"
  expect declared(".a,".repeat(100_000) + `.a{stroke:red}`, "") fails Refusal {
    reason: :too_complex,
    ..,
  }
}
