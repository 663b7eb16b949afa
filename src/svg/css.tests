import ./refusal { Refusal }
import ./samples { element_in }

fn declared(css: Str, attributes: Str) -> Text {
  var sheet = Sheet()
  sheet.read(css)
  shown = sheet.style_of(element_in("<g {attributes}/>")).declarations.map(it => match it.value {
    :color(color) => color.spelling()
    :unsupported(what) => "{what}?"
    else => "{it.property}={it.value}"
  })

  shown.join(" ")
}

test "attributes give way to later rules, then to the style, and then to what's important" {
  (css, attributes) = each(
    ("", "stroke='blue'"),
    (`.a{stroke:blue}`, "class='a' stroke='red'"),
    (`.a{stroke:red}.b{stroke:blue}`, "class=' b  a '"),
    (`.b{stroke:red} .a{stroke:red} .c,.b{stroke:red;stroke:blue;}`, "class='b a'"),
    (`.a{stroke:red}`, "style='stroke:red; STROKE : Blue' class='a'"),
    (`.a{stroke:blue!important}.a{stroke:red}`, "style='stroke:red' class='a'"),
    (`.a{stroke:red!important}`, "style='stroke:blue ! IMPORTANT;stroke:red' class='a'"),
    (`.A{stroke:red}.ab{stroke:red}`, "stroke='blue' style='stroke:' class='a'"),
  )

  expect declared(css, attributes) == "#0000ff"
}

test "comments, strings and fonts don't hide a rule or make one" {
  css = `@charset "utf-8"; @font-face{src:url("#a;}")} /* .a{stroke:red} */ text,*{fill:red}`
    + `.a/**/{stroke:/*;*/blue;font-family:'a;stroke:red}'`
  expect declared(css, "class='a' style='/*stroke:red*/fill:url(a;stroke:red)'") == "#0000ff"
}

test "any other rule that could change a cut is refused" {
  selector = each("g", "#a", "*", "g.a", ".a.b", ".a .b", ".a:hover", ".a,g", ".1", "@media print")
  expect declared(selector + `{stroke:red}`, "") fails Refusal { reason: :unsupported, .. }
  expect declared("@import url(a.css);", "") fails Refusal { reason: :unsupported, .. }
}

fn inline(list: Str) -> Text { declared("", "style='{list}'") }

test inline {
  "stroke:inherit;display:none"            => "stroke=inherit display=hidden"
  "stroke:initial;visibility:collapse"     => "none visibility=hidden"
  "stroke:url(#a)"                         => "a gradient or pattern stroke?"
  "stroke:currentColor"                    => "the stroke currentcolor?"
  "display:inline;stroke-dasharray:0, 0px" => "display=plain dashes=plain"
  "display:contents;stroke-dasharray:0 1"  => "display? stroke-dasharray?"
  "marker:url(#a);marker-mid:none"         => "marker-start? marker_mid=plain marker-end?"
  "-webkit-clip-path:circle();mask:none"   => "clip-path? mask=plain"
  "transform:scale(2);rotate:none"         => "a transform in CSS?"
  "r:5px"                                  => "r?"
  "stroke:rgb(100%,0%,0%,1)"               => "#ff0000"
  "vector-effect:non-scaling-stroke;-inkscape-stroke:hairline" => ""
}

fn refusal_of(css: Str, attributes: Str) -> Text {
  _ = declared(css, attributes) catch e { return e.message }
  panic("the style wasn't refused")
}

test "a style that can't be followed is refused, wherever it is" {
  (list, what) = each(
    (`\73troke:red`, "A backslash outside quotes"),
    (`fill:url(a"b)`, "A quote, bracket, backslash or /* in an unquoted url()"),
    (`font-family:a"b`, "A quote that isn't closed on its line"),
    ("fill:a)", "An unmatched )"),
    (`.b{stroke:red}`, "A nested rule"),
    ("ALL:inherit", "The property all"),
  )

  expect refusal_of(".unused\{{list}}", "") == "{what} in a style sheet isn't supported."
  expect refusal_of("", "id='a' style='{list}'")
    == "{what} in the style of g \"a\" isn't supported."
}

test "a broken @charset doesn't take the next rules with it" {
  expect refusal_of(`@charset "a" .b{} .a{stroke:red}`, "").starts_with("The style rule @charset")
}

test "a sheet's size is limited" {
  expect declared(`.a{stroke:red}`.repeat(100_000), "class='a'") == "#ff0000"
  expect declared(".a,".repeat(100_000) + `.a{stroke:red}`, "") fails Refusal {
    reason: :too_complex,
    ..,
  }
}
