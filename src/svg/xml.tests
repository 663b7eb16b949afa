// Writes the events in short, with ? before an element that isn't SVG's.
fn events_of(text: Str) -> Text {
  check(text)
  var reader = Reader(text), shown = ""
  while reader.next() is some(event) {
    shown.add(match event {
      :open(element) => "{if element.namespace is :svg { "" } else { "?" }}{element.label()}("
      :text(content) => content
      :close => ")"
    })
  }

  shown
}

test events_of {
  `<a><b id = 'x>"'/>one<c >two</c ></a>`            => `a(b "x>""()onec(two))`
  `<a id="&lt;&#65;&#x42;">&amp;<![CDATA[<&]]></a>`  => `a "<AB"(&<&)`
  `<a><!-- <b/> --><?editor <b/> ?></a><!-- end -->` => "a()"
  "\u{feff}<?xml version='1.0'?>\n<é/>\n"            => "é()"
}

test "a prefix has its meaning only inside the element that declares it" {
  svg = "http://www.w3.org/2000/svg"
  expect events_of("<s:a xmlns:s='{svg}'><s:b xmlns:s='x'><s:c/></s:b><s:d/><e/></s:a>")
    == "a(?b(?c())d()?e())"
  expect events_of("<a xmlns='{svg}'><b xmlns='x'><c/></b><d/><sodipodi:e/></a>")
    == "a(?b(?c())d()?e())"
  expect check("<a><b xmlns:s='{svg}'/><s:c/></a>") fails Refusal { reason: :bad_svg, .. }
}

test "a DOCTYPE is passed over" {
  doctype = each(
    `PUBLIC "-//W3C//DTD SVG 1.1//EN" "http://www.w3.org/Graphics/SVG/1.1/DTD/svg11.dtd"`,
    `SYSTEM "a>[b" [ <!-- <!ENTITY a "b"> --> <!ELEMENT a ANY> <!ATTLIST a b CDATA #IMPLIED> ] `,
    `[<!ATTLIST a xmlns:xlink CDATA #FIXED "http://www.w3.org/1999/xlink">]`,
  )

  expect events_of("<!DOCTYPE a {doctype}><a/>") == "a()"
}

test "broken XML is refused, and so is declaring an entity" {
  text = each([
    "",
    "a",
    "<a>",
    "<a",
    "<a></b>",
    "<a/></a>",
    "<a/><a/>",
    "<a/>b",
    "b<a/>",
    "<1/>",
    "< a/>",
    "<a b/>",
    "<a b=1/>",
    "<a b='1/>",
    "<a b='1'c='2'/>",
    "<a b='1' b='1'/>",
    "<a b='<'/>",
    "<a>&</a>",
    "<a>&nbsp;</a>",
    "<a>&#0;</a>",
    "<a b='&#xd800;'/>",
    "<a>\u{1}</a>",
    "<a>]]></a>",
    "<a><!-- -- --></a>",
    "<a><![CDATA[</a>",
    "<a/><!--",
    "<a><?xml version='1.0'?></a>",
    "<a><!DOCTYPE a></a>",
    "<!DOCTYPE a <b><a/>",
    "<!DOCTYPE a [",
    "<!DOCTYPE a [%b;]><a/>",
    "<!DOCTYPE a [<!ENTITY b 'c'>]><a/>",
    "<!DOCTYPE a [<!ENTITY % b SYSTEM 'file:c'>]><a/>",
  ])

  expect check(text) fails Refusal { reason: :bad_svg, .. }
}

test "what comes before the root can't style the file" {
  before = each("<?xml-stylesheet href='a.css'?>", "<!DOCTYPE a [<!ATTLIST a stroke CDATA 'red'>]>")
  expect check("{before}<a/>") fails Refusal { reason: :unsupported, .. }
}

test "depth, attributes and namespaces are limited" {
  (count, is_refused) = each((10_000, false), (10_001, true))
  text = each(
    "<a>".repeat(count) + "</a>".repeat(count),
    "<a {List.filled_by(count, i => "b{i}=''").join(" ")}/>",
    "<a xmlns=''><a {List.filled_by(count - 1, i => "xmlns:b{i}='c'").join(" ")}/></a>",
  )

  if is_refused {
    expect check(text) fails Refusal { reason: :too_complex, .. }
  } else {
    expect check(text) succeeds
  }
}

test "an element is skipped with all that's in it" {
  var reader = Reader("<a><b>{each("", "<b><c/></b>text")}</b><d/></a>")
  for _ in 0..2 { _ = reader.next() }
  reader.skip_element()
  expect reader.next() is some(:open(element)) and element.name == "d"
}
