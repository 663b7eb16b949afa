fn respelled(text: Str) -> Text? { parse(text)?.spelling() }

test "colors are compared by value" {
  red = each(
    "red",
    " RED ",
    "#F00",
    "#ff0000",
    "rgb(255,0,0)",
    "RGB( 100%, 0%, 0% )",
    "rgb(300 0 0)",
  )
  expect respelled(red) == "#ff0000"
}

test "a very long text isn't read" { expect respelled("rgb(0,0,0{" ".repeat(200)})") is none }

test respelled {
  "navy"         => "#000080"
  "#1a2"         => "#11aa22"
  "None"         => "none"
  "transparent"  => none
  "currentColor" => none
  "#f00f"        => none
  "hsl(0,9%,9%)" => none
  "url(#a) red"  => none
  "rgb(255,0)"   => none
  ""             => none
}
