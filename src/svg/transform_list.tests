import ../drawing { Vector }
import ./samples { shown }

// Where a transform takes (1, 2).
fn moved_by(text: Str) -> Text? {
  shown((try parse(text)).transform.point(Vector { x: 1.0, y: 2.0 }))
}

test moved_by {
  ""                              => "1,2"
  "none"                          => "1,2"
  "matrix(1 2 3 4 5 6)"           => "12,16"
  "translate(10)"                 => "11,2"
  " translate ( 10 , -20 ) "      => "11,-18"
  "scale(2)"                      => "2,4"
  "scale(2-3)"                    => "2,-6"
  "rotate(90)"                    => "-2,1"
  "rotate(-450)"                  => "2,-1"
  "rotate(90 1 1)"                => "0,1"
  "skewX(45)"                     => "3,2"
  "skewY(-45)"                    => "1,1"
  "translate(10,10) scale(2)"     => "12,14"
  "scale(2),translate(10,10)"     => "22,24"
  "rotate(90)skewX(45)scale(1,2)" => "-4,5"
}

test "a broken transform isn't read" {
  text = each([
    "spin(3)", "scale", "scale(", "scale(2", "scale()", "scale(1 2 3)", "rotate(1 2)", "scale(2),",
    "matrix(1 2 3 4 5)", "scale(2) x", "translate(1mm)", ",scale(2)",
  ])

  expect parse(text) is none
}

fn flattens(text: Str) -> Bool? { parse(text)?.flattens() }

test flattens {
  "scale(0)"                         => true
  "rotate(30) scale(1,0) rotate(20)" => true
  "scale(1,1e-9) rotate(20)"         => false
  "rotate(90)"                       => false
  "scale(1e200)"                     => false
}
