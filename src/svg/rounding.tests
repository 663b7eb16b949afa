// Draws one line by way of large numbers that cancel out exactly, in each place that a file can.
import ../drawing { Vector }
import ./document { convert }
import ./samples { file_with, red_palette }

fn path(outline: Str, transform: Str = "") -> Text {
  "<path stroke='red' d='{outline}' transform='{transform}'/>"
}

// Each draws a line from (10.3, 50.7) to (20.3, 50.7), and nothing else. `big` is a whole number.
fn detours(big: Str) -> List<Text> {
  (out, back) = ("m{big} 0", "m-{big} 0")
  (shift, unshift) = ("translate({big})", "translate(-{big})")
  (shear, unshear) = ("matrix(1 0 {big} 1 0 0)", "matrix(1 0 -{big} 1 0 0)")
  turns = big.replace("1", "36").replace("4", "144")  // in tens of degrees
  [
    path("M10.3 50.7{out}{back}h10"),
    path("M20.3 50.7m0-{big}m-10 {big}l10 0"),
    path("M{big}10.3 50.7m-{big}00 0H20.3"),
    path("M10.3 50.7{out}z{back}c0 0 10 0 10 0"),
    path("M10.3 50.7{out}{back}A5 5 0 1 1 10.3 50.7h10"),
    path("M10.2 50.7{out}{"m.000002 0".repeat(50_000)}{back}h10"),
    path("M.0103 .0507{out}{back}h.01", "scale(1000)"),
    path("M0 0h10", "{shift} translate(10.3 50.7) {unshift}"),
    path("M10.2 50.7h10", "{shift}{"translate(.000002)".repeat(50_000)}{unshift}"),
    path("M.16 50.7h10", "{shear} matrix(1 0 .2 1 0 0) {unshear}"),
    "<g transform='{shear} matrix(1 0 .2 1 0 0)'>{path("M.16 50.7h10", unshear)}</g>",
    path("M10.3 50.7h10", "{shear} matrix(1 1 0 1 0 0) matrix(1 -1 0 1 0 0) {unshear}"),
    path("M10.3 50.7h10", "rotate({turns}1) rotate(-1)"),
    path("M10.3 50.7h10", "skewX({turns}1) skewX(-1)"),
    path("M10.3 50.7A5 .001 {turns}0 0 1 20.3 50.7"),
  ]
}

test "a line is cut where it's drawn, and is refused only if its numbers are huge" {
  set_time_limit(2m)
  zeros = each(0..=24)
  for content in detours(each("1", "4") + "0".repeat(zeros)) {
    layers = convert(file_with(content), red_palette()) catch e {
      expect zeros > 3 and e.reason is :unsupported | :off_page
      continue
    }

    cut = layers[0].segments
    expect cut[0].start().place.distance_to(Vector { x: 10.3, y: 49.3 }) <= 0.05
    expect cut[cut.size - 1].end().place.distance_to(Vector { x: 20.3, y: 49.3 }) <= 0.05
    expect cut.sum(segment => segment.length()).is_near(10.0, 0.05)
  }
}
