import math { pi }
import ./drawing { Coordinate }
import ./shapes { arc, is_near, line }

const motion = Motion { travel_speed: 200.0, acceleration: 1000.0, corner_deviation: 0.05 }

fn total(segments: [Segment], speed: Speed) -> F64 { motion.cut_seconds(segments, speed).sum() }

test "a long move cruises, and a short one never reaches its speed" {
  origin = Vector { x: 0.0, y: 0.0 }
  expect is_near(motion.travel_seconds(origin, Vector { x: 300.0, y: 400.0 }), 2.5 + 0.2)
  expect is_near(motion.travel_seconds(origin, Vector { x: 10.0, y: 0.0 }), 0.2)
  expect motion.travel_seconds(origin, Vector { x: 0.005, y: 0.0 }) == 0.0
  expect is_near(total([line(0.0, 0.0, 100.0, 0.0)], 50.0), 2.0 + 0.05)
}

test "the sharper a corner is, the more it slows the head" {
  first = line(0.0, 0.0, 100.0, 0.0)
  straight = total([first, line(100.0, 0.0, 200.0, 0.0)], 100.0)
  gentle = total([first, line(100.0, 0.0, 180.0, 60.0)], 100.0)
  square = total([first, line(100.0, 0.0, 100.0, 100.0)], 100.0)
  reversed = total([first, line(100.0, 0.0, 0.0, 0.0)], 100.0)
  expect straight < gentle < square < reversed
  expect is_near(straight, 2.1) and is_near(reversed, 2.2)

  // A right angle is taken at 10.987 mm/s, and slowing to that loses (100 - 10.987)² / 100,000 s.
  expect is_near(square, 2.1 + 0.0792334)
}

test "the head stops at a gap" {
  expect is_near(total([line(0.0, 0.0, 100.0, 0.0), line(101.0, 0.0, 201.0, 0.0)], 100.0), 2.2)
}

test "a line runs into a tangent arc without slowing, unless the arc is tight" {
  rounded = [line(0.0, 0.0, 100.0, 0.0), arc(100.0, 50.0, 50.0, -90.0, 180.0)]
  expect is_near(total(rounded, 100.0), (100.0 + 50.0 * pi) / 100.0 + 0.1)

  // A circle of 0.4 mm can only be cut at 20 mm/s.
  expect is_near(total([arc(0.0, 0.0, 0.4, 0.0, 360.0)], 100.0), 0.8 * pi / 20.0 + 0.02)
}

type Pieces = Int where 1 <= it <= 300
type Small = Int where -20 <= it <= 20
type WholeSpeed = Int where 1 <= it <= 1000

test "splitting a straight line doesn't change its time" (pieces: Pieces, speed: WholeSpeed) {
  step = 30.0 / F64(pieces)
  split = List.filled_by(pieces, i => line(F64(i) * step, 0.0, F64(i + 1) * step, 0.0))
  expect is_near(total(split, F64(speed)), total([line(0.0, 0.0, 30.0, 0.0)], F64(speed)))
}

test "a path is no faster than its speed, and no slower than stopping at every corner" (
  corners: List<(Small, Small)>,
  speed: WholeSpeed,
) {
  var path = List<Segment>(), at = (0, 0)
  for (x, y) in corners {
    if (x, y) != at { path.push(line(F64(at.0), F64(at.1), F64(x), F64(y))) }
    at = (x, y)
  }

  for i, seconds in motion.cut_seconds(path, F64(speed)) {
    expect seconds >= path[i].length() / F64(speed) - 1e-9
    expect seconds <= total([path[i]], F64(speed)) + 1e-9
  }
}

// A move of up to 20 units each way. A unit is 0.0001 to 1 mm, so gaps fall on both sides of the
// tolerance for joining.
type Scale = Int where -4 <= it <= 0
type Move { x: Small, y: Small, scale: Scale }
type Dash { gap: Move, cut: Move }
type Dashes = List<Dash> where it.size <= 100

fn Move.from(self, place: Vector) -> Vector {
  unit = 10.0.powi(@scale)
  Vector { x: place.x + F64(@x) * unit, y: place.y + F64(@y) * unit }
}

test "the head takes time for all the ground that it covers, however small the gaps are" (
  dashes: Dashes,
  speed: WholeSpeed,
) {
  var path: List<Segment> = [line(-1.0, 0.0, 0.0, 0.0)]
  for dash in dashes {
    from = dash.gap.from(path[path.size - 1].end().place)
    to = dash.cut.from(from)
    if from != to { path.push(line(from.x, from.y, to.x, to.y)) }
  }

  cutting = motion.cut_seconds(path, F64(speed))
  fastest = max(F64(speed), F64(motion.travel_speed))
  for i in 1..path.size {
    (left, entered) = (path[i - 1].end().place, path[i].start().place)
    least = left.distance_to(entered) / fastest + path[i].length() / F64(speed)
    expect motion.travel_seconds(left, entered) + cutting[i] >= least - 1e-9
  }
}
