// Estimates how long the head takes to move. Like a machine's own planner, it looks ahead along the
// path, and speeds up and slows down at one fixed rate.
import ./drawing { Segment, Speed, Vector }

pub type Acceleration = F64 where 1.0 <= it <= 100_000.0  // in mm/s²
pub type Deviation = F64 where 0.001 <= it <= 10.0        // in mm

pub data Motion {
  travel_speed: Speed,
  acceleration: Acceleration,

  // How far the head may stray from a corner's point. The more it may, the less it slows.
  corner_deviation: Deviation,
}

// Segments whose ends are this close, in mm, are cut without lifting the beam. Drawing programs
// round their coordinates, so ends that are meant to meet seldom do exactly.
const join_tolerance = 0.01

// Returns the seconds that it takes to move with the beam off, from rest to rest.
pub fn Motion.travel_seconds(self, from: Vector, to: Vector) -> F64 {
  distance = from.distance_to(to)
  if distance <= join_tolerance { return 0.0 }
  @move_seconds(distance, 0.0, @travel_speed, 0.0)
}

// Returns the seconds that each segment takes in one pass, which starts and ends at rest. Every
// segment must have some length.
pub fn Motion.cut_seconds(self, segments: [Segment], speed: Speed) -> List<F64> {
  lengths = List.filled_by(segments.size, i => joined_gap(segments, i) + segments[i].length())
  top_speeds = segments.map(segment => @top_speed(segment, speed))

  // Segment i is entered at joints[i], and left at joints[i + 1].
  var joints = List.filled(segments.size + 1, 0.0)
  for i in 1..segments.size {
    corner = @corner_speed(segments[i - 1], segments[i])
    joints[i] = min(corner, min(top_speeds[i - 1], top_speeds[i]))
  }

  // The head has to be able to brake for each joint, and then to reach each joint's speed.
  for i in reverse 0..segments.size {
    joints[i] = min(joints[i], @speed_after(joints[i + 1], lengths[i]))
  }

  for i in 0..segments.size {
    joints[i + 1] = min(joints[i + 1], @speed_after(joints[i], lengths[i]))
  }

  List.filled_by(segments.size, i => {
    @move_seconds(lengths[i], joints[i], top_speeds[i], joints[i + 1])
  })
}

// Returns how far the head cuts to get to segment i from the one before. A wider gap is travel.
fn joined_gap(segments: [Segment], i: Int) -> F64 {
  require 0 <= i < segments.size

  if i == 0 { return 0.0 }
  gap = segments[i - 1].end().place.distance_to(segments[i].start().place)
  if gap <= join_tolerance { gap } else { 0.0 }
}

// On a tight arc, the head runs out of acceleration just by turning.
fn Motion.top_speed(self, segment: Segment, speed: Speed) -> F64 {
  match segment {
    :line(_) => speed
    :arc(arc) => min(F64(speed), (@acceleration * arc.radius).sqrt())
  }
}

// Returns the highest speed at which the head can go from one segment to the next. This is the
// "junction deviation" model of Grbl, which treats a corner as a small arc inside it.
fn Motion.corner_speed(self, before: Segment, after: Segment) -> F64 {
  (leaving, entering) = (before.end(), after.start())
  if leaving.place.distance_to(entering.place) > join_tolerance { return 0.0 }

  // Rounding can put the product of two unit vectors just outside a cosine's range.
  turn_cosine = leaving.heading.dot(entering.heading).clamp(-1.0, 1.0)
  half_turn_cosine = ((1.0 + turn_cosine) / 2.0).sqrt()
  if half_turn_cosine == 1.0 { return F64.infinity() }
  radius = @corner_deviation * half_turn_cosine / (1.0 - half_turn_cosine)
  (@acceleration * radius).sqrt()
}

fn Motion.speed_after(self, speed: F64, distance: F64) -> F64 {
  (speed * speed + 2.0 * @acceleration * distance).sqrt()
}

// The head speeds up from `entry`, cruises if it reaches `top`, and slows to `exit`.
fn Motion.move_seconds(self, length: F64, entry: F64, top: F64, exit: F64) -> F64 {
  mean_square = (entry * entry + exit * exit) / 2.0
  peak = min(top, (mean_square + @acceleration * length).sqrt())
  ramp_length = (peak * peak - mean_square) / @acceleration
  (2.0 * peak - entry - exit) / @acceleration + (length - ramp_length) / peak
}
