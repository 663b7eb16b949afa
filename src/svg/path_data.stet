// Reads a path's `d` and a polyline's `points`, and hands on each piece as it's read.
import scan { Scanner }
import ../drawing { Vector }
import ./numbers { read_number, skip_separator }
import ./path_arc { arc, ArcOptions }
import ./piece { line, Piece }
import ./refusal { Refusal }

pub data BrokenPath {}

const origin = Vector { x: 0.0, y: 0.0 }

// The last piece's last control point, which an S or a T mirrors.
type Handle = absent | cubic(Vector) | quadratic(Vector)

type Reader {
  input: Scanner,
  place: Vector = origin,
  subpath_start: Vector = origin,
  detour: F64 = 0.0,  // See rounding.stet.
  handle: Handle = :absent,
  is_after_comma: Bool = false,  // Only a number may come next.
}

pub fn trace_path(text: Str, draw: fn(Piece) fails Refusal) {
  var reader = Reader { input: scan.new(text.trim()) }
  if reader.input.rest is "" | "none" { return }
  var command = reader.command() else fail BrokenPath {}
  if command is not 'M' | 'm' { fail BrokenPath {} }

  loop {
    if reader.follow(command) is some(piece) { draw(piece) }
    if reader.is_done() { return }
    command = reader.command() else repeat_of(command) else fail BrokenPath {}
  }
}

pub fn trace_points(text: Str, is_closed: Bool, draw: fn(Piece) fails Refusal) {
  var reader = Reader { input: scan.new(text.trim()) }
  if reader.is_done() { return }
  _ = reader.follow('M')
  while not reader.is_done() and reader.follow('L') is some(piece) { draw(piece) }
  if is_closed { draw(line(reader.place, reader.subpath_start)) }
}

// What more numbers mean, with no command before them.
fn repeat_of(command: u8) -> u8? {
  match command {
    'M' => 'L'
    'm' => 'l'
    'Z' | 'z' => none
    else => command
  }
}

fn Reader.is_done(self) -> Bool { @input.is_at_end() and not @is_after_comma }

fn Reader.command(edit self) -> u8? {
  letter = try @input.skip_to_token()
  if @is_after_comma or not letter.is_letter() { return none }
  _ = @input.next()
  letter
}

// Reads one command's numbers. A move has no piece.
fn Reader.follow(edit self, command: u8) -> Piece? {
  (from, detour) = (@place, @detour)
  base = if command is 'a'..='z' { from } else { origin }
  @detour += base.length()
  handle = replace(edit @handle, :absent)
  piece = match command.lower_ascii() {
    'm' => {
      @place = @point(base)
      @subpath_start = @place
      return none
    }
    'z' => line(from, @subpath_start)
    'l' => line(from, @point(base))
    'h' => line(from, Vector { ..from, x: base.x + @number() })
    'v' => line(from, Vector { ..from, y: base.y + @number() })
    'c' => @cubic(@point(base), base)
    's' => @cubic(if handle is :cubic(last) { last.toward(from, 2.0) } else { from }, base)
    'q' => @quadratic(@point(base), base)
    't' => @quadratic(if handle is :quadratic(last) { last.toward(from, 2.0) } else { from }, base)
    'a' => {
      options = ArcOptions {
        radii: @point(origin),
        tilt: @number(),
        is_large: @flag(),
        is_clockwise: @flag(),
      }

      // A relative arc's end is measured from its start, so no detour comes between them.
      arc(from, @point(base), options, detour_between: if command == 'A' { detour } else { 0.0 })
    }
    else => fail BrokenPath {}
  }

  @place = piece.to
  Piece { ..piece, detour }
}

fn Reader.cubic(edit self, first: Vector, base: Vector) -> Piece {
  (second, to) = (@point(base), @point(base))
  @handle = :cubic(second)
  Piece { from: @place, to, course: :cubic(first, second) }
}

// Every quadratic curve is also a cubic one.
fn Reader.quadratic(edit self, control: Vector, base: Vector) -> Piece {
  to = @point(base)
  @handle = :quadratic(control)
  (first, second) = (@place.toward(control, 2.0 / 3.0), to.toward(control, 2.0 / 3.0))
  Piece { from: @place, to, course: :cubic(first, second) }
}

fn Reader.point(edit self, base: Vector) -> Vector {
  Vector { x: base.x + @number(), y: base.y + @number() }
}

fn Reader.number(edit self) -> F64 {
  number = read_number(edit @input) else fail BrokenPath {}
  @is_after_comma = skip_separator(edit @input)
  number
}

// A flag is one digit, and needs nothing to part it from the next number.
fn Reader.flag(edit self) -> Bool {
  is_set = @input.eat("1")
  if not is_set and not @input.eat("0") { fail BrokenPath {} }
  @is_after_comma = skip_separator(edit @input)
  is_set
}
