// The route that quotes a job from an SVG file. Only the converted drawing is kept.
import error
import json { Json }
import semaphore
import tasks
import server/http { Request, Response, SignedIn }
import server/verbs { Verbs }
import ./allowances
import ./drawing { Layer, Passes, Power, Speed, Vector }
import ./materials { MaterialName }
import ./quotes { JobName, NewJob, whole_drawing }
import ./state { database }
import ./svg/color
import ./svg/document { Palette }
import ./svg/refusal { Refusal }

pub fn add_routes(edit router: http.Router<Text>) {
  router.with(whole_drawing, group => {
    group.with_errors(show_refusal, inner => inner.write("POST /jobs/svg", submit))
  })
}

// What to do with the shapes of one color.
data Choice { color: Text, speed: Speed?, power: Power?, passes: Passes?, skip: Bool = false }
data NewSvgJob is Json { name: JobName, material: MaterialName, svg: Text, layers: List<Choice> }

// Files take turns to be converted, since one can take 50 MB until it has been.
pub locked port Conversions = semaphore.Semaphore

fn submit(caller: SignedIn<Text>, request: Request, body: http.Later<NewSvgJob>) -> Response {
  // Anyone can make an account, so only those with an allowance get a turn.
  now = Clock.now()
  _ = database.read(request, state => allowances.balance(state, caller.id, now))

  (job, size) = semaphore.with_permit(Conversions, () => {
    new = body.read()
    request.compute(() => convert(new))
  }) catch tasks.CancelReason(_) {
    fail error.unavailable("too many files are waiting")
  }

  quotes.quote(caller, request, job, size_mm: (size.x.round_to(3), size.y.round_to(3)))
}

// Also returns the size of what's cut.
fn convert(new: NewSvgJob) -> (NewJob, Vector) {
  palette = palette_of(new.layers)
  layers = document.convert(new.svg, palette) catch e { fail as_error(e) }
  size = drawing.size_of(layers) else panic("a file with nothing to cut is refused")
  (NewJob { name: new.name, material: new.material, layers }, size)
}

fn palette_of(choices: [Choice]) -> Palette {
  var palette: Palette = Map()
  for i, choice in choices {
    stroke = color.parse(choice.color) else fail error.bad_request(
      "Layer {i}'s color must be #rgb, #rrggbb, rgb(), a CSS name or none."
    )
    if palette.has(stroke) { fail error.bad_request("Layer {i}'s color is listed twice.") }
    if stroke is :no_stroke and not choice.skip {
      fail error.bad_request("The color none can only be skipped.")
    }

    palette[stroke] = match (choice.skip, choice.speed, choice.power, choice.passes) {
      (true, none, none, none) => none
      (false, some(speed), some(power), some(passes)) => Layer {
        speed,
        power,
        passes,
        segments: [],
      }
      else => fail error.bad_request(
        "Layer {i} needs either a speed, power and passes, or to be skipped."
      )
    }
  }

  palette
}

// An error's own message is logged, so one that quotes the file goes beside it.
fn as_error(refusal: Refusal) -> error.Error {
  failure = error.new(refusal.reason.status, code: "{refusal.reason}")
  error.with_sentence(failure, `{message}`, [("message", refusal.message)])
}

fn show_refusal(_: Request, failure: error.Error) -> Response {
  some((_, [("message", message)])) = failure.sentence() else fail failure
  http.json(
    failure.status,
    json.object().put("error", failure.client_code()).put("message", message).finish(),
  )
}
