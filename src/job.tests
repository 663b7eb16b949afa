import ./drawing { Layer }
import ./meter { Along }
import ./pricing { Settings }
import ./shapes { line }

// Two passes of a 100 mm line. Each takes 10,005 ms, with 483 ms of travel before the second.
fn strip() -> Plan {
  layer = Layer { speed: 10.0, power: 50, passes: 2, segments: [line(0.0, 0.0, 100.0, 0.0)] }
  Plan { layers: [layer], meter: pricing.meter_for(Settings {}, [layer]) }
}

fn running(plan: Plan = strip()) -> Job {
  var job = Job("strip", "plywood", plan, Moment.epoch())
  job.accept(job.quote.total_ms)
  job.start()
  job
}

fn stop_at(pass: Size, along_mm: Along) -> Stop {
  Stop { at: Position { layer: 0, pass, segment: 0, along_mm } }
}

fn Job.report(edit self, report: Report) {
  @end_run(strip().meter, report, :machine, Moment.epoch())
}

fn Job.restart(edit self) {
  @resume()
  @start()
}

test "a quote fits only if all of it is available" {
  var job = Job("strip", "plywood", strip(), Moment.epoch())
  expect job.accept(20_492) fails error.Error { status: 409, .. }
  expect job.start() fails error.Error { status: 409, .. }
  job.accept(20_493)
}

test "a job that's stopped and resumed costs the same as one that isn't" {
  var job = running()
  job.report(:stopped(stop_at(0, 40)))
  expect job.charged_ms() == 4002 and job.held_ms() == 16_491

  job.restart()
  job.report(:fault(stop_at(1, 20)))
  job.restart()
  job.report(:finished)
  expect job.runs.map(run => run.charge_ms) == [4002, 8487, 8004]
  expect job.charged_ms() == 20_493 and job.held_ms() == 0
}

test "a run that stops short of an earlier one is free, and the job keeps its place" {
  var job = running()
  job.report(:stopped(stop_at(0, 40)))
  job.restart()
  job.report(:stopped(stop_at(0, 39)))
  expect job.charged_ms() == 4002 and job.reached == stop_at(0, 40).at
}

// Three layers like the strip's. The second and the third each begin with 483 ms of travel.
fn three_strips() -> Plan {
  layers = List.filled(3, strip().layers[0])
  Plan { layers, meter: pricing.meter_for(Settings {}, layers) }
}

test "a job pays for the layer that it skips to and the travel to it, and not for what it skipped" {
  plan = three_strips()
  var job = running(plan)
  job.end_run(plan.meter, :stopped(stop_at(0, 40)), :machine, Moment.epoch())
  job.skip_to(2, 3)
  job.restart()
  job.end_run(plan.meter, :finished, :machine, Moment.epoch())
  expect job.runs.map(run => run.charge_ms) == [4002, 483 + 20_493]
}

test "a job skips only to a later layer that it has" {
  var job = running(three_strips())
  job.skip_to(1, 3)
  layer = each(Int.min_value(), -1, 0, 1, 3, Int.max_value())
  expect job.skip_to(layer, 3) fails error.Error { status: 422, .. }
  expect job.reached == Position { layer: 1, pass: 0, segment: 0, along_mm: 0 }
}

test "a report from beyond the path is refused, and the run goes on" {
  var job = running()
  expect job.report(:stopped(each(stop_at(2, 0), stop_at(0, 101)))) fails error.Error {
    status: 422,
    ..,
  }

  expect job.current_run() == 1
}

test "a job is canceled only once it has stopped, and what it has cut is still charged" {
  var job = running()
  expect job.cancel() fails error.Error { status: 409, .. }
  job.report(:stopped(stop_at(0, 40)))
  job.cancel()
  expect job.charged_ms() == 4002 and job.held_ms() == 0
  expect job.resume() fails error.Error { status: 409, .. }
}

test "only a running job's run can end" {
  var job = Job("strip", "plywood", strip(), Moment.epoch())
  report: Report = each(:finished, :stopped(stop_at(0, 40)), :fault(stop_at(0, 40)))
  expect job.report(report) fails error.Error { status: 409, .. }
  job.accept(20_493)
  expect job.report(report) fails error.Error { status: 409, .. }
  job.start()
  job.report(report)
  expect job.report(report) fails error.Error { status: 409, .. }
  expect job.runs.size == 1
}

test "a month ends at midnight in UTC" {
  (moment, month) = each(
    ("2027-03-31T23:59:59.999Z", "2027-03"),
    ("2027-04-01T00:00:00Z", "2027-04"),
    ("2027-12-31T19:00:00-05:00", "2028-01"),
    ("2028-02-29T23:59:59Z", "2028-02"),
    ("9999-12-31T23:59:59Z", "9999-12"),
  )

  expect "{month_of(time.parse(moment) else panic("that's a time"))}" == month
}
