// A trial fills a server with quotes, and starts it again with the same settings. Its jobs must
// still be cut, reported and canceled, and a member must still be shut out.
import exec
import io
import json
import tasks
import unix
import web
import ./sample_jobs { zigzags }
import ./server_helpers { call, least_memory, new_member, send, set_up, start, stop_cleanly }

pub data Trial {
  memory: Literal = least_memory,
  member_count: Int = 8,
  job: Text,
  signal: unix.SignalKind = :term,
  least_taken: Int = 4,
  are_sent_together: Bool = false,
}

data Quoted { member: Int, member_id: Text, id: Text, total_ms: Int }

fn quoted_in(response: web.Response, member: Int) -> Quoted {
  reply = json.parse(response.body)
  Quoted {
    member,
    member_id: reply.at("member_id").text(),
    id: reply.at("id").text(),
    total_ms: reply.at("quote").at("total_ms").int(),
  }
}

// The members take turns until one gets 507.
fn fill_in_turn(members: [web.Client], job: Str) -> List<Quoted> {
  var jobs = List<Quoted>()
  loop {
    member = jobs.size % members.size
    response = send(members[member], "POST", "/jobs", job)
    if response.status == 507 { return jobs }
    if response.status != 201 { panic("a quote got {response.status}") }
    jobs.push(quoted_in(response, member))
  }
}

// All of the members ask at once, so several may find room for just one. They ask again until
// nobody gets a quote, since an overloaded server may also drop requests that it has room for.
fn fill_together(members: [web.Client], job: Str) -> List<Quoted> {
  var jobs = List<Quoted>()
  loop {
    count = jobs.size
    responses = tasks.map(members, member => send(member, "POST", "/jobs", job))
    for member, response in responses {
      if response.status == 201 { jobs.push(quoted_in(response, member)) }
    }

    if jobs.size == count { return jobs + fill_in_turn(members, job) }
  }
}

// A server that has just started may be rewriting its journal, and keeps removed rows until then.
fn wait_for_room(member: web.Client) {
  for _ in 0..200 {
    if send(member, "POST", "/jobs", zigzags(1)).status == 201 { return }
    _ = tasks.sleep(100ms)
  }

  panic("the jobs take more room than they did before the restart")
}

pub fn run_all(trials: [Trial]) {
  for number, trial in trials {
    Log.line("trial {number}")
    run(trial)
  }
}

fn run(trial: Trial) {
  var server = start(trial.memory)
  (sam, machine) = set_up()
  members = List.filled_by(trial.member_count, i => new_member(sam, "member{i}", 100_000))
  jobs = if trial.are_sent_together {
    fill_together(members, trial.job)
  } else {
    fill_in_turn(members, trial.job)
  }

  if jobs.size < trial.least_taken { panic("only {jobs.size} jobs were taken") }
  for job in jobs[..2] {
    _ = call(members[job.member], "POST", "/jobs/{job.id}/accept", "", 200)
  }

  _ = call(machine, "POST", "/jobs/{jobs[0].id}/start", "", 200)

  _ = exec.stop(server, trial.signal, 30s)
  server = start(trial.memory)
  _ = call(machine, "GET", "/jobs/{jobs[1].id}/layers", "", 200)
  done = call(machine, "PUT", "/jobs/{jobs[0].id}/runs/1", `{"outcome":"finished"}`, 200)
  if done.at("charged_ms").int() != jobs[0].total_ms { panic("the charge isn't the quote") }
  _ = call(members[jobs[2].member], "POST", "/jobs/{jobs[2].id}/cancel", "", 200)
  _ = call(sam, "PUT", "/members/{jobs[3].member_id}/access", `{"shut_out":true}`, 200)

  // The server was only just full, so that has made room.
  if not trial.are_sent_together { wait_for_room(sam) }
  stop_cleanly(server, 30s)
  io.remove_tree("data")
}
