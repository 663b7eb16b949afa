import server/scenarios
import ./workshop { accepted_job, ended, enroll, log_in, new_machine, run, with_server }

test "each list of jobs has every job once, in order, across its pages" with scenarios {
  with_server(() => {
    (sam, ann, machine) = (log_in("sam"), enroll("ann", 2), new_machine())
    paths = List.filled_by(3, _ => accepted_job(ann))
    for path in paths.reversed() {
      _ = run(machine, path, ended("fault", 0, 50))
      expect ann.post("{path}/resume", "").status() == 200
    }

    (client, list, expected) = each(
      (ann, "/jobs", paths.reversed()),
      (sam, "/faults", paths.reversed()),
      (machine, "/queue", paths),
    )

    first = client.get("{list}?limit=2")
    second = client.get("{list}?limit=2&from={first.text_at("next")}")
    expect second.json_at("next") == "null"
    listed = [first, second].flat_map(page => {
      List.filled_by(page.int_at("jobs.size"), i => "/jobs/{page.text_at("jobs.{i}.id")}")
    })

    expect listed == expected
  })
}

test "a page of any list may be asked to have 1 to 200 items" with scenarios {
  with_server(() => {
    sam = log_in("sam")
    for list in ["/jobs", "/queue", "/faults", "/members"] {
      statuses = [0, 1, 200, 201].map(limit => sam.get("{list}?limit={limit}").status())
      expect statuses == [400, 200, 200, 400]
    }
  })
}
