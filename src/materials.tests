import server/scenarios { anonymous, kill, start }
import ./workshop { log_in, sign_up, with_server }

test "a steward's limits are shown to members, and survive a crash" with scenarios {
  with_server(() => {
    (sam, ann) = (log_in("sam"), sign_up("ann"))
    expect sam.put("/materials/acrylic-3mm", `{"max_power":55}`).status() == 200
    expect sam.delete("/materials/plywood").status() == 204
    expect sam.delete("/materials/plywood").status() == 404

    kill()
    start([])
    expect ann.get("/materials").json_at("materials") == `[{"name":"acrylic-3mm","max_power":55}]`
    expect anonymous().get("/materials").status() == 401
  })
}

test "a limit needs a steward, a plain name and a real percentage" with scenarios {
  with_server(() => {
    sam = log_in("sam")
    expect sign_up("ann").put("/materials/plywood", `{"max_power":100}`).status() == 403
    expect sam.put("/materials/Plywood", `{"max_power":100}`).status() == 400
    expect sam.put("/materials/plywood", `{"max_power":101}`).status() == 400
    expect sam.put("/materials/plywood", `{"max_power":0}`).status() == 400
  })
}
