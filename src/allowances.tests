import server/scenarios
import ./workshop { id_of, log_in, sign_up, with_server }

test "an account has no allowance until a steward gives it one" with scenarios {
  with_server(() => {
    ann = sign_up("ann")
    expect ann.get("/allowance").text_at("error") == "not_enrolled"
    expect ann.put("/members/{id_of("ann")}/allowance", `{"monthly_minutes":9}`).status() == 403
    expect ann.get("/members").status() == 403

    workshop.set_allowance("ann", 90)
    expect ann.get("/allowance").int_at("allowance_ms") == 5_400_000
  })
}

test "an allowance needs a real member and a real number" with scenarios {
  with_server(() => {
    sam = log_in("sam")
    expect sam.put("/members/nobody/allowance", `{"monthly_minutes":9}`).status() == 404
    expect sam.put("/members/{id_of("sam")}/allowance", `{"monthly_minutes":-1}`).status() == 400
  })
}
