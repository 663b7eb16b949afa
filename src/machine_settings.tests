import server/scenarios
import ./workshop { log_in, sign_up, with_server }

test "a steward changes some settings, and the rest stay" with scenarios {
  with_server(() => {
    (sam, ann) = (log_in("sam"), sign_up("ann"))
    expect sam.patch("/settings", `{"wear_above_power":70}`).status() == 200
    expect sam.patch("/settings", `{"travel_speed":250}`).status() == 200
    expect sam.patch("/settings", `{"acceleration":0}`).status() == 400
    expect ann.patch("/settings", `{"wear_percent_at_full_power":0}`).status() == 403

    shown = ann.get("/settings")
    expect shown.int_at("wear_above_power") == 70 and shown.int_at("travel_speed") == 250
    expect shown.int_at("acceleration") == 2000
    expect shown.int_at("wear_percent_at_full_power") == 100
  })
}
