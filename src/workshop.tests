// Helpers for the scenes, which run the real server on a simulated network, disk and clock.
import server/scenarios { TestClient, anonymous, as_user }
import ./main

// Starts the server with one steward, Sam, who allows plywood at up to 80% power.
pub fn with_server(scene: fn()) {
  scenarios.run(main.main, settings: ["STEWARD_NAME=sam", "STEWARD_PASSWORD=sam password"], () => {
    expect log_in("sam").put("/materials/plywood", `{"max_power":80}`).status() == 200
    scene()
  })
}

pub fn sign_up(name: Str) -> TestClient {
  as_user(name).with_login(anonymous().post("/join", "name={name}&password={name}+password", :form))
}

pub fn log_in(name: Str) -> TestClient {
  as_user(name)
    .with_login(anonymous().post("/login", "name={name}&password={name}+password", :form))
}
