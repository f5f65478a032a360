// These tests run the real server on a simulated network, disk and clock.
import server/scenarios { TestClient, anonymous, as_user, day, wait }

with scenarios

fn with_server(scenario: fn()) {
  scenarios.run(main, settings: ["ADMIN_NAME=boss", "ADMIN_PASSWORD=boss password"], scenario)
}

fn sign_up(name: Str) -> TestClient {
  as_user(name).with_login(anonymous().post("/join", "name={name}&password={name}+password", :form))
}

fn log_in(name: Str) -> TestClient {
  as_user(name)
    .with_login(anonymous().post("/login", "name={name}&password={name}+password", :form))
}

test "only staff add a bill" {
  with_server(() => {
    bill = `{"name":"HB 1"}`
    expect anonymous().post("/bills", bill).status() == 401
    expect sign_up("ann").post("/bills", bill).status() == 403
    expect log_in("boss").post("/bills", bill).text_at("name") == "HB 1"
    expect log_in("boss").post("/bills", `{"name":" "}`).status() == 400
  })
}

test "an old session needs the password to delete the account" {
  with_server(() => {
    ann = sign_up("ann")
    wait(day)
    expect ann.delete("/me").status() == 403
    expect ann.call("DELETE", "/me", `{"password":"ann password"}`).status() == 204
  })
}
