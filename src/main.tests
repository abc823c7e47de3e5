// These tests run the real server on a simulated network, disk and clock.
import server/scenarios { TestClient, anonymous, as_user }

with scenarios

fn with_server(scene: fn()) {
  scenarios.run(main, settings: ["OFFICE_NAME=office", "OFFICE_PASSWORD=office password"], scene)
}

fn sign_up(name: Str) -> TestClient {
  as_user(name).with_login(anonymous().post("/join", "name={name}&password={name}+password", :form))
}

fn log_in(name: Str) -> TestClient {
  as_user(name)
    .with_login(anonymous().post("/login", "name={name}&password={name}+password", :form))
}

test "only the office creates a department" {
  with_server(() => {
    tax = `{"name":"Tax"}`
    expect anonymous().post("/departments", tax).status() == 401
    expect sign_up("ann").post("/departments", tax).status() == 403

    office = log_in("office")
    expect office.post("/departments", `{"name":" "}`).status() == 400
    expect office.post("/departments", tax).text_at("name") == "Tax"
  })
}
