// These tests run the real server on a simulated network, disk and clock.
import server/access_test { Customer }
import server/request_search
import server/scenarios { TestClient, anonymous, as_user, day, kill, start, wait }

fn with_server(scene: fn()) {
  scenarios.run(main, settings: ["ADMIN_NAME=chief", "ADMIN_PASSWORD=chief password"], scene)
}

fn sign_up(name: Str) -> TestClient {
  as_user(name).with_login(anonymous().post("/join", "name={name}&password={name}+password", :form))
}

fn log_in(name: Str) -> TestClient {
  as_user(name)
    .with_login(anonymous().post("/login", "name={name}&password={name}+password", :form))
}

const yoruba = `{"name":"Yorùbá"}`

test "an editor supplies a language, which survives a crash" with scenarios {
  with_server(() => {
    editor = log_in("chief")
    expect anonymous().put("/languages/yo", yoruba).status() == 401
    expect sign_up("ann").put("/languages/yo", yoruba).status() == 403
    added = editor.put("/languages/yo", yoruba)
    expect added.status() == 201 and added.int_at("max_unreadable_percent") == 10

    kill()
    start([])
    expect editor.put("/languages/yo", yoruba).status() == 200
  })
}

test "an old session needs the password to delete the account" with scenarios {
  with_server(() => {
    ann = sign_up("ann")
    wait(day)
    expect ann.delete("/me").status() == 403
    expect ann.call("DELETE", "/me", `{"password":"ann password"}`).status() == 204
  })
}

// A customer is one adult. The tests below find each route by themselves.
fn set_up_customer(name: Str) -> Customer {
  (editor, adult) = (log_in("chief"), sign_up(name))
  _ = editor.put("/languages/yo", yoruba)
  Customer { people: [adult], staff: [editor], staff_only: ["PUT /languages/:code"] }
}

test "each route keeps adults apart" with scenarios {
  set_time_limit(5m)
  access_test.run(with_server, set_up_customer)
}

// This fails if a generated request breaks a rule in state.stet, causes a panic or gets a 500.
test "no sequence of requests breaks a rule" (seed: request_search.Seed) with scenarios {
  request_search.run(with_server, seed, set_up_customer)
}
