// These tests run the real server on a simulated network, disk and clock.
import json
import server/access_test { Customer }
import server/request_search
import server/scenarios { Reply, TestClient, anonymous, as_user, kill, start }
import ./samples { small_layout }

with scenarios

fn with_server(scene: fn()) {
  scenarios.run(main, settings: ["CHAIR_NAME=almaz", "CHAIR_PASSWORD=almaz password"], scene)
}

fn enter(path: Str, name: Str) -> TestClient {
  as_user(name).with_login(anonymous().post(path, "name={name}&password={name}+password", :form))
}

fn the_chair() -> TestClient { enter("/login", "almaz") }
fn new_teacher(name: Str) -> TestClient { enter("/join", name) }

fn edition_body() -> Text {
  json.object().put("title", "Maths").put("layout", small_layout()).finish()
}

test "the chair adds an edition, once for each idempotency key" {
  with_server(() => {
    chair = the_chair().with_header("idempotency-key", "k")
    id = chair.post("/editions", edition_body()).text_at("id")
    kill()
    start([])
    expect chair.post("/editions", edition_body()).text_at("id") == id
  })
}

test "measurements that make no sense are refused" {
  with_server(() => {
    chair = the_chair()
    for (good, bad) in [
      (`"line_width":95`, `"line_width":0`),
      (`"line_width":95`, `"line_width":2501`),
      (`"lines_per_page":3`, `"lines_per_page":0`),
      (`"tightest":5`, `"tightest":16`),
      (`"a":10`, `"a":-1`),
      (`"a":10`, `"a":10,"ab":10`),
    ] {
      expect chair.post("/editions", edition_body().replace(good, bad)).status() == 400
    }
  })
}

fn set_up_school(name: Str) -> Customer {
  (chair, teacher) = (the_chair(), new_teacher(name))
  expect chair.post("/editions", edition_body()).status() == 201
  Customer { people: [teacher], staff: [chair], staff_only: ["POST /editions"] }
}

// Everyone shares the same books, so this tests the roles.
test "each route refuses the roles below its own" {
  set_time_limit(5m)
  access_test.run(with_server, set_up_school, [:shared("/*")])
}

test "no sequence of requests breaks a rule" (seed: request_search.Seed) {
  request_search.run(with_server, seed, set_up_school)
}
