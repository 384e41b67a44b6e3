// Runs the real server on a simulated network, disk and clock. The tests here try every route, and
// those in scenes/ each have a topic.
import server/access_test { Customer }
import server/request_search
import server/scenarios
import ./scenes/helpers {
  add_edition, draft_two, edition_body, hand_over, id_of, new_member, new_teacher, printed_book,
  release, renew_password, the_chair,
}

with scenarios

pub fn with_server(scene: fn()) {
  scenarios.run(main, settings: ["CHAIR_NAME=almaz", "CHAIR_PASSWORD=almaz password"], scene)
}

// Earlier builds added a chair and left the others, as this does with the name in OLD_NAME.
fn add_chair_the_old_way() {
  with saved_state.Store = database.open() {
    members.add_admin_from_env("OLD_NAME", "OLD_PASSWORD", database, access.chair_role)
    database.close()
  }
}

fn main_on_old_data() -> u8 {
  add_chair_the_old_way() catch _ { return 1 }
  main()
}

pub fn with_old_chairs(scene: fn()) { scenarios.run(main_on_old_data, scene) }

fn set_up_school(name: Str) -> Customer {
  (chair, teacher) = (the_chair(), renew_password(new_teacher(name)))
  (member, _) = new_member(chair, "{name}member")
  edition = add_edition(chair)
  expect chair.post("/editions", edition_body().replace("consecutive", "folded")).status() == 201
  expect chair.post("/editions", printed_book).status() == 201
  draft_two(member, edition)
  expect release(chair, edition).status() == 201
  expect hand_over(chair, id_of("almaz")).status() == 204
  Customer {
    people: [member, teacher],
    staff: [chair],
    staff_only: ["POST /editions", "POST /editions/:id/printings", "/committee/*", "/chair/*"],
    refused: [(teacher, "/editions/:id/corrections/*"), (teacher, "/editions/:id/plan/*")],
  }
}

// Everyone shares the same books, so this tests the roles.
test "each route refuses the roles below its own" {
  set_time_limit(5m)
  access_test.run(with_server, set_up_school, [:shared("/*")])
}

test "no sequence of requests breaks a rule" (seed: request_search.Seed) {
  request_search.run(with_server, seed, set_up_school)
}
