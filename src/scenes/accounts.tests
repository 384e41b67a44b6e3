// Tests who can sign in, who is on the committee and who is the chair.
import json
import tasks
import server/scenarios { Reply, TestClient, anonymous, as_user, kill, power_loss, start, wait }
import ../main { with_server, with_old_chairs }
import ./helpers {
  account_of, add_edition, change_password, draft, example_edition, hand_over, id_of, new_member,
  new_teacher, release, release_at, the_chair,
}

with scenarios

// Almaz is the chair, the others are teachers, and the example edition is at its first printing.
data School { almaz: TestClient, bekele: TestClient, chaltu: TestClient, edition: Text }

const everyone: [Str] = ["almaz", "bekele", "chaltu"]

fn with_school(scene: fn(School)) {
  with_server(() => {
    (almaz, bekele, chaltu) = (the_chair(), new_teacher("bekele"), new_teacher("chaltu"))
    scene(School { almaz, bekele, chaltu, edition: add_edition(almaz, example_edition) })
  })
}

fn start_as(name: Str) {
  kill()
  start(["CHAIR_NAME={name}", "CHAIR_PASSWORD={name} password"])
}

fn roles_of(names: [Str]) -> List<Int> { names.map(name => account_of(name).int_at("role")) }

fn log_in_with(name: Str, password: Str) -> Reply {
  anonymous().post("/login", json.object().put("name", name).put("password", password).finish())
}

fn statuses_for(clients: [TestClient]) -> List<Int> {
  clients.map(client => client.get("/editions").status())
}

// Tokens and passwords

test "a token stops working once it's logged out, and the account's others don't" {
  with_server(() => {
    (ended, other) = (the_chair(), the_chair())
    edition = add_edition(other, example_edition)
    expect ended.post("/logout", "").status() == 204
    if each(false, true) {
      power_loss()
      start([])
    }

    expect release_at(ended, edition, 1).status() == 401
    expect other.get(edition).int_at("latest_printing") == 1
    expect release_at(other, edition, 1).status() == 201
  })
}

test "a new password ends the old one, and all of that account's earlier tokens" {
  with_school((School { almaz, bekele, .. }) => {
    login = account_of("bekele")
    earlier = [bekele, as_user("bekele").with_login(login)]
    expect change_password(bekele, "wrong password", "another long password").status() == 403
    expect change_password(bekele, "bekele password", "abc").status() == 400
    expect statuses_for(earlier) == [200, 200]

    changed = change_password(bekele, "bekele password", "another long password")
    expect changed.status() == 200
    expect changed.body == login.body.replace(login.text_at("token"), changed.text_at("token"))
    if each(false, true) {
      power_loss()
      start([])
    }

    expect statuses_for([as_user("bekele").with_login(changed), almaz]) == [200, 200]
    expect statuses_for(earlier) == [401, 401]
    expect log_in_with("bekele", "bekele password").status() == 401
    expect log_in_with("bekele", "another long password").status() == 200
  })
}

test "a new password has to meet the rule for joining" {
  with_school((School { bekele, .. }) => {
    (password, status) = each(
      ("", 400),
      ("ሰባት ፊደል", 400),
      ("ስምንት ፊደል", 200),
      ("password", 400),
      ("ሀa".repeat(1_024), 200),
      ("ሀa".repeat(1_024) + "a", 400),
    )

    joining = json.object().put("name", "dawit").put("password", password).finish()
    expect anonymous().post("/join", joining).status() == status
    expect change_password(bekele, "bekele password", password).status() == status
  })
}

test "the chair's new password outlasts a restart, and is the one that hands over" {
  with_school((School { almaz, edition, .. }) => {
    changed = change_password(almaz, "almaz password", "another long password")
    start_as("almaz")
    expect account_of("almaz").status() == 401 and release_at(almaz, edition, 1).status() == 401

    chair = as_user("almaz").with_login(changed)
    expect hand_over(chair, id_of("bekele")).status() == 403
    expect hand_over(chair, id_of("bekele"), "another long password").status() == 204
  })
}

test "a retry of joining or of a new password is refused, and logging in then works" {
  with_server(() => {
    joiner = anonymous().with_header("idempotency-key", "k")
    body = json.object().put("name", "bekele").put("password", "bekele password").finish()
    expect joiner.post("/join", body).status() == 200
    expect joiner.post("/join", body).status() == 409

    bekele = as_user("bekele").with_login(account_of("bekele")).with_header("idempotency-key", "k")
    expect change_password(bekele, "bekele password", "another long password").status() == 200
    expect change_password(bekele, "bekele password", "another long password").status() == 401
    expect log_in_with("bekele", "another long password").status() == 200
  })
}

test "a thief who races a change of password is left with no token" {
  with_school((School { bekele, .. }) => {
    replies = simulate(only: [], () => tasks.map_index(3, index => {
      if index == 2 { return account_of("bekele") }
      change_password(bekele, "bekele password", "new password {index}")
    }))

    winner = replies.find_where(reply => reply.status() == 200) else panic("one change works")
    expect winner < 2 and replies[1 - winner].status() != 200
    for index, reply in replies {
      if reply.status() != 200 { continue }
      expect statuses_for([as_user("bekele").with_login(reply)])
        == [if index == winner { 200 } else { 401 }]
    }

    expect log_in_with("bekele", "new password {winner}").status() == 200
  })
}

// The committee, and handing over the chair

test "the chair appoints and dismisses members, and stays the chair" {
  with_server(() => {
    chair = the_chair()
    (member, seat) = new_member(chair, "bekele")
    expect account_of("bekele").int_at("role") == 1
    expect member.delete(seat).status() == 403
    expect chair.delete(seat).status() == 204
    expect account_of("bekele").int_at("role") == 0
    expect chair.put("/committee/nobody", "").status() == 404
    expect chair.delete("/committee/{account_of("almaz").text_at("id")}").status() == 403
  })
}

test "a chair who hands over is a teacher at once, and their corrections stay open" {
  with_school((School { almaz, bekele, edition, .. }) => {
    expect draft(almaz, edition, 1, "ሦስት", "አምስት").status() == 201
    expect hand_over(almaz, id_of("bekele")).status() == 204
    expect release_at(almaz, edition, 2).status() == 403
    expect almaz.get("{edition}/plan").status() == 403
    expect almaz.put("/committee/{id_of("chaltu")}", "").status() == 403
    expect almaz.get("{edition}/printings/1").status() == 200

    expect bekele.get("{edition}/plan").text_at("fitted.0.replace") == "አምስት"
    expect release_at(bekele, edition, 2).status() == 201
    expect bekele.put("/committee/{id_of("almaz")}", "").status() == 204
    expect almaz.get("{edition}/plan").status() == 200
  })
}

test "a handover takes the chair, their password and an account, which may be their own" {
  with_school((School { almaz, chaltu, edition, .. }) => {
    for password in ["wrong password", "bekele password", ""] {
      expect hand_over(almaz, id_of("bekele"), password).status() == 403
    }

    expect almaz.put("/chair/{id_of("bekele")}", `{}`).status() == 400
    expect hand_over(almaz, "nobody").status() == 404
    expect almaz.put("/committee/{id_of("chaltu")}", "").status() == 204
    expect hand_over(chaltu, id_of("chaltu")).status() == 403
    expect hand_over(chaltu, id_of("chaltu"), "almaz password").status() == 403
    expect roles_of(everyone) == [2, 0, 1]

    expect hand_over(almaz, id_of("almaz")).status() == 204
    expect roles_of(everyone) == [2, 0, 1]
    expect release(almaz, edition).status() == 201
  })
}

test "of two handovers at once, one names the chair and the other is refused" {
  with_school((School { almaz, .. }) => {
    ids = [id_of("bekele"), id_of("chaltu")]
    statuses = simulate(only: [], () => tasks.map(ids, id => hand_over(almaz, id).status()))
    expect statuses.sorted() == [204, 403]
    expect roles_of(everyone) == if statuses[0] == 204 { [0, 2, 0] } else { [0, 0, 2] }
  })
}

test "whatever fails in two handovers, there's one chair, and a 204 names them" {
  with_school((School { almaz, .. }) => {
    ids = [id_of("bekele"), id_of("chaltu")]
    replies = simulate(() => tasks.map(ids, id => hand_over(almaz, id)))
    roles = roles_of(everyone)
    expect roles.sorted() == [0, 0, 2]
    for index, reply in replies {
      if reply.end is :status(204) { expect roles[1 + index] == 2 }
    }
  })
}

test "a request that's still arriving when its chair hands over is refused" {
  with_school((School { almaz, edition, .. }) => {
    // After a few seconds, the library looks at the caller again and drops the request itself.
    (delay, refusals) = each((2s, [403, 403, 403, 403]), (10s, [503, 503, 401, 503]))
    (heir, other, slow) = (id_of("bekele"), id_of("chaltu"), almaz.with_slow_body(delay))
    statuses = tasks.map_index(5, index => match index {
      0 => release_at(slow, edition, 1).status()
      1 => slow.put("/committee/{other}", `{}`).status()
      2 => slow.post("/editions", example_edition).status()
      3 => hand_over(slow, other).status()
      else => {
        wait(1s)
        hand_over(almaz, heir).status()
      }
    })

    expect statuses[..4] == refusals and statuses[4] == 204
    expect roles_of(everyone) == [0, 2, 0] and almaz.get(edition).int_at("latest_printing") == 1
  })
}

// Naming the chair at a start

test "a start with a new name leaves the former chair a teacher, even if signed in" {
  with_server(() => {
    almaz = the_chair()
    edition = add_edition(almaz, example_edition)
    start_as("bekele")
    expect release_at(almaz, edition, 1).status() == 403
    expect roles_of(["almaz", "bekele"]) == [0, 2]
  })
}

test "a start with a new name and a password that's too short leaves the chair in place" {
  with_server(() => {
    start(["CHAIR_NAME=dawit", "CHAIR_PASSWORD=abc"])
    expect roles_of(["almaz"]) == [2]
    start_as("dawit")
    expect roles_of(["almaz", "dawit"]) == [0, 2]
  })
}

test "whatever fails in a start with a new name, it ends with that one chair" {
  with_server(() => {
    simulate(() => start_as("dawit"))
    start([])
    expect roles_of(["almaz", "dawit"]) == [0, 2]
  })
}

test "a restart never undoes a handover, and only a new name makes a chair" {
  with_school((School { almaz, bekele, edition, .. }) => {
    expect hand_over(almaz, id_of("bekele")).status() == 204
    start_as("almaz")
    expect roles_of(everyone) == [0, 2, 0]

    start_as("dawit")
    expect release_at(bekele, edition, 1).status() == 403
    expect roles_of(everyone) == [0, 0, 0] and roles_of(["dawit"]) == [2]

    for name in ["chaltu", "Chaltu", "almaz"] {
      start(["CHAIR_NAME={name}", "CHAIR_PASSWORD=another long password"])
      expect roles_of(everyone) == [0, 0, 0] and roles_of(["dawit"]) == [2]
    }
  })
}

test "old data keeps its several chairs until one is named" {
  with_old_chairs(() => {
    for name in everyone { start(["OLD_NAME={name}", "OLD_PASSWORD={name} password"]) }
    start_as("almaz")
    (almaz, (_, seat)) = (the_chair(), new_member(the_chair(), "tigist"))
    expect almaz.delete(seat).status() == 204 and hand_over(almaz, "nobody").status() == 404
    expect roles_of(everyone) == [2, 2, 2]

    heir = each("almaz", "bekele", "tigist", "dawit")
    if heir == "dawit" {
      start_as(heir)
    } else {
      expect hand_over(almaz, id_of(heir)).status() == 204
    }

    expect roles_of([heir]) == [2]
    expect roles_of(everyone.filter(name => name != heir)).all(role => role == 0)
  })
}

// All of those together, against a model

type Person = almaz | bekele | chaltu | dawit

type Event =
  | start_as(Person)
  | hand_over(by: Person, whom: Person)
  | appoint(by: Person, whom: Person)
  | dismiss(by: Person, whom: Person)

type Events = List<Event> where it.size <= 10

// Their client keeps the token that they first had.
data Official { id: Text, client: TestClient, role: Int }

fn official(name: Str, role: Int, path: Str = "/login") -> Official {
  login = account_of(name, path)
  Official { id: login.text_at("id"), client: as_user(name).with_login(login), role }
}

// Finds out by what they can do. A release at this revision gets as far as 409, and no further.
fn role_of(client: TestClient, edition: Str) -> Int {
  match (client.get("{edition}/plan").status(), release_at(client, edition, -1).status()) {
    (403, 403) => 0
    (200, 403) => 1
    (200, 409) => 2
    else => panic("no role gets these replies")
  }
}

fn has_one_chair(events: [Event]) {
  var people = Map.of_pairs([
    (Person.almaz, official("almaz", 2)),
    (Person.bekele, official("bekele", 0, "/join")),
  ])

  edition = add_edition(the_chair())
  for event in events {
    match event {
      :start_as(person) => {
        start_as(person.name)
        if not people.has(person) {
          for _, edit other in people {
            if other.role == 2 { other.role = 0 }
          }

          people[person] = official(person.name, 2)
        }
      }
      :hand_over(by, whom) => {
        (caller, named) = (people.get(by) else continue, people.get(whom) else continue)
        expect hand_over(caller.client, named.id).status()
          == if caller.role == 2 { 204 } else { 403 }
        if caller.role == 2 {
          people[by] = Official { ..caller, role: 0 }
          people[whom] = Official { ..named, role: 2 }
        }
      }
      :appoint(by, whom) | :dismiss(by, whom) => {
        (caller, named) = (people.get(by) else continue, people.get(whom) else continue)
        (method, role) = if event is :appoint(_, _) { ("PUT", 1) } else { ("DELETE", 0) }
        is_allowed = caller.role == 2 and named.role != 2
        expect caller.client.call(method, "/committee/{named.id}", "").status()
          == if is_allowed { 204 } else { 403 }
        if is_allowed { people[whom] = Official { ..named, role } }
      }
    }

    expect people.values().map(each => role_of(each.client, edition))
      == people.values().map(each => each.role)
  }
}

test "whoever comes and goes, there's one chair, and only they act as it" (events: Events) {
  set_time_limit(2m)
  with_server(() => has_one_chair(events))
}
