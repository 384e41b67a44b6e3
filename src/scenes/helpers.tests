// What the tests of the whole service share: its users, their requests and some books to send.
import json
import server/scenarios { Reply, TestClient, anonymous, as_user }
import ../samples { small_layout, two_up }
import ../words

pub fn account_of(name: Str, path: Str = "/login") -> Reply {
  anonymous().post(path, "name={name}&password={name}+password", :form)
}

pub fn id_of(name: Str) -> Text { account_of(name).text_at("id") }

pub fn the_chair() -> TestClient { as_user("almaz").with_login(account_of("almaz")) }

pub fn new_teacher(name: Str) -> TestClient { as_user(name).with_login(account_of(name, "/join")) }

// Also returns the path of their seat on the committee.
pub fn new_member(chair: TestClient, name: Str) -> (TestClient, Text) {
  joined = account_of(name, "/join")
  seat = "/committee/{joined.text_at("id")}"
  expect chair.put(seat, "").status() == 204
  (as_user(name).with_login(joined), seat)
}

pub fn hand_over(client: TestClient, id: Str, other_password: Str? = none) -> Reply {
  password = other_password else "{client.name} password"
  client.put("/chair/{id}", json.object().put("password", password).finish())
}

pub fn change_password(client: TestClient, old_password: Str, new_password: Str) -> Reply {
  body = json.object().put("old_password", old_password).put("new_password", new_password)
  client.post("/password", body.finish())
}

// Changes it to itself, so that a generated test can send the same request again.
pub fn renew_password(client: TestClient) -> TestClient {
  password = "{client.name} password"
  as_user(client.name).with_login(change_password(client, password, password))
}

// Its pages are:
// 1. aa bb cc / dd ee ff / gg hh ii
// 2. jj kk ll / 11 mm nn / oo pp qq
// 3. 22222222 / rrrrrrrr / ssssssss
pub const sample_book: [Str] = [
  "aa bb cc dd ee ff gg hh ii jj kk ll",
  "*11 mm nn",
  "oo pp qq",
  "*22222222 rrrrrrrr ssssssss",
]

data SentParagraph is json.Json { text: Text, kind: words.Kind }

pub fn edition_body(texts: [Str] = sample_book) -> Text {
  paragraphs = texts.map(marked => {
    (kind, text) = samples.kind_and_text(marked)
    SentParagraph { text, kind }
  })

  json.object()
    .put("title", "Maths")
    .put("layout", small_layout())
    .put("plating", two_up)
    .put("paragraphs", paragraphs)
    .finish()
}

pub const example_edition: Str = embed "../../example/edition.json"

// A book as its printer set it, with a picture on page 1 and another that fills page 2.
pub const printed_book: Str = embed "../../example/printed.json"

// Each edit is some of that book's JSON, and what's sent in its place.
pub fn printed_body(edits: [(Str, Str)] = []) -> Text {
  var body = copy printed_book
  for (was, new) in edits {
    expect body.count(was) == 1
    body = body.replace(was, new)
  }

  body
}

// Returns the new edition's path.
pub fn add_edition(chair: TestClient, body: Str = edition_body()) -> Text {
  "/editions/{chair.post("/editions", body).text_at("id")}"
}

pub fn draft(
  member: TestClient,
  edition: Str,
  paragraph: Int,
  find: Str,
  replacement: Str,
) -> Reply {
  body = json.object().put("paragraph", paragraph).put("find", find).put("replace", replacement)
  member.post("{edition}/corrections", body.put("reason", "misprint").finish())
}

// The first has to wait, since the exercise fills its page. The second fits on page 1.
pub fn draft_two(member: TestClient, edition: Str) {
  expect draft(member, edition, 4, "ssssssss", "ssssssss xx").status() == 201
  expect draft(member, edition, 1, "ee", "ee yy").status() == 201
}

pub fn revision_of(client: TestClient, edition: Str) -> Int {
  client.get("{edition}/plan").int_at("revision")
}

pub fn release_at(client: TestClient, edition: Str, revision: Int) -> Reply {
  client.post("{edition}/printings", json.object().put("revision", revision).finish())
}

pub fn release(client: TestClient, edition: Str) -> Reply {
  release_at(client, edition, revision_of(client, edition))
}

// Reads these fields of every line of the plan or the printing at this path, with "/" between lines
// and "|" between pages. A printing's list of pages has to agree with the pages themselves.
pub fn read_book(client: TestClient, path: Str, fields: [Str] = ["text"]) -> Text {
  var pages = List<Reply>()
  loop {
    page = client.get("{path}/pages/{pages.size + 1}")
    if page.status() == 404 { break }
    expect page.status() == 200
    pages.push(page)
  }

  if not path.ends_with("/plan") {
    expect client.get("{path}/pages").json_at("pages")
      == "[{pages.map(page => page.body[..]).join(",")}]"
  }

  pages.map(page => shown_lines(page, fields)).join(" | ")
}

fn shown_lines(page: Reply, fields: [Str]) -> Text {
  lines = List.filled_by(page.int_at("lines.size"), index => {
    fields.map(field => page.json_at("lines.{index}.{field}")).join(" ")
  })

  lines.join(" / ").replace(`"`, "")
}

pub fn ids_on(report: Reply, list: Str) -> List<Text> {
  List.filled_by(report.int_at("{list}.size"), index => report.text_at("{list}.{index}.id"))
}
