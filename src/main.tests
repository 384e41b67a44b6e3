// These tests run the real server on a simulated network, disk and clock.
import tasks
import server/access_test { Customer }
import server/request_search
import server/scenarios { Reply, TestClient, anonymous, as_user, kill, power_loss, start, wait }
import server/two_worlds
import ./scenes/helpers {
  add_edition, draft, draft_two, edition_body, example_edition, hand_over, id_of, new_member,
  new_teacher, printed_book, read_book, release, release_at, renew_password, revision_of,
  sample_book, the_chair,
}

with scenarios

pub fn with_server(scene: fn()) {
  scenarios.run(main, settings: ["CHAIR_NAME=almaz", "CHAIR_PASSWORD=almaz password"], scene)
}

test "a correction has to name one place in the book, and be fit to set" {
  with_server(() => {
    chair = the_chair()
    edition = add_edition(chair)
    expect draft(chair, edition, 1, "ii jj", "xx").text_at("status") == "open"
    expect draft(chair, edition, 1, "jj kk", "xx").text_at("error") == "overlaps"
    expect draft(chair, edition, 1, "mm", "xx").text_at("error") == "no_match"
    expect draft(chair, edition, 1, "aa", "aa").text_at("error") == "no_change"
    expect draft(chair, edition, 1, "aa", "").text_at("error") == "blank"
    expect draft(chair, edition, 1, "aa", "ሀ").text_at("error") == "no_width"
    expect draft(chair, edition, 5, "aa", "xx").text_at("field") == "paragraph"
    expect draft(chair, "/editions/none", 1, "aa", "xx").status() == 404
    expect chair.get("{edition}/corrections").int_at("corrections.size") == 1
  })
}

test "its author or the chair withdraws a correction, which frees its words" {
  with_server(() => {
    chair = the_chair()
    edition = add_edition(chair)
    (author, other) = (new_member(chair, "bekele").0, new_member(chair, "chaltu").0)
    for client in [author, chair] {
      path = "{edition}/corrections/{draft(author, edition, 1, "aa", "xx").text_at("id")}"
      expect other.delete(path).status() == 403
      expect client.delete(path).status() == 204
      expect client.delete(path).text_at("error") == "not_open"
    }

    expect other.get("{edition}/corrections").text_at("corrections.1.status") == "withdrawn"
  })
}

test "when two members correct the same word at once, one is refused" {
  with_server(() => {
    chair = the_chair()
    (edition, clients) = (add_edition(chair), [chair, new_member(chair, "bekele").0])
    statuses = simulate(only: [], () => {
      tasks.map_index(2, i => draft(clients[i], edition, 1, "aa", "x{i}").status())
    })

    expect statuses.sorted() == [201, 409]
  })
}

test "the chair sees which corrections fit, and which plates to replace" {
  with_server(() => {
    chair = the_chair()
    edition = add_edition(chair)
    draft_two(new_member(chair, "bekele").0, edition)

    plan = chair.get("{edition}/plan")
    expect plan.int_at("fitted.size") == 1 and plan.text_at("fitted.0.replace") == "ee yy"
    expect plan.int_at("waiting.size") == 1 and plan.int_at("waiting.0.page") == 3
    expect plan.text_at("waiting.0.obstacle") == "exercise_would_move"
    expect plan.json_at("changed_pages") == "[1]"
    expect plan.json_at("plates") == `[{"number":1,"pages":[1,2]}]`
    expect chair.get("{edition}/plan/pages/1").text_at("lines.1.text") == "dd ee yy ff"
    expect chair.get("{edition}/plan/pages/1").int_at("max_lines") == 3
    expect chair.get("{edition}/plan/pages/4").status() == 404
    expect chair.get("{edition}/printings/1/pages/1").text_at("lines.1.text") == "dd ee ff"
  })
}

test "an edition shows its front matter, and its plates count it" {
  with_server(() => {
    chair = the_chair()
    expect chair.get(add_edition(chair, example_edition)).int_at("plating.pages_before") == 0

    edition = add_edition(chair, edition_body().replace(`"pages_before":0`, `"pages_before":3`))
    expect chair.get(edition).int_at("plating.pages_before") == 3
    draft_two(chair, edition)
    expect release(chair, edition).json_at("plates") == `[{"number":2,"pages":[1]}]`
  })
}

test "teachers get the released pages and the corrections that had to wait" {
  with_server(() => {
    (chair, teacher) = (the_chair(), new_teacher("tigist"))
    (edition, member) = (add_edition(chair), new_member(chair, "bekele").0)
    first = teacher.get("{edition}/printings/1/pages")
    draft_two(member, edition)
    plan = chair.get("{edition}/plan")
    expect teacher.get("{edition}/printings/2").status() == 404
    expect release(member, edition).status() == 403
    expect release(chair, edition).status() == 201

    kill()
    start([])
    printing = teacher.get("{edition}/printings/2")
    for part in ["fitted", "waiting", "changed_pages", "plates"] {
      expect printing.json_at(part) == plan.json_at(part)
    }

    second = teacher.get("{edition}/printings/2/pages")
    expect second.text_at("pages.0.lines.1.text") == "dd ee yy ff"
    expect second.json_at("pages.1") == first.json_at("pages.1")
    expect second.json_at("pages.2") == first.json_at("pages.2")
    expect teacher.get("{edition}/printings/1/pages").body == first.body

    listed = member.get("{edition}/corrections")
    expect listed.text_at("corrections.0.status") == "open"
    expect listed.int_at("corrections.1.printing") == 2
  })
}

test "a correction that waited goes in once later ones have made room" {
  with_server(() => {
    chair = the_chair()
    edition = add_edition(chair)
    draft_two(chair, edition)

    // This moves the waiting correction's words along, but frees no line.
    _ = draft(chair, edition, 4, "rrrrrrrr", "rrrr tttt")
    expect release(chair, edition).int_at("waiting.size") == 1

    _ = draft(chair, edition, 4, "22222222 rrrr", "22")
    expect release(chair, edition).int_at("fitted.size") == 2
    page = chair.get("{edition}/printings/3/pages/3")
    expect [0, 1, 2].map(i => page.text_at("lines.{i}.text")) == ["22 tttt", "ssssssss", "xx"]
    expect chair.get("{edition}/printings/3/pages/1").contains("ee yy")
  })
}

test "a plan can't be released once a correction has been drafted or withdrawn" {
  with_server(() => {
    chair = the_chair()
    edition = add_edition(chair)
    empty = revision_of(chair, edition)
    id = draft(chair, edition, 1, "aa", "xx").text_at("id")
    drafted = revision_of(chair, edition)
    expect release_at(chair, edition, empty).text_at("error") == "plan_changed"
    expect chair.delete("{edition}/corrections/{id}").status() == 204
    for stale in [empty, drafted] { expect release_at(chair, edition, stale).status() == 409 }
    expect release(chair, edition).json_at("plates") == "[]"
  })
}

test "one edition's corrections don't touch another" {
  with_server(() => {
    chair = the_chair()
    (corrected, other) = (add_edition(chair), add_edition(chair))
    revision = revision_of(chair, other)
    draft_two(chair, corrected)
    released = release_at(chair, other, revision)
    expect released.int_at("fitted.size") == 0 and released.int_at("waiting.size") == 0
  })
}

test "when two releases race with a draft, at most one goes out, as the chair saw it" {
  with_server(() => {
    chair = the_chair()
    edition = add_edition(chair)
    draft_two(chair, edition)
    revision = revision_of(chair, edition)
    replies = simulate(only: [], () => tasks.map_index(3, i => {
      if i == 2 {
        draft(chair, edition, 3, "pp", "zz")
      } else {
        release_at(chair, edition, revision)
      }
    }))

    released = replies[..2].filter(reply => reply.status() != 409)
    expect replies[2].status() == 201 and released.size <= 1
    expect released.all(reply => reply.json_at("changed_pages") == "[1]")
    expect chair.get(edition).int_at("latest_printing") == 1 + released.size
    expect chair.get("{edition}/plan").int_at("fitted.size") == 2 - released.size
  })
}

test "whatever fails, a release is saved whole, and a retry doesn't make another" {
  with_server(() => {
    chair = the_chair()
    edition = add_edition(chair)
    draft_two(chair, edition)
    (revision, retrier) = (revision_of(chair, edition), chair.with_header("idempotency-key", "k"))
    reply = simulate(() => release_at(retrier, edition, revision))
    if reply.end is :status(201) { expect chair.get(edition).int_at("latest_printing") == 2 }

    expect release_at(retrier, edition, revision).status() == 201
    expect chair.get(edition).int_at("latest_printing") == 2
    expect chair.get("{edition}/printings/2/pages/1").text_at("lines.1.text") == "dd ee yy ff"
    expect chair.get("{edition}/plan").int_at("fitted.size") == 0
  })
}

type Few = Int where 0 <= it <= 5
type ParagraphNumber = Int where 1 <= it <= 4

type Action =
  | draft(paragraph: ParagraphNumber, at: Few, more_found: Few, more_added: Few)
  | withdraw
  | release

type Actions = List<Action> where it.size <= 14

// No word is used twice in the model's book, so a draft is found and made by its words alone.
data Draft { id: Text, paragraph: Int, found: List<Text>, replacement: List<Text> }

fn ids_on(report: Reply, list: Str) -> List<Text> {
  List.filled_by(report.int_at("{list}.size"), index => report.text_at("{list}.{index}.id"))
}

fn follows_the_model(actions: [Action]) {
  (chair, teacher) = (the_chair(), new_teacher("tigist"))
  edition = add_edition(chair)
  var text = sample_book.map(paragraph => paragraph.words().map(word => copy word))
  var open = List<Draft>(), released = [teacher.get("{edition}/printings/1/pages").body].list()
  for step, action in actions.list() + [Action.release] {
    match action {
      :draft(paragraph, at, more_found, more_added) => {
        printed = text[paragraph - 1]
        found = copy printed[2 * at % printed.size..].first_items(1 + more_found)
        replacement = List.filled_by(1 + more_added, index => "w{step}x{index}")
        reply = draft(chair, edition, paragraph, found.join(" "), replacement.join(" "))
        overlaps = open.any(other => other.found.any(word => found.has(word)))
        expect reply.status() == if overlaps { 409 } else { 201 }
        if not overlaps {
          open.push(Draft { id: reply.text_at("id"), paragraph, found, replacement })
        }
      }
      :withdraw => if open.pop() is some(last) {
        expect chair.delete("{edition}/corrections/{last.id}").status() == 204
      }
      :release => {
        expect release(chair, edition).status() == 201
        printing = "{edition}/printings/{released.size + 1}"
        (report, book) = (teacher.get(printing), teacher.get("{printing}/pages"))
        fitted = ids_on(report, "fitted")
        for made in open.filter(each => fitted.has(each.id)) {
          edit paragraph = text[made.paragraph - 1]
          at = paragraph.find(made.found[0]) else panic("a draft's words are in the book")
          paragraph = paragraph[..at] + made.replacement + paragraph[at + made.found.size..]
        }

        open.retain(each => not fitted.has(each.id))
        expect ids_on(report, "waiting") == open.map(each => each.id)
        expect read_book(teacher, printing).words().filter(word => word is not "/" | "|")
          == text.flat_map(paragraph => paragraph.map(word => word[..]))
        released.push(book.body)
      }
    }
  }

  for index, body in released {
    expect teacher.get("{edition}/printings/{index + 1}/pages").body == body
  }
}

test "release after release, teachers get the text of a plain model" (actions: Actions) {
  set_time_limit(2m)
  with_server(() => follows_the_model(actions))
}

test "a page that corrections have left blank can be corrected across" {
  with_server(() => {
    chair = the_chair()
    body = edition_body(["aaaaaa bbbbbb cccccc dddddd eeeeee ffffff gggggg hhhhhh"])
    edition = add_edition(chair, body)
    _ = draft(chair, edition, 1, "cccccc dddddd eeeeee ffffff", "cccccc")
    expect release(chair, edition).json_at("changed_pages") == "[2]"
    expect chair.get("{edition}/printings/2/pages/2").int_at("lines.size") == 0

    expect draft(chair, edition, 1, "cccccc gggggg", "xxxxxx yyyyyy").status() == 201
    expect release(chair, edition).json_at("changed_pages") == "[1,3]"
    expect read_book(chair, "{edition}/printings/3")
      == "aaaaaa / bbbbbb / xxxxxx |  | yyyyyy / hhhhhh"
  })
}

// Prose, a poem that runs over the page, and an exercise with a choice on each line.
const typo_book: Str = embed "../example/verse.json"

const line_setting: [Str] = ["text", "space", "width"]

// Drafts and releases the corrections. Of all the settings, the plan and the printing have to
// change only `was`, into `new`, on this page.
fn expect_reprint(edition: Str, corrections: [(Int, Str, Str)], page: Int, was: Str, new: Str) {
  chair = the_chair()
  latest = chair.get(edition).int_at("latest_printing")
  printed = read_book(chair, "{edition}/printings/{latest}", line_setting)
  expect printed.count(was) == 1
  for (paragraph, find, replacement) in corrections {
    expect draft(chair, edition, paragraph, find, replacement).status() == 201
  }

  for path in ["{edition}/plan", "{edition}/printings/{latest + 1}"] {
    report = chair.get(path)
    expect report.int_at("fitted.size") == corrections.size
    expect report.json_at("changed_pages") == "[{page}]"
    expect report.json_at("plates") == "[\{\"number\":{page},\"pages\":[{page}]}]"
    expect read_book(chair, path, line_setting) == printed.replace(was, new)
    if path.ends_with("plan") {
      expect release(chair, edition).status() == 201
      kill()
      start([])
    }
  }
}

fn with_typo_book(scene: fn(Str)) {
  with_server(() => scene(add_edition(the_chair(), typo_book)))
}

test "a typo fix touches one line, and fixing it back restores the first printing" {
  with_typo_book(edition => {
    expect_reprint(edition, [(2, "mm", "mx")], 1, "ll mm 7 47", "ll mx 7 47")
    expect_reprint(edition, [(2, "mx", "mm")], 1, "ll mx 7 47", "ll mm 7 47")
    chair = the_chair()
    expect chair.get("{edition}/printings/3/pages").json_at("pages")
      == chair.get("{edition}/printings/1/pages").json_at("pages")
  })
}

test "lines of verse keep their space, whether a fix is wider or narrower" {
  with_typo_book(edition => {
    fixes: [(Int, Str, Str)] = [(2, "kk", "kkkk"), (2, "ll", "l")]
    expect_reprint(edition, fixes, 1, "jj kk 7 47 / ll mm 7 47", "jj kkkk 7 67 / l mm 7 37")
  })
}

test "a full line with a typo fix is spaced again" {
  with_typo_book(edition => {
    (word, line) = each(("bb", "aaa bb ccc 10 100"), ("b", "aaa b ccc 10 90"))
    expect_reprint(edition, [(1, "bbb", word)], 1, "aaa bbb ccc 5 100", line)
  })
}

test "a typo fix may quote words from another line or page" {
  with_typo_book(edition => {
    if each(false, true) {
      expect_reprint(edition, [(3, "rr b", "rx b")], 2, "a rr 5 35", "a rx 5 35")
    } else {
      expect_reprint(edition, [(2, "mm nn", "mm nx")], 2, "nn oo 7 47", "nx oo 7 47")
    }
  })
}

test "a typo fix keeps its lines beside a paragraph that grows, unless that needs them" {
  with_typo_book(edition => {
    (grown, new) = each(
      ("ggg hhh iii xxx", "ggg hhh iii 5 100 / xxx 5 30 / jj kk 7 47 / ll mx 7 47"),
      (
        "ggg hhh iii xxx yyy zzz www",
        "ggg hhh iii 5 100 / xxx yyy zzz 5 100 / www 5 30 / jj kk ll mx 6 98",
      ),
    )

    corrections: [(Int, Str, Str)] = [(2, "mm", "mx"), (1, "ggg", grown)]
    expect_reprint(edition, corrections, 1, "ggg 5 30 / jj kk 7 47 / ll mm 7 47", new)
  })
}

test "a paragraph that also changes in another way is set as prose on that page" {
  with_typo_book(edition => {
    corrections: [(Int, Str, Str)] = [(2, "mm", "mx"), (2, "kk", "kk xx")]
    expect_reprint(edition, corrections, 1, "jj kk 7 47 / ll mm 7 47", "jj kk xx ll 6 98 / mx 5 20")
  })
}

test "a teacher can't tell that a correction has been drafted" {
  set_time_limit(5m)
  two_worlds.run(with_server, worlds => {
    (chair, teacher) = (the_chair(), new_teacher("tigist"))
    (edition, member) = (add_edition(chair), new_member(chair, "bekele").0)
    draft_two(member, edition)
    expect release(chair, edition).status() == 201
    _ = worlds.secretly(
      owner: member,
      outsiders: [teacher, anonymous()],
      () => draft(member, edition, 3, "pp", "zz"),
    )

    _ = add_edition(chair)
    _ = renew_password(new_teacher("yonas"))
    worlds.also_get(["{edition}/printings/2/pages", "{edition}/printings/3/pages/2"])
  })
}

test "a release doesn't tell a teacher of a draft that was withdrawn" {
  set_time_limit(5m)
  two_worlds.run(with_server, worlds => {
    (chair, teacher) = (the_chair(), new_teacher("tigist"))
    (edition, member) = (add_edition(chair), new_member(chair, "bekele").0)
    _ = worlds.secretly(owner: member, outsiders: [teacher, anonymous()], () => {
      drafted = draft(member, edition, 3, "pp", "zz")
      expect member.delete("{edition}/corrections/{drafted.text_at("id")}").status() == 204
      drafted
    })

    draft_two(member, edition)
    expect release(chair, edition).status() == 201
    _ = renew_password(new_teacher("yonas"))
    worlds.also_get(["{edition}/printings/2", "{edition}/printings/2/pages"])
  })
}

fn set_up_school(name: Str) -> Customer {
  (chair, teacher) = (the_chair(), renew_password(new_teacher(name)))
  (member, _) = new_member(chair, "{name}member")
  edition = add_edition(chair)
  expect chair.post("/editions", edition_body().replace("consecutive", "folded")).status() == 201
  expect chair.post("/editions", printed_book).status() == 201
  draft_two(member, edition)
  expect release(chair, edition).status() == 201
  expect hand_over(chair, id_of("almaz")).status() == 204
  Customer {
    people: [member, teacher],
    staff: [chair],
    staff_only: ["POST /editions", "POST /editions/:id/printings", "/committee/*", "/chair/*"],
    refused: [(teacher, "/editions/:id/corrections/*"), (teacher, "/editions/:id/plan/*")],
  }
}

// Everyone shares the same books, so this tests the roles.
test "each route refuses the roles below its own" {
  set_time_limit(5m)
  access_test.run(with_server, set_up_school, [:shared("/*")])
}

test "no sequence of requests breaks a rule" (seed: request_search.Seed) {
  request_search.run(with_server, seed, set_up_school)
}

// Earlier builds added a chair and left the others, as this does with the name in OLD_NAME.
fn add_chair_the_old_way() {
  with saved_state.Store = database.open() {
    members.add_admin_from_env("OLD_NAME", "OLD_PASSWORD", database, access.chair_role)
    database.close()
  }
}

fn main_on_old_data() -> u8 {
  add_chair_the_old_way() catch _ { return 1 }
  main()
}

pub fn with_old_chairs(scene: fn()) { scenarios.run(main_on_old_data, scene) }
