// These break each rule in `State.rules` on purpose. The routes never do, so nothing else would
// notice if a rule were weakened.
import server/members
import ./reports { Plate }
import ./samples { book_of, prose, small_layout, two_up }

fn edition() -> Edition {
  Edition { title: "Maths", layout: small_layout(), plating: two_up, exercises_by_page: [[], [4]] }
}

fn first_page() -> Page { book()[0] }
fn exercise_page() -> Page { book()[1] }

// Its second page has a picture.
fn book() -> List<Page> {
  var set = book_of(["aa bb cc", "dd", "ee", "*11 ff"])
  set[1].max_lines = 2
  set
}

fn printing() -> Printing { Printing { released_at: Moment.epoch() } }

fn correction(author: Str, status: Status, at: Size = 0, found: Str = "aa") -> Correction {
  change = Change { at, found: prose(found), replacement: prose("zz") }
  Correction { author, reason: "", change, status }
}

// Returns the rule that an edit by Ann in this role breaks, in a State that has one edition.
fn broken_by(role: Int, make_edit: fn(edit State)) -> Text? {
  var before = State {}
  before.editions.insert("maths", edition())
  before.printings.insert(("maths", 1), printing())
  for index, page in book() { before.page_versions.insert(("maths", index + 1, 1), page) }
  before.corrections.insert(("maths", "open"), correction("bo", :open))
  before.corrections.insert(("maths", "closed"), correction("ann", :withdrawn))
  before.corrections.insert(("maths", "waits"), correction("bo", :open, 2, "cc"))
  var after = copy before, tx = saved_state.fake_tx("ann", Moment.epoch(), role)
  make_edit(edit after)
  saved_state.run_rules(before, after, edit tx)
  tx.broken_rule.map(rule => "{rule.text()}")
}

fn broken_by_reprinting(number: Int, page: Page) -> Text? {
  broken_by(access.chair_role, state => state.page_versions.insert(("maths", number, 2), page))
}

test "every exercise stays on its page" {
  rule = "every exercise stays on its page"
  expect broken_by_reprinting(2, exercise_page()) is none
  expect broken_by_reprinting(1, exercise_page()) == rule
  expect broken_by_reprinting(2, first_page()) == rule
  expect broken_by_reprinting(3, first_page()) == rule
}

test "no line or page is too large" {
  rule = "no line or page is too large"
  var wide = first_page(), long = first_page()
  wide.lines[0].space = 18  // That makes the line 96 wide.
  long.lines.push(long.lines[0])
  expect broken_by_reprinting(1, wide) == rule
  expect broken_by_reprinting(1, long) == rule
  expect broken_by_reprinting(1, Page { ..first_page(), max_lines: each(2, 4) }) == rule
}

test "a page keeps its max_lines" {
  rule = "a page keeps its max_lines"
  expect broken_by_reprinting(2, Page { ..exercise_page(), max_lines: each(none, 1, 3) }) == rule
}

test "a word is as wide as its characters" {
  var page = first_page()
  page.lines[0].words[1].text = each("bbbbbbbbb", "b", "bbሀ")
  expect broken_by_reprinting(1, page) == "a word is as wide as its characters"
}

fn erratum(id: Str, find: Str) -> Erratum {
  Erratum { id, page: 1, paragraph: 1, find, replace: "zz", reason: "", obstacle: none }
}

fn fair_report() -> Report {
  Report {
    fitted: [erratum("open", "aa")],
    waiting: [Erratum { ..erratum("waits", "cc"), obstacle: :no_room }],
    changed_pages: [1],
    plates: [Plate { number: 1, pages: [1, 2] }],
  }
}

fn page_starting(paragraph: Str) -> Page { book_of([paragraph, "dd", "ee"])[0] }

// The rows of a second printing. With these defaults, it breaks no rule.
data Release {
  page: Page = page_starting("zz bb cc"),
  report: Report = fair_report(),
  fitted: Correction = correction("bo", :printed(2)),
  waiting: Correction = correction("bo", :open, 2, "cc"),
}

fn broken_by_releasing(release: Release) -> Text? {
  broken_by(access.chair_role, state => {
    state.page_versions.insert(("maths", 1, 2), release.page)
    state.printings.insert(("maths", 2), Printing { ..printing(), report: release.report })
    state.corrections.put(("maths", "open"), release.fitted)
    state.corrections.put(("maths", "waits"), release.waiting)
  })
}

test "a printing names exactly the plates of its changed pages" {
  rule = "a printing names exactly the plates of its changed pages"
  (exact, plate) = (fair_report(), fair_report().plates[0])
  expect broken_by_releasing(Release {}) is none
  expect broken_by_releasing(Release { page: first_page() }) == rule

  for wrong in [
    Report { ..exact, plates: [] },
    Report { ..exact, plates: [plate, Plate { number: 2, pages: [] }] },
    Report { ..exact, plates: [Plate { number: 1, pages: [1] }] },
    Report { ..exact, plates: [Plate { number: 1, pages: [1, 2, 3] }] },
    Report { ..exact, changed_pages: [] },
    Report { ..exact, changed_pages: [1, 2] },
  ] {
    expect broken_by_releasing(Release { report: wrong }) == rule
  }
}

test "what's released never changes" {
  rule = "what's released never changes"
  expect broken_by(2, state => state.editions.remove("maths")) == rule
  expect broken_by(2, state => state.printings.remove(("maths", 1))) == rule
  expect broken_by(2, state => state.page_versions.put(("maths", 1, 1), Page { lines: [] })) == rule
}

test "printings are released in order" {
  broken = broken_by(2, state => state.printings.insert(("maths", each(0, 3)), printing()))
  expect broken == "printings are released in order"
}

test "only the chair releases" {
  rule = "only the chair releases"
  expect broken_by(2, state => state.editions.insert("civics", edition())) is none
  expect broken_by(1, state => state.editions.insert("civics", edition())) == rule
  expect broken_by(1, state => state.printings.insert(("maths", 2), printing())) == rule
  expect broken_by(1, state => state.page_versions.insert(("maths", 1, 2), first_page())) == rule
}

// Returns the rule that's broken by adding an account with each of these roles.
fn broken_by_giving(roles: [Int]) -> Text? {
  var tx = saved_state.fake_tx("ann", Moment.epoch(), access.chair_role)
  for index, role in roles {
    member = members.add_account(edit tx, "member{index}", members.no_password(), database)
    members.set_role(edit tx, member.id, role, members.allowed_by_app(), database)
  }

  saved_state.run_rules(State {}, State {}, edit tx)
  tx.broken_rule.map(rule => "{rule.text()}")
}

test "a new chair is the only one" {
  expect broken_by_giving([0, 2, 1]) is none
  expect broken_by_giving([2, 0, each(2, 3)]) == "a new chair is the only one"
}

fn broken_by_saving(role: Int, id: Str, row: Correction) -> Text? {
  broken_by(role, state => state.corrections.put(("maths", id), row))
}

test "only its author on the committee, or the chair, changes a correction" {
  rule = "only its author on the committee, or the chair, changes a correction"
  expect broken_by_saving(1, "new", correction("ann", :open, 1, "bb")) is none
  expect broken_by_saving(0, "new", correction("ann", :open)) == rule
  expect broken_by_saving(2, "open", correction("bo", :withdrawn)) is none
  expect broken_by_saving(1, "open", correction("bo", :withdrawn)) == rule
}

test "a printed or withdrawn correction never changes" {
  rule = "a printed or withdrawn correction never changes"
  expect broken_by_saving(2, "closed", correction("ann", :open)) == rule
}

test "a correction is only printed by a release" {
  rule = "a correction is only printed by a release"
  expect broken_by_saving(2, "open", correction("bo", :printed(each(1, 2)))) == rule
}

test "whatever changes a plan raises its revision" {
  rule = "whatever changes a plan raises its revision"
  expect broken_by_saving(2, "open", correction("bo", :open, 1, "bb")) == rule
  expect broken_by(2, state => state.corrections.remove(("maths", "open"))) == rule
}

test "a reprint has just the corrections that fit, and lists the rest" {
  rule = "a reprint has just the corrections that fit, and lists the rest"
  fair = fair_report()
  for wrong in [
    Release { page: page_starting("zz cc") },
    Release { page: page_starting("zz bb zz") },
    Release { page: page_starting("yy bb cc") },
    Release { page: page_starting("aa zz cc") },
    Release { page: book_of(["zz bb cc", "dd"])[0] },
    Release { fitted: correction("bo", :open) },
    Release { waiting: correction("bo", :withdrawn, 2, "cc") },
    Release { waiting: correction("bo", :printed(2), 2, "cc") },
    Release { report: Report { ..fair, waiting: [] } },
    Release { report: Report { ..fair, fitted: [] } },
    Release { report: Report { ..fair, fitted: fair.waiting, waiting: fair.fitted } },
    Release { report: Report { ..fair, fitted: [erratum("open", "bb")] } },
  ] {
    expect broken_by_releasing(wrong) == rule
  }
}

test "the next printing can be planned" {
  rule = "the next printing can be planned"
  expect broken_by_saving(1, "new", correction("ann", :open, 0, "bb")) == rule
  expect broken_by_saving(1, "new", correction("ann", :open, 3, "bb")) == rule
  expect broken_by_saving(1, "new", correction("ann", :open, 1, "bb cc")) == rule
  expect broken_by_releasing(Release { waiting: correction("bo", :open, 1, "cc") }) == rule
}

test "a first printing can't split an exercise" {
  broken = broken_by(access.chair_role, state => {
    state.editions.insert("civics", Edition { ..edition(), exercises_by_page: [[4], [4]] })
    state.printings.insert(("civics", 1), printing())
    for number in 1..=2 {
      state.page_versions.insert(("civics", number, 1), exercise_page())
    }
  })

  expect broken == "the next printing can be planned"
}
