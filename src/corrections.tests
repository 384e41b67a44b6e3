import ./samples { book_of, prose, small_layout, two_up }
import ./state { Edition, Printing, Status }

// Maths and civics are one line each. Ann has drafted this many corrections to the maths.
fn state_with(count: Size, status: Status) -> State {
  var state = State {}
  for id in ["maths", "civics"] {
    state.editions.insert(id, Edition {
      title: "Book",
      layout: small_layout(),
      plating: two_up,
      exercises_by_page: [[]],
    })

    state.printings.insert((id, 1), Printing { released_at: Moment.epoch() })
    state.page_versions.insert((id, 1, 1), book_of(["aa bb"])[0])
  }

  change = Change { at: 0, found: prose("aa"), replacement: prose("zz") }
  for index in 0..count {
    correction = Correction { author: "ann", reason: "", change, status }
    state.corrections.insert(("maths", "{index}"), correction)
  }

  state
}

fn may_draft(state: State, id: Str, author: Str) -> Bool {
  new = NewCorrection { paragraph: 1, find: "bb", replace: "yy" }
  _ = check_draft(state, id, author, new) catch error.Error { status: 409, .. } { return false }
  true
}

test "each author may draft 20,000 in each edition, whatever became of them" {
  status = each(Status.withdrawn, Status.printed(1))
  expect may_draft(state_with(19_999, status), "maths", "ann")

  full = state_with(20_000, status)
  expect not may_draft(full, "maths", "ann")
  expect may_draft(full, "maths", "bo") and may_draft(full, "civics", "ann")
}

test "an edition's authors share its 500 open corrections" {
  author = each("ann", "bo")
  expect may_draft(state_with(499, :open), "maths", author)

  full = state_with(500, :open)
  expect not may_draft(full, "maths", author) and may_draft(full, "civics", author)
}
