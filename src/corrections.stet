// The routes by which the committee drafts corrections.
import error
import json { Json }
import server/http { Created, Reply, Request, Response }
import server/verbs { Verbs }
import ./access { CommitteeMember }
import ./changes { Change }
import ./inputs { Listing }
import ./state { Correction, database, Reason, State }
import ./words

const max_open = 500        // In an edition.
const max_drafted = 20_000  // By each author in an edition.

pub fn add_routes(edit router: http.Router<Text>) {
  router.write("POST /editions/:id/corrections", draft)
  router.read("GET /editions/:id/corrections", list)
  router.write("DELETE /editions/:id/corrections/:correction_id", withdraw)
}

type Wording = Text where it.char_count() <= 2_000
data NewCorrection is Json { paragraph: Int, find: Wording, replace: Wording, reason: Reason = "" }

fn draft(member: CommitteeMember, request: Request, id: Str, new: NewCorrection) -> Response {
  database.write(request, member.caller, (state, tx) => {
    access.check_role(tx, access.committee_role)
    change = check_draft(state, id, tx.user_id, new)
    correction_id = tx.new_id()
    correction = Correction { author: tx.user_id, reason: new.reason, change, status: :open }
    state.corrections.insert((id, correction_id), correction)
    Created(view(correction_id, correction)).respond()
  })
}

// Every refusal of a member's draft is made here, so that the proof below covers it.
fn check_draft(state: State, id: Str, author: Str, new: NewCorrection) -> Change {
  change = change_for(state, id, new)
  if state.has_overlap(id, change) {
    fail error.conflict("an open correction has some of these words", code: "overlaps")
  }

  if state.open_count(id) >= max_open {
    fail error.conflict("an edition may have {max_open} open corrections", code: "too_many")
  }

  if state.drafted_count(id, author) >= max_drafted {
    fail error.conflict("you may draft {max_drafted} corrections in an edition", code: "too_many")
  }

  change
}

// A draft that would be accepted still is, once someone else has drafted and withdrawn anything at
// all. Nothing calls this.
pub fn a_withdrawn_draft_stops_nobody_else(
  edit state: State,
  id: Str,
  author: Str,
  new: NewCorrection,
  key: (Text, Text),
  other: Correction,
) -> Bool fails nothing {
  claim result

  if other.author == author or state.corrections.has(key) { return true }
  _ = check_draft(state, id, author, new) catch _ { return true }
  state.corrections.put(key, Correction { ..other, status: :withdrawn })
  _ = check_draft(state, id, author, new) catch _ { return false }
  true
}

fn change_for(state: State, id: Str, new: NewCorrection) -> Change {
  layout = error.found(state.editions.get(id)).layout
  printed_words = state.latest_words(id, new.paragraph)
  paragraph =
    error.check_field("paragraph", printed_words.first()?.paragraph, "isn't in this edition")
  found = inputs.measure("find", layout, new.find, paragraph)
  replacement = inputs.measure("replace", layout, new.replace, paragraph)

  changes.locate(printed_words, found, replacement) catch reason {
    refusal = match reason {
      :not_found => error.conflict("the paragraph doesn't have these whole words", code: "no_match")
      :ambiguous =>
        error.conflict("occurs more than once, so add a word beside it", code: "ambiguous")
      :no_change => error.bad_request("is the same as its replacement", code: "no_change")
    }

    fail error.with_field(refusal, "find")
  }
}

fn withdraw(member: CommitteeMember, request: Request, id: Str, correction_id: Str) -> Response {
  database.write(request, member.caller, (state, tx) => {
    correction = error.found(state.corrections.get((id, correction_id)))
    if not access.may_change_correction(tx, correction.author) { fail error.forbidden() }
    if correction.status is not :open {
      fail error.conflict("it has been printed or withdrawn", code: "not_open")
    }

    // The store stops counting at this number, and the revision wouldn't rise.
    if state.open_count(id) >= 1 << 50 { panic("open corrections are limited") }
    state.corrections.put((id, correction_id), Correction { ..correction, status: :withdrawn })
    http.empty(204)
  })
}

data CorrectionView is Json {
  id: Text,
  paragraph: Int,
  find: Text,
  replace: Text,
  reason: Text,
  author: Text,
  status: Text,
  printing: Int?,
}

fn view(id: Str, correction: Correction) -> CorrectionView {
  CorrectionView {
    id,
    paragraph: correction.change.paragraph(),
    find: words.joined(correction.change.found),
    replace: words.joined(correction.change.replacement),
    reason: correction.reason,
    author: correction.author,
    status: match correction.status {
      :open => "open"
      :printed(_) => "printed"
      :withdrawn => "withdrawn"
    },
    printing: if correction.status is :printed(number) { number } else { none },
  }
}

data CorrectionViews is Json { corrections: List<CorrectionView>, next: Text? }

fn list(_: CommitteeMember, request: Request, id: Str, wanted: Listing) -> CorrectionViews {
  database.read(request, state => {
    if not state.editions.has(id) { fail error.not_found() }
    rows = state.corrections.all().under(id)
    found = rows.page(wanted.from, wanted.limit, (key, correction) => view(key.1, correction))
    CorrectionViews { corrections: found.items, next: found.next }
  })
}
