// These break each rule in `State.rules` on purpose. The routes never do, so nothing else would
// notice if a rule were weakened.
import ./samples { small_layout }

fn edition() -> Edition { Edition { title: "Maths", layout: small_layout() } }

// Returns the rule that an edit by someone in this role breaks, in a State that has one edition.
fn broken_by(role: Int, make_edit: fn(edit State)) -> Text? {
  var before = State {}
  before.editions.insert("maths", edition())
  var after = copy before, tx = saved_state.fake_tx("ann", Moment.epoch(), role)
  make_edit(edit after)
  saved_state.run_rules(before, after, edit tx)
  tx.broken_rule.map(rule => "{rule.text()}")
}

test "what's released never changes" {
  rule = "what's released never changes"
  expect broken_by(2, state => state.editions.remove("maths")) == rule
}

test "only the chair releases" {
  rule = "only the chair releases"
  expect broken_by(2, state => state.editions.insert("civics", edition())) is none
  expect broken_by(1, state => state.editions.insert("civics", edition())) == rule
}
