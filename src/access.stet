// Who may do what. Each role includes those below it, and a route names the lowest that may call
// it.
import error
import server/http
import server/saved_state { Tx }
import server/verbs

pub const teacher_role = 0
pub const committee_role = 1
pub const chair_role = 2

pub type Teacher = http.SignedIn<Text>
pub type CommitteeMember = verbs.HasRole<Text, committee_role>
pub type Chair = http.Staff<Text>

pub fn may_change_correction(tx: Tx, author: Str) -> Bool {
  tx.role >= chair_role or (tx.role >= committee_role and tx.user_id == author)
}

// A route's caller already has its role. A proof doesn't know that, so each change tests it again.
pub fn check_role(tx: Tx, lowest: Int) {
  claim succeeds == (tx.role >= lowest)

  if tx.role < lowest { fail error.forbidden() }
}

pub fn chair_ids(tx: Tx) -> List<Text> {
  tx.members.list().items.filter(member => member.role >= chair_role).map(member => member.id)
}
