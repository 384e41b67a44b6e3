// Who may do what. Each role includes those below it, and a route names the lowest that may call
// it.
import server/http

pub const chair_role = 2

pub type Teacher = http.SignedIn<Text>
pub type Chair = http.Staff<Text>
