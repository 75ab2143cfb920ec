// Who may do what. Everyone who can sign in works for the office, and sees all of its clients. A
// handler's first parameter says which of them may call it.
import server/http

pub const partner_role = 1

// A clerk, or a partner, who may do all that a clerk may.
pub type Clerk = http.SignedIn<Text>

pub type Partner = http.Staff<Text>
