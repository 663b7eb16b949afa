// Who may do what. Handlers don't test a caller's role themselves.

pub const steward_role = 1

// The steward who is named in the server's settings, and who can dismiss the others.
pub const head_steward_role = 2

pub fn is_steward(role: Int) -> Bool { role >= steward_role }
