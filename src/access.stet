// Who may do what. Handlers don't test a caller's role themselves.

import server/saved_state { Tx }

pub const steward_role = 1

pub fn is_by_steward(tx: Tx) -> Bool { tx.role >= steward_role }
