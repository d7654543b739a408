// What the rules of several subjects share.
import server/saved_state { Tx }
import ../roles { Role }

pub fn is_by_manager(tx: Tx) -> Bool { tx.role >= Role.manager.rank() }
