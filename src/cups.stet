// The cups that a member has drunk.
import server/backend { Tx, User }
import ./state { State, viewer }

export query mine(user: User, db: State) -> Int { db.own_open_cups(viewer(user)).size }

// Returns the new cup's id.
export mutation add(edit db: State, edit tx: Tx) -> Text { db.add_cup(edit tx) }
