// The cups that a member has drunk since the last count.
import server/backend { Tx, User }
import ./state { State, viewer }

pub data OwnCup { id: Text, at: Moment }

// `since` is none until the first count.
pub data Tally { since: Moment?, count: Int, newest: OwnCup?, office_count: Int }

export query mine(user: User, db: State) -> Tally {
  member = viewer(user)
  own_cups = db.own_open_cups(member).map(((id, cup)) => OwnCup { id, at: cup.at })
  Tally {
    since: db.start_of(member, db.open_period()),
    count: own_cups.size,
    newest: own_cups.last(),
    office_count: db.office_open_cups(member),
  }
}

// The page doesn't say which period a cup is for, so an old screen can't put it in the wrong one.
export mutation add(edit db: State, edit tx: Tx) {
  // A tap adds one cup, to one person's tally, in one period.
  claim every id: Text {
    every number: Int {
      added = if succeeds and id == tx.user_id and number == db.open_period() { 1 } else { 0 }
      db.cups_drunk(id, number) == (old db).cups_drunk(id, number) + added
    }
  }

  db.add_cup(edit tx)
}

export mutation take_back(edit db: State, edit tx: Tx, id: Text) {
  // Just that cup goes.
  claim if succeeds {
    every other: Text {
      db.saved_cup(other) == if other == id { none } else { (old db).saved_cup(other) }
    }
  }

  db.take_back_cup(tx, id)
}
