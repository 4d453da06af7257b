// Where each member stands, and how they got there.
import calls
import fields
import server/backend { User }
import ../share/money { Money }
import ./ledger { Entry }
import ./state { Member, State, viewer }

// `estimate` is what the cups that haven't been charged would cost at the latest price, if there is
// one.
pub data Standing { balance: Money, open_cups: Int, estimate: Money? }

export query mine(user: User, db: State) -> Standing { standing_of(db, viewer(user), user.id) }

fn standing_of(db: State, member: Member, member_id: Str) -> Standing {
  open_cups = db.open_cups_of(member, member_id)
  Standing {
    balance: db.visible_balances(member).get(member_id) else 0,
    open_cups,
    estimate: db.latest_price(member).map(price => price * open_cups),
  }
}

// `balance` is the balance after this line.
pub data Line {
  key position: Int,
  at: Moment,
  text: Text,
  charged_in: Int?,
  amount: Money,
  balance: Money,
}

pub Line is fields.Fields

pub data Statement { name: Text, standing: Standing, lines: List<Line> }

// With no `member_id`, this gives the user's own. Its oldest line comes first.
export query statement(user: User, db: State, member_id: Text?) -> Statement {
  (member, id) = (viewer(user), member_id else user.id)
  entries = db.entries_of(member, id)
  name = db.names.get(id) else fail calls.not_found("There's no such person.")
  Statement { name, standing: standing_of(db, member, id), lines: lines_of(entries) }
}

fn lines_of(entries: [Entry]) -> List<Line> {
  var lines = List<Line>(), balance = Money(0)
  for position, entry in entries.sorted_by(it => (it.period, it.at)) {
    balance += entry.amount
    charged_in: Int? = if entry.reason is :cups(_) { entry.period } else { none }
    lines.push(Line {
      position,
      at: entry.at,
      text: describe(entry),
      charged_in,
      amount: entry.amount,
      balance,
    })
  }

  lines
}

fn describe(entry: Entry) -> Text {
  match entry.reason {
    :purchase(description) => "Bought: {description}"
    :cups(count) => "{count.with_noun("cup", "cups")} in period {entry.period}"
  }
}
