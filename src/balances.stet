// Where each member stands, and how they got there.
import calls
import fields
import server/backend { Request, User }
import ../share/money { Money }
import ./directory { Directory, read_with_names }
import ./ledger { Entry }
import ./state { Member, State, viewer }

// `estimate` is what the cups that haven't been charged would cost at the latest price, if there is
// one.
pub data Standing { balance: Money, open_cups: Int, estimate: Money? }

export query mine(user: User, db: State) -> Standing {
  claim if succeeds { result.balance.units == db.balance_in_cents(user.id) }

  standing_of(db, viewer(user), user.id)
}

fn standing_of(db: State, member: Member, member_id: Str) -> Standing {
  claim if succeeds { result.balance.units == db.balance_in_cents(member_id) }

  open_cups = db.open_cups_of(member, member_id)
  Standing {
    balance: db.visible_balances(member).get(member_id) else 0,
    open_cups,
    estimate: db.latest_price(member).map(price => price * open_cups),
  }
}

// `balance` is the balance after this line.
pub data Line {
  key position: Int,
  at: Moment,
  text: Text,
  amount: Money,
  balance: Money,
  charged_in: Int? = none,
  removable_repayment: Text? = none,
}

pub Line is fields.Fields

pub data Statement { member_id: Text, name: Text, standing: Standing, lines: List<Line> }

// With no `member_id`, this gives the user's own. Its oldest line comes first.
export query statement(user: User, request: Request, member_id: Text?) -> Statement {
  // It has that person's balance, and its lines lead up to it.
  claim if succeeds {
    any Statement.new(db, _, _, _) returned _ {
      result.standing.balance.units == db.balance_in_cents(member_id else user.id)
        and (result.lines.last()?.balance else 0) == result.standing.balance
    }
  }

  (member, id) = (viewer(user), member_id else user.id)
  read_with_names(request, member, (db, names) => Statement(db, names, member, id))
}

fn Statement.new(db: State, names: Directory, member: Member, id: Str) -> Statement {
  entries = db.entries_of(member, id)
  if not db.names.has(id) { fail calls.not_found("There's no such person.") }
  Statement {
    member_id: id,
    name: names.of(id),
    standing: standing_of(db, member, id),
    lines: lines_of(db, names, member, entries),
  }
}

fn lines_of(db: State, names: Directory, member: Member, entries: [Entry]) -> List<Line> {
  claim (result.last()?.balance.units else 0) == entries.sum(entry => entry.amount.units)

  // A charge ends its period, though a purchase that was moved there has a later date.
  in_order = entries.sorted_by(it => (it.period, it.reason is :cups(_), it.at))
  var lines = List<Line>(), balance = Money(0)
  for position, entry in in_order {
    balance += entry.amount
    var line = Line {
      position,
      at: entry.at,
      text: describe(names, entry),
      amount: entry.amount,
      balance,
    }

    match entry.reason {
      :cups(_) => line.charged_in = entry.period
      :was_paid(_, id) if db.repayment_refusal(member, id) is none => line.removable_repayment = id
      else => {}
    }

    lines.push(line)
  }

  lines
}

fn describe(names: Directory, entry: Entry) -> Text {
  match entry.reason {
    :purchase(description, none) => "Bought: {description}"
    :purchase(description, some(packs)) =>
      "Bought: {description} ({packs.with_noun("pack", "packs")})"
    :cups(count) => "{count.with_noun("cup", "cups")} in period {entry.period}"
    :paid(payee_id) => "Paid {names.of(payee_id)}"
    :was_paid(payer_id, _) => "Paid back by {names.of(payer_id)}"
  }
}
