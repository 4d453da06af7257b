// The periods that have been counted, and what a cup cost in each.
import fields
import server/backend { Request, User }
import ../share/costs { Costs }
import ../share/money { Money }
import ../share/stock { NamedCupboard }
import ./directory { Directory, read_with_names }
import ./listed_purchases { ListedPurchase, listed_in }
import ./state { Member, State, VisiblePeriod, viewer }

// `price` is none if there were no cups, and `cost` was then passed forward.
pub data Summary { key number: Int, counted_at: Moment, cups: Int, cost: Money, price: Money? }

pub Summary is fields.Fields

fn Summary.new(period: VisiblePeriod) -> Summary {
  Summary {
    number: period.number,
    counted_at: period.counted.at,
    cups: period.cups,
    cost: period.costs.total(),
    price: period.costs.cup_price(period.cups),
  }
}

const recent_count = 12

export query list(user: User, db: State) -> List<Summary> { summaries_from(db, viewer(user), 1) }

export query recent(user: User, db: State) -> List<Summary> {
  summaries_from(db, viewer(user), max(1, db.open_period() - recent_count))
}

// Gives the oldest first.
fn summaries_from(db: State, member: Member, first: Int) -> List<Summary> {
  List.filled_by(db.open_period() - first, i => Summary(db.visible_period(member, first + i)))
}

pub data NamedShare { key member_id: Text, name: Text, cups: Int, charge: Money }

pub data Correction { keeper: Text, at: Moment }

pub data Report {
  summary: Summary,
  began: Moment?,
  counted_by: Text,
  correction: Correction?,
  costs: Costs,
  stock: NamedCupboard,
  purchases: List<ListedPurchase>,
  shares: List<NamedShare>,
  shows_every_share: Bool,
  may_correct: Bool,
}

export query report(user: User, request: Request, number: Int) -> Report {
  member = viewer(user)
  read_with_names(request, member, (db, names) => Report(db, names, member, number))
}

fn Report.new(db: State, names: Directory, member: Member, number: Int) -> Report {
  period = db.visible_period(member, number)
  Report {
    summary: Summary(period),
    began: db.start_of(member, number),
    counted_by: names.of(period.counted.keeper_id),
    correction: period.corrected.map(it => Correction {
      keeper: names.of(it.keeper_id),
      at: it.at,
    }),
    costs: period.costs,
    stock: db.counted_cupboard(member, number),
    purchases: listed_in(db, names, member, number),
    shares: period.shares.sorted_by(share => -share.cups).map(share => NamedShare {
      member_id: share.member_id,
      name: names.of(share.member_id),
      cups: share.cups,
      charge: share.charge,
    }),
    shows_every_share: member.is_keeper,
    may_correct: db.may_correct(member, number),
  }
}
