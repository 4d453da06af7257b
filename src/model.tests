// Plays random months at the office against the server, and against a plain model in whole cents
// that shares no code with it.
import calls { Edit }
import server/scenarios { TestClient }
import ../share/money { Money, Value }
import ./balances
import ./counts { books_seen_by, count }
import ./cups { drink, newest_cup_id }
import ./main { play }
import ./people { invited }
import ./purchases { buy }
import ./repayments

type Person = Int where 0 <= it <= 2
type Cents = Int where 1 <= it <= 1_000_000
type Percent = Int where 0 <= it <= 100

// A count says how much is left, as a percentage of what could be.
type Step =
  | drink(Person)
  | take_back(Person)
  | buy(Person, Cents)
  | pay_next_person(Person, Cents)
  | count(Percent)
  | recount(Percent)

data ModelPeriod { cups: List<Person> = [], bought: Int = 0, closing: Int = 0 }

data Model {
  counted: List<ModelPeriod> = [],
  open: ModelPeriod = ModelPeriod {},
  paid: [Int; 3] = [0; 3],
}

fn Model.stock_before(self, position: Int) -> Int { @counted.get(position - 1)?.closing else 0 }

fn Model.balances(self) -> [Int; 3] {
  var totals = @paid, cost = 0
  for position, period in @counted {
    cost += @stock_before(position) + period.bought - period.closing
    if period.cups.is_empty() { continue }
    charge(edit totals, cost, period.cups)
    cost = 0
  }

  totals
}

fn charge(edit totals: [Int; 3], cost: Int, drinkers: [Person]) {
  var spare = cost, losses = List<(Int, Int, Int)>()
  for person in 0..3 {
    first_cup = drinkers.find(person) else continue
    exact = cost * drinkers.count(it => it == person)
    totals[person] -= exact / drinkers.size
    spare -= exact / drinkers.size
    losses.push((-(exact % drinkers.size), first_cup, person))
  }

  for loss in losses.sorted()[..spare] { totals[loss.2] -= 1 }
}

// Takes a step both in the model and on the server. `staff` has each person's client and id, and
// the first is the keeper.
fn Model.take_step(edit self, step: Step, staff: [(TestClient, Text)]) {
  match step {
    :drink(person) => {
      @open.cups.push(person)
      drink(staff[person].0)
    }
    :take_back(person) => {
      _ = @open.cups.remove(@open.cups.find_last_where(it => it == person) else return)
      staff[person].0.send(Server.cups.take_back(newest_cup_id(staff[person].0)))
    }
    :buy(person, cents) => {
      @open.bought += cents
      @paid[person] += cents
      buy(staff[person].0, Money.units(cents))
    }
    :pay_next_person(payer, cents) => {
      payee = (payer + 1) % 3
      @paid[payer] += cents
      @paid[payee] -= cents
      staff[payee].0.send(Server.repayments.add(staff[payee].1, staff[payer].1, Money.units(cents)))
    }
    :count(percent) => @count(staff[0].0, percent)
    :recount(percent) => @recount(staff[0].0, percent)
  }
}

fn Model.count(edit self, keeper: TestClient, percent: Percent) {
  @open.closing = (@stock_before(@counted.size) + @open.bought) * percent / 100
  count(keeper, Money.units(@open.closing))
  @counted.push(replace(edit @open, ModelPeriod {}))
}

fn Model.recount(edit self, keeper: TestClient, percent: Percent) {
  if @counted.is_empty() { return }
  last = @counted.size - 1
  closing = (@stock_before(last) + @counted[last].bought) * percent / 100
  mistake = replace(edit @counted[last].closing, closing)
  _ = keeper.send(
    Server.counts.correct(last + 1, Edit<Value>.of(Money.units(mistake), Money.units(closing)))
  )
}

test "balances match a plain model, and add up to what's unspent" (steps: List<Step>)
    with scenarios {
  set_time_limit(5m)
  play(() => {
    staff = [invited("kim", :keeper), invited("ann"), invited("bo")]
    var model = Model {}
    for step in steps { model.take_step(step, staff) }

    shown = staff.map(((client, _)) => client.send(Server.balances.mine()).balance)
    expect shown.map(balance => balance.units) == model.balances()
    books = books_seen_by(staff[0].0)
    expect shown.sum() == books.opening + books.bought + books.carried_in
  })
}
