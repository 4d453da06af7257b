// Plays random months at the office against the server, and against a plain model in whole cents
// that shares no code with it. People also try what they aren't allowed to do.
import calls { CallErrorKind, Edit, Seen }
import server/scenarios { TestClient }
import ../share/money { Money, Value }
import ./account { signed_in }
import ./balances
import ./counts { books_seen_by, count, worth }
import ./cups { drink, newest_cup_id }
import ./main { play }
import ./people { invited }
import ./purchases { Details, buy, newest_purchase }
import ./repayments { newest_line }
import ./shopping

// They joined in this order. Kim is the keeper, and is never disabled.
const names: List<Text> = ["kim", "ann", "bo"]
const kim = 0

type Person = Int where 0 <= it <= 2
type Coworker = Int where 1 <= it <= 2
type Cents = Int where 1 <= it <= 1_000_000

// A count says how much is left, as a percentage of what could be.
type Percent = Int where 0 <= it <= 101

// This picks a purchase or a repayment, by how many have been recorded since.
type Age = Int where 0 <= it <= 3

type Step =
  | drink(Person)
  | take_back(Person)
  | buy(Person, Cents)
  | correct_purchase(Person, Age, Cents)
  | remove_purchase(Person, Age)
  | pay_next_person(Person, Cents)
  | remove_repayment(Person, Age)
  | count(Percent)
  | recount(Percent)
  | leave_or_return(Coworker)

// ## The model

data ModelPeriod { cups: List<Person> = [], closing: Int = 0 }
data ModelPurchase { id: Text, buyer: Person, cents: Cents, position: Int }
data ModelRepayment { id: Text, payer: Person, payee: Person, cents: Cents, position: Int }

// A row's `position` is its period's, counting from 0.
data Model {
  counted: List<ModelPeriod> = [],
  open: ModelPeriod = ModelPeriod {},
  purchases: List<ModelPurchase> = [],
  repayments: List<ModelRepayment> = [],
  has_left: [Bool; 3] = [false; 3],
}

fn Model.available(self, position: Int) -> Int {
  bought = @purchases.filter(it => it.position == position).sum(it => it.cents)
  (@counted.get(position - 1)?.closing else 0) + bought
}

// Gives each person's balance, and the cost that has been passed forward to the open period.
fn Model.settle(self) -> ([Int; 3], Int) {
  var totals = [0; 3], cost = 0
  for purchase in @purchases { totals[purchase.buyer] += purchase.cents }
  for repayment in @repayments {
    totals[repayment.payer] += repayment.cents
    totals[repayment.payee] -= repayment.cents
  }

  for position, period in @counted {
    cost += @available(position) - period.closing
    if period.cups.is_empty() { continue }
    charge(edit totals, cost, period.cups)
    cost = 0
  }

  (totals, cost)
}

fn charge(edit totals: [Int; 3], cost: Int, drinkers: [Person]) {
  var spare = cost, losses = List<(Int, Int, Int)>()
  for person in 0..3 {
    first_cup = drinkers.find(person) else continue
    exact = cost * drinkers.count(it => it == person)
    totals[person] -= exact / drinkers.size
    spare -= exact / drinkers.size
    losses.push((-(exact % drinkers.size), first_cup, person))
  }

  for loss in losses.sorted()[..spare] { totals[loss.2] -= 1 }
}

fn Model.open_cups(self, person: Person) -> Int { @open.cups.count(it => it == person) }

fn Model.next_shopper(self) -> Text? {
  (totals, _) = @settle()
  var queue = List<(Int, Int)>()
  for person in 0..3 {
    has_drunk = @open.cups.has(person) or @counted.any(period => period.cups.has(person))
    if @has_left[person] or (not has_drunk and totals[person] >= 0) { continue }
    queue.push((totals[person], person))
  }

  names[(try queue.min()).1]
}

fn pick(size: Int, age: Age) -> Int? {
  if size > 0 { size - 1 - age % size } else { none }
}

fn Step.actor(self) -> Person {
  match self {
    :drink(person) | :take_back(person) | :buy(person, _) => person
    :correct_purchase(person, _, _) | :remove_purchase(person, _) | :remove_repayment(person, _) =>
      person
    :pay_next_person(payer, _) => (payer + 1) % 3
    :count(_) | :recount(_) | :leave_or_return(_) => kim
  }
}

// How the server has to refuse a step, or none if it has to accept it.
fn Model.refusal(self, step: Step) -> CallErrorKind? {
  if @has_left[step.actor()] { return :signed_out }
  match step {
    :correct_purchase(person, age, cents) => @purchase_refusal(person, age, cents)
    :remove_purchase(person, age) => @purchase_refusal(person, age, 0)
    :remove_repayment(person, age) => {
      repayment = @repayments[try pick(@repayments.size, age)]
      if person != kim and person != repayment.payee { return :not_found }
      if repayment.position < @counted.size { :invalid } else { none }
    }
    :count(percent) | :recount(percent) if percent > 100 => :invalid
    else => none
  }
}

fn Model.purchase_refusal(self, person: Person, age: Age, new_cents: Int) -> CallErrorKind? {
  ModelPurchase { buyer, cents, position, .. } = @purchases[try pick(@purchases.size, age)]
  match @counted.size - position {
    0 if person == kim or person == buyer => none
    1 if person == kim => {
      if @available(position) - cents + new_cents < @counted[position].closing {
        :invalid
      } else {
        none
      }
    }
    else => :forbidden
  }
}

// Whether the step has something to act on.
fn Model.can_try(self, step: Step) -> Bool {
  match step {
    :take_back(person) => @open.cups.has(person)
    :correct_purchase(_, _, _) | :remove_purchase(_, _) => not @purchases.is_empty()
    :remove_repayment(_, _) => not @repayments.is_empty()
    :recount(_) => not @counted.is_empty()
    else => true
  }
}

// 101 percent is just one cent too much.
fn Model.stock_found(self, position: Int, percent: Percent) -> Int {
  if percent > 100 { @available(position) + 1 } else { @available(position) * percent / 100 }
}

// ## Playing it against the server

data Player { client: TestClient, id: Text }

fn beans(cents: Cents) -> Details { Details { description: "Beans", amount: Money.units(cents) } }

// Takes a step on the server and then in the model, so a refusal leaves the model as it was.
fn Model.take_step(edit self, step: Step, edit staff: List<Player>) {
  (client, position) = (copy staff[step.actor()].client, @counted.size)
  match step {
    :drink(person) => {
      drink(client)
      @open.cups.push(person)
    }
    :take_back(person) => {
      client.send(Server.cups.take_back(newest_cup_id(client)))
      _ = @open.cups.remove(@open.cups.find_last_where(it => it == person) else never)
    }
    :buy(buyer, cents) => {
      buy(client, Money.units(cents))
      @purchases.push(ModelPurchase { id: newest_purchase(client).id, buyer, cents, position })
    }
    :correct_purchase(_, age, cents) => {
      edit purchase = @purchases[pick(@purchases.size, age) else never]
      _ = client.send(
        Server.purchases.correct(purchase.id, Edit.of(beans(purchase.cents), beans(cents)))
      )
      purchase.cents = cents
    }
    :remove_purchase(_, age) => {
      at = pick(@purchases.size, age) else never
      client.send(Server.purchases.remove(@purchases[at].id, Seen.of(beans(@purchases[at].cents))))
      _ = @purchases.remove(at)
    }
    :pay_next_person(payer, cents) => {
      payee = step.actor()
      client.send(Server.repayments.add(staff[payee].id, staff[payer].id, Money.units(cents)))
      id = newest_line(client).removable_repayment else never
      @repayments.push(ModelRepayment { id, payer, payee, cents, position })
    }
    :remove_repayment(_, age) => {
      at = pick(@repayments.size, age) else never
      client.send(Server.repayments.remove(@repayments[at].id))
      _ = @repayments.remove(at)
    }
    :count(percent) => {
      closing = @stock_found(position, percent)
      count(client, Money.units(closing))
      @counted.push(ModelPeriod { ..replace(edit @open, ModelPeriod {}), closing })
    }
    :recount(percent) => {
      (mistake, closing) = (@counted[position - 1].closing, @stock_found(position - 1, percent))
      change = Edit.of(worth(Money.units(mistake)), worth(Money.units(closing)))
      _ = client.send(Server.counts.correct(position, change))
      @counted[position - 1].closing = closing
    }
    :leave_or_return(person) => {
      client.send(Server.people.set_disabled(staff[person].id, not @has_left[person]))
      if @has_left[person] { staff[person].client = signed_in(names[person]) }
      @has_left[person] = not @has_left[person]
    }
  }
}

fn Model.compare(self, staff: [Player]) {
  (keeper, (totals, passed_forward)) = (staff[kim].client, @settle())
  listed = keeper.send(Server.people.list())
  for person, player in staff {
    expected = (totals[person], @open_cups(person))
    row = listed.first_where(it => it.id == player.id) else never
    expect (row.balance.units, row.open_cups) == expected
    if @has_left[person] { continue }
    own = player.client.send(Server.balances.mine())
    expect (own.balance.units, own.open_cups) == expected
  }

  books = books_seen_by(keeper)
  expect (books.opening + books.bought).units == @available(@counted.size)
  expect books.carried_in.units == passed_forward
  expect listed.sum(row => row.balance) == books.opening + books.bought + books.carried_in
  expect keeper.send(Server.shopping.next_shopper())?.name == @next_shopper()
}

fn play_against_model(steps: [Step]) {
  play(() => {
    joined = [invited("kim", :keeper), invited("ann"), invited("bo")]
    var staff = joined.map(((client, id)) => Player { client, id }), model = Model {}
    model.compare(staff)
    for step in steps {
      if not model.can_try(step) { continue }
      if model.refusal(step) is some(kind) {
        expect model.take_step(step, edit staff) fails e and e.kind == kind
      } else {
        model.take_step(step, edit staff)
      }

      model.compare(staff)
    }
  })
}

with scenarios

test "balances match a plain model, and add up to what's unspent" (steps: List<Step>) {
  set_time_limit(5m)
  play_against_model(steps)
}

// Most generated lists are too short to correct something that has been counted.
test "a long history matches the model too" (steps: [Step; 60]) {
  set_time_limit(5m)
  play_against_model(steps)
}
