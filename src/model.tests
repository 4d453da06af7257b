// Plays random months at the office against the server, and against a plain model in whole cents
// that shares no code with it. People also try what they aren't allowed to do.
import calls { CallErrorKind, Edit, Seen }
import server/scenarios { TestClient }
import ../share/money { Money }
import ../share/stock { Count, Packs, Quantity, Row }
import ./account { signed_in }
import ./balances
import ./counts { books_seen_by, count, seen_by }
import ./cups { drink, newest_cup_id }
import ./history
import ./listed_purchases { Details, Place }
import ./main { play }
import ./people { invited }
import ./purchases { buy, correct_purchase, move_purchase, newest_purchase, remove_purchase }
import ./repayments
import ./shopping

// They joined in this order. Kim is the keeper, and is never disabled.
const names: List<Text> = ["kim", "ann", "bo"]
const kim = 0

type Person = Int where 0 <= it <= 2
type Coworker = Int where 1 <= it <= 2
type Cents = Int where 1 <= it <= 1_000_000

const item_ids: List<Text> = ["beans", "tea"]
const other = 2  // The row for "Everything else" follows the items'.

type ItemNumber = Int where 0 <= it <= 1

data Goods { item: ItemNumber, is_shouted: Bool, cents: Cents, packs: Packs? }

// A count says how much is left in each row, as a percentage of what could be.
type Percent = Int where 0 <= it <= 101

// This picks a purchase or a repayment, by how many have been recorded since.
type Age = Int where 0 <= it <= 3

type Step =
  | drink(Person)
  | take_back(Person)
  | buy(Person, Goods)
  | correct_purchase(Person, Age, Goods)
  | reprice(Person, Age, Cents)
  | remove_purchase(Person, Age)
  | move_purchase(Person, Age)
  | pay_next_person(Person, Cents, is_told_to_kim: Bool)
  | remove_repayment(Person, Age)
  | count([Percent; 3])
  | recount([Percent; 3])
  | leave_or_return(Coworker)

// ## The model

// An item's row has hundredths of a pack, and the other row has cents.
data ModelPeriod { cups: List<Person> = [], left: [Int; 3] = [0; 3] }
data ModelPurchase { id: Text, buyer: Person, goods: Goods, position: Int }

data ModelRepayment {
  id: Text,
  payer: Person,
  payee: Person,
  recorder: Person,
  cents: Cents,
  position: Int,
}

// A row's `position` is its period's, counting from 0.
data Model {
  counted: List<ModelPeriod> = [],
  open: ModelPeriod = ModelPeriod {},
  purchases: List<ModelPurchase> = [],
  repayments: List<ModelRepayment> = [],
  has_left: [Bool; 3] = [false; 3],
}

fn Goods.row(self) -> Int {
  if @packs is none { other } else { @item }
}

fn Goods.size(self) -> Int {
  if @packs is some(packs) { packs * 100 } else { @cents }
}

fn Model.most(self, position: Int, row: Int) -> Int {
  bought = @purchases
    .filter(it => it.position == position and it.goods.row() == row)
    .sum(it => it.goods.size())
  (@counted.get(position - 1)?.left[row] else 0) + bought
}

fn Model.items(self, position: Int) -> List<Int> {
  [0, 1].filter(item => @most(position, item) > 0)
}

// A moved purchase is older than any in the period that it left.
fn Model.newest_first(self, position: Int, item: Int) -> List<Goods> {
  @purchases
    .filter(it => it.position <= position and it.goods.row() == item)
    .sorted_by(it => it.position)
    .map(it => it.goods)
    .reversed()
}

// The packs that are left are the newest that had ever been bought, whatever earlier counts found.
fn Model.worth(self, position: Int, item: Int) -> Int {
  var to_find = @counted[position].left[item], cents = 0
  for goods in @newest_first(position, item) {
    found = min(to_find, goods.size())
    cents += (2 * goods.cents * found + goods.size()) / (2 * goods.size())
    to_find -= found
  }

  cents
}

fn Model.closing(self, position: Int) -> Int {
  if position < 0 { return 0 }
  @worth(position, 0) + @worth(position, 1) + @counted[position].left[other]
}

fn Model.available(self, position: Int) -> Int {
  @closing(position - 1)
    + @purchases.filter(it => it.position == position).sum(it => it.goods.cents)
}

// Gives each person's balance, and the cost that has been passed forward to the open period.
fn Model.settle(self) -> ([Int; 3], Int) {
  var totals = [0; 3], cost = 0
  for purchase in @purchases { totals[purchase.buyer] += purchase.goods.cents }
  for repayment in @repayments {
    totals[repayment.payer] += repayment.cents
    totals[repayment.payee] -= repayment.cents
  }

  for position, period in @counted {
    cost += @available(position) - @closing(position)
    if period.cups.is_empty() { continue }
    charge(edit totals, cost, period.cups)
    cost = 0
  }

  (totals, cost)
}

fn charge(edit totals: [Int; 3], cost: Int, drinkers: [Person]) {
  var spare = cost, losses = List<(Int, Int, Int)>()
  for person in 0..3 {
    first_cup = drinkers.find(person) else continue
    exact = cost * drinkers.count(it => it == person)
    totals[person] -= exact / drinkers.size
    spare -= exact / drinkers.size
    losses.push((-(exact % drinkers.size), first_cup, person))
  }

  for loss in losses.sorted()[..spare] { totals[loss.2] -= 1 }
}

fn Model.open_cups(self, person: Person) -> Int { @open.cups.count(it => it == person) }

fn Model.next_shopper(self) -> Text? {
  (totals, _) = @settle()
  var queue = List<(Int, Int)>()
  for person in 0..3 {
    has_drunk = @open.cups.has(person) or @counted.any(period => period.cups.has(person))
    if @has_left[person] or (not has_drunk and totals[person] >= 0) { continue }
    queue.push((totals[person], person))
  }

  names[(try queue.min()).1]
}

fn pick(size: Int, age: Age) -> Int? {
  if size > 0 { size - 1 - age % size } else { none }
}

fn Step.actor(self) -> Person {
  match self {
    :drink(person) | :take_back(person) | :buy(person, _) => person
    :correct_purchase(person, _, _) | :reprice(person, _, _) => person
    :remove_purchase(person, _) | :move_purchase(person, _) | :remove_repayment(person, _) => person
    :pay_next_person(payer, _, is_told_to_kim) => if is_told_to_kim { kim } else { (payer + 1) % 3 }
    :count(_) | :recount(_) | :leave_or_return(_) => kim
  }
}

// How the server has to refuse a step, or none if it has to accept it.
fn Model.refusal(self, step: Step) -> CallErrorKind? {
  if @has_left[step.actor()] { return :signed_out }
  match step {
    :correct_purchase(person, age, _) | :reprice(person, age, _) | :remove_purchase(person, age) =>
      @purchase_refusal(person, age, step)
    :move_purchase(person, age) => {
      // The period that it's going to has to exist, and not be final.
      target = @purchases[try pick(@purchases.size, age)].position - 1
      if person != kim or target < 0 or target + 1 < @counted.size { :forbidden } else { none }
    }
    :remove_repayment(person, age) => {
      repayment = @repayments[try pick(@repayments.size, age)]
      if person != kim and person != repayment.payee { return :not_found }
      if repayment.position < @counted.size { return :invalid }
      if person != kim and person != repayment.recorder { :forbidden } else { none }
    }
    :count(percents) | :recount(percents) if percents.has(101) => :invalid
    else => none
  }
}

// What a step makes of a purchase, or none if it removes it.
fn Step.corrected(self, was: Goods) -> Goods? {
  match self {
    :correct_purchase(_, _, goods) => goods
    :reprice(_, _, cents) => Goods { ..was, cents }
    else => none
  }
}

fn Model.change_purchase(edit self, at: Int, step: Step) {
  match step.corrected(@purchases[at].goods) {
    some(goods) => @purchases[at].goods = goods
    none => _ = @purchases.remove(at)
  }
}

fn Model.purchase_refusal(self, person: Person, age: Age, step: Step) -> CallErrorKind? {
  at = try pick(@purchases.size, age)
  ModelPurchase { buyer, position, .. } = @purchases[at]
  match @counted.size - position {
    0 if person == kim or person == buyer => none
    1 if person == kim => {
      var after = copy self
      after.change_purchase(at, step)
      if [0, 1, other].any(row => @counted[position].left[row] > after.most(position, row)) {
        :invalid
      } else {
        none
      }
    }
    else => :forbidden
  }
}

// Whether the step has something to act on.
fn Model.can_try(self, step: Step) -> Bool {
  match step {
    :take_back(person) => @open.cups.has(person)
    :correct_purchase(_, _, _) | :reprice(_, _, _) | :remove_purchase(_, _) =>
      not @purchases.is_empty()
    :move_purchase(_, _) => not @purchases.is_empty()
    :remove_repayment(_, _) => not @repayments.is_empty()
    :recount(_) => not @counted.is_empty()
    else => true
  }
}

// 101 percent is just one cent, or a hundredth of a pack, too much.
fn Model.stock_found(self, position: Int, percents: [Percent; 3]) -> [Int; 3] {
  var left = [0; 3]
  for row, percent in percents {
    left[row] = if percent > 100 {
      @most(position, row) + 1
    } else {
      @most(position, row) * percent / 100
    }
  }

  left
}

// ## Playing it against the server

data Player { client: TestClient, id: Text }

fn Goods.details(self) -> Details {
  description: Text = if @is_shouted { " {item_ids[@item].upper_ascii()}" } else { item_ids[@item] }
  Details { description, amount: Money.units(@cents), packs: @packs }
}

fn Model.entered(self, position: Int, left: [Int; 3]) -> Count {
  items = [0, 1].filter(item => @most(position, item) > 0 or left[item] > 0)
  has_other = items.is_empty() or @most(position, other) > 0 or left[other] > 0
  Count {
    rows: items.map(item => Row { item_id: item_ids[item], left: Quantity.units(left[item]) }),
    other: if has_other { Money.units(left[other]) } else { none },
  }
}

// Takes a step on the server and then in the model, so a refusal leaves the model as it was.
fn Model.take_step(edit self, step: Step, edit staff: List<Player>) {
  (client, position) = (copy staff[step.actor()].client, @counted.size)
  match step {
    :drink(person) => {
      drink(client)
      @open.cups.push(person)
    }
    :take_back(person) => {
      client.send(Server.cups.take_back(newest_cup_id(client)))
      _ = @open.cups.remove(@open.cups.find_last_where(it => it == person) else never)
    }
    :buy(buyer, goods) => {
      client.send(Server.purchases.add(goods.details()))
      @purchases.push(ModelPurchase { id: newest_purchase(client).id, buyer, goods, position })
    }
    :correct_purchase(_, age, _) | :reprice(_, age, _) | :remove_purchase(_, age) => {
      at = pick(@purchases.size, age) else never
      ModelPurchase { id, goods: was, position: its, .. } = @purchases[at]
      place = Place { period: its + 1, is_counted: its < position }
      match step.corrected(was) {
        some(goods) =>
          _ = client.send(Server.purchases.correct(id, Edit.of(was.details(), goods.details())))
        none => client.send(Server.purchases.remove(id, Seen.of(was.details()), Seen.of(place)))
      }

      @change_purchase(at, step)
    }
    :move_purchase(_, age) => {
      edit purchase = @purchases[pick(@purchases.size, age) else never]
      client.send(Server.purchases.move(purchase.id, Seen.of(purchase.goods.details())))
      purchase.position -= 1
    }
    :pay_next_person(payer, cents, _) => {
      payee = (payer + 1) % 3
      client.send(Server.repayments.add(staff[payee].id, staff[payer].id, Money.units(cents)))
      statement = client.send(Server.balances.statement(staff[payee].id))
      id = statement.lines.last()?.removable_repayment else never
      @repayments.push(ModelRepayment { id, payer, payee, recorder: step.actor(), cents, position })
    }
    :remove_repayment(_, age) => {
      at = pick(@repayments.size, age) else never
      client.send(Server.repayments.remove(@repayments[at].id))
      _ = @repayments.remove(at)
    }
    :count(percents) => {
      left = @stock_found(position, percents)
      client.send(Server.counts.save(seen_by(client), @entered(position, left)))
      @counted.push(ModelPeriod { ..replace(edit @open, ModelPeriod {}), left })
    }
    :recount(percents) => {
      (mistake, left) = (@counted[position - 1].left, @stock_found(position - 1, percents))
      change = Edit.of(@entered(position - 1, mistake), @entered(position - 1, left))
      _ = client.send(Server.counts.correct(position, change))
      @counted[position - 1].left = left
    }
    :leave_or_return(person) => {
      client.send(Server.people.set_disabled(staff[person].id, not @has_left[person]))
      if @has_left[person] { staff[person].client = signed_in(names[person]) }
      @has_left[person] = not @has_left[person]
    }
  }
}

fn Model.compare(self, staff: [Player]) {
  (keeper, (totals, passed_forward)) = (staff[kim].client, @settle())
  listed = keeper.send(Server.people.list())
  for person, player in staff {
    expected = (totals[person], @open_cups(person))
    row = listed.first_where(it => it.id == player.id) else never
    expect (row.balance.units, row.open_cups) == expected
    if @has_left[person] { continue }
    own = player.client.send(Server.balances.mine())
    expect (own.balance.units, own.open_cups) == expected
  }

  books = books_seen_by(keeper)
  expect (books.opening + books.bought).units == @available(@counted.size)
  expect books.carried_in.units == passed_forward
  expect listed.sum(row => row.balance) == books.opening + books.bought + books.carried_in
  expect keeper.send(Server.shopping.next_shopper())?.name == @next_shopper()
  if not @counted.is_empty() { @compare_items(keeper, @counted.size - 1) }
  expect keeper.send(Server.counts.sheet()).purchases.map(it => it.id) == @ids_in(@counted.size)
}

fn Model.ids_in(self, position: Int) -> List<Text> {
  @purchases.filter(it => it.position == position).map(it => it.id).reversed()
}

fn Model.compare_items(self, keeper: TestClient, position: Int) {
  report = keeper.send(Server.history.report(position + 1))
  expect report.purchases.map(it => it.id) == @ids_in(position)
  shown = report.stock
  expect shown.cupboard.items.map(
    it => (shown.names[it.id], it.had().units, it.left().units, it.value_left().units)
  )
    == @items(position).map(
      item => (
        Text(@newest_first(position, item)[0].details().description),
        @most(position, item),
        @counted[position].left[item],
        @worth(position, item),
      )
    )
}

fn play_against_model(steps: [Step]) {
  play(() => {
    joined = [invited("kim", :keeper), invited("ann"), invited("bo")]
    var staff = joined.map(((client, id)) => Player { client, id }), model = Model {}
    model.compare(staff)
    for step in steps {
      if not model.can_try(step) { continue }
      if model.refusal(step) is some(kind) {
        expect model.take_step(step, edit staff) fails e and e.kind == kind
      } else {
        model.take_step(step, edit staff)
      }

      model.compare(staff)
    }
  })
}

with scenarios

test "balances match a plain model, and add up to what's unspent" (steps: List<Step>) {
  set_time_limit(5m)
  play_against_model(steps)
}

// Most generated lists are too short to correct something that has been counted.
test "a long history matches the model too" (steps: [Step; 60]) {
  set_time_limit(5m)
  play_against_model(steps)
}

data Month {
  bought: [Goods; 3],
  found: [Percent; 3],
  repriced: (Age, Cents),
  corrected: (Age, Goods),
  removed: Age,
}

// Few random steps are a keeper's change to packs that have just been counted.
test "months that each end in corrections match the model" (months: [Month; 4]) {
  set_time_limit(5m)
  var steps = List<Step>()
  for Month { bought, found, repriced, corrected, removed } in months {
    for goods in bought { steps.push(:buy(1, goods)) }
    steps.extend([
      :drink(2),
      :count(found),
      :reprice(kim, repriced.0, repriced.1),
      :correct_purchase(kim, corrected.0, corrected.1),
      :remove_purchase(kim, removed),
    ])
  }

  play_against_model(steps)
}

data LateMonth {
  bought: [Goods; 3],
  moved: [Age; 2],
  found_again: [Percent; 3]?,
  found: [Percent; 3],
}

// Few random steps move a purchase past another of the same item, and then count what's left.
test "months that each have late receipts match the model" (months: [LateMonth; 4]) {
  set_time_limit(5m)
  var steps = List<Step>()
  for LateMonth { bought, moved, found_again, found } in months {
    for goods in bought { steps.push(:buy(1, goods)) }
    for age in moved { steps.push(:move_purchase(kim, age)) }
    if found_again is some(percents) { steps.push(:recount(percents)) }
    steps.extend([:drink(2), :count(found)])
  }

  play_against_model(steps)
}
