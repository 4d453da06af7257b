// Who may see and do what. Queries get their rows from these functions, and don't test the caller
// themselves.
part of state

// A caller who has been let in. Only this module can make one, so no export can skip that check, or
// ask as someone else.
pub check Member { pub readonly id: Text, pub readonly is_keeper: Bool }

// The member who is making a query.
pub fn viewer(user: User) -> Member { admit(user.id, user.role) }
pub fn staff_viewer(staff: Staff) -> Member { admit(staff.id, staff.role) }

// The member who is making a change.
fn actor(tx: saved_state.Tx) -> Member { admit(tx.user_id, tx.role) }

fn admit(id: Str, rank: Int) -> Member {
  if rank < Role.member.rank() {
    fail calls.forbidden("The fund's keeper hasn't let you in yet.").with_code("waiting")
  }

  Member { id, is_keeper: rank >= Role.keeper.rank() }
}

pub fn Member.check_may_count(self) {
  if not @is_keeper {
    fail calls.forbidden("Only a keeper can count the cupboard.")
  }
}

// Members look after their own money, and keepers look after everyone's.
fn Member.may_manage(self, member_id: Str) -> Bool { @is_keeper or @id == member_id }

// Why a member may not do something. A list asks for one on each row, so that the page offers only
// what the server would allow, and a change fails with its `error`.
pub type Refusal = forbidden(Literal) | not_found(Literal) | invalid(Literal)

fn Refusal.error(self) -> calls.CallError {
  match self {
    :forbidden(words) => calls.forbidden(words)
    :not_found(words) => calls.not_found(words)
    :invalid(words) => calls.invalid(words)
  }
}

// ## Cups

// A member's cups in the open period, oldest first. Nobody else is shown when a cup was recorded.
pub fn State.own_open_cups(self, member: Member) -> List<(Text, Cup)> {
  @cups.all_with_key(it => it.drinker, (@open_period(), member.id)).to_list()
}

fn State.own_cup(self, member: Member, id: Str) -> Cup {
  if @cups.get(id) is some(cup) and cup.drinker_id == member.id { return cup }
  fail calls.not_found("That cup isn't on your tally. You may have taken it back already.")
}

pub fn State.office_open_cups(self, _member: Member) -> Int {
  @cups.count_by(it => it.period, @open_period())
}

// ## Purchases

// Every member pays for every purchase, so they all may read them. The newest comes first.
pub fn State.all_purchases(self, _member: Member) -> List<(Text, Purchase)> {
  @purchases.all().reversed().to_list()
}

pub fn State.purchases_in(self, _member: Member, number: Int) -> List<(Text, Purchase)> {
  @purchases.all_with_key(it => it.period, number).reversed().to_list()
}

pub fn State.recorded_purchase(self, _member: Member, id: Str) -> Purchase {
  @purchases.get(id) else fail calls.not_found("That purchase has been removed.")
}

// Returns why a member may not correct or remove a purchase, or none if they may.
pub fn State.purchase_refusal(self, member: Member, purchase: Purchase) -> Refusal? {
  if @may_correct(member, purchase.period) { return none }
  if purchase.period != @open_period() {
    return :forbidden(
      "That purchase has been counted. Only a keeper can change it, and only until the next count."
    )
  }

  if member.may_manage(purchase.buyer_id) { return none }
  :forbidden("Only its buyer or a keeper can change a purchase.")
}

pub fn State.purchase_to_change(self, member: Member, id: Str) -> Purchase {
  purchase = @recorded_purchase(member, id)
  if @purchase_refusal(member, purchase) is some(refusal) { fail refusal.error() }
  purchase
}

// Returns why a member may not move a purchase to the period before, or none if they may. Only the
// open period's can move, since the period before any other is final.
pub fn State.move_refusal(self, member: Member, purchase: Purchase) -> Refusal? {
  if not member.is_keeper { return :forbidden("Only a keeper can move a purchase.") }
  if purchase.period == 1 {
    return :forbidden("That purchase is in the first period, and there's no period before that.")
  }

  if @may_correct(member, purchase.period - 1) { return none }
  :forbidden("That purchase has been counted, and the period before it is final.")
}

pub fn State.purchase_to_move(self, member: Member, id: Str) -> Purchase {
  purchase = @recorded_purchase(member, id)
  if @move_refusal(member, purchase) is some(refusal) { fail refusal.error() }
  purchase
}

// ## Repayments
// A repayment lowers the balance of whoever got the money, so it's theirs to record. Removing one
// lowers the payer's, so they can only take back what they recorded themselves.

pub fn Member.check_may_record_payment_to(self, payee_id: Str) {
  if not @may_manage(payee_id) {
    fail calls.forbidden("Only the person who got the money, or a keeper, can record a repayment.")
  }
}

// Returns why a member may not remove a repayment, or none if they may.
pub fn State.repayment_refusal(self, member: Member, id: Str) -> Refusal? {
  not_yours = Refusal.not_found("That repayment has been removed, or isn't yours to remove.")
  repayment = @repayments.get(id) else return not_yours
  if not member.may_manage(repayment.payee_id) { return not_yours }
  if repayment.period != @open_period() {
    return :invalid(
      "There has been a count since that repayment, so it's final. Record one the other way instead."
    )
  }

  // An earlier release saved no recorder, and let whoever was paid remove it, so they still may.
  if member.may_manage(repayment.recorder_id else repayment.payee_id) { return none }
  :forbidden("Someone else recorded that repayment, so only a keeper can remove it.")
}

// ## Periods

// What the open period has to account for so far.
pub fn State.open_books(self, _member: Member) -> Books { @books_of(@open_period()) }

// What the open period has to use so far.
pub fn State.open_cupboard(self, _member: Member) -> NamedCupboard {
  @with_names(@cupboard_of(@open_period()))
}

pub fn State.counted_cupboard(self, _member: Member, number: Int) -> NamedCupboard {
  @with_names(@counted_period(number).cupboard())
}

// What was entered at the latest count. It has no rows if there hasn't been one.
pub fn State.last_count(self, _member: Member) -> Count {
  @periods.get(@open_period() - 1)?.cupboard().count() else Count {}
}

fn State.with_names(self, take cupboard: Cupboard) -> NamedCupboard {
  names = Map.of(cupboard.items, item => (item.id, @item_name(item)))
  NamedCupboard { cupboard, names }
}

fn State.counted_period(self, number: Int) -> Period {
  @periods.get(number) else fail calls.not_found("That period hasn't been counted.")
}

// A period, with only the shares that one member may see. `cups` is the whole office's.
pub data VisiblePeriod {
  number: Int,
  costs: Costs,
  cups: Int,
  shares: List<Share>,
  counted: Signature,
  corrected: Signature?,
}

pub fn State.visible_period(self, member: Member, number: Int) -> VisiblePeriod {
  claim if succeeds and not member.is_keeper {
    every share in result.shares { share.member_id == member.id }
  }

  // Nothing else is left out or changed.
  claim succeeds == (@periods.row(number) is not none)
  claim if succeeds and @periods.row(number) is some(row) {
    result.costs == row.costs
      and result.cups == row.shares.sum(share => share.cups)
      and every share in row.shares {
        if member.is_keeper or share.member_id == member.id { result.shares.has(share) }
      }
  }

  saved = @counted_period(number)
  VisiblePeriod {
    number,
    costs: saved.costs,
    cups: saved.cups(),
    shares: saved.shares.filter(share => member.may_manage(share.member_id)),
    counted: saved.counted,
    corrected: saved.corrected,
  }
}

// Only the latest counted period can be corrected, since each earlier one has another built on it.
pub fn State.may_correct(self, member: Member, number: Int) -> Bool {
  member.is_keeper and number == @open_period() - 1
}

// When the count was saved that began a period. The first period has none.
pub fn State.start_of(self, _member: Member, number: Int) -> Moment? {
  @periods.get(number - 1)?.counted.at
}

pub fn State.latest_price(self, _member: Member) -> Money? {
  for row in @periods.all().reversed() {
    closed = row.value()
    if closed.costs.cup_price(closed.cups()) is some(price) { return price }
  }

  none
}

// ## Balances
// Members see their own, and keepers see everyone's.

fn Member.check_may_see_money_of(self, member_id: Str) {
  if not @may_manage(member_id) {
    fail calls.forbidden("Only a keeper can see someone else's balance.")
  }
}

pub fn State.entries_of(self, member: Member, member_id: Str) -> List<Entry> {
  claim if succeeds and not member.is_keeper {
    every entry in result { entry.member_id == member.id }
  }

  claim if succeeds {
    result.sum(entry => entry.amount.units) == @balance_in_cents(member_id)
  }

  member.check_may_see_money_of(member_id)
  @entries().filter(entry => entry.member_id == member_id)
}

// Someone who has no entries is left out, and their balance is zero.
pub fn State.visible_balances(self, member: Member) -> Map<Text, Money> {
  claim every id: Text {
    if member.is_keeper or id == member.id {
      (result.get(id)?.units else 0) == @balance_in_cents(id)
    } else {
      not result.has(id)
    }
  }

  // No money is made or lost.
  claim if member.is_keeper and @is_valid() {
    result.values().sum(balance => balance.units) == @cents_uncharged()
  }

  proof if @is_valid() { every_cent_is_accounted_for(self) }
  ledger.balances(@entries().filter(entry => member.may_manage(entry.member_id)))
}

pub fn State.open_cups_of(self, member: Member, member_id: Str) -> Int {
  member.check_may_see_money_of(member_id)
  @cups.count_by(it => it.drinker, (@open_period(), member_id))
}

// ## Shopping

pub fn State.shopping_list(self, _member: Member) -> List<(Text, Description)> {
  @needs.all().to_list()
}
