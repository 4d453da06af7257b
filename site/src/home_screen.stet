// The screen that people open at the coffee machine.
import ../../src/account
import ../../src/balances
import ../../src/cups
import ../../src/history
import ../../src/people
import ../../src/shopping
import ./balance_card { BalanceCard }
import ./cup_card { CupCard }
import ./layout { Shell }
import ./price_chart { PriceChart }
import ./purchase_forms { NewPurchaseButton }
import ./shopping_card { ShoppingCard }

view Home() at "/" in Shell {
  live me = await Server.account.me()
  live tally = await Server.cups.mine()
  live standing = await Server.balances.mine()
  live shopper = await Server.shopping.next_shopper()
  live needs = await Server.shopping.needs()
  live recent = await Server.history.recent()

  <div class="columns">
    <CupCard tally={@tally}/>
    <BalanceCard title="Your balance" standing={@standing}>
      <NewPurchaseButton/>
      <a href="/balance" class="end">"Statement"</a>
    </BalanceCard>
  </div>
  if @me.is_keeper { <NewcomerNotice/> }
  <div class="columns">
    <ShoppingCard shopper={@shopper} needs={@needs}/>
    <PriceChart periods={@recent}/>
  </div>
}

// This may arrive late, so it goes below the button, which mustn't move from under a finger.
view NewcomerNotice() {
  live waiting = Server.people.waiting_count()

  if @waiting is some(count) and count > 0 {
    <div class="alert">
      <a href="/people">"{count.with_noun("person is", "people are")} waiting to be let in."</a>
    </div>
  }
}
