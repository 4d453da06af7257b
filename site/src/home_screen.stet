// The screen that people open at the coffee machine.
import ../../src/cups
import ../../src/history
import ./cup_card { CupCard }
import ./layout { Shell }
import ./price_chart { PriceChart }

view Home() at "/" in Shell {
  live tally = await Server.cups.mine()
  live recent = await Server.history.recent()

  <CupCard tally={@tally}/>
  <PriceChart periods={@recent}/>
}
