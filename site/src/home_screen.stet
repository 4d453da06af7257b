// The screen that people open at the coffee machine.
import ../../src/cups
import ../../src/history
import ./layout { Shell }
import ./price_chart { PriceChart }

view Home() at "/" in Shell {
  live cup_count = await Server.cups.mine()
  live recent = await Server.history.recent()

  <button class="primary" on.click={_ = await Server.cups.add()}>"I had a cup"</button>
  <p class="cup-count">{@cup_count.with_noun("cup", "cups")}</p>
  <PriceChart periods={@recent}/>
}
