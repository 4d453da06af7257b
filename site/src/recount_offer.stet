// After a move, the way to the count that may have left the purchase out.
import icons { Icon }

// `period` is where a purchase was last moved. A screen keeps it, so the offer goes with that.
pub view RecountOffer(edit period: Int?) {
  if @period is some(number) {
    <div class="alert warning recount-offer">
      <p>
        "Did the count leave out what you moved? "
        <a href="/prices/{number}">"Correct period {number}'s count"</a>
      </p>
      <button class="ghost icon small" aria-label="Dismiss the offer" on.click={@period = none}>
        <Icon name={icons.x}/>
      </button>
    </div>
  }
}
