// After a move, the way to the count that may have left the purchase out.
import icons { Icon }

// `number` is the period that the purchase was moved to.
pub view RecountOffer(number: Int, on.dismiss) {
  <div class="alert warning recount-offer">
    <p>
      "Did the count leave out what you moved? "
      <a href="/prices/{number}">"Correct period {number}'s count"</a>
    </p>
    <button class="ghost icon small" aria-label="Dismiss the offer" on.click={on.dismiss()}>
      <Icon name={icons.x}/>
    </button>
  </div>
}
