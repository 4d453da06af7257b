// How money is shown and entered.
import locale
import ../../share/money { Money }

// An office that uses another currency changes these two.
const currency = "USD"
pub const currency_sign = "$"

pub fn money_text(amount: Money) -> Text { locale.money(amount, currency).replace("-", "−") }

// An amount that's in someone's favor, or against them.
pub view SignedAmount(amount: Money) {
  <span class.success={amount > 0} class.danger={amount < 0}>
    "{if amount > 0 { "+" } else { "" }}{money_text(amount)}"
  </span>
}

// An input for an amount, with its label.
pub view MoneyField(label: Str, ...input) {
  <div>
    <label>
      {label}
      <span class="input">
        <span class="muted" aria-hidden="true">{currency_sign}</span>
        <input inputmode="decimal" placeholder="0.00" autocomplete="off" required .../>
      </span>
    </label>
  </div>
}
