// One period's purchases.
import locale
import ../../src/listed_purchases { Details, ListedPurchase }
import ./amounts { money_text }
import ./purchase_changes { PurchaseButtons, purchase_changes }

pub view PurchaseList(listed: List<ListedPurchase>, changes: purchase_changes) {
  if listed.is_empty() { <p class="empty">"No purchases in this period."</p> }
  <ul class="list purchases">
    for purchase in listed {
      <li>
        <div>
          <WhatWasBought details={purchase.details}/>
          <small>"{purchase.buyer}, {locale.moment_date(purchase.at, :month_and_day)}"</small>
        </div>
        <span class="number">{money_text(purchase.details.amount)}</span>
        if purchase.may_change {
          <PurchaseButtons purchase={purchase} changes={changes}/>
        }
      </li>
    }
  </ul>
}

pub view WhatWasBought(details: Details) {
  {details.description}
  if details.packs is some(packs) {
    " " <span class="muted" style.white-space="nowrap">"({packs.with_noun("pack", "packs")})"</span>
  }
}
