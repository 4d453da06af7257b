# Notes

## Rules that always hold

### Who may see and do what
| Who | May |
|-|-|
| A visitor | Sign in, or create an account |
| Someone who is waiting to be let in | Change their own name and password. They see nothing of the fund |
| A member | Record their own cups and purchases, and money that they were paid. Use the shopping list. See their own cups and balance, the name and email address of everyone in the fund, everyone's purchases, each period's items, totals and price, and who shops next |
| A keeper | Also count the cupboard, correct, move or remove anyone's purchase, record a repayment between any two people, see everyone's balance and number of cups, and let in, invite or disable members |
| An admin | Also give out roles, even to someone who was turned away |

1. Nobody may do more than this table gives them. Not even a keeper can record or take back a cup for you, or record a purchase on your account.
2. Until the next count, a keeper can remove any repayment. Anyone else can only remove one that was paid to them and that they recorded, even if its recorder has since been demoted or disabled. One that was saved without a recorder counts as recorded by whoever was paid.
3. For someone who is waiting, the first press of "Let in" or "Turn away" decides. The other is then refused, saying why, and the same press twice is harmless. "Enable" puts someone who was turned away back to waiting.
4. Nobody can record anything as you, or use your role, through another page that you open.

### The money
5. A period's charges equal its opening stock, plus purchases, minus closing stock, plus any cost that was passed forward to it. That's exact to the cent. A period without cups charges nobody, and passes its whole cost forward.
6. A period opens with the stock that the one before it closed with.
7. You pay for your share of the cups, to within a cent. Nobody is paid for drinking, charged without drinking, or charged twice for a period.
8. No money is made or lost. All the balances add up to the last count, plus what's been bought since, plus any cost that was passed forward.
9. A period's closing stock is exactly "Everything else" plus the packs left, valued oldest used first.
10. No item is counted at more packs or more value than it started with plus what was bought. If none was used, it adds nothing to the cost.

### The record
11. A cup, a purchase or a repayment lands in just the period that's open when the server saves it, even while a keeper saves a count. Nothing can be backdated, and a cup or a repayment never moves.
12. A keeper can move a purchase from the open period to the one before, if there is one. It keeps its buyer, description, amount, packs and date, and its buyer is still credited exactly once. It's then like any other counted purchase, which can't be moved, so a receipt that's two counts late stays where it is.
13. Once a period is counted, its cups and repayments are final. Only a keeper can change its purchases, its count and so its charges, and only until the next count.

### Names
14. No two choices under "Who paid" read the same, and a repayment credits the person who was chosen.
15. A visitor, or someone who is waiting or disabled, is shown nobody else's name or address.
16. Changing a name never changes a balance, or whose an entry is.

## Other rules

### People
- Someone who is disabled keeps their balance, and is still charged for the cups that they recorded. A disabled member is still in the fund. Someone who is waiting, was turned away, or hasn't accepted an invitation isn't.
- "Who paid" lists everyone in the fund as "Sam (sam.lee@example.com)", and its search matches either part. The People list also has both, and your own account's menu and form have just your name.
- Everywhere else, a person is shown with their address just when someone else in the fund has the same name. This goes by today's names, also for old entries, and a search of the supplies matches the buyer as shown.
- Names are the same if they differ only in capitals, in spaces at either end, or in the number of spaces between words. Any white space counts as a space, and an accented letter is the same whether it was typed as one character or two.
- On every screen, a name of up to 100 characters wraps, with its address, and can be read without scrolling sideways. A field has only one line, so whoever is chosen under "Who paid" is spelled out below it.
- A list or a statement that names people can take two seconds to show what someone else has just changed.

### Cups and charges
- A tap is ignored while the one before it is being saved. If the page says that a tap may not have been saved, the next tap on that screen is another try of the same cup, even hours later, and the page says so.
- Until they're charged, your cups are shown as an estimate at the latest price.
- Spare cents go to the shares that lost most by rounding down, and in a tie to whoever drank first in that period. The price that's shown is rounded to a cent, and charges aren't worked out from it.
- A statement goes period by period, and each ends with its charge. It only has a button for a repayment that you may remove.

### Purchases and items
- A purchase may have from 1 to 999 whole packs, and its amount is still the total paid. Every list of purchases shows the packs, and so does a statement.
- With packs, a purchase's description names an item, and descriptions match as names do. The form suggests the open period's items.
- A purchase without packs belongs to "Everything else", whatever it's called, and so does all that was saved before there were packs. That stock only becomes an item if its purchase is given packs. Whoever may correct a purchase may add, change or clear its packs, and it keeps its place in the order.
- The oldest packs are used first: period by period, and within a period in the order that purchases were recorded. What's left of a purchase is worth its amount, times its packs left, divided by its packs, to the nearest cent, with a half going up.
- A period's items are those left at the count before it, or bought in it. Each is spelled as in the purchase whose packs will be used last. They're listed alphabetically, ignoring capitals and accents, with "Pods 2" before "Pods 10".
- Removing a purchase asks first. For a counted one, the question also names its period, and says that the charges will be worked out afresh and that only its buyer could record it again. If the purchase is counted or moved while the question is open, the removal is refused, saying which. They can try again if they're still allowed to.

### Counts
- A count gives each item's packs left, with up to two decimals, from 0 to the packs left last time plus those bought since. "Everything else" is in dollars, up to its value last time plus its purchases since. It isn't asked for if there are items and it could only be $0.00, and it's the whole count if there are none. A blank row is refused, and each refusal names its row.
- As the keeper types, each row shows its value, and the total is of the rows that fit so far. The price shows once they all do.
- A count is refused if a purchase has been added, removed, moved or given a new amount, packs or item since the keeper saw them. That covers the open period's purchases, and earlier ones that have packs left. It's also refused if any row of the last count, the opening stock or the cost that was passed forward has changed. New cups and new spellings never hold it up. What was typed stays, unless another keeper counted first.
- A period's page shows each item's packs at the start, bought, used and left, the cost of those used, and the value of those left. "Everything else" shows dollars only, and is left out when it wasn't asked for.

### Changing a counted period
- When a counted purchase is corrected or removed, or one is moved in, what the keeper entered stays, and the packs are valued afresh. The closing stock, the charges, any cost that's passed forward and the next opening stock follow. That's refused if any row would then hold more than could be there. An item that's new to the period has 0 left, until the count is corrected.
- A count's correction is stopped if someone else has changed that count's rows. If only a purchase has changed, the packs that were entered are valued as it is now.
- Only a change to a counted period's figures leaves a trace. Its packs are among them, and so is which item they belong to, but not how that's spelled.

### Moves
- A move asks first. The question names the purchase and the period that it's going to, and says that the count stays as it was entered, and needs correcting if it left the purchase out. If that count has no row for the item, or 0 left, it names the item and says that all its packs will be charged as used. The button fits on a phone, beside those that correct and remove.
- A move is refused if the purchase has changed since the keeper saw it, or if it would take the period before over a limit. A refusal says why, and changes nothing.
- After a move, the keeper is offered a link to that period, to correct its count. The offer stays in sight until it's followed or dismissed, or they leave the screen.
- A moved purchase is listed in its new period, so a statement has it before that period's charge, though its date is later. Its packs are used before any that were bought in the period that it left. Supplies goes by the order of recording.

### Shopping
- The next shopper has the lowest balance, even if that's above zero. A tie goes to whoever joined first. People who have never recorded a cup and owe nothing aren't asked, and nor is anyone who can't use the fund any more.
- Any member can add to the shopping list or cross something off. It holds up to 30 things, and lists each once, whatever its capitals. Unlike in a name, the number of spaces between words counts.

### Limits
- A purchase or a repayment is from $0.01 to $10,000.00.
- In one period, one person may have up to 5,000 cups and 500 purchases, and be repaid 2,500 times.
- Any change that would give a period over 100 items is refused. That includes a correction of the last count that would bring an item back into the open period.
