# Notes

## Open questions
- **Should a name be allowed to spell out a coworker's address?** Someone can call themselves "Sam (sam.lee@example.com)", and their purchases then read like that Sam's. The app takes this for a name that merely looks alike, and shows it as typed. "Who paid" adds their real address. The alternative is to add it wherever a name has an "@".

## Rules that always hold

### Who may see and do what
| Who | May |
|-|-|
| A visitor | Sign in, or create an account |
| Someone who is waiting to be let in | Change their own name and password. They see nothing of the fund |
| A member | Record their own cups and purchases, and money that they were paid. Use the shopping list. See their own cups and balance, the name and email address of everyone in the fund, everyone's purchases, each period's totals and price, and who shops next |
| A keeper | Also count the cupboard, correct anyone's purchase, record a repayment between any two people, see everyone's balance and number of cups, and let in, invite or disable members |
| An admin | Also give out roles |

### The money
1. A period's charges equal its opening stock, plus purchases, minus closing stock, plus any cost that was passed forward to it. That's exact to the cent.
2. A period without cups charges nobody, and passes its whole cost forward.
3. A period opens with the stock that the one before it closed with.
4. You pay for your share of the cups, to within a cent. Nobody is paid for drinking, charged without drinking, or charged twice for a period.
5. No money is made or lost. All the balances add up to the last count, plus what's been bought since, plus any cost that was passed forward.

### The record
6. Every cup lands in exactly one period, even if it's recorded while the keeper saves a count. It never moves to another.
7. Nobody can record or take back a cup for you, or record a purchase on your account.
8. Only a keeper can save or correct a count.
9. Once a period is counted, its cups and repayments are final. Its purchases, count and charges are final once the next one is counted.

### Names
10. No two choices under "Who paid" read the same, and a repayment credits the person who was chosen.
11. A visitor, or someone who is waiting or disabled, is shown nobody else's name or address.
12. Changing a name never changes a balance, or whose an entry is.

## Other rules
- People may share a name, and change their own. "Who paid" always shows each as "Sam (sam.lee@example.com)", and its search matches either part.
- Everywhere else, a person is shown with their address just when someone else in the fund has the same name. But your own account's menu and form have just your name, and the People list always has both. This goes by today's names, also for old entries, and a search of the supplies matches the buyer as shown.
- Names are the same if they differ only in capitals, in spaces at either end, or in the number of spaces between words. Any white space counts as a space, and an accented letter is the same whether it was typed as one character or two.
- For names, a member who is disabled is still in the fund. Someone who is waiting, was turned away while waiting, or hasn't accepted an invitation isn't.
- On every screen, a name of up to 100 characters wraps, with its address, and can be read without scrolling sideways. A field has only one line, so whoever is chosen under "Who paid" is spelled out below it.
- A list or a statement that names people can take two seconds to show what someone else has just changed.
- Balances are private as a courtesy, and aren't a secret. Members are shown only their own, but the next shopper changes as soon as a balance does.
- The first period opens with an empty cupboard. Whoever paid for what's already there records it as a purchase.
- A count above the opening stock plus purchases is refused.
- Only the latest counted period can be corrected, and a forgotten purchase goes in the open one.
- Only the drinker can take back a cup, since this is an honor system.
- Only a change to a counted period's figures leaves a trace.
- A cup, a purchase or a repayment belongs to the period that's open when the server saves it. Nothing can be backdated.
- A purchase raises your balance at once. Cups lower it at the next count, and until then are shown as an estimate at the latest price.
- Spare cents go to the shares that lost most by rounding down, and in a tie to whoever drank first in that period. The price that's shown is rounded to a cent, and charges aren't worked out from it.
- A count is refused if a purchase has been added, removed or given a new amount since the keeper saw them, or if the opening stock or the cost that was passed forward has changed. New cups never hold it up. If another keeper counts first, the figure that was typed is cleared.
- A tap is ignored while the one before it is being saved. If the page says that a tap may not have been saved, the next tap on that screen is another try of the same cup, even hours later, and the page says so.
- The next shopper has the lowest balance, even if that's above zero. A tie goes to whoever joined first. People who have never recorded a cup and owe nothing aren't asked, and nor is anyone who can't use the fund any more.
- A repayment is recorded by the person who got the money, since it lowers their balance, or by a keeper.
- A purchase or a repayment is from $0.01 to $10,000.00.
- Between two counts, one person may have up to 5,000 cups and 500 purchases, and be repaid 2,500 times.
- Someone who is disabled keeps their balance, and is still charged for the cups that they recorded.
- Any member can add to the shopping list or cross something off. It holds up to 30 things, and lists each once, whatever its capitals.
