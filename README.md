# The Office Coffee Tally

This web app runs an office's coffee fund on the honor system. Coworkers tap a button for each cup, and record the supplies that they buy. Now and then a *keeper* counts what's left in the cupboard, which closes a *period*, and the cost of what was used is divided among that period's cups. Everyone sees their balance and a chart of the price, and whoever is furthest behind is asked to shop next. There's also a shopping list, and a way to settle up in cash. NOTES.md has the rules in full.

## Run a fund
You need Stet, and Node 22.15 or later. Start the server from this folder. It saves the fund in data/, so the figures below assume that there's no such folder yet.

    ADMIN_EMAIL=kim@example.com ADMIN_PASSWORD=try-the-coffee stet run

1. Open http://127.0.0.1:8080, and sign in with that address and password. You're called Admin, and an admin is also a keeper.
2. Under **People**, press **Invite someone**, and invite Ann at ann@example.com. No mail is sent yet, so the server prints her link.
3. Open that link in a private window, set the password `ann-likes-coffee`, and sign in as Ann.
4. As Ann, press **Record a purchase**, and save Beans, for 20, with 2 packs. Her balance rises to +$20.00 at once.
5. Press **I had a cup** three times as Ann. Then go to **Coffee** as Admin, and press it once. Cups aren't charged until the next count.
6. As Admin, open **Count**, and enter 1.5 for Beans. The screen shows a closing stock of $15.00, and says "That makes a cup $1.25." Press **Save the count**.

Half a pack was used, so four cups cost $5.00. **People** now shows these balances, which add up to the $15.00 of beans that are left, and Admin is asked to shop next.

| Person | Bought | Cups | Charged | Balance |
|-|-|-|-|-|
| Admin | | 1 | $1.25 | −$1.25 |
| Ann | $20.00 | 3 | $3.75 | +$16.25 |

A new fund starts with an empty cupboard, so whoever paid for what's already there should record it as a purchase. What's bought without packs is counted in dollars, as "Everything else". If a receipt turns up after the count, its buyer records it, and a keeper moves it to the period before. Coworkers can also create their own accounts, and wait for a keeper to let them in.

## What's proved, and what's only tested
This command checks everything, and needs Chromium too.

    stet prove --thorough && stet test --thorough --scripts

The proofs rely on Stet's store making one change at a time, and on sign-in naming the person who meant to make the call. They say nothing of a call that panics, as on an overflow, but such a call saves nothing.

### Proved for every change that the server can save
**The money adds up.** A period with cups charges exactly its opening stock, plus its purchases, minus its closing stock, plus what was passed forward. One without cups passes all of that on, and each period opens with the last one's closing stock, so no cent is made or lost. Each charge is less than a cent from that person's share of the cups, and nobody is paid for drinking, charged without drinking, or charged twice. Who gets a spare cent is only tested.

**The cupboard adds up.** A closing stock is exactly "Everything else" plus the value of the packs left, and no row has more left than it had. That also holds after a correction or a move. An item's purchases are used up in the order that they're listed. That the oldest is listed first is only tested.

**The record stays put.** A cup can only enter or leave the open period, and a count charges for just that period's cups. A counted period's cups and repayments never change. Only a keeper can change its purchases or its count, and only until the next count. A period says who counted it, and who last corrected its figures. A purchase only changes period when a keeper moves it from the open one to the one before, and it's otherwise unchanged.

**People act only for themselves.** Nobody records or takes back a cup for you, or puts a purchase on your account. Only you or a keeper can change your purchase, or record that you were paid. A repayment is never edited. Someone who isn't a keeper can only remove one that was paid to them, and only if they recorded it or an earlier release saved it without a recorder. Only a keeper counts, someone who is waiting changes nothing in the fund, and no change takes anyone over their limit of cups, purchases or repayments for a period.

### Proved for particular calls
When one of these calls succeeds, it does what was asked. A tap adds one cup to your tally. A new purchase or repayment moves the right balances by its amount, and no others. A count, or a correction of a count or a purchase, saves what was entered. Taking back a cup, or removing a purchase or a repayment, removes the one that was named and no other. Changing your name changes no balance, cup, purchase, repayment or period. That a new purchase is saved with its description and packs is only tested.

A move takes just the purchase that the keeper saw, and its buyer is still credited once. Removing a purchase changes no counted period unless the call names that period. That the question on the screen names it too is only tested.

Your balance is your purchases, less your charges, plus what you've paid coworkers, less what they've paid you. Your statement ends at that balance, but its separate lines are only tested.

### Proved for a function behind a call
What the call passes to these functions, and does with their answers, is only tested.
- All the balances add up to the last count, plus the purchases since, plus any cost that was passed forward. A cup's price is within half a cent of the period's cost divided by its cups.
- Someone who isn't a keeper gets only their own balance, charges and statement lines.
- A member's cup or purchase is accepted up to their limit, and a keeper's count just if each row is from zero to what could be there. It can still be refused for an outdated screen, or for the limits below.
- Before a count, the rows are worth exactly the opening stock plus the purchases. What's left of a purchase is worth its part of what was paid, to the nearest cent, and an item that wasn't used costs nothing. Changing a counted purchase leaves what the keeper entered as it was. Which item a purchase belongs to, and how many packs each item has, is only tested.
- Of those who drink or owe, the first with the lowest balance is asked to shop. Finding who can use the fund, and the order that they joined in, is only tested.
- Two people who are shown with their addresses never read the same, and two in the fund who share a name both get their addresses. That relies on no address being shared or having a "(". That is only tested, and so is which names are the same and who is in the fund.

### Checked as it runs
Each change is checked to see that only a keeper sets someone else's name, and that no period gets over 100 items. A new release checks that the books are valid, and doesn't start if they aren't.

### Only tested
Everything else is only tested. That includes all that the page does, how it fits a phone, accounts and roles, the shopping list, and that other allowed actions succeed.
- Random histories are compared with a plain model (src/model.tests), and the example above is played through the page (src/readme.tests).
- Every reply is searched for what its reader shouldn't see (src/access.tests), and changes are tried from other pages than the app's own (src/own_page.tests).
- Races, lost replies and crashes are in src/races.tests. Each race is tried in only about ten orders, and `stet test --for 1m src/races.tests` tries more.
- The scripts in test/ run the built server with five years of counts for 40 people, with a member who reaches every limit, and with funds that earlier releases saved.

## Limits and risks
**Balances are private only as a courtesy.** A determined member can work out a coworker's, by changing their own and watching who is asked to shop. Being asked can also show that you've had a cup, and in a fund of two the office's totals give everything away.

**Members can see each other's email addresses,** which tell apart people who have the same name. Names that merely look alike aren't detected, such as a "Sam" with a Cyrillic letter or an invisible one. A name that has a coworker's address typed into it is shown as typed. "Who paid" always ends with each person's real address.

**A period can grow too large to count.** With over about 44,000 purchases, its count is too large to send. NOTES.md has the limits on each person's cups, purchases and repayments, and on a period's items. Nothing limits how many counts a keeper saves.

**Admins can demote or disable each other.** Without an admin the server starts, but nobody can be let in.

## Putting it online
Stet's pages are experimental. Amounts are shown in dollars, and site/src/amounts.stet is the place to change that.

For a hosting service, run `stet release --verify --target x86_64-linux-gnu` and then `stet deploy docker`, which adds a Dockerfile and out/backup. Ship everything in out/, and give it these settings. `stet doc DEPLOY BACKUPS` has the rest.
- HOST=0.0.0.0 serves other machines, and PORT is 8080 by default. HOSTS lists the names that people call it by, separated by commas, such as notes.example.com or a router's nas.lan or nas.fritz.box. The server refuses any other, apart from an address or a local name such as localhost.
- STET_BEHIND_PROXY=https says that a proxy in front of it handles TLS. With no proxy, as on a local network, set it to `none`, and for a proxy without TLS, to `http`. Passwords and cookies then travel unencrypted.
- DATA is the folder that it saves in, which has to be on a disk that lasts. After the first start, set DATA_THERE=1, so that it won't start empty if that disk is missing. Back it up with `out/backup --from FOLDER --to NEW_FOLDER`, and never with cp.
- ADMIN_EMAIL and ADMIN_PASSWORD add an admin. Use an address that's yours, since its mail can reset the password. If no admin can sign in, a new address adds another.
- SMTP is the mail relay's HOST:PORT, and SMTP_LOGIN is user:password@HOST if it needs a login. MAIL_FROM is the sender's address, and SITE_URL is where a mail's links lead.

**Back up before upgrading.** A release without packs can't open the data once a count or a purchase with packs has been saved, and one that doesn't save who recorded a repayment can't once there's a new repayment.

### Sharing a name with other programs
**A change is only accepted from a page at the very address that it's sent to,** with the same scheme, name and port. So with the app at http://nas.lan:8080, a page at http://nas.lan:5000 or http://nas.lan is refused, as one under another name is. There's nothing to list, but **a proxy has to pass on the Host header unchanged, with its port,** as nginx does with `proxy_set_header Host $http_host`. Without TLS, that header is all that tells the app's page from another.

**It's still safest to give the app a name of its own,** such as coffee.lan, at which no other program answers. Browsers keep cookies by name and not by port, so any program that someone opens under the same name is sent their sign-in cookie. Whoever runs that program, or can read the headers that it gets, can then call the app as them. Its pages can also replace the cookie, which signs them out or in as someone else. TLS doesn't prevent either, if that program has it too. And a page that a proxy serves at the app's own name and port, under another path, counts as the app's own.

## Reading the code
Start with src/state.stet, which has the saved data, and its parts rules.stet, access.stet and changes.stet. The arithmetic is in share/stock.stet, share/costs.stet, src/cupboard.stet, src/shares.stet and src/period.stet. The claims compare the code with the plain sums in src/totals.stet, and src/proofs/ has steps that a reader can skip. The files that src/routes.stet lists export what the screens in site/src/ call. AGENTS.md says how to make a change, and where its tests go. `stet run --watch` follows your edits, at http://127.0.0.1:8081.

The page uses Stet's look, data tables, dialogs, menus, toasts, tooltips, combobox and icons. The chart is drawn by hand, since Stet has no part for one. A period's receipt and short lists aren't data tables, since they have nothing to sort or page, and nor are a count's rows, which are a form's fields and all have to be drawn at once. The question before a removal isn't `dialog.confirm`, which would close if a count took away the purchase's buttons. The offer after a move isn't a toast, since a toast can't hold a link. Tabs were left out because each section has its own address, and shortcuts because a stray key shouldn't record a cup.
