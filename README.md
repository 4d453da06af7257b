# The Office Coffee Tally

An honor system coffee fund. Coworkers tap a button for each cup, and record the supplies that they buy. Now and then a keeper counts the packs that are left in the cupboard, and enters the value of anything that wasn't bought in packs. The app values the packs, with the oldest used first, and what was used is divided among the cups. If a purchase is only recorded after the count, a keeper can move it to the period before. Everyone sees their balance and a chart of the price, and whoever is furthest behind is asked to shop next. There's also a shopping list, and a way to settle up in cash. NOTES.md has the rules.

Members are shown only their own balance, but that's a courtesy. A determined member can work out a coworker's, by changing their own and watching who is asked to shop. Being asked can also show that you've had a cup, and in a fund of two the office's totals give everything away.

Members can see each other's email addresses, which tell apart people who have the same name. Names that merely look alike aren't detected, such as a "Sam" with a Cyrillic letter or an invisible one, or a name that has a coworker's address typed into it. "Who paid" always ends with each person's real address.

## Starting it
It's written in Stet, and needs Node 22.15 or later to try or test. The tests need Chromium too.

    ADMIN_EMAIL=you@example.com ADMIN_PASSWORD=… stet run --watch    # then open http://127.0.0.1:8081
    stet prove --thorough && stet test --thorough --scripts          # checks everything

Sign in as that admin, who is also a keeper. Coworkers create an account and wait for a keeper to let them in, or are invited from the People screen. `stet run` prints the codes and links that it would mail. Without an admin the server starts, but nobody can be let in. Admins give out roles, and can demote or disable each other.

Amounts are shown in dollars. To change that, edit site/src/amounts.stet.

## What's proved, and what's tested
The proofs rely on Stet's store, which makes one change at a time, and on sign-in naming the person who meant to make the call. They say nothing of a call that panics, as on an overflow. Such a call saves nothing.

**Proved for every change that the server can save** (src/rules.stet, src/period.stet and src/accounting.stet):
- A period with cups charges exactly its opening stock, plus its purchases, minus closing stock, plus what was passed forward. One without cups passes all of that to the next. Each period opens with the last one's closing stock.
- Each charge is less than a cent from that person's share of the cups. Nobody is paid for drinking, charged without drinking, or charged twice for a period. Who gets a spare cent is only tested.
- No money is made or lost. Every cent that was spent has been charged to someone, or is in the last count, the purchases since, or the cost that was passed forward.
- A period's closing stock is exactly "Everything else" plus the value of its packs left, and no row has more left than it had (share/stock.stet).
- An item's purchases are used up one at a time, in the order that they're listed. That the oldest is listed first is only tested.
- A counted period's packs are worked out afresh whenever it's corrected, or a purchase changes in it or is moved into it. Working them out is partly proved, as "The cupboard" says below.
- A cup can only enter or leave the period that's open, and a count charges each person for just their cups in the period that it closes.
- Nobody records or takes back a cup for you, or puts a purchase on your account, though they may use the same name as you. Only you or a keeper can change your purchase, or record that you were paid. Only a keeper counts, and someone who is waiting changes nothing in the fund.
- A new repayment is saved with who recorded it, and is never edited. Someone who isn't a keeper can only remove one that was paid to them, and only if they recorded it, or an earlier release saved it without a recorder.
- A counted period's cups and repayments never change. Its purchases, count and charges can only be changed by a keeper, and only until the next count.
- A purchase is recorded in the open period. It can only leave that for the latest counted one, when a keeper moves it, and it keeps its buyer, description, amount, packs and date.
- No new cup, purchase or repayment, and no move, takes someone over their limit for a period.
- A period is saved with who counted it and when. A correction to its figures keeps those, and saves who last corrected it and when.

**Proved for the call that the page makes,** whenever it succeeds:
- A count or its correction saves what the keeper entered for each row, in the period that they meant (src/counts.stet).
- A tap adds one cup to your tally in the open period, and none elsewhere (src/cups.stet).
- A new purchase or repayment moves the right balances by the amount that was entered, and no others (src/purchases.stet and src/repayments.stet). That a new purchase is saved with its description and packs is only tested.
- Taking back a cup, or removing a purchase or a repayment, removes the one that was named and no other. Correcting a purchase saves what was entered, in that purchase alone.
- Removing a purchase changes no counted period, unless the call says that the purchase was counted in it. That the question says the same is only tested (src/removals.tests).
- Moving a purchase moves the one that was named, and only if it's as the keeper saw it. The open period's purchases fall by its amount, and those of the period before rise by as much. Its buyer is still credited once, and balances change only as the charges do.
- Changing your name changes no balance, and no cup, purchase, repayment or period (src/account.stet).
- Your balance is your purchases, less your charges, plus what you've paid coworkers, less what they've paid you. A statement ends at that balance, but its separate lines are only tested (src/balances.stet).

**Proved for a function behind such a call** (src/access.stet, src/changes.stet, src/cupboard.stet, src/directory.stet, src/turns.stet, share/costs.stet and share/stock.stet). What the call passes to it, and does with its answer, is only tested.
- All the balances add up to the last count, plus the purchases since, plus any cost that was passed forward.
- Of those who can use the fund, and have had a cup or are below zero, the one with the lowest balance is asked to shop. A tie goes to the first who is listed. Finding who can use it, and listing them in the order that they joined, is only tested.
- A period is reported with its saved figures and your charge. The price of a cup is within half a cent of its cost divided by its cups.
- Someone who isn't a keeper gets only their own balance, charges and statement lines.
- A member's cup or purchase is accepted, up to their limit for the period.
- A keeper's count, or their correction of the latest one, is accepted if every row is from zero to what could be there, and otherwise refused.
- Even so, any change is refused if it would give a period over 100 items. A count is also refused if the keeper's screen is out of date, or if its period has over about 44,000 purchases, which makes it too large to send.
- Correcting, moving or removing a purchase changes nothing that a keeper entered in a count. An item that it adds to a counted period has 0 left.
- Two people who are shown with their addresses, as under "Who paid", never get the same text, whatever they call themselves. That relies on no address being shared or having a "(", which is tested.
- Elsewhere, someone gets their address just when another person in the fund has the same name, so two such members never get the same text. Which names are the same, and who is in the fund, is only tested.

**The cupboard** is proved in the same way, for its functions:
- Before a count, the rows are worth exactly the opening stock plus the purchases. "Everything else" has its last value plus the purchases without packs.
- What's left of a purchase is worth its amount, times its packs left, divided by its packs, to the nearest cent, with a half going up.
- No item is counted at more packs or more value than it had. If none was used, it adds nothing to the cost. It passes on just the packs and the value that were left.
- So the total is proved, but how it's shared among the items is only tested. That covers how many packs each item has to use, which descriptions name the same item, and how items are spelled and listed. It also covers which packs are oldest: those left at the last count, with any that were moved there, and then the new ones in the order that they were recorded.

**Checked as it runs:** that only a keeper sets someone else's name, that no change gives a period over 100 items, and that the books which a new release starts with are valid. If they aren't, it doesn't start.

**Only tested:**
- That other allowed actions succeed.
- That balances, each item's packs and value, refusals and the next shopper match a plain model, through corrections, moves, removals and people leaving (src/model.tests).
- That no other reply shows a member someone else's cups or money, beyond what's admitted above, and that a visitor, or someone who is waiting or disabled, gets nobody else's name or address (src/access.tests).
- That a change is refused from any page but the app's own, with or without a proxy (src/own_page.tests).
- That each screen names the right person in the right form, and that a repayment goes to whoever was chosen (src/namesakes.tests).
- That the longest name fits each screen, with its address (src/long_names.tests).
- The Count screen's rows, a period's table of items, and that 100 items fit on a phone (src/packs.tests, src/pack_corrections.tests, src/history.tests and src/item_limit.tests).
- Who is offered a move, what they're asked, why one is refused, where a statement lists it, and that its button fits on a phone (src/moves.tests).
- That a move warns of packs that it would charge as used, and then offers to correct the count (src/move_warnings.tests).
- That a fund which was saved before there were packs opens with the same figures (test/old_fund.mjs), and that whoever was paid can still remove a repayment that has no recorder (test/old_repayment.mjs).
- Lost replies, crashes, and cups, corrections or moves that race a count (src/races.tests). Each race is tried in about ten orders, and `stet test --for 1m src/races.tests` tries hundreds.
- That of "Let in" and "Turn away", the first press decides (src/newcomers.tests).
- Accounts and roles, the shopping list, and all that the page does, including where each link leads (src/navigation.tests).
- Five years of counts for 40 people on the built server, with taps and a correction racing the counts (test/busy_office.mjs).
- A member who reaches every limit, or sends huge requests (test/greedy_member.mjs and test/full_cupboard.mjs). Nothing limits how many counts a keeper saves.

## Reading the code
Start with src/state.stet, which has the saved data, and its parts rules.stet, access.stet, changes.stet and cupboard.stet. The arithmetic is in share/stock.stet, share/costs.stet, src/shares.stet and src/period.stet. The claims compare the code with the plain sums in src/totals.stet, and src/proofs/ has steps that a reader can skip. Most other files in src/ export what the screens in site/src/ call.

The page uses Stet's look, data tables, dialogs, menus, toasts, tooltips, combobox and icons. The chart is drawn by hand, since Stet has no part for one. A period's receipt and its two short lists use plain markup and not a data table, since they have nothing to sort or page. So do a count's rows, since they're a form's fields, which all have to be drawn at once, and a data table draws only a page or those in view. The question before a purchase is removed is an alert dialog and not `dialog.confirm`, which would close if a count took that purchase's buttons off the screen. The offer after a move isn't a toast, since a toast can't hold a link. Tabs were left out because each section has its own address, and shortcuts because a stray key shouldn't record a cup.

## Putting it online
Stet's pages are experimental.

For a hosting service, run `stet release --verify --target x86_64-linux-gnu` and then `stet deploy docker`, which adds a Dockerfile and out/backup. Ship everything in out/, and give it these settings. `stet doc DEPLOY BACKUPS` has the rest. Back up before upgrading. A release without packs can't open the data once a count or a purchase with packs has been saved, and one that doesn't save who recorded a repayment can't once there's a new repayment.
- HOST=0.0.0.0 serves other machines, and PORT is 8080 by default. HOSTS lists the names that people call it by, separated by commas, such as notes.example.com or a router's nas.lan or nas.fritz.box. The server refuses any other, apart from an address or a local name such as localhost.
- STET_BEHIND_PROXY=https says that a proxy in front of it handles TLS. With no proxy, as on a local network, set it to `none`, and for a proxy without TLS, to `http`. Passwords and cookies then travel unencrypted.
- DATA is the folder that it saves in, which has to be on a disk that lasts. After the first start, set DATA_THERE=1, so that it won't start empty if that disk is missing. Back it up with `out/backup --from FOLDER --to NEW_FOLDER`, and never with cp.
- ADMIN_EMAIL and ADMIN_PASSWORD add an admin. Use an address that's yours, since its mail can reset the password. If no admin can sign in, a new address adds another.
- SMTP is the mail relay's HOST:PORT, and SMTP_LOGIN is user:password@HOST if it needs a login. MAIL_FROM is the sender's address, and SITE_URL is where a mail's links lead.

### Sharing a name with other programs
**A change is only accepted from a page at the very address that it's sent to,** with the same scheme, name and port. So with the app at http://nas.lan:8080, a page at http://nas.lan:5000 or http://nas.lan is refused, as one under another name is. There's nothing to list, but **a proxy has to pass on the Host header unchanged, with its port,** as nginx does with `proxy_set_header Host $http_host`. Without TLS, that header is all that tells the app's page from another.

**It's still safest to give the app a name of its own,** such as coffee.lan, at which no other program answers. Browsers keep cookies by name and not by port, so any program that someone opens under the same name is sent their sign-in cookie. Whoever runs that program, or can read the headers that it gets, can then call the app as them. Its pages can also replace the cookie, which signs them out or in as someone else. TLS doesn't prevent either, if that program has it too. And a page that a proxy serves at the app's own name and port, under another path, counts as the app's own.
