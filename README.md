# The Office Coffee Tally

An honor system coffee fund. Coworkers tap a button for each cup, and record the supplies that they buy. Now and then a keeper enters the value of what's left in the cupboard, and what was used is divided among the cups. Everyone sees their balance and a chart of the price, and whoever is furthest behind is asked to shop next. There's also a shopping list, and a way to settle up in cash. NOTES.md has the rules.

## Starting it
It's written in Stet, and needs Node 22.15 or later to try or test.

    ADMIN_EMAIL=you@example.com ADMIN_PASSWORD=… stet run --watch    # then open http://127.0.0.1:8081
    stet prove --thorough && stet test --thorough --scripts          # checks everything

Sign in as that admin, who is also a keeper. Coworkers create an account and wait for a keeper to let them in, or are invited from the People screen. `stet run` prints the codes and links that it would mail. Without an admin the server starts, but nobody can be let in. Admins give out roles, and can demote or disable each other.

Amounts are shown in dollars. To change that, edit site/src/amounts.stet.

## What's proved, and what's tested
**Proved for every change that the server can save** (src/rules.stet and src/period.stet):
- A period with cups charges exactly its opening stock, plus purchases, minus closing stock, plus what was passed forward. One without cups passes all of that to the next, which opens with its closing stock.
- A cup can only enter or leave the period that's open, and a count charges for just the cups of the period that it closes. This relies on Stet's store making one change at a time.
- Nobody records or takes back a cup for you, or puts a purchase in your name. Only you or a keeper can change your purchase, or record that you were paid. Only a keeper counts, and someone who is waiting changes nothing in the fund.
- A counted period's cups and repayments never change. Its purchases, count and charges can only be changed by a keeper, and only until the next count.

**Proved for the function that works it out.** Giving that function the right rows, and using its answer, is only tested.
- Each charge is within a cent of that person's share of the cups. Nobody is paid for drinking, charged without drinking, or charged twice (src/shares.stet).
- A balance is the sum of that person's entries (src/ledger.stet).
- Nobody is asked to shop while another candidate owes more (src/turns.stet).
- Someone who isn't a keeper gets only their own charges and statement lines (src/access.stet).

**Only tested:** that allowed actions succeed; that the balances match a plain model and add up to what's unspent; that no other reply shows a member someone else's cups or money, beyond what NOTES.md admits; races, lost replies and crashes; accounts and roles; and all that the page shows. test/busy_office.mjs runs five years of counts for 40 people through the built server.

## Reading the code
Start with src/state.stet, which has the saved data, and its parts rules.stet, access.stet and changes.stet. The arithmetic is in share/costs.stet, src/shares.stet and src/period.stet. Most other files in src/ export what the screens in site/src/ call.

The page uses Stet's look, data tables, dialogs, menus, toasts, tooltips, combobox and icons. The chart is drawn by hand, since Stet has no part for one. A period's receipt and its two short lists use plain markup and not a data table, since they have nothing to sort or page. Tabs were left out because each section has its own address, and shortcuts because a stray key shouldn't record a cup.

## Putting it online
Stet's pages are experimental.

For a hosting service, run `stet release --verify --target x86_64-linux-gnu` and then `stet deploy docker`, which adds a Dockerfile and out/backup. Ship everything in out/, and give it these settings. `stet doc DEPLOY BACKUPS` has the rest.
- HOST=0.0.0.0 serves other machines, and PORT is 8080 by default. HOSTS lists the names that people call it by, separated by commas, such as notes.example.com or a router's nas.lan or nas.fritz.box. The server refuses any other, apart from an address or a local name such as localhost.
- STET_BEHIND_PROXY=https says that a proxy in front of it handles TLS. With no proxy, as on a local network, set it to `none`. Passwords and cookies then travel unencrypted.
- DATA is the folder that it saves in, which has to be on a disk that lasts. After the first start, set DATA_THERE=1, so that it won't start empty if that disk is missing. Back it up with `out/backup --from FOLDER --to NEW_FOLDER`, and never with cp.
- ADMIN_EMAIL and ADMIN_PASSWORD add an admin. Use an address that's yours, since its mail can reset the password. If no admin can sign in, a new address adds another.
- SMTP is the mail relay's HOST:PORT, and SMTP_LOGIN is user:password@HOST if it needs a login. MAIL_FROM is the sender's address, and SITE_URL is where a mail's links lead.
