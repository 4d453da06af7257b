# Reviews

## 2027-01-08, at commit 4419449
**I found no bug on input that a real office would have.**

### What I tried
- **On the built server:** 4,800 random purchases, cups, counts, corrections, removals and moves, with the server killed now and then. A separate model, written from NOTES.md, agreed on every balance, spare cent, refusal, spelling and statement. Also 1,600 taps racing two keepers' counts and moves, a visitor's and a member's calls to what isn't theirs, a saved file cut short (it refuses to start), and 10,000 and 50,000 purchases in one period.
- **On the page:** a move, a removal or a correction while someone else counts, moves, corrects or removes; removing a repayment while the statement's lines shift; a half-typed count through new rows, links, reloads and a restart; lost replies and double presses; odd amounts, addresses and item names; and four screens on a phone.

### For the owner to decide
I saw each of these. Most follow from NOTES.md or README.md, but could hurt someone.
1. **Moving packs of a new item charges for all of them, and the question doesn't say so.** Ann has 10 cups, and Kim counts $0.00. Bo records 2 packs of Tea for $60.00, and Kim moves it. Ann is charged $60.00, and the Count screen has no row for Tea, even if both packs are on the shelf. The ticket asks for that, but nothing prompts Kim to correct the count, and the next count makes it final.
2. **A receipt that's two counts late can't be moved,** so the wrong drinkers pay. This is the open question in NOTES.md.
3. **Whoever was paid can erase a repayment that a keeper recorded, with no trace.** Kim records that Bo paid Ann $50.00, and Ann removes it before the next count. Bo's statement is then empty.
4. **A cup can go unrecorded after a lost reply.** Ann's tap is saved, but she's told that it may not have been. Her tap for a second cup, three hours later, is taken as the same one. The page says so, and her tally stays at 1.
5. **A misspelled item can't be renamed while its count has packs left.** With 1 pack of "Baens" counted, correcting the purchase to "Beans" is refused with "A count can't find more than…", which doesn't say what to do.
6. **A member can find a coworker's balance.** Bo is at −$20.00. Ann records that she was paid $19.99, and Bo is asked to shop. With $20.01, she is.
7. **"Sam" and "Sаm", with a Cyrillic а, look the same** in a list of purchases, and neither gets an address.
8. **Typing can be dropped, though a notice quotes it.** On Supplies, a correction's dialog closes if someone's new purchase pushes its row to the next page. A half-typed count is cleared by a reload if the keeper has opened a question, such as "Remove?", on that screen.
9. **The limits allow a period that can't be counted.** With 100 members who each record their 500 purchases, saving the count is refused with "the request is too large". By the request's size, that begins at about 44,000 purchases in one period, which is far beyond a real office.

### What's called proved
README.md read as if it were proved that the oldest packs are used first, and that a purchase's packs reach the cupboard. In a scratch copy I had new packs used before the last count's, and capped each purchase at 5 packs, and every proof still passed. The program does both rightly. README.md now says that they're only tested.

## 2027-01-08, a second review, at commit 06bebd3
**I found no bug that I'd count.** The closest is item 10, which should be settled before the app is put on a shared machine.

### What I tried
I left the arithmetic to the review above, and drove the built server, mostly from a real Chromium.
- **Accounts:** inviting an address that's taken, odd or an admin's; withdrawn and disabled invitations; two admins demoting and disabling each other at once; restarts with a disabled or taken ADMIN_EMAIL; a reset; two people in one browser; Back after signing out; and a session that ends during a purchase.
- **The page:** amounts such as "4,50" and "1.250" in six locales; far time zones; the suggestions and "Who paid" by keyboard; two people correcting one purchase; Back after a count; a tap made offline across a count; odd addresses in the address bar; items named `__proto__` or `</script>`; and seven screens at 320 pixels in dark mode. On a slow first load, "I had a cup" ignores taps for a second or two, but it's dimmed meanwhile.
- **Running it:** a mail relay that refuses, stalls or is down across a restart; plain http, as on a local network; calls from other sites' pages; a second server on the same data; and data that's linked, missing or replaced while in use. After 260 counts for 60 people, 30 open screens tapped at once, and every cup was saved within a second.
- **Not tried:** `stet deploy docker` and its backup, since this copy of Stet lacks their tools.

### For the owner to decide
I saw each of these. The numbers go on from the list above.

10. **Over plain http, a page on another port of the same machine can act as whoever opens it.** Set it up as README.md suggests, with HOSTS=nas.lan and STET_BEHIND_PROXY=none. Ann, who is signed in, opens a page on another port of nas.lan. Its script sends `fetch(APP + "/_calls/cups/add", {method: "POST", mode: "no-cors", credentials: "include", body: "{}"})`, and Ann has a cup. In the same way it recorded a purchase as hers, and that Bo had paid her $100.00. When the admin opened it, it made Bo an admin. Rule 9 in NOTES.md would have all that refused, as it is for a page under any other name. I didn't count it, since it's the server library's documented way (`stet doc CROSS-SITE`), and needs someone who can put a page on that machine. But README.md names a NAS, which often serves other things, and only warns that traffic is unencrypted.
11. **Removing a counted purchase changes people's charges, and the question doesn't say so.** Ann buys Beans for $9.00 and has 3 cups, Lee has 1, and Kim counts $0.00. Kim removes Beans, and is told only that "Ann will no longer be credited with $9.00". Both charges fall to $0.00. The question is the same if someone counts while it's open. If Ann has left, a slip can't be undone, since only she could record it again.
12. **A stranger can be left under "Who paid" for good.** Lee presses "Turn away" for Mal, and a moment later Kim presses "Let in". Kim is told nothing, and Mal can't sign in, but he's now a disabled member. So members are offered his name and address, and the People screen has no way to take him out of the fund.
13. **A keeper isn't told that an invitation couldn't be sent.** The relay refuses the address, and only the server's log says so. The People screen shows "invited", as for anyone else. Someone who is invited can't create an account either, and is told to open the link or ask to be invited again.
