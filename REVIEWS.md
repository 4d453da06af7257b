# Reviews

## 2027-01-08, at commit 4419449
**I found no bug on input that a real office would have.**

### What I tried
- **On the built server:** 4,800 random purchases, cups, counts, corrections, removals and moves, with the server killed now and then. A separate model, written from NOTES.md, agreed on every balance, spare cent, refusal, spelling and statement. Also 1,600 taps racing two keepers' counts and moves, a visitor's and a member's calls to what isn't theirs, a saved file cut short (it refuses to start), and 10,000 and 50,000 purchases in one period.
- **On the page:** a move, a removal or a correction while someone else counts, moves, corrects or removes; removing a repayment while the statement's lines shift; a half-typed count through new rows, links, reloads and a restart; lost replies and double presses; odd amounts, addresses and item names; and four screens on a phone.

### For the owner to decide
I saw each of these. Most follow from NOTES.md or README.md, but could hurt someone.
1. **Moving packs of a new item charges for all of them, and the question doesn't say so.** Ann has 10 cups, and Kim counts $0.00. Bo records 2 packs of Tea for $60.00, and Kim moves it. Ann is charged $60.00, and the Count screen has no row for Tea, even if both packs are on the shelf. The ticket asks for that, but nothing prompts Kim to correct the count, and the next count makes it final.
2. **A receipt that's two counts late can't be moved,** so the wrong drinkers pay. This is the open question in NOTES.md.
3. **Whoever was paid can erase a repayment that a keeper recorded, with no trace.** Kim records that Bo paid Ann $50.00, and Ann removes it before the next count. Bo's statement is then empty.
4. **A cup can go unrecorded after a lost reply.** Ann's tap is saved, but she's told that it may not have been. Her tap for a second cup, three hours later, is taken as the same one. The page says so, and her tally stays at 1.
5. **A misspelled item can't be renamed while its count has packs left.** With 1 pack of "Baens" counted, correcting the purchase to "Beans" is refused with "A count can't find more than…", which doesn't say what to do.
6. **A member can find a coworker's balance.** Bo is at −$20.00. Ann records that she was paid $19.99, and Bo is asked to shop. With $20.01, she is.
7. **"Sam" and "Sаm", with a Cyrillic а, look the same** in a list of purchases, and neither gets an address.
8. **Typing can be dropped, though a notice quotes it.** On Supplies, a correction's dialog closes if someone's new purchase pushes its row to the next page. A half-typed count is cleared by a reload if the keeper has opened a question, such as "Remove?", on that screen.
9. **The limits allow a period that can't be counted.** With 100 members who each record their 500 purchases, saving the count is refused with "the request is too large". By the request's size, that begins at about 44,000 purchases in one period, which is far beyond a real office.

### What's called proved
README.md read as if it were proved that the oldest packs are used first, and that a purchase's packs reach the cupboard. In a scratch copy I had new packs used before the last count's, and capped each purchase at 5 packs, and every proof still passed. The program does both rightly. README.md now says that they're only tested.
