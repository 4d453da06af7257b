#!/usr/bin/env node
// Two members buy all that they may, in the most packs, of the most items, with the longest names.
// The keeper has to be able to count that on the built server, correct it, move a late receipt
// into it, and count it again.
import assert from "node:assert/strict";
import { invite, play, refused } from "./support/server.mjs";

const details = (item) => ({ description: "🫘".repeat(77) + (100 + item), amount: 9990, packs: 999 });

async function count(keeper, left) {
  const { basis, stock } = await keeper("counts/sheet");
  assert.equal(stock.cupboard.items.length, 100);
  const entered = { rows: stock.cupboard.items.map((item) => ({ item_id: item.id, left })) };
  await keeper("counts/save", { seen: basis, count: entered });
  return entered;
}

await play(async (keeper) => {
  const members = await invite(keeper, 2);
  for (const member of members) {
    for (let i = 0; i < 500; i++) await member("purchases/add", { details: details(i % 100) });
  }
  assert.equal((await keeper("purchases/item_names")).length, 100);
  assert.equal(await keeper("purchases/add", { details: details(100) }, "more than 100 items"), refused);

  // Each item has 9,990 packs, at $10 each.
  const report = (number) => keeper("history/report", { number });
  const was = await count(keeper, 9990);
  assert.equal((await report(1)).summary.cost, 0);

  const now = { rows: was.rows.map((row) => ({ ...row, left: 9989.99 })) };
  await keeper("counts/correct", { number: 1, change: { was, now } });
  const newest = (await report(1)).purchases[0];
  await keeper("purchases/correct", { id: newest.id, change: { was: newest.details, now: { ...newest.details, amount: 10000 } } });
  assert.deepEqual((await report(1)).costs, { opening: 0, bought: 9_990_010, closing: 9_990_000, carried_in: 0 });

  // A member has no room left in the first period, but the keeper has.
  for (const [buyer, excuse] of [[members[0], "more than 500 purchases"], [keeper, ""]]) {
    await buyer("purchases/add", { details: details(0) });
    const late = (await keeper("counts/sheet")).purchases[0];
    const reply = await keeper("purchases/move", { id: late.id, seen: late.details }, excuse);
    assert.equal(reply === refused, excuse !== "");
  }
  assert.deepEqual((await report(1)).costs, { opening: 0, bought: 10_000_000, closing: 9_990_000, carried_in: 0 });

  await count(keeper, 999);
  assert.equal((await report(2)).costs.closing, 999_010);
});
