#!/usr/bin/env node
// Opens a fund that was saved before there were packs. The build of commit 36ff64d wrote the files in
// support/before_packs, when Ann had bought Beans for $12, Bo had had a cup, and Kim had counted $8.
import assert from "node:assert/strict";
import { playSavedFund } from "./support/saved_fund.mjs";
import { balances, signIn } from "./support/server.mjs";

await playSavedFund("before_packs", async (kim) => {
  assert.deepEqual(await balances(kim), [["Admin", 0], ["Ann", 12], ["Bo", -4]]);

  // The old count is all "Everything else", and saving it again isn't a correction.
  const report = await kim("history/report", { number: 1 });
  assert.deepEqual(report.stock.cupboard, { items: [], other_had: 12, other_left: 8 });
  await kim("counts/correct", { number: 1, change: { was: { other: 8 }, now: { other: 8 } } });
  assert.deepEqual(await kim("history/report", { number: 1 }), report);

  const ann = await signIn("person0@example.com");

  // A late receipt can be moved into it, and then removed again.
  await ann("purchases/add", { details: { description: "Tea", amount: 6, packs: 2 } });
  const [tea] = (await kim("counts/sheet")).purchases;
  await kim("purchases/move", { id: tea.id, seen: tea.details });
  assert.deepEqual(await balances(kim), [["Admin", 0], ["Ann", 18], ["Bo", -10]]);
  await kim("purchases/remove", { id: tea.id, seen: tea.details, place: { period: 1, is_counted: true } });

  await ann("purchases/add", { details: { description: "Beans", amount: 20, packs: 2 } });
  const { basis, stock } = await kim("counts/sheet");
  assert.deepEqual(stock.cupboard.items.map((item) => [stock.names[item.id], item.lots.map((lot) => lot.had)]), [["Beans", [2]]]);
  assert.equal(stock.cupboard.other_had, 8);

  await ann("cups/add");
  await kim("counts/save", { seen: basis, count: { rows: [{ item_id: "beans", left: 1.5 }], other: 1 } });
  assert.deepEqual(await balances(kim), [["Admin", 0], ["Ann", 20], ["Bo", -4]]);
});
