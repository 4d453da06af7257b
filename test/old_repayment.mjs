#!/usr/bin/env node
// Opens a fund that was saved before a repayment said who recorded it. The build of commit 49dc890
// wrote the files in support/before_recorders, when Kim had recorded that Bo paid Ann $50.
import assert from "node:assert/strict";
import { playSavedFund } from "./support/saved_fund.mjs";
import { balances, refused, signIn } from "./support/server.mjs";

await playSavedFund("before_recorders", async (kim) => {
  assert.deepEqual(await balances(kim), [["Admin", 0], ["Ann", -50], ["Bo", 50]]);

  const [ann, bo] = [await signIn("person0@example.com"), await signIn("person1@example.com")];
  const [{ removable_repayment: id }] = (await ann("balances/statement", { member_id: null })).lines;
  assert.equal(await bo("repayments/remove", { id }, "isn't yours to remove"), refused);
  await ann("repayments/remove", { id });
  assert.deepEqual(await balances(kim), [["Admin", 0], ["Ann", 0], ["Bo", 0]]);
});
