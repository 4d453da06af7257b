#!/usr/bin/env node
// Opens a fund that was saved before a repayment said who recorded it. The build of commit 49dc890
// wrote the files in support/before_recorders, when Kim had recorded that Bo paid Ann $50.
import assert from "node:assert/strict";
import { unpack } from "./support/saved_fund.mjs";

unpack("before_recorders");

// Importing this starts the server.
const { play, refused, signIn } = await import("./support/server.mjs");

await play(async (kim) => {
  const balances = async () => (await kim("people/list")).map((person) => [person.name, person.balance]);
  assert.deepEqual(await balances(), [["Admin", 0], ["Ann", -50], ["Bo", 50]]);

  const [ann, bo] = [await signIn("person0@example.com"), await signIn("person1@example.com")];
  const [{ removable_repayment: id }] = (await ann("balances/statement", { member_id: null })).lines;
  assert.equal(await bo("repayments/remove", { id }, "isn't yours to remove"), refused);
  await ann("repayments/remove", { id });
  assert.deepEqual(await balances(), [["Admin", 0], ["Ann", 0], ["Bo", 0]]);
});
