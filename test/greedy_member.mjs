#!/usr/bin/env node
// One member sends the built server all that they can. The fund has to go on working for the rest.
import assert from "node:assert/strict";
import { invite, play, refused } from "./support/server.mjs";

// Repeats a call, many at once, and expects just `limit` of them to be saved.
async function flood(member, name, args, limit) {
  let saved = 0;
  for (let sent = 0; sent <= limit; sent += 64) {
    const results = await Promise.all(Array.from({ length: 64 }, () => member(name, args, "between two counts")));
    saved += results.filter((result) => result !== refused).length;
  }
  assert.equal(saved, limit, `${name} saved ${saved} rows`);
}

async function fillAPeriod(keeper, mal, ann) {
  const idOf = async (member) => (await member("balances/statement", { member_id: null })).member_id;
  const [malId, annId] = [await idOf(mal), await idOf(ann)];
  const writes = (payee_id, payer_id) => [
    ["cups/add", {}, 5000],
    ["purchases/add", { details: { description: "🫘".repeat(80), amount: 10000 } }, 500],
    ["repayments/add", { payee_id, payer_id, amount: 10000 }, 2500],
  ];

  for (const [name, args, limit] of writes(malId, annId)) await flood(mal, name, args, limit);
  for (const [name, args] of writes(annId, malId)) await ann(name, args);

  await keeper("counts/save", { seen: (await keeper("counts/sheet")).basis, count: { other: 0 } });
  const { summary } = await ann("history/report", { number: 1 });
  assert.deepEqual([summary.cups, summary.cost], [5001, 5_010_000]);
  for (const [name, args] of writes(malId, annId)) await mal(name, args);
}

// Both take the longest name, so each of the full period's rows is sent with that and an address.
async function shareAName(keeper, mal, ann) {
  const name = "🫘".repeat(100);
  for (const member of [mal, ann]) await member("account/rename", { name: { was: (await member("account/me")).name, now: name } });
  const [malInFull, annInFull] = [0, 1].map((i) => `${name} (person${i}@example.com)`);

  const { purchases } = await ann("history/report", { number: 1 });
  assert.equal(purchases.filter((purchase) => purchase.buyer === malInFull).length, 500);
  const { lines } = await mal("balances/statement", { member_id: null });
  assert.equal(lines.filter((line) => line.text === `Paid back by ${annInFull}`).length, 2501);
  assert.equal((await ann("purchases/list", { query: { search: malInFull } })).total, 501);
  assert.equal((await keeper("counts/sheet")).purchases[0].buyer, malInFull);
  assert.equal((await ann("shopping/next_shopper")).name, malInFull);
  assert.deepEqual((await ann("repayments/coworkers")).slice(1).map((it) => it.name), [malInFull, annInFull]);
}

// Expects a call to be answered or refused promptly.
async function timed(member, name, args) {
  const start = Date.now();
  await member(name, args, '"kind":');
  const seconds = (Date.now() - start) / 1000;
  assert.ok(seconds < 5, `${name} took ${seconds} s`);
}

// Each of these nearly fills a request.
const words = Array.from({ length: 200_000 }, (_, i) => `a${i}`);
const longTexts = [words.join(","), words.join(" "), "ж".repeat(900_000), "e" + "\u0301\u0323".repeat(450_000)];

const callsWith = (text) => [
  ...["search", "filter", "sort"].map((field) => ["purchases/list", { query: { [field]: text } }]),
  ...["cups/take_back", "repayments/remove", "shopping/cross_off"].map((name) => [name, { id: text }]),
  ["purchases/add", { details: { description: text, amount: 1 } }],
  ["purchases/remove", { id: text, seen: { description: "Beans", amount: 1 }, place: { period: 1, is_counted: true } }],
  ["repayments/add", { payee_id: text, payer_id: "", amount: 1 }],
  ["balances/statement", { member_id: text }],
  ["shopping/add_need", { description: text }],
  ["account/rename", { name: { was: "Mal", now: text } }],
];

await play(async (keeper) => {
  const [mal, ann] = await invite(keeper, 2);
  await fillAPeriod(keeper, mal, ann);
  await shareAName(keeper, mal, ann);
  for (const [name, args] of longTexts.flatMap(callsWith)) await timed(mal, name, args);
});
