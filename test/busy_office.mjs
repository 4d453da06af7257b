#!/usr/bin/env node
// Runs five years of weekly counts for 40 people through the built server. Everyone taps while each
// count is being saved, and the keeper corrects the week before. At the end, every cup and every
// cent has to be accounted for.
import assert from "node:assert/strict";
import { invite, play, refused } from "./support/server.mjs";

const [people, weeks] = [40, 260];

async function playWeek(keeper, members, week) {
  await members[week % people]("purchases/add", { details: { description: "Beans", amount: 19.99 } });
  const { basis } = await keeper("counts/sheet");
  const count = () => keeper("counts/save", { seen: basis, count: { other: 5 } }, "changed while you were counting");
  const correct = () => keeper("counts/correct", { number: week, change: { was: { other: 5 }, now: { other: 4 } } }, "that count is final");
  const calls = members.map((member) => () => member("cups/add"));
  calls.splice(week % people, 0, count);
  if (week > 0) calls.splice((week % people) + (week % 2), 0, correct);
  const results = await Promise.all(calls.map((call) => call()));
  if (week === 0) return;

  // Whichever of the two came second is refused, and a refused count is saved again.
  assert.equal(results.filter((result) => result === refused).length, 1);
  const wasCorrected = results[calls.indexOf(count)] === refused;
  if (wasCorrected) await keeper("counts/save", { seen: (await keeper("counts/sheet")).basis, count: { other: 5 } });
  const { costs } = await keeper("history/report", { number: week + 1 });
  assert.equal(Number(costs.opening), wasCorrected ? 4 : 5);
}

async function checkTheBooks(keeper) {
  const everyone = await keeper("people/list");
  const cups = new Map(everyone.map((person) => [person.id, person.open_cups]));
  for (let number = 1; number <= weeks; number++) {
    const { shares } = await keeper("history/report", { number });
    for (const share of shares) cups.set(share.member_id, cups.get(share.member_id) + share.cups);
  }
  for (const person of everyone) assert.equal(cups.get(person.id), person.role === "admin" ? 0 : weeks);

  const cents = (amount) => Math.round(amount * 100);
  const { basis } = await keeper("counts/sheet");
  const balances = everyone.reduce((total, person) => total + cents(person.balance), 0);
  assert.equal(balances, 500 + cents(basis.books.carried_in));
}

await play(async (keeper) => {
  const members = await invite(keeper, people);
  for (let week = 0; week < weeks; week++) await playWeek(keeper, members, week);
  await checkTheBooks(keeper);
});
