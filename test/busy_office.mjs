#!/usr/bin/env node
// Runs five years of weekly counts for 40 people through the built server. Everyone taps while each
// count is being saved, and the keeper corrects the week before. At the end, every cup and every
// cent has to be accounted for.
import assert from "node:assert/strict";
import { spawn } from "node:child_process";
import { setTimeout as sleep } from "node:timers/promises";

const [people, weeks, password] = [40, 260, "a-long-test-password"];

const server = spawn(process.env.PROGRAM, {
  env: { ...process.env, SMTP: "log", ADMIN_EMAIL: "kim@example.com", ADMIN_PASSWORD: password },
  timeout: 300_000,
});

// With SMTP=log, the server prints each mail.
let printed = "";
for (const stream of [server.stdout, server.stderr]) stream.on("data", (text) => (printed += text));

async function eventually(attempt) {
  for (let tries = 0; tries < 1200; tries++) {
    const result = await attempt();
    if (result) return result;
    await sleep(50);
  }
  assert.fail(`Gave up waiting. The server's last words were: ${printed.slice(-1000)}`);
}

const refused = Symbol("refused");

// A call has to succeed, unless it's refused with the words in `excuse`.
async function post(name, args, cookie = "", excuse = "") {
  const reply = await fetch(`${process.env.URL}/_calls/${name}`, {
    method: "POST",
    headers: { "content-type": "application/json", origin: process.env.URL, cookie },
    body: JSON.stringify(args),
  });
  const text = await reply.text();
  if (reply.status !== 200 && excuse && text.includes(excuse)) return { result: refused };
  assert.equal(reply.status, 200, `${name}: ${text}`);
  return { result: JSON.parse(text), cookie: reply.headers.get("set-cookie")?.split(";")[0] };
}

// Returns a function that makes calls as that person.
async function signIn(email) {
  const { cookie } = await post("account/sign_in", { email, password });
  return async (name, args = {}, excuse) => (await post(name, args, cookie, excuse)).result;
}

async function inviteEveryone(keeper) {
  const emails = Array.from({ length: people }, (_, i) => `person${i}@example.com`);
  for (const email of emails) await keeper("people/invite", { name: email, email, role: "member" });

  const codes = () => [...printed.matchAll(/\/reset#([\w-]+)/g)].map((match) => match[1]);
  await eventually(() => codes().length === people);
  for (const code of codes()) await post("reset/set_password", { code, password });

  const members = [];
  for (const email of emails) members.push(await signIn(email));
  return members;
}

async function playWeek(keeper, members, week) {
  await members[week % people]("purchases/add", { details: { description: "Beans", amount: 19.99 } });
  const { basis } = await keeper("counts/sheet");
  const count = () => keeper("counts/save", { seen: basis, closing: 5 }, "changed while you were counting");
  const correct = () => keeper("counts/correct", { number: week, change: { was: 5, now: 4 } }, "that count is final");
  const calls = members.map((member) => () => member("cups/add"));
  calls.splice(week % people, 0, count);
  if (week > 0) calls.splice((week % people) + (week % 2), 0, correct);
  const results = await Promise.all(calls.map((call) => call()));
  if (week === 0) return;

  // Whichever of the two came second is refused, and a refused count is saved again.
  assert.equal(results.filter((result) => result === refused).length, 1);
  const wasCorrected = results[calls.indexOf(count)] === refused;
  if (wasCorrected) await keeper("counts/save", { seen: (await keeper("counts/sheet")).basis, closing: 5 });
  const { costs } = await keeper("history/report", { number: week + 1 });
  assert.equal(Number(costs.opening), wasCorrected ? 4 : 5);
}

async function checkTheBooks(keeper) {
  const everyone = await keeper("people/list");
  const cups = new Map(everyone.map((person) => [person.id, person.open_cups]));
  for (let number = 1; number <= weeks; number++) {
    const { shares } = await keeper("history/report", { number });
    for (const share of shares) cups.set(share.member_id, cups.get(share.member_id) + share.cups);
  }
  for (const person of everyone) assert.equal(cups.get(person.id), person.role === "admin" ? 0 : weeks);

  const cents = (amount) => Math.round(amount * 100);
  const { basis } = await keeper("counts/sheet");
  const balances = everyone.reduce((total, person) => total + cents(person.balance), 0);
  assert.equal(balances, 500 + cents(basis.books.carried_in));
}

try {
  await eventually(() => fetch(`${process.env.URL}/healthz`).catch(() => false));
  const keeper = await signIn("kim@example.com");
  const members = await inviteEveryone(keeper);
  for (let week = 0; week < weeks; week++) await playWeek(keeper, members, week);
  await checkTheBooks(keeper);
} finally {
  server.kill();
}
