#!/usr/bin/env node
// Runs five years of weekly counts for 40 people through the built server. Everyone taps while each
// count is being saved, and at the end every cup and every cent has to be accounted for.
import assert from "node:assert/strict";
import { spawn } from "node:child_process";
import { setTimeout as sleep } from "node:timers/promises";

const [people, weeks, password] = [40, 260, "a-long-test-password"];

const server = spawn(process.env.PROGRAM, {
  env: { ...process.env, SMTP: "log", ADMIN_EMAIL: "kim@example.com", ADMIN_PASSWORD: password },
  timeout: 300_000,
});

// With SMTP=log, the server prints each mail.
let printed = "";
for (const stream of [server.stdout, server.stderr]) stream.on("data", (text) => (printed += text));

async function eventually(attempt) {
  for (let tries = 0; tries < 1200; tries++) {
    const result = await attempt();
    if (result) return result;
    await sleep(50);
  }
  assert.fail(`Gave up waiting. The server's last words were: ${printed.slice(-1000)}`);
}

async function post(name, args, cookie = "") {
  const reply = await fetch(`${process.env.URL}/_calls/${name}`, {
    method: "POST",
    headers: { "content-type": "application/json", origin: process.env.URL, cookie },
    body: JSON.stringify(args),
  });
  const text = await reply.text();
  assert.equal(reply.status, 200, `${name}: ${text}`);
  return { result: JSON.parse(text), cookie: reply.headers.get("set-cookie")?.split(";")[0] };
}

// Returns a function that makes calls as that person.
async function signIn(email) {
  const { cookie } = await post("account/sign_in", { email, password });
  return async (name, args = {}) => (await post(name, args, cookie)).result;
}

async function inviteEveryone(keeper) {
  const emails = Array.from({ length: people }, (_, i) => `person${i}@example.com`);
  for (const email of emails) await keeper("people/invite", { name: email, email, role: "member" });

  const codes = () => [...printed.matchAll(/\/reset#([\w-]+)/g)].map((match) => match[1]);
  await eventually(() => codes().length === people);
  for (const code of codes()) await post("reset/set_password", { code, password });

  const members = [];
  for (const email of emails) members.push(await signIn(email));
  return members;
}

async function playWeek(keeper, members, week) {
  await members[week % people]("purchases/add", { details: { description: "Beans", amount: 19.99 } });
  const { books } = await keeper("counts/sheet");
  const calls = members.map((member) => () => member("cups/add"));
  calls.splice(week % people, 0, () => keeper("counts/save", { seen: books, closing: 5 }));
  await Promise.all(calls.map((call) => call()));
}

async function checkTheBooks(keeper) {
  const everyone = await keeper("people/list");
  const cups = new Map(everyone.map((person) => [person.id, person.open_cups]));
  for (let number = 1; number <= weeks; number++) {
    const { shares } = await keeper("history/report", { number });
    for (const share of shares) cups.set(share.member_id, cups.get(share.member_id) + share.cups);
  }
  for (const person of everyone) assert.equal(cups.get(person.id), person.role === "admin" ? 0 : weeks);

  const cents = (amount) => Math.round(amount * 100);
  const { books } = await keeper("counts/sheet");
  const balances = everyone.reduce((total, person) => total + cents(person.balance), 0);
  assert.equal(balances, 500 + cents(books.carried_in));
}

try {
  await eventually(() => fetch(`${process.env.URL}/healthz`).catch(() => false));
  const keeper = await signIn("kim@example.com");
  const members = await inviteEveryone(keeper);
  for (let week = 0; week < weeks; week++) await playWeek(keeper, members, week);
  await checkTheBooks(keeper);
} finally {
  server.kill();
}
