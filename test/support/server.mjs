// Starts the built server for a script, and makes calls to it.
import assert from "node:assert/strict";
import { spawn } from "node:child_process";
import { setTimeout as sleep } from "node:timers/promises";

const password = "a-long-test-password";

// With SMTP=log, the server prints each mail.
let printed = "";

function startServer() {
  const server = spawn(process.env.PROGRAM, {
    env: { ...process.env, SMTP: "log", ADMIN_EMAIL: "kim@example.com", ADMIN_PASSWORD: password },
    timeout: 300_000,
  });
  for (const stream of [server.stdout, server.stderr]) stream.on("data", (text) => (printed += text));
  return server;
}

async function eventually(attempt) {
  for (let tries = 0; tries < 1200; tries++) {
    const result = await attempt();
    if (result) return result;
    await sleep(50);
  }
  assert.fail(`Gave up waiting. The server's last words were: ${printed.slice(-1000)}`);
}

export const refused = Symbol("refused");

// A call has to succeed, unless it's refused with the words in `excuse`.
async function post(name, args, cookie = "", excuse = "") {
  const reply = await fetch(`${process.env.URL}/_calls/${name}`, {
    method: "POST",
    headers: { "content-type": "application/json", origin: process.env.URL, cookie },
    body: JSON.stringify(args),
  });
  const text = await reply.text();
  if (reply.status !== 200 && excuse && text.includes(excuse)) return { result: refused };
  assert.equal(reply.status, 200, `${name}: ${text}`);
  return { result: JSON.parse(text), cookie: reply.headers.get("set-cookie")?.split(";")[0] };
}

// Returns a function that makes calls as that person.
export async function signIn(email) {
  const { cookie } = await post("account/sign_in", { email, password });
  return async (name, args = {}, excuse) => (await post(name, args, cookie, excuse)).result;
}

export async function invite(keeper, people) {
  const emails = Array.from({ length: people }, (_, i) => `person${i}@example.com`);
  for (const email of emails) await keeper("people/invite", { name: email, email, role: "member" });

  const codes = () => [...printed.matchAll(/\/reset#([\w-]+)/g)].map((match) => match[1]);
  await eventually(() => codes().length === people);
  for (const code of codes()) await post("reset/set_password", { code, password });

  const members = [];
  for (const email of emails) members.push(await signIn(email));
  return members;
}

// Everyone's name and balance, in the order that they joined.
export async function balances(keeper) {
  return (await keeper("people/list")).map((person) => [person.name, person.balance]);
}

// Starts the server, gives a scene the keeper once it's up, and stops it afterward.
export async function play(scene) {
  const server = startServer();
  try {
    await eventually(() => fetch(`${process.env.URL}/healthz`).catch(() => false));
    await scene(await signIn("kim@example.com"));
  } finally {
    server.kill();
  }
}
