// For the scripts in this folder: runs the built server, and calls it as its first officer.
import assert from "node:assert/strict";
import { spawn } from "node:child_process";
import { randomUUID } from "node:crypto";

export const site = process.env.URL;
export let cookie = "";
const officer = { email: "officer@example.com", password: "a-long-password" };

export async function call(name, args = {}) {
  const reply = await fetch(`${site}/_calls/${name}`, {
    method: "POST",
    headers: { "content-type": "application/json", "idempotency-key": randomUUID(), cookie },
    body: JSON.stringify(args),
  });

  cookie ||= reply.headers.getSetCookie().map(line => line.split(";")[0]).join("; ");
  const text = await reply.text();
  assert.ok(reply.ok, `${name} got ${reply.status}: ${text.slice(0, 200)}`);
  return JSON.parse(text);
}

export async function with_server(scene) {
  const server = spawn(process.env.PROGRAM, {
    env: { ...process.env, ADMIN_EMAIL: officer.email, ADMIN_PASSWORD: officer.password },
    stdio: ["ignore", "pipe", "ignore"],
    timeout: 300_000,
  });

  try {
    await new Promise((resolve, reject) => {
      server.stdout.once("data", resolve);  // It prints a line when it's ready.
      server.once("exit", () => reject(new Error("the server didn't start")));
    });

    await call("account/sign_in", officer);
    await scene();
  } finally {
    server.kill();
  }
}
