#!/usr/bin/env node
// A request may use 256 MiB. This grows the book past that, with no large collection in it, and
// checks that it can still be read. A scene can't show this, since it has no memory limit.
import assert from "node:assert/strict";
import { call, with_server } from "./built_server.mjs";

const collections = 120, changes = 2, transfers = 60_000;

// The reply ends up counted, so its trail is large too. Each change keeps what it said before.
async function add_collection() {
  const origin = { title: "Baskets", count: 3 * transfers, first_institution: "Harlow", source: "" };
  const id = await call("collections/add", { origin });
  const passed = Array(transfers).fill({ to: "K", count: 1 });
  const figures = { held: transfers, returned: 0, transfers: passed };
  const reply = { from: "Harlow", dated: "2020-01-01", gist: "A long list.", figures };
  const number = await call("replies/log", { id, reply, is_set_aside: false });
  for (let revision = 0; revision < changes; revision++) {
    const standing = revision % 2 ? "stands" : "struck";
    await call("replies/set_standing", { id, seen: { number, revision }, standing });
  }
}

async function bring_two_home(id) {
  const asking = { institution: 1, count: 5, dated: "2021-01-01", text: "Please send them home." };
  const seen = { number: await call("requests/make", { id, asking }), revision: 0 };
  await call("requests/record_handover", { id, seen, count: 2, dated: "2021-02-01", words: "" });
}

// Every query that reads the book, with its arguments and a test of its answer.
const reads = [
  ["collections/list", {}, all => all.length === collections],
  ["collections/open", { id: 1 }, book => book.replies[0].history.length === changes],
  ["holdings/in_all", {}, rows => rows.length === collections],
  ["holdings/in_collection", { id: 1 }, ([harlow]) => harlow.held === transfers - 2],
  ["institutions/list", {}, ([harlow]) => harlow.unexplained === transfers * collections],
  ["institutions/names", {}, names => names.by_id.length === 2],
  ["leads/in_all", {}, leads => leads.length === 2 * collections],
  ["leads/in_collection", { id: 1 }, leads => leads.length === 2],
  ["notes/find", { typed: "long list" }, found => found.count === collections],
  ["notes/list", { id: 1 }, notes => notes.length === 0],
  ["search/find", { typed: "long list" }, found => found.count === collections],
];

await with_server(async () => {
  for (let i = 0; i < collections; i++) await add_collection();
  await bring_two_home(1);

  const answers = await Promise.allSettled(reads.map(([name, args]) => call(name, args)));
  assert.deepEqual(answers.flatMap(answer => answer.reason?.message ?? []), []);
  reads.forEach(([name, , is_right], i) => assert.ok(is_right(answers[i].value), name));
});
