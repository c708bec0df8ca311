#!/usr/bin/env node
// Typing has to keep up in a book with 800 institutions. A scene can't show this, since its clock
// stands still while the page works.
import assert from "node:assert/strict";
import { call, cookie, site, with_server } from "./built_server.mjs";
import { with_tab } from "./chromium.mjs";

const institutions = 800, most_seconds = 2;
const forty_keys = "Please also check lot 1904.17 for us now";
const town = id => `Town${id} County Historical Society`;
const add = (name, address) => call("institutions/add", { details: { name, place: "", address } });

async function fill_book() {
  const origin = { title: "Baskets", count: 40, first_institution: "Harlow Museum", source: "" };
  await call("collections/add", { origin });
  await add("Kell College", "4 Mill Road");
  for (let id = 3; id <= institutions; id++) await add(town(id), "");

  const towns = Array.from({ length: 29 }, (_, i) => ({ to: town(institutions - i), count: 1 }));
  const transfers = [{ to: "Kell College", count: 10 }, ...towns];
  const figures = { held: 1, returned: 0, transfers };
  const reply = { from: "Harlow Museum", dated: "2026-03-01", gist: "Most went.", figures };
  await call("replies/log", { id: 1, reply, is_set_aside: false });
}

// A screen's fields that take words, by their labels. Of several with one label, it's the last.
const fields = `Object.fromEntries(
  [...document.querySelectorAll("main :is(textarea, input:not([inputmode]))")]
    .filter(it => ["textarea", "text", "search"].includes(it.type))
    .map(it => [it.ariaLabel ?? it.labels[0].textContent.trim(), it]))`;

const field = label => `${fields}[${JSON.stringify(label)}]`;

// Replaces what's in a field, a key at a time.
async function type(tab, label, keys) {
  await tab.wait_for(`${field(label)}?.disabled === false`);
  await tab.evaluate(`${field(label)}.focus(); ${field(label)}.select()`);
  const start = await tab.seconds_worked();
  let seconds = 0;
  for (const [i, key] of [...keys].entries()) {
    await tab.press(key);
    seconds = await tab.seconds_worked() - start;
    assert.ok(seconds < most_seconds, `${i + 1} keys in ${label} took ${seconds.toFixed(1)} s`);
  }

  assert.equal(await tab.evaluate(`${field(label)}.value`), keys);
  console.log(`  ${label}: ${seconds.toFixed(2)} s`);
}

// Each screen that's sent the institutions, and has a field.
const screens = [
  `/collections/1/letter?to=${institutions}`,
  "/collections/1/letter",
  `/collections/1/reply?from=${institutions}`,
  "/collections/1/replies/1",
  "/collections/1/ask/1",
  "/collections/1/edit",
  "/collections/new",
  "/institutions",
];

await with_server(async () => {
  await fill_book();
  await with_tab(site, cookie, async tab => {
    await tab.visit("/collections/1/letter");
    await type(tab, "To", "kell college");
    assert.match(await tab.evaluate("document.querySelector('aside').textContent"), /4 Mill Road/);
    assert.match(await tab.evaluate(`${field("Letter")}.value`), /10 items from Harlow Museum/);

    for (const address of screens) {
      console.log(address);
      await tab.visit(address);
      const labels = await tab.evaluate(`Object.keys(${fields})`);
      assert.ok(labels.length > 0, "the screen has no field");
      for (const label of labels) await type(tab, label, forty_keys);
    }
  });
});
