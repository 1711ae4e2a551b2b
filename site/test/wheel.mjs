#!/usr/bin/env node
// In the shed and at dusk, the wheel zooms the street only while Ctrl is held, and saves nothing.
import assert from "node:assert/strict";
import { openSave, play } from "./support/game.mjs";

async function tryWheel(tab) {
  const [saved, whole] = [await tab.saved(), await tab.box(".overlay")];
  await tab.turnWheel(-1, { withCtrl: false });
  assert.deepEqual(await tab.box(".overlay"), whole);
  await tab.turnWheel(-1, { withCtrl: true });
  assert.ok((await tab.box(".overlay")).width > whole.width);
  await tab.turnWheel(1, { withCtrl: true });
  assert.deepEqual(await tab.box(".overlay"), whole);
  assert.equal(await tab.saved(), saved);
}

await play(async () => {
  const tab = await openSave("first_dusk.json");
  await tab.press("Scatter the rest", "Put out the lamps", "Skip to the end", "Back to the shed");
  await tab.waitFor("Footman");
  await tryWheel(tab);

  await tab.press("Footman", "Heath", "Lay 8 eggs", "Give the rest clover", "Take them to the street");
  await tab.waitFor("Olive, waiting");
  await tryWheel(tab);
});
