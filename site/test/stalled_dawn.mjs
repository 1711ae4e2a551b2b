#!/usr/bin/env node
// A server that takes 25 seconds over every answer doesn't hold up the dawn, or disturb what follows.
import assert from "node:assert/strict";
import { healthy, openDusk, play, sleep, slow } from "./support/game.mjs";

await play(async () => {
  const usual = await openDusk();
  const usualSeconds = await usual.putOutLamps(healthy);
  const usualDawn = await usual.saved();
  await usual.close();

  const tab = await openDusk();
  const seconds = await tab.putOutLamps(slow(25_000));
  assert.ok(seconds <= usualSeconds + 3, `the dawn took ${seconds} s, and usually takes ${usualSeconds} s`);
  assert.equal(await tab.saved(), usualDawn);

  await tab.press("Skip to the end", "Back to the shed", "Cinder", "Drinker");
  await tab.waitFor("Undo");
  const shed = await tab.saved();
  await sleep(30_000);
  assert.equal(await tab.saved(), shed);
  assert.deepEqual(await tab.texts(".boxes li > span"), ["Cinder and Drinker"]);
  assert.ok(await tab.can("Undo"));
  await tab.press("Journal");
  await tab.waitFor("Close");
  assert.deepEqual(await tab.texts("tbody td"), ["1", "12", "7", "5", "2", "12", "6", "6"]);
});
