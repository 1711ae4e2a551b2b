#!/usr/bin/env node
// However the server behaves once the page has loaded, each dawn comes on time, and is the same.
import assert from "node:assert/strict";
import { healthy, openDusk, play, sleep, slow } from "./support/game.mjs";

const held = [];
const silent = (_response, send) => held.push(send);

function silentAfter(count) {
  return (response, send) => (count-- > 0 ? send() : silent(response, send));
}

function cutOff(response, send) {
  response.write(" ");
  silent(response, send);
}

// Each has a connection for every dawn that's played.
const seasons = {
  "silent, and then well again": [silent, healthy],
  "silent after one answer": [silentAfter(1), silent],
  "stalled part of the way through": [cutOff],
  "a second slow": [slow(1000)],
  "hanging up": [(response) => response.destroy()],
  "slow to hang up": [(response) => setTimeout(() => response.destroy(), 2500)],
  "missing the file": [(response) => response.writeHead(404).end()],
};

async function playDawns(connections) {
  const tab = await openDusk();
  const dawns = [];
  for (const connection of connections) {
    if (dawns.length > 0) {
      await tab.press("Back to the shed", "Cinder", "Drinker", "Lay 8 eggs");
      await tab.press("Give the rest clover", "Take them to the street", "Scatter the rest");
      await tab.waitFor("Put out the lamps");
    }

    dawns.push({ seconds: await tab.putOutLamps(connection), saved: await tab.saved() });
    await tab.press("Skip to the end");
  }

  // The answers that were held back come now, and change nothing.
  for (const send of held.splice(0)) send();
  await sleep(1000);
  assert.equal(await tab.saved(), dawns.at(-1).saved);
  assert.deepEqual(await tab.texts("h2"), ["The bird has gone"]);
  await tab.close();
  return dawns;
}

await play(async () => {
  const usual = await playDawns([healthy, healthy]);
  assert.deepEqual(usual.map(({ saved }) => JSON.parse(saved).journal.length), [2, 3]);
  for (const [name, connections] of Object.entries(seasons)) {
    console.log(`The server is ${name}.`);
    for (const [at, { seconds, saved }] of (await playDawns(connections)).entries()) {
      assert.ok(seconds <= usual[at].seconds + 3, `a dawn took ${seconds} s, and usually takes ${usual[at].seconds} s`);
      assert.equal(saved, usual[at].saved);
    }
  }
});
