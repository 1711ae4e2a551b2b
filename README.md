# Moths at First Light

A game in a web page. You breed moths to disappear against the brick, bark and peeling posters of one
street, and every dawn a bird searches the picture for them. Bring home as many as you can in eight nights.

    stet run --watch    # serves it at http://127.0.0.1:8080
    stet test           # the page tests need Chromium
    stet release        # writes the site to site/dist

It's written in Stet, whose pages are experimental. It has been tried only in Chromium.

## How to play

1. **Dusk.** Click a spot for each moth. It rests at the angle that it inherited, so look for a grain that
   runs the same way as its bands. On a keyboard, Tab to the street, aim with the arrows and press Enter.
2. **Dawn.** Put out the lamps and watch. Afterward, pick any moth to see what there was to notice.
3. **The shed.** Make up to three pairs from the moths that returned and two wild ones. Each lays four eggs.
4. **The nursery.** Feed each clutch three leaves, which tint those moths but not their young.

The bird looks for places whose two halves match, and scores each for its outline, its contrast, its broken
texture and its likeness to the last moth that it found. It has 5 pecks on the first dawn, for anything that
scores 48 or more, and 12 on the last, for 34 or more. Posters peel, and one is pasted over on night 4 and
another on night 7. The season ends early if no moth returns. The browser saves it after every move.

## The rules that it keeps

**The bird has only the drawn scene.** Its code, in site/src/bird, is handed a picture and its own memory, and
knows the shape that all moths share. After a peck it learns whether something flew up. The compiler refuses
any call from that folder to the rules, the street, the wing painter or the page (package.stet). It's tested
that other genes which paint the same pixels get the same hunt, and that the canvas has the bird's pixels at
each moth. Rings, labels and the night are on a second canvas.

**Each released moth is counted once.** It's proved that the moths that returned and those chased away are
together exactly those released, that none is chased twice, and that each dawn adds one line to the journal
with those counts. That the page shows them correctly is only tested.

**Every discovery can show what caught the bird's eye.** It's proved that a moth is chased only by a peck
that landed on it, and that looking up a chased moth gives that peck's sighting. How the cues are measured, and
the close-up that draws them, are only tested.

**The bird learns the pattern that it found most recently.** It's proved that a dawn with no find leaves its
memory alone. The rest is only tested: that a find replaces the memory, that the memory lasts overnight, and
that twins fall together where varied relatives in the same spots survive.

**Breeding.** It's proved that:
- a moth rests only inside the three areas marked out for brick, bark and posters, and no two are within a
  wingspan of each other
- the shed gets exactly the moths that returned and two others, and no moth has two mates
- an egg's shade, hue, bands, spacing and speckles are each within two steps of one parent's genes, whatever
  that parent ate, and its angle is within 30° of one parent's

How the shape of the bands is inherited, and that the eggs become the next night's moths, are only tested.

## The code

| site/src | |
|-|-|
| rules | The season, with no vars or views. hunt.stet is where the bird and the moths meet. |
| bird | The bird's eye and memory |
| paint, street | The moths and the street, painted a pixel at a time |
| ui | The state and the screens |

The page uses Stet's look, dialogs, icons, data table and zoomable frame. It leaves out widgets/shortcuts,
since its only keys steer an aim on the canvas, and toasts and tooltips, since each message has a fixed place
beside the street.
