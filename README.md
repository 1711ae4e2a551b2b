# Moths at First Light

A game in a web page. You breed moths to disappear against the brick, bark and peeling posters of one
street, and every dawn a bird searches the picture for them. Bring home as many as you can in eight nights.

    stet run --watch    # serves it at http://127.0.0.1:8080
    stet test           # the page tests need Chromium, and --scripts tries bad connections too
    stet prove          # proves the claims
    stet release        # writes the site to site/dist

It's written in Stet, whose pages are experimental. It has been tried only in Chromium.

## How to play

1. **Dusk.** Click a spot for each moth. It rests at the angle that it inherited, so look for a grain that
   runs the same way as its bands. On a keyboard, Tab to the street, aim with the arrows and press Enter. A click
   on a settled moth picks it up, even if it's on a chalk mark.
2. **Dawn.** Put out the lamps and watch. Afterward, pick any moth to see what there was to notice.
3. **The shed.** Make up to three pairs from the moths that returned and two wild ones. Each lays eight eggs.
4. **The nursery.** Feed each clutch three leaves, which tint those moths but not their young. A leaf can be
   taken back. Keep four young for each pair, from any of the clutches, and leave the rest behind.

In the shed and the nursery, pick a spot on the coming night's street to see every moth there. Looking is free.
A refused pick drops the spot being tried, so that it isn't chalked in place of the one that was meant. Six spots
a day can be chalked, and on a mark each moth shows the points that the bird would give it alone. Each also shows
its best mark, and its points there. The parents of a hungry clutch are tried too, with that clutch's diet so far
in place of their own.

The marks still show at dusk, and go when the lamps are put out. While a moth is in hand, each mark has a button
with its number and that moth's points, which settles the moth there or says why it can't. By day and at dusk, a
pick within 12 pixels of a mark goes to it, and so does a near miss that's drawn to within 12 pixels of one. So no
two marks are ever that close.

At dusk, in the shed and in the nursery, **Undo** takes back the last move, and returns to the screen where it was
made. That goes for settling or moving a moth, scattering, pairing, parting, laying eggs, feeding, taking back a
leaf, keeping or leaving one of the young, and taking the brood out. "Scatter the rest" and "Give the rest clover"
are one move each. It goes back one move only, and can't itself be undone. There's nothing to take back after a
reload, on a new street, after chalking or a dawn, or once another tab has moved. Looking at a spot, picking a moth
up, a refused pick and a press that changes nothing all leave Undo as it was.

A mark can't be moved or rubbed out, so chalking is final. It makes the move before it final too, and disables Undo
until the next move. After Undo, the moth in hand is the first that's waiting, as after any move. A moth that had been
picked up, or chosen for a mate, is let go.

The bird looks for places whose two halves match, and scores each for its outline, its contrast, its broken
texture and its likeness to the last moth that it found. It has 5 pecks on the first dawn, for anything that
scores 48 or more, and 12 on the last, for 34 or more. Posters peel, and one is pasted over on night 4 and
another on night 7. A moth needs a foot on paper, so it can straddle the seam between two posters, but can't
rest on bare boards. The season ends early if no moth returns.

The browser saves the season after every move. If another tab has moved on, a move is dropped and the page
catches up. New street asks first, unless the season is untouched or over. A season counts toward your best
once its last dawn has come, however you leave it. Each screen opens at its top, though a reload keeps your place.

## The rules that it keeps

The proofs cover what each move does to the season, provided that the move finishes without an error. None covers
what the page draws or says, or that a button makes the right move. Nor does any say what's in the picture that you
and the bird both see. So it's only tested that it shows that night's brick, bark and posters, with each moth on its
own spot.

**The bird has only the drawn scene.** It's proved that where the bird goes, whether it pecks, when it leaves
and what it learns follow from four things: the scene's pixels, its memory, that night's pecks and threshold, and
whether each peck so far flushed something. The moths' genes and positions have no other say. The code that decides
is in site/src/bird, and knows the shape that all moths share. The compiler refuses any call from that folder to the
rules, the street, the wing painter or the page, and any use of storage or anything else outside the program
(package.stet). The bird doesn't see the rings, labels, darkness or chalk, which are drawn over the scene.

**The hunt.** It's proved that:
- the moths rest on the spots that were chosen, and the bird comes with its memory from the day before
- its pecks and its threshold (the score that it pecks at) are as given above on the first and last nights, and each
  night it has more pecks and a lower threshold
- of the places that it has noticed and hasn't yet been near, it always goes to the most suspicious
- it pecks there if that reaches its threshold, and otherwise only stares
- it never has more than its ration of pecks, and doesn't leave with one to spare while such a place reaches
  its threshold
- a moth is chased only by a peck within 18 pixels of its middle each way, and such a peck always chases it,
  if it's still there

Which places it notices, and how many points each one earns, are only tested.

**Each released moth is counted once.** It's proved that the moths that returned and those chased away are
together exactly those released, that none is chased twice, that each dawn adds one line to the journal with
those counts, and that no other move in a season changes the journal. The totals on the page and the best score
are only tested.

**Every discovery can show what caught the bird's eye.** It's proved that looking up a chased moth gives its
name and the sighting that gave it away. That sighting's points are proved to be those of the evidence at that
place in the scene, which is what the close-up measures again. A moth that the bird never came to is proved to
be scored the same way, on its own spot. It's only tested that the page compares that moth with the bird's last
find. So is the drawing: its picture, edges, colors, grain and remembered pattern are read back for all eight
discoveries of one dawn.

**The bird learns the pattern that it found most recently.** It's proved that each place is scored against the
latest find before it, that the last find is what the bird has in mind at the next dawn, and that a dawn with no
find leaves its memory alone. Cutting out a pattern and comparing two are only tested: if the bird's aim was
true, a twin gets at least 20 of the 24 points, or at least 9 if it's at a slant and plain but for a few flecks.
Nor is it proved that one disguise is less safe than a varied family. That's tested on 24 walls, which cover each
surface and each night: on each, a bird that knows one of the family takes more twins than varied relatives from
the same spots.

The bird has only its eyes, so it remembers the patch that it aimed at, even when its aim was off. That happened
in 6 of 3,570 simulated finds, and a twin then got no points for a known pattern. Nor is any allowance made for
flecked twins, which can get as few as half the points at a slant.

**Moths rest on brick, bark or posters.** It's proved that:
- a moth can be settled on a spot exactly when that's in one of three areas, isn't on bare boards that night,
  and is more than a wingspan (62 pixels) from every other moth
- a spot is refused as outside the areas, or as bare boards, exactly when it is
- scattering gives every waiting moth such a spot, and moves no other
- on every street, the trunk's edge and the lamps are clear of those areas and of 25 pixels round them

It's only tested that those places are painted as brick, bark and hoarding and nothing else, that the boards are
called bare just where no paper is painted, and that a moth's paint stays within half a wingspan. A wing tip can
reach 3 pixels past those 25, as onto the pavement at the foot of the wall.

One foot on paper is enough, and bare boards aren't posters. So late in a season, about 2% of the spots allowed
there put most of the wings over boards, and the worst leaves 8% on paper.

The three areas don't take in all the brick and bark: some is left out by the left lamp, beside the trunk and near
its top. A click within 36 pixels of an area is drawn into it, and one further off is told to try nearer the
middle.

**The keyboard never settles a moth outside the view.** At each arrow or Enter, the view moves just far enough to
show the aim's whole ring, at the same zoom, and stops at the street's edges. An aim that begins while zoomed
begins in the middle of the view. This is only tested.

**At dusk and by day, a double click or double tap on the street does just what a single one does,** and never
zooms. At dawn it zooms. The buttons, the keys, a pinch and Ctrl with the wheel always zoom. This is only tested,
and the wheel isn't tested.

**A double click or double tap on a pair's ✕ parts only that pair,** as one move. Parting moves the later pairs up, so
their ✕s take no press until half a second has passed without one, by keyboard too. This is only tested.

**A late press on "Skip to the end" leaves you at the dawn.** When a hunt or a replay ends by itself, the buttons that
take its place are disabled for one second, and a press that begins in that second does nothing. This is only tested.

**The dawn doesn't wait for the server.** A worker works out the hunt, and its script is all that the page fetches
once it has loaded. If that hasn't started in a second, the page works out the same hunt itself, and a late answer
changes nothing. So a slow, silent or missing server adds no more than three seconds. This is only tested, by the
scripts in site/test.

**The way forward is in sight.** From dusk to the nursery, the whole street and the panel's buttons show together
without scrolling, and those include Undo and the marks' buttons. At dusk so do the instruction or refusal and the
loupe's picture. The rest of the panel scrolls out from under the buttons. In the shed and the nursery, the street
and the chalk stay put while the moths scroll by. That holds in every window of at least 390 by 800 or 1024 by 640, by
mouse or touch, and at 390 by 664 for all but the loupe. Other windows, such as a phone on its side, may have to be
scrolled. This is only tested, in 35 windows across that range, and on every night in three of them. So is that the
tray's pictures are all one size, and that each screen opens at its top.

**Undo takes back one move, and never chalk or a hunt.** It's proved that:
- a move within a season may be taken back exactly when it changed something, and wasn't chalking, putting out the
  lamps or going home from the dawn
- the season before such a move has the same street, marks, journal and bird's memory as the one after it

It's only tested that the page keeps the right season to go back to, forgets it when it should, and never erases
another tab's move. So is that undoing a move and making it again gives the same season, with the same eggs and the
same scattering, which is tried for each kind of move.

**A day gives six chalk marks.** It's proved that:
- a spot can be chalked exactly when it's the shed or the nursery, a mark is left, a moth could rest there on the
  coming night, and no mark is within 12 pixels
- no other move adds, moves or rubs out a mark until the lamps are put out, and then they all go
- a pick within 12 pixels of a mark goes to the nearest, or on a tie the earliest
- chalking changes nothing else in the season, and the marks have no effect on the hunt

It's only tested that reloads and other tabs give no more marks, that trying a spot saves nothing, and that the
eggs' luck and the scattering are the same with and without marks.

**A mark's points are the bird's own.** It's proved that they're the points that the bird would give that moth, if
it rested there alone and the bird looked at exactly its spot and angle. A moth's best mark is proved to have its
fewest points, and on a tie to be the earliest. It's only tested that the page asks about the coming night's street,
the bird's present memory and the looks that it shows, that it has the right threshold, and that a mark's button has
that mark's points and settles a moth there. The real hunt can differ, since the bird aims by eye and learns as it
goes.

**Breeding.** It's proved that:
- the shed gets exactly the moths that returned and two others
- two moths are paired exactly when both are single and one of the three boxes is free, and parting a moth
  undoes its own pair alone
- each pair lays eight eggs, and each of an egg's genes comes from the parent that a toss picked, whatever that
  parent ate. Shade, hue, bands, spacing and speckles drift by up to two steps, and the angle by up to 30°. The
  shape of the bands is that parent's, unless the egg's luck gives it a new one.
- a clutch eats just what it's fed, up to three leaves. Ivy makes it a step darker, willow paler, dock rustier and
  nettle greener, as far as the end of the scale. Clover does nothing, and no leaf changes anything else.
- taking back a leaf undoes that clutch's last one, and changes neither its eggs nor which are kept
- the first four of a clutch begin as kept, and once it's grown a press changes that choice for just one egg
- the brood goes out exactly when all are grown and four are kept for each pair, from any of the clutches. The next
  night's moths are then just those kept, each with its own genes and its clutch's diet, named in order of clutch and
  then egg.

That the tosses are fair, and independent of each other, is only tested. So is that the young are shown with the
looks that they go out with, and that a clutch of four in an older save keeps those four.

**A saved season is checked as it's read.** It's set aside, and a new street begins, if it can't be read or if:
- a line of its journal doesn't add up, or the last line miscounts the moths at dawn, in the shed or at the end
- a moth on the street is outside the three areas or too close to another, or a moth is chased twice or paired twice
- the bird visits a place outside the picture
- it has a seventh mark, a mark outside the areas or within 12 pixels of another, or chalk at dawn

The page then says "Your saved season couldn't be read, so this is a new street." That's in sight as it opens, and
stays until the first move or a new street. The best score is kept. A page that's already open when its save is
damaged keeps its season, and says nothing. The message is only tested.

It's proved that no move leads to a season with any of those listed faults. That a season reads back just as it was
saved is only tested. A saved dawn's hunt isn't run again to check it. Nor is a save checked for bare boards, so a
moth that an earlier version put on those stays there for that night.

## The code

| site/src | |
|-|-|
| rules | The season, with no vars or views. hunt.stet is where the bird and the moths meet, and trial.stet asks what it would make of one. slip.stet says which moves can be undone. |
| bird | The bird's eye and memory, and in round.stet its choice of where to go |
| paint, street | The moths and the street, painted a pixel at a time |
| ui | The state and the screens |

The scripts in site/test play the built site in Chromium, since a page test has no real worker to fetch.

The page uses Stet's look, dialogs, icons, data table, zoomable frame and undo history. It leaves out
widgets/shortcuts, since its only keys steer an aim on the canvas, and toasts and tooltips, since each message has a
fixed place beside the street, and Undo has to stay until the next move.
