# Reviews

## 2027-01-09, at 76be106

One small bug was found. No proved rule broke, and no count was wrong.

### Bug: a double click on a pair's ✕ parts a second pair too

- **Input.** On street 3, scatter night 1's moths and go on to the shed. Pair Footman with Heath, Lackey with Brindle,
  and Magpie with Nutmeg. Double-click or double-tap the ✕ beside "Footman and Heath".
- **Right answer.** Only Footman and Heath are parted, and Undo brings them back. README.md says that parting a moth
  undoes its own pair alone, and the player never aimed at another. A double press on "Lay eggs", "Take them to the
  street" or "Skip to the end" leaves alone whatever takes that button's place.
- **What it did.** Lackey and Brindle were parted too, leaving one pair. Undo brought back only Lackey and Brindle, and
  was then disabled. Seen at five window sizes, with the presses 50 to 250 ms apart. The second pair's ✕ likewise takes
  the third pair. The pairs can be made again by hand, if the player notices before laying.

### For the owner to decide

README.md names or allows each of these, so they aren't counted as bugs.

1. **Chalking makes a slip final.** Make one pair, press "Lay 8 eggs", and chalk a spot. Undo is disabled, and the
   eight moths that the ticket meant to save are lost. How to play says that chalking is final, but not that it makes
   the move before it final too.
2. **On a shorter phone screen, a refusal can't be seen.** At 390 by 664, at a dusk with marks, press "Mark 2" twice.
   "That's too close to another moth." is wholly behind the marks' buttons, as is the loupe, so the press seems to do
   nothing. A phone's browser bars can leave about that height, and only 390 by 800 is promised.
3. **A damaged save gives a new street without a word.** With a save cut in half, the page opened on night 1 of
   another street. The old text is kept in the browser as "season.unread", but the page never mentions it.
4. **A moth that's "under" the threshold can still be chased.** That was so for 8 of 2,646 simulated finds. At worst,
   a moth that a mark would have given 34 got 58 against a threshold of 42, with 24 for a known pattern. The page does
   warn that the real hunt can differ.

### What was tried

- The built page in Chromium, with about 3,400 random presses over 80 dawns, at the README's three sizes, by mouse and
  by emulated touch. All 348 Undos gave back the earlier save, and Undo was enabled just when it should be. The totals,
  each discovery's name and points, the bird's threshold and pecks, the moths' spacing, "Best" against dusk's buttons,
  and each screen opening at its top were checked along the way.
- Double presses on the buttons that change the screen, a held Enter, Undo by keyboard and while the lamps fade, a
  reload, Back, a frozen tab, and two tabs in one shed. If another tab pairs a moth that's waiting for a mate, this tab
  still asks for one, and the next press makes no pair. Nothing is lost.
- Eight kinds of damaged save, all set aside. A moth saved on bare boards plays its night normally.
- 60 simulated seasons, with 381 dawns. The bird never left with a peck to spare while a moth that it had overlooked
  reached its threshold, and it always knew its last find again. The README's rarer gaps, of a pattern learned with
  bad aim and of flecked twins, weren't reproduced.
- Mistakes planted in a scratch copy. All 212 claims were still proved with the picture showing only the top tenth of
  night 1's street, and with ivy labeled "paler", so README.md no longer calls those proved. The compiler did refuse a
  call from the bird's folder to the rules, and one to a port.

## 2027-01-09, second review, at 3a2783e

This looked where the review above didn't. One more small bug was found, and that review's bug is still there, since no
code has changed. No proved rule broke.

### Bug: on an upright tablet or in a narrow window, dusk's refusal and buttons are out of sight

- **Input.** At 768 by 1024, on street 3, follow the ticket's case 6 to night 2's dusk, with twelve moths and some
  marks. Press "Mark 2" twice. Or just open night 1 in a window of 900 by 900.
- **Right answer.** The street, the buttons, the instruction or refusal and the loupe show together, as README.md says
  under "The way forward is in sight". It's tested at only three sizes, but the only window that it excuses is a smaller
  one. These are wider and taller than 390 by 800, where everything shows.
- **What it did.** At 768 by 1024, "That's too close to another moth." and the loupe are wholly hidden, so the second
  press seems to do nothing. The same goes for the instruction, and it's partly hidden at 810 by 1080. At 900 by 900 and
  768 by 800, no part of the panel shows: no instruction, Undo, "Scatter the rest" or "Put out the lamps". Dawn's buttons
  are out of sight there too. Scrolling reaches them all, and nothing is lost.

### For the owner to decide

These go on from the four above.

5. **A careful player often loses a moth that read "under".** This is item 4 again, but for a simulated player who
   picks the best of 50 spots and keeps the best young, with no thought for variety. Then it was so for 582 of 2,493
   finds. Nearly all were look-alikes that the bird learned that same dawn, as the spec intends. But its aim alone can
   double a score: one moth with 19 points on its spot got 41 from two pixels away, with none for a known pattern, and
   was chased at a threshold of 36.
6. **A late press on "Skip to the end" leaves the dawn for good.** When the hunt ends by itself, "Back to the shed" takes
   that button's place. A press a tenth of a second later went to the shed, where Undo is disabled, so that dawn's
   discoveries can't be looked at again.
7. **A stalled connection holds up the dawn.** With the server taking 25 seconds to answer, "Put out the lamps" took 26
   seconds, against 1.4 when the server refused or hung up.
8. **A phone on its side has to be scrolled a lot.** At 844 by 390, dusk opens with half the street and no buttons in
   sight, and by day "Chalk this spot" is out of sight too. README.md allows that in a smaller window.

### What was tried

- Dusk, dawn, the shed and the nursery at 29 window sizes, from 320 by 568 to 3440 by 1300. Every window over 900 pixels
  wide was fine, as were upright phones from 360 by 800 to 430 by 932. Touch was only emulated.
- 60 seasons by that careful player, with 479 dawns and 5,560 moths. The eye marked just those that would get 8 points
  or more for a known pattern on their spots. Only one moth reached the threshold and was overlooked with a peck to
  spare, and the page called it lucky. The built page replayed 23 of those dawns with the same visits, and showed the
  same points for all 264 moths.
- Dragging, pinching and Ctrl with the wheel, none of which settled a moth, and picks afterward, which landed true.
  Quick taps on two spots, and quick presses on one leaf.
- A whole night by keyboard alone. Tab and Shift+Tab never left the focus out of sight at README.md's three sizes.
- Seven saves written by two earlier versions, which all opened, and played on unless the season was over. Storage
  that's full or blocked, a site in a subfolder, and a browser set to light colors.
- A full nursery on six marks. The slowest press, "Give the rest clover", took 0.8 seconds, or 2.7 on a processor
  slowed four times. Taking the brood out and undoing that 41 times added about a megabyte, which leveled off.
