# Reviews

## 2027-01-09, at 76be106

One small bug was found. No proved rule broke, and no count was wrong.

### Bug: a double click on a pair's ✕ parts a second pair too

- **Input.** On street 3, scatter night 1's moths and go on to the shed. Pair Footman with Heath, Lackey with Brindle,
  and Magpie with Nutmeg. Double-click or double-tap the ✕ beside "Footman and Heath".
- **Right answer.** Only Footman and Heath are parted, and Undo brings them back. README.md says that parting a moth
  undoes its own pair alone, and the player never aimed at another. A double press on "Lay eggs", "Take them to the
  street" or "Skip to the end" leaves alone whatever takes that button's place.
- **What it did.** Lackey and Brindle were parted too, leaving one pair. Undo brought back only Lackey and Brindle, and
  was then disabled. Seen at five window sizes, with the presses 50 to 250 ms apart. The second pair's ✕ likewise takes
  the third pair. The pairs can be made again by hand, if the player notices before laying.

### For the owner to decide

README.md names or allows each of these, so they aren't counted as bugs.

1. **Chalking makes a slip final.** Make one pair, press "Lay 8 eggs", and chalk a spot. Undo is disabled, and the
   eight moths that the ticket meant to save are lost. How to play says that chalking is final, but not that it makes
   the move before it final too.
2. **On a shorter phone screen, a refusal can't be seen.** At 390 by 664, at a dusk with marks, press "Mark 2" twice.
   "That's too close to another moth." is wholly behind the marks' buttons, as is the loupe, so the press seems to do
   nothing. A phone's browser bars can leave about that height, and only 390 by 800 is promised.
3. **A damaged save gives a new street without a word.** With a save cut in half, the page opened on night 1 of
   another street. The old text is kept in the browser as "season.unread", but the page never mentions it.
4. **A moth that's "under" the threshold can still be chased.** That was so for 8 of 2,646 simulated finds. At worst,
   a moth that a mark would have given 34 got 58 against a threshold of 42, with 24 for a known pattern. The page does
   warn that the real hunt can differ.

### What was tried

- The built page in Chromium, with about 3,400 random presses over 80 dawns, at the README's three sizes, by mouse and
  by emulated touch. All 348 Undos gave back the earlier save, and Undo was enabled just when it should be. The totals,
  each discovery's name and points, the bird's threshold and pecks, the moths' spacing, "Best" against dusk's buttons,
  and each screen opening at its top were checked along the way.
- Double presses on the buttons that change the screen, a held Enter, Undo by keyboard and while the lamps fade, a
  reload, Back, a frozen tab, and two tabs in one shed. If another tab pairs a moth that's waiting for a mate, this tab
  still asks for one, and the next press makes no pair. Nothing is lost.
- Eight kinds of damaged save, all set aside. A moth saved on bare boards plays its night normally.
- 60 simulated seasons, with 381 dawns. The bird never left with a peck to spare while a moth that it had overlooked
  reached its threshold, and it always knew its last find again. The README's rarer gaps, of a pattern learned with
  bad aim and of flecked twins, weren't reproduced.
- Mistakes planted in a scratch copy. All 212 claims were still proved with the picture showing only the top tenth of
  night 1's street, and with ivy labeled "paler", so README.md no longer calls those proved. The compiler did refuse a
  call from the bird's folder to the rules, and one to a port.
