# Moths at First Light

This is a game about camouflage, played in a web page. You breed moths to disappear against the brick, bark and
peeling posters of one street, and every dawn a bird searches the picture for them. The aim is to bring home as many
as you can in eight nights. The bird learns the last pattern that it found, so a varied family is safer than one
perfect disguise.

## Run it and play a night

The game is written in Stet, whose pages are experimental, and it has been tried only in Chromium. Run this command in
the project's folder, and open http://127.0.0.1:8080.

    stet run

Every street is different, but this first night works on any of them. If a season is already under way, first
press **New street** and leave it.

1. It's dusk, and the page says "Find a wall that looks like Ash. 12 to go." Click the middle of the tree trunk, and
   Ash settles there. Press **Scatter the rest** to give the other eleven a spot each.
2. Press **Put out the lamps**, and watch the bird hunt. It has only five pecks, so at least seven moths return. When
   it has gone, click any moth to see what there was to notice, and then press **Back to the shed**.
3. The shed has the moths that returned and two wild ones, Magpie and Nutmeg. Click those two to pair them, and press
   **Lay 8 eggs**.
4. In the nursery, press **Give the rest clover**. Eight moths come out, and the page says "4 of 4 kept."
5. Press **Take them to the street**. It's dusk on "Night 2 of 8", and Olive, Pug, Quaker and Rustic are waiting.

To do better, choose each spot yourself. A moth rests at the angle that it inherited, so look for a grain that runs
the same way as its bands.

## What is proved and what is only tested

**The proofs cover what each move does to the season,** provided that the move finishes without an error. That includes
where moths rest, how the bird chooses and learns, the counts, breeding, chalk and which moves can be undone.

**Whatever the page draws or says is only tested,** and so is that each button makes the right move. That includes the
picture that you and the bird both see, with that night's street and each moth on its own spot.

The rules follow by subject, each under the way that it's checked.

### Where moths rest

**Proved**
- A moth can settle exactly where it's in one of three areas (brick, bark or posters), isn't on bare boards, and is
  more than a wingspan (62 pixels) from every other moth. A spot is refused as outside the areas, or as bare boards,
  exactly when it is.
- Scattering gives every waiting moth such a spot, and moves no other.
- The trunk's edge and the lamps are always 25 pixels clear of the areas.

**Only tested**
- The areas are painted as brick, bark and hoarding alone, and a moth's paint stays within half a wingspan.
- Posters peel, and one is pasted over on night 4 and another on night 7. Boards are bare just where no paper is
  painted. One foot on paper is enough, so a moth can straddle a seam.
- A click within 36 pixels of an area is drawn into it, and one further off is told to try nearer the middle. A click
  on a settled moth picks it up, even on a chalk mark.

**Known limits**
- The areas leave out some brick and bark by the left lamp, beside the trunk and near its top.
- A wing tip can reach 3 pixels past those 25, as onto the pavement.
- Late in a season, about 2% of the posters' spots put most of the wings over boards, and the worst leaves 8% on paper.

### The bird

**Proved**
- The bird has only the drawn scene. What it does and learns follows from the pixels, its memory, that night's pecks
  and threshold, and which pecks flushed something. The moths rest where you put them, and their genes and positions
  have no other say.
- It starts with 5 pecks and a threshold of 48 points, and ends with 12 and 34. Each night it has more pecks and a
  lower threshold.
- It goes to the most suspicious place that it has noticed and hasn't been near. It pecks if that reaches its
  threshold, and otherwise only stares. It never exceeds its pecks, or leaves with one to spare while such a place
  reaches its threshold.
- A resting moth is chased away exactly when a peck lands within 18 pixels of its middle each way.
- Each place is scored against the bird's latest find, which it remembers from dawn to dawn until it makes another.

**Only tested**
- It notices places whose two halves match, and gives them points for outline, contrast, broken texture and a known
  pattern. It doesn't see the rings, labels, darkness or chalk.
- If its aim was true, a twin of its last find gets at least 20 of the 24 points for a known pattern, or 9 if it's at a
  slant and plain but for a few flecks.
- A bird that knows one of a family takes more twins than varied relatives from the same spots. That's tried on 24
  walls, which cover each surface and night.

**Known limits**
- The bird remembers the patch that it aimed at, even when its aim was off. That happened in 6 of 3,570 simulated
  finds, and a twin then got none of those points. A flecked twin at a slant can get as few as half.

### The dawn and the score

**Proved**
- Each released moth is counted once, as returned or chased away. Each dawn adds one line with those counts to the
  journal, and no other move changes it.
- A chased moth's report has its name and the sighting that gave it away, with the points of the evidence at that
  place. A moth that the bird never came to is scored the same way, on its own spot.
- The season ends after the eighth dawn, or sooner if no moth returns.

**Only tested**
- The close-up draws that evidence, which is read back for all eight discoveries of one dawn. An unvisited moth is
  compared with the bird's last find.
- The page's totals follow the journal. A season counts toward your best once its last dawn has come, however you
  leave it. New street asks first, unless the season is untouched or over.
- A slow, silent or missing server delays the dawn by three seconds at most. The loaded page fetches only a worker's
  script. If that hasn't started in a second, the page works out the same hunt itself, and ignores a late answer.

### Breeding

**Proved**
- The shed gets just the moths that returned and two others. Two moths can be paired exactly when both are single and
  one of the three boxes is free. Parting undoes that pair alone.
- Each pair lays eight eggs, and each gene comes from the parent that a toss picked, whatever that parent ate. Shade,
  hue, bands, spacing and speckles drift by up to two steps, and the angle by up to 30°. The bands keep their shape,
  unless luck gives the egg a new one.
- A clutch eats just what it's fed, up to three leaves. Ivy makes it a step darker, willow paler, dock rustier and
  nettle greener, up to the end of the scale. Clover does nothing, and no leaf changes anything else. Taking back a
  leaf undoes only that clutch's last one.
- A clutch's first four begin as kept. Once it's grown, a press changes that choice for just one egg.
- The brood goes out exactly when all are grown and four are kept for each pair, from any clutches. Those are the next
  night's moths, each with its own genes and its clutch's diet, named in order of clutch and then egg.

**Only tested**
- The tosses are fair and independent, and the young are shown with the looks that they go out with.

### Chalk

By day, in the shed and the nursery, you can pick a spot on the coming night's street to see every moth there. Chalk
it, and each moth also shows its points there.

**Proved**
- A day gives six marks. A spot can be chalked exactly when it's day, a mark is left, a moth could rest there on the
  coming night, and no mark is within 12 pixels. A pick that close goes to the nearest mark, or on a tie the earliest.
- Nothing moves or rubs out a mark until the lamps are put out, when they all go. Only chalking adds one, and that
  changes nothing else in the season or the hunt.
- A moth's points on a mark are what the bird would give it alone, looking at exactly its spot and angle. Its best
  mark has its fewest points, and on a tie is the earliest.

**Only tested**
- Looking is free, and saves nothing. A refused pick drops the spot being tried, so that it isn't chalked by mistake.
  A near miss that's drawn close to a mark goes to it too.
- Each moth shows its best mark, and its points there. Points are for the coming night's street and threshold, the
  bird's present memory and the looks that are shown. A hungry clutch's parents are tried on its diet so far.
- The marks still show at dusk, and still draw picks. While a moth is in hand, each has a button with its number and
  that moth's points, which settles the moth there or says why it can't.
- Reloads and other tabs give no more marks, and marks change neither the eggs nor the scattering.

**Known limits**
- The real hunt can differ from a mark's points, since the bird aims by eye and learns as it goes.

### Undo

**Proved**
- A move within a season may be taken back exactly when it changed something, and wasn't chalking, putting out the
  lamps or going home from the dawn. The season before it has the same street, marks, journal and bird's memory.

**Only tested**
- Undo takes back the last move alone, returns to the screen where it was made, and can't itself be undone.
  "Scatter the rest" and "Give the rest clover" are one move each. Making a move again gives the same result.
- Chalking makes the move before it final too, as does a dawn, a reload, a new street or another tab's move. Looking
  at a spot, picking a moth up, a refused pick and a press that changes nothing leave Undo as it was.
- Undo lets go of a moth that was picked up or chosen for a mate. As after any move, the first that's waiting is then
  in hand.

### Saves

The browser saves the season after every move. A save is set aside for a new street if it can't be read, or if it has
one of these faults:
- A line of its journal doesn't add up, or the last line miscounts the moths at dawn, in the shed or at the end.
- A moth on the street is outside the areas or too close to another, or a moth is chased twice or paired twice.
- The bird visits a place outside the picture.
- It has a seventh mark, a mark outside the areas or within 12 pixels of another, or chalk at dawn.

**Proved**
- No move leads to a season with any of those faults.

**Only tested**
- A season reads back just as it was saved, and an older save's clutch of four keeps those four.
- When a save is set aside, the best score is kept. "Your saved season couldn't be read, so this is a new street." is
  in sight until the first move or a new street. A page that's already open when its save is damaged keeps its season,
  and says nothing.
- If another tab has moved on, a move or an Undo is dropped, and the page catches up.

**Known limits**
- A saved dawn's hunt isn't run again to check it. Nor is a save checked for bare boards, so a moth that an earlier
  version put there stays for that night.
- If another tab pairs a moth that's waiting for a mate in this one, the next press here makes no pair.

### Controls and windows

**Only tested**
- A stray press does nothing extra. At dusk and by day, a double click or tap on the street acts as a single one. On a
  pair's ✕ it parts only that pair, as one move, since the ✕s that move up take no press or key until half a second
  passes without one. When a hunt or a replay ends by itself, the buttons that replace "Skip to the end" are disabled
  for a second, and ignore a press that begins in that second.
- The street zooms by its buttons, the keys, a pinch or Ctrl with the wheel. A double press zooms only at dawn.
- On a keyboard, you Tab to the street, aim with the arrows and press Enter or Space. Each of those keys moves the view
  just far enough to show the aim's ring, at the same zoom and within the street, so no moth settles out of sight. An
  aim that begins while zoomed begins in the middle of the view.
- The way forward is in sight. From dusk to the nursery, the whole street and the panel's buttons, including Undo and
  the marks', show without scrolling. At dusk so do the instruction or refusal and the loupe's enlarged moth. The rest
  scrolls out from under the buttons, and by day the street and the chalk stay put. That holds by mouse or touch in
  windows of at least 390 by 800 or 1024 by 640, and at 390 by 664 for all but the loupe. It's tried in 41 windows, and
  on every night in three.
- The pictures in the tray under the street are all one size, and each screen opens at its top.

**Known limits**
- Other windows, such as a phone on its side, may have to be scrolled, and a reload keeps your place on the page.

## Working on the code

    stet run --watch       # reloads the page as you edit
    stet test --scripts    # needs Chromium, and takes about a quarter of an hour
    stet prove             # proves the claims
    stet release           # writes the site to site/dist

- **site/src/rules** has the season, with no vars or views. The bird and the moths meet in hunt.stet.
- **site/src/bird** knows only pictures and the shape that all moths share. package.stet stops it from using the
  rules, the street, the wing painter, the page or anything outside the program.
- **site/src/paint** and **site/src/street** paint the moths and the street.
- **site/src/ui** has the screens and their state, which begins in game.stet. A view's styles and tests are beside it.
- **site/src/testing** has the seasons, steps and windows that the tests share.
- **site/test** plays the built site, since a page test has no real worker and can't hold Ctrl with the wheel.

The page uses Stet's look, dialogs, icons, data table, zoomable frame and undo history. It leaves out
widgets/shortcuts, since its only keys steer an aim, and toasts and tooltips, since each message has a fixed place and
Undo has to stay until the next move.
