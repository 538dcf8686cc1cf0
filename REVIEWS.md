# Reviews

## 2027-01-09, at bad3314

I drove the built page in Chromium with its mouse and keyboard: nested, touching and L-shaped bunds,
ticked tanks, odd entries, keys in menus and dialogs, cut and foreign files, a damaged save, full
storage, a paged PDF of 30 bunds, and up to 100 bays. I also drew 1,500 yards with overlapping and offset
walls of mixed thickness. None panicked, differed from its mirror image by over 20 L, or lost a liter from
a bund that passed. The verdict's height, and one bund's in each yard, held at every centimeter from there
to 0.60 m or more, as long as walls were only raised or only cut down. I didn't try two tabs or a phone.

Below, a wall is x, y, width, depth and height, and a tank is diameter × height, in meters. Tanks are
full, and the four figures are as at first, unless given.

### Bugs, worst first

**1. A bund that's built to the design check's height fails the check, and loses spirit.**

- *Input:* an L-shaped bund. Five outer walls: (−0.2, −0.2, 14.6, 0.2, 1.00), (−0.2, −0.2, 0.2, 8.6, 1.00),
  (14.2, −0.2, 0.2, 4.4, 1.00), (4, 4, 10.4, 0.2, 1.00) and (−0.2, 8.2, 4.4, 0.2, 1.00). A sixth, which is
  also a divider: (4, −0.2, 0.2, 8.6, 0.20). A divider: (−0.2, 4, 4.4, 0.2, 1.00). A tank of 2 × 3, centered
  at (2, 2).
- *It did:* the bund passes, and the page says just "Its outer walls need 0.31 m." With all six at 0.31 m,
  it's 7,008 L short, and the tank loses 4,465 L. At 0.50 m the tank still loses 1,425 L, and at 0.74 m the
  bund is still short. With just the five cut to 0.31 m, it passes, but the same line now says 0.75 m.
- *Right:* 0.75 m, or else a warning that the 0.20 m wall has to stay as it is, like the one that's given
  for higher walls. README.md calls this "the height to build its walls to", and TICKET.md "one from which
  every greater height passes". Rule 19 speaks of raising or cutting, but the page doesn't, and it shows
  an engineer a height that spills. In 31 of the 1,500 drawn yards, a bund that passed fell short with all
  of its outer walls at its height.

**2. The verdict says that a tank's outer walls need only 0.01 m, when it means the site wall.**

- *Input:* a site wall of 0.30 m, with a floor of 8 × 6 at (0, 0). In its corner is a bund with four 1.00 m
  walls of its own, and a floor of 4 × 4 at (0.2, 0.2), so that two of them touch the site wall. All walls
  are 0.20 thick. In the bund is a tank of 2.5 × 3.2, centered at (2.25, 2.25).
- *It did:* "The worst case is T, with 291 L to spare. Its outer walls need be no higher than 0.01 m to
  hold every tank." Nothing says that the 1.00 m walls have to stay. With those at 0.01 m, it loses 1,344 L.
- *Right:* "If the inner walls stay as they are, the outermost need be no higher than 0.01 m", which the
  page does say once the bund is moved 0.10 m clear. Rule 9 says that the height "is for the outermost
  walls, and it says so". A larger inner bund that touches the site wall on one side gets the same words,
  and its design check adds "Its outer walls need 0.01 m."

**3. A rain figure can freeze the page for over seven minutes.**

- *Input:* 10 × 10 bays with floors of 4 × 4, outer walls of 0.30 m and dividers of 0.20 m, all 0.20 thick.
  Tanks of 2 × 4 and 3.8 × 4 alternate like a chessboard, one to a bay. Type a rain of 100 mm.
- *It did:* nothing answered for 420 s, when I stopped it. With that yard and rain in the browser's
  storage, the page hadn't opened after 75 s, so it offers no way to take the rain off or save the yard. It
  opens in 32 s with 9 × 9 bays, and in 2.6 s with 8 × 8.
- *Right:* an answer in seconds, which is what README.md's Limits says of this case. With no rain, the
  100 bays open in about a second. It takes a large and regular yard: with the two sizes placed at random,
  they open in 2.4 s.

**4. Dragging a wall can pull it out of a joint.**

- *Input:* a bund with a floor of 10 × 6 at (0, 0), whose north side is two lengths that meet end to end,
  0.10 m out of line: (−0.2, −0.2, 5.2, 0.2, 1.00) and (5, −0.3, 5.2, 0.2, 1.00). It holds a tank of 3 × 5.
  Drag the first length 1 m north.
- *It did:* the second length stayed behind, and the bund was left open. The verdict does say so.
- *Right:* the bund stays closed. README.md says that walls stay joined where they meet, unless one is
  shortened or slid along its length.

### For the owner to decide

**A ticked tank that isn't empty can spill while the check passes.** This is README.md's open question.
Both times, the line says "passed, but it leaves out 1 tank that isn't empty", and the verdict shows the loss.

- A full, ticked tank of 3 × 5 stands outside a bund that passes. All 35,343 L of it would escape.
- A site wall of 0.20 m has a floor of 20 × 10, and a tank of 2 × 3. Clear inside it is a bund of 4 × 4 with
  0.30 m walls, around a full, ticked tank of 3 × 9. The site's bund is listed with 7,696 L to spare, though
  23,319 L would go over that same wall.

## 2027-01-09, a second review, at f4b906a

I looked where the first didn't, in the built page in Chromium: a touch screen (emulated, 390 pixels wide),
two tabs, plinths that meet walls, and prints in dark mode and during a leak. The code hasn't changed, so
the four bugs above still stand. These gave no trouble:

- Two tabs: edits in turn, a half-typed field, an edit behind the replace question, a frozen tab, and Back
  to a page that had gone stale. Also opening one file twice, and "Save and replace".
- The limits: a bund of 400 m with 30 m walls, and a tank of 5 cm. Yards of 600 casks, of 40 bunds in a site
  wall, and of 36 bays with uneven walls each opened in under a second.
- 2,500 random clicks, drags, keys and entries. None raised an error, and the verdict and the design check
  read the same after each of 84 reloads.

Sizes are written as above. Walls are 0.20 thick, and a plinth is given like a wall.

### Bugs, worst first

**5. A spill passes through a solid plinth, so a bund that would overflow is said to hold.**

- *Input:* a bund with a floor of 12 × 5 at (0, 0) and 0.50 m walls. A tank of 2.5 × 3 is centered at
  (2, 2.5). Draw a plinth from wall to wall, (4, 0, 1, 5, 0.60), which is higher than the walls.
- *It did:* "The walls hold every tank", with 12,773 L to spare, and "Design check passed". It says that
  0.27 m would do, and draws spirit 0.27 m deep on both sides of the plinth.
- *Right:* the tank loses about 4,727 L, and the check fails. Only the 4 × 5 m on its side can fill, which
  is 10,000 L of its 14,726 L. With a wall of the same size in the plinth's place, the page says just that,
  and that the bund is 8,200 L short. README.md makes a plinth a block, and none of its limits says that
  liquid gets past one.
- *Also:* add a divider behind the plinth, (5, −0.2, 0.2, 5.4, 0.20), and 9,227 L goes over it, though the
  plinth hides it from end to end. A plinth of the usual 0.30 m is held, but gets a height of 0.27 m, which
  is below its own top. A wall in its place gets 0.31 m.

**6. On a touch screen, a typed size is thrown away when the plan is touched next.**

- *Input:* a bund with a floor of 10 × 6 at (0, 0) and 1.00 m walls. Tank T, 3 × 5, is centered at (3, 3),
  and U, 2 × 3, at (7.5, 3). Tap T, tap its Height and type 9. Then, without Enter, tap the floor or U.
- *It did:* the field went away with no message, and T stayed 5 m high. The page still said "The walls hold
  every tank" and "Design check passed".
- *Right:* T is 9 m high, "T would lose 6,760 L", and the check fails. The same steps with a mouse give
  that, and so does tapping another field first.
- *Also:* choose Bund, type a height of 0.3, and tap the plan. Its walls are built 0.60 m high. A tank typed
  as 9 m is placed at 4 m, and a wall typed as 0.15 m is drawn at 0.40 m.

**7. In a large yard, dragging a selected tank by its middle resizes it.**

- *Input:* a bund with a floor of 4 × 4 at (0, 0) and 0.50 m walls, around a tank of 2 × 3 centered at (2, 2).
  Another has a floor of 10 × 6 at (70, 0) and 1.00 m walls, around a tank of 3 × 5 at (73, 3). Open it in a
  window 1,366 pixels wide, where the first tank is 18 pixels across. Click that tank, and drag it 0.5 m
  west by its center, which is clear of the handle as it's drawn.
- *It did:* the tank stayed where it was, and its diameter went from 2 m to 1 m. "T would lose 1,425 L"
  became "The walls hold every tank", and the check passed. The inspector shows the new size, and that's
  the only word of it.
- *Right:* the tank moves, and still loses 1,425 L, as it does if it isn't selected. The page says "Drag
  anything to move it". A drag selects the tank, so the second of two drags does this too.

### For the owner to decide

**A print that's made during a leak shows that moment, and doesn't say so.** Open the first example, and
pause within two seconds, or print while it plays. Under "If Spirit vat 1 fails", the paper has "Escaped
0 L", and B and C are dry, though its verdict says that the tank would lose 6,481 L. The playback's slider
and the word "Leaking" aren't printed. The only hint is "Still in the tank" for "Left in the tank". Should
a print always show the leak at rest?
