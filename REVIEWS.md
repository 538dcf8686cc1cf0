# Reviews

## 2027-01-09, at bad3314

I drove the built page in Chromium with its mouse and keyboard: nested, touching and L-shaped bunds,
ticked tanks, odd entries, keys in menus and dialogs, cut and foreign files, a damaged save, full
storage, a paged PDF of 30 bunds, and up to 100 bays. I also drew 1,500 yards with overlapping and offset
walls of mixed thickness. None panicked, differed from its mirror image by over 20 L, or lost a liter from
a bund that passed. The verdict's height, and one bund's in each yard, held at every centimeter from there
to 0.60 m or more, as long as walls were only raised or only cut down. I didn't try two tabs or a phone.

Below, a wall is x, y, width, depth and height, and a tank is diameter × height, in meters. Tanks are
full, and the four figures are as at first, unless given.

### Bugs, worst first

**1. A bund that's built to the design check's height fails the check, and loses spirit.**

- *Input:* an L-shaped bund. Five outer walls: (−0.2, −0.2, 14.6, 0.2, 1.00), (−0.2, −0.2, 0.2, 8.6, 1.00),
  (14.2, −0.2, 0.2, 4.4, 1.00), (4, 4, 10.4, 0.2, 1.00) and (−0.2, 8.2, 4.4, 0.2, 1.00). A sixth, which is
  also a divider: (4, −0.2, 0.2, 8.6, 0.20). A divider: (−0.2, 4, 4.4, 0.2, 1.00). A tank of 2 × 3, centered
  at (2, 2).
- *It did:* the bund passes, and the page says just "Its outer walls need 0.31 m." With all six at 0.31 m,
  it's 7,008 L short, and the tank loses 4,465 L. At 0.50 m the tank still loses 1,425 L, and at 0.74 m the
  bund is still short. With just the five cut to 0.31 m, it passes, but the same line now says 0.75 m.
- *Right:* 0.75 m, or else a warning that the 0.20 m wall has to stay as it is, like the one that's given
  for higher walls. README.md calls this "the height to build its walls to", and TICKET.md "one from which
  every greater height passes". Rule 19 speaks of raising or cutting, but the page doesn't, and it shows
  an engineer a height that spills. In 31 of the 1,500 drawn yards, a bund that passed fell short with all
  of its outer walls at its height.

**2. The verdict says that a tank's outer walls need only 0.01 m, when it means the site wall.**

- *Input:* a site wall of 0.30 m, with a floor of 8 × 6 at (0, 0). In its corner is a bund with four 1.00 m
  walls of its own, and a floor of 4 × 4 at (0.2, 0.2), so that two of them touch the site wall. All walls
  are 0.20 thick. In the bund is a tank of 2.5 × 3.2, centered at (2.25, 2.25).
- *It did:* "The worst case is T, with 291 L to spare. Its outer walls need be no higher than 0.01 m to
  hold every tank." Nothing says that the 1.00 m walls have to stay. With those at 0.01 m, it loses 1,344 L.
- *Right:* "If the inner walls stay as they are, the outermost need be no higher than 0.01 m", which the
  page does say once the bund is moved 0.10 m clear. Rule 9 says that the height "is for the outermost
  walls, and it says so". A larger inner bund that touches the site wall on one side gets the same words,
  and its design check adds "Its outer walls need 0.01 m."

**3. A rain figure can freeze the page for over seven minutes.**

- *Input:* 10 × 10 bays with floors of 4 × 4, outer walls of 0.30 m and dividers of 0.20 m, all 0.20 thick.
  Tanks of 2 × 4 and 3.8 × 4 alternate like a chessboard, one to a bay. Type a rain of 100 mm.
- *It did:* nothing answered for 420 s, when I stopped it. With that yard and rain in the browser's
  storage, the page hadn't opened after 75 s, so it offers no way to take the rain off or save the yard. It
  opens in 32 s with 9 × 9 bays, and in 2.6 s with 8 × 8.
- *Right:* an answer in seconds, which is what README.md's Limits says of this case. With no rain, the
  100 bays open in about a second. It takes a large and regular yard: with the two sizes placed at random,
  they open in 2.4 s.

**4. Dragging a wall can pull it out of a joint.**

- *Input:* a bund with a floor of 10 × 6 at (0, 0), whose north side is two lengths that meet end to end,
  0.10 m out of line: (−0.2, −0.2, 5.2, 0.2, 1.00) and (5, −0.3, 5.2, 0.2, 1.00). It holds a tank of 3 × 5.
  Drag the first length 1 m north.
- *It did:* the second length stayed behind, and the bund was left open. The verdict does say so.
- *Right:* the bund stays closed. README.md says that walls stay joined where they meet, unless one is
  shortened or slid along its length.

### For the owner to decide

**A ticked tank that isn't empty can spill while the check passes.** This is README.md's open question.
Both times, the line says "passed, but it leaves out 1 tank that isn't empty", and the verdict shows the loss.

- A full, ticked tank of 3 × 5 stands outside a bund that passes. All 35,343 L of it would escape.
- A site wall of 0.20 m has a floor of 20 × 10, and a tank of 2 × 3. Clear inside it is a bund of 4 × 4 with
  0.30 m walls, around a full, ticked tank of 3 × 9. The site's bund is listed with 7,696 L to spare, though
  23,319 L would go over that same wall.
