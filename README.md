# Spill Wall Planner

A distillery yard plan that works out whether the low walls around the tanks, called bunds, would
hold a leak, and where any overflow would go next. It runs in the browser, with no server. It's
written in Stet, whose pages are experimental, and it has been tried only in Chromium.

- **Lay out the yard.** Choose Bund, Wall, Tank, Plinth or Pump, and click or drag on the plan. Any
  ground that walls close off becomes a compartment. Drag a thing to move it, or click it to type its
  real size. A plinth carries its tank. Walls stay joined where they meet, unless you shorten one, slide
  it along its length by typing its position, or drag it from a length that it meets out of line.
- **Click a tank to fail it.** The spill plays on the plan and from the side. The ledger says where
  every liter is, and each compartment opens to show its working.
- **Read the verdict.** It names the worst tank and the wall height that would contain it, and one
  button raises the walls to that. If all are held, it says how low those walls could be.
- **Read the design check.** It tries every bund against an insurer's rule, such as 110% of a tank or 25%
  of them all, with rain and freeboard, and gives the height to build its walls to. Tick a tank as out of
  service to leave it out.

The yard is kept in the browser, with Undo. It can also be printed, or saved as a file.

    stet run --watch                # serves it at http://127.0.0.1:8080
    stet prove --thorough
    stet test --thorough --scripts  # the page tests need Chromium
    slow/plant-mistakes             # checks the checks, in an hour or two, or just those with given words
    slow/time-edits                 # times an edit in the built page, with 36 tanks in one bund

## The rules

1. Every liter ends up in a compartment, left in the failed tank or listed as escaped.
2. The room that's taken by tanks, plinths and pumps never counts as storage. Room is rounded down to
   a whole liter, and depths are rounded up to a centimeter. A gap behind a wall is room only once the
   liquid stands above that wall.
3. The worst case is chosen after every tank has been tried. It's the one that loses the most or, if
   all are held, the one with the fewest liters to spare. Empty tanks come last.
4. The wall height is for the outer walls of that tank's bund. If it escapes, it's how high the lower
   ones have to be raised. If all are held, it's the least to which the higher ones could be cut down so
   that it, and every greater height, holds every tank in the yard. The verdict names the tank that sets
   it, which would be the worst case at a centimeter less. None sets a height of 0.01 m. It says if
   higher walls have to stay as they are, and names any lower one that mustn't be raised to that height.
5. Nothing overlaps, except that walls may meet and cross, and a tank or a pump may stand wholly on a
   plinth. An edit or a file that would break this is refused.
6. A wall that stands apart from a bund, on open ground, changes nothing about a leak in that bund.
7. The browser keeps one yard. Opening a file, an example or an empty yard asks first, unless the present
   yard is empty, is an unchanged example or is the one being opened. You can save it as a file and
   replace it, replace it, or cancel, and nothing changes until you choose. Undo brings back a replaced
   yard, but not after a reload or an edit in another tab.
8. A print lists every tank that was tried, once, in the order of the table on the screen. It leaves out
   the table's page buttons, and any dialog that's open.
9. With one bund inside another, the verdict's height is for the outermost walls. The inner ones stay as
   they are, and get no height. If they hold every tank by themselves, it's 0.01 m. The verdict and the
   design check both say so if inner walls would keep some leak from the way out over those, whether or not
   they touch the outermost. The verdict also does if they go all around the worst tank.
10. If several walls are equally low, all of the overflow takes the way that lets the most escape,
    however narrow. So a divider that's as high as the outer wall saves nothing. A route can go over a
    wall, or along its top and off an open end. It isn't followed along a wall past a compartment that it
    could fall into, and where equal dividers cross, it doesn't skip to the diagonal one.
11. The verdict adds no safety margin. A height works, and a centimeter less doesn't.
12. A height has to work with any margin on top. If an outer wall is also a divider, raising it can cut
    off a compartment, so that 0.40 m holds, 0.50 m doesn't, and 0.78 m holds again. The page then gives
    0.78 m. The same goes for an outer wall that lies under the spill, and takes up room as it's raised.

## The design check

13. A yard has four figures, in whole percent, millimeters and centimeters: a share of one tank (100 to
    200%, at first 110%), a share of all tanks (0 to 100%, 25%), rain (0 to 500 mm, none) and freeboard
    (0 to 1.00 m, 0.10 m). Anything else is refused, typed or in a file. A change to one is an edit like
    any other, and makes even an empty yard someone's own work. They never change the verdict's answer,
    the tank table or the ledger.
14. Compartments that share dividers are one bund. One whose walls touch none of those around it, even
    at a corner, is checked as if it stood alone. A tank belongs to the innermost bund around it, and a
    bund with no tanks of its own in service isn't checked. A tank in service in no bund fails the check.
15. A tank's *test leak* is the greater of the first share of its capacity, and the second share of the
    capacity of all its bund's tanks in service that are no larger. How full they are doesn't matter. If
    the two are equal, the first is said to set it.
16. Its *room* is the most that could leak before any left the bund, with every way out lower by the
    freeboard, down to nothing. Dividers keep their heights, and so do the walls of a bund inside this
    one, which is room if the leak gets over them.
17. Its *rain* falls on the whole floor of each compartment on that leak's way out, even one whose way
    out is down to nothing. Test leak and rain are rounded up to a liter, and room less both is what's to
    spare. At a tie, the leak takes the ways that leave the least to spare, so it may fill compartments
    that catch more rain than they have room for before it leaves.
18. A bund passes if none of its own tanks is short. None of them then loses a liter in the verdict.
19. A bund's height is the least for its own outer walls such that it passes there and at every greater
    height, up to 30 m. The lower ones are raised to it, and the page says if higher ones are to stay. If
    it passes, the higher ones are cut down, and the height works whether or not the lower ones are raised.
    A bund that passes gets a height above its walls if raising them could fail it, and the page says why.
20. The verdict always has a line with the check's result. A print has the four figures and every bund,
    with its working.
21. A tank can be ticked as *out of service*. That's off for a new tank and in older saved yards, is an
    edit like any other, and is kept by a duplicate. The plan crosses the tank out. It still takes up
    room, and the tick changes nothing in the verdict's answer, the tank table or the ledger.
22. A tank that's out of service has no test leak. Every tank is tried by the design check, named as in no
    bund or named as out of service, and just one of these, on the screen and in a print. If all are out
    of service and held, the line with the verdict says that there's no tank to check, and not passed or
    failed.
23. If such a tank isn't empty, it's named with its liters. Its bund, if it's listed, is short by at least
    what would get out of it in today's leak, with no rain or freeboard, and its height holds that leak
    too. If it would lose a liter in the verdict, wherever it stands, the check fails and names it with
    that loss. A check that passes says how many such tanks it left out.

## Plinths and pumps

24. No liquid gets through a plinth or a pump. Where they close off part of a floor, or hide a wall, they
    hold liquid back up to their tops, as a divider would. So does a pump on a plinth. Liquid gets past a
    tank, and through any gap, but not between two corners that touch.
25. Each part that's closed off is a compartment, with a letter. What lies on top of such a plinth has its
    own line in the ledger. The rain on it goes to the compartment below, if there's just one, and otherwise
    counts once a test leak gets onto it.
26. A leak on such a plinth runs down to the worse side, and doesn't jump a wall. But if the plinth hides a
    wall that's lower than its top, and than any other way from its sides to what's beyond, then that's a
    side too, even if it's the outside.
27. A plinth or a pump is never an outer wall, and no button changes its height. One that plugs a gap in a
    bund, or stands outside it, holds nothing back.

## Editing

28. A drag from the middle of a thing moves it, or whatever is drawn on top of it there. A handle resizes it,
    unless the middle of the thing under the pointer is as near, though a knob that's on a long wall always
    counts. If a thing is tiny on the screen, its handles stand off from it. The selected thing starts to
    move after 4 pixels, even under a finger.
29. Pressing the plan takes or refuses whatever has been typed in a field, as Enter would, by mouse or touch.

## Limits

- A tank fails at its base, one tank at a time, and drains until it's level with the spill. The ground
  is level and sealed, and nothing floats or falls over.
- Only the design check allows for rain, foam or surge, and only by the figures that it's given.
- Walls are square to the site, tanks are upright cylinders, and everything else is a block. The site is
  400 m square, and a thing can be up to 30 m high.
- A leak on a plinth that's higher than the walls beside it is taken to run down inside the bund, where
  a real one could pour over them.
- A margin on top of the verdict's height is safe if walls are only raised, or only cut down. Building
  them all to one greater height isn't checked there, as it is in the design check.
- Mirror images of a yard may differ by a few liters of rounding.
- **A large tie can freeze the page for minutes.** The design check's worst way through a tie is found by a
  search. That's quick for 36 bays, but not if there are many more, their dividers all tie with the way out,
  and the rain is more than the room in about half of them. Laid out like a chessboard, 64 bays took 3 s and
  81 took 32 s, and 100 hadn't answered after 7 minutes. Such a yard is saved, so a reload freezes too.
- **A drag can open a joint that's out of line.** Two lengths of wall that meet end to end only move
  together if they're in line. If one is dragged away from the other, the verdict says that the bund is open.
- A print shows the moment of the leak that's on the screen. If that's partway, the ledger and the drawings
  have less escaped than the verdict, and the only hint is "Still in the tank".
- The top of a plinth that holds liquid back takes as long to work out as a compartment. With one in each of
  36 bays, an edit takes about twice as long as without them.
- The plan isn't panned by keyboard.

## What's proved

These hold for every calculation that finishes. They all rest on three things that are only tested:

- that no calculation panics
- that the yard's shape is read rightly: each compartment's floor, the tops of its walls, which plinths
  and pumps hold liquid back, the lowest way to each neighbor, and which of two equally low ways is the worse
- that the right part of the yard is taken. The heights and the design check are worked out on a copy of
  just one bund and its surroundings. No proof says that this copy has every wall, tank, plinth and pump
  that it should, or that the right walls are counted as outer.

### A leak

- **Every liter is counted.** For every tank, and at every moment of the playback, the liters in the
  compartments, in the tank and escaped add up to what the tank held, and none is negative. Liquid lies
  only in compartments on its route, which enters each of them once (`spill.stet`, `survey.stet`).
- **Tanks, plinths and pumps never count as storage in a leak.** Each is counted once, at its full size,
  in the compartment where its center is, and on top of any plinth that carries it. A plinth that holds
  liquid back and carries a pump is counted in parts, by the cells of each floor that it covers. That those
  make up the whole plinth is only tested. No compartment is given more than the space below its level,
  less what these take up. The lines of its working add up to that room
  (`item.stet`, `layout.stet`, `terrain.stet`, `basin.stet`, `spill.stet`).
- **Liquid rests where the walls allow.** It never stands above a wall unless it's just as high on the
  other side, and only crosses one that it has risen to. Nothing escapes from a bund unless the
  spill has filled each compartment on its route, and crossed a wall to the outside (`spill.stet`).
- **A finished leak's depths are right to a micrometer.** The liquid stands no higher than it has to, and
  each compartment holds what its depth says. If the failed tank covers over 1,000 m², a compartment may
  be short by a liter for each 1,000 m² (`spill.stet`).
- **The worst case comes from trying every tank.** Each is tried exactly once, with its own contents,
  size and compartment, and none loses more than the one that's reported as the worst. If another loses
  as much and isn't empty, it has no less to spare (`survey.stet`).
- **The liters to spare are exact.** A leak that's larger by that many would still be held, and one
  liter more wouldn't, for any leak of up to a trillion liters (`survey.stet`).

### The design check

- **It tries every tank in service.** Each tank is named as out of service, named as in no bund or tried,
  and just one of these. Only ticked tanks are named as out of service. A test leak follows rule 15, and
  is never less than what's in the tank today. A bund's worst tank in service has the least to spare, and
  the worst bund is first (`enclosure.stet`, `rating.stet`, `design.stet`). Which tanks share a bund,
  ticked or not, and that none is in two, is only tested.
- **It never passes while any tank would lose a liter in the verdict.** Each ticked tank that would is
  named with its loss, and no tank that's held is (`design.stet`).
- **Otherwise it passes just if three things hold:** every tank in service is in a bund, each test leak fits
  in its room with the rain, and each listed bund holds what's in its ticked tanks. No room is counted within
  the freeboard of a way out, and each compartment that gives room is charged the rain on its catchment (`rating.stet`,
  `design.stet`). That the leak really reaches those compartments, that it could get no deeper in them, and
  that a catchment is the floor and the plinths that drain to it, are only tested. So is that the page shows no pass when there's no tank to check.

### The heights

A height to raise walls to is proved with the higher ones left as they are. That the page then says so is
only tested.

- **The height for a tank that escapes contains it.** With the lower walls raised to it, that tank loses
  nothing, and at a centimeter less it would lose some. A tank that gets out of a bund has no height only
  if 30 m wouldn't do. The button raises those walls, and changes nothing else (`remedy.stet`).
- **When all are held, the verdict's height holds every tank around that bund.** With the higher walls cut
  down to it, none of them loses a liter. Unless it's 0.01 m, the verdict names the tank that would lose
  the most at a centimeter less (`remedy.stet`). That no tank farther off is affected is only tested.
- **It also holds them with every outer wall built to it, but for those that it names.** It only names
  lower ones, and only if a tank would get out with all of them at that height (`remedy.stet`).
- **A bund passes the design check at its height, and not at a centimeter less.** If that's a height to cut
  down to, it passes both with the lower walls left and with every outer wall built to it, and a
  centimeter less fails one way or the other. It has no height only if 30 m fails (`sizing.stet`).
- **A margin on top is proved only at some heights:** those that equal a wall's, or the top of a plinth
  or a pump that holds liquid back, or are a centimeter over it, since that's where a spill can change its
  way. For the design check, so are those heights plus or minus the freeboard. The rest are only tested.

### The layout

- **Nothing overlaps.** A yard is accepted just if it passes the checks on sizes and clashes, at each
  edit and each load. If two of its things then share a point of a half-centimeter grid, both are walls,
  or one is a tank or a pump that's wholly on a plinth (`yard.stet`, `item.stet`, `overlaps.stet`).

## What's checked as it runs

What stands in a compartment has to fit on its floor, and the calculation panics if it doesn't. The
proofs about depths and liters to spare rest on that. It also panics if a yard that holds every tank
doesn't when just the part around the worst one's bund is rerun, or if the design check's result for a
bund changes when it's rerun with its walls as they stand.

## What's only tested

`yards.tests` draws yards with joined, nested and crossed bunds, walls that tie, stand back to back
or are open at their ends, and pumps and plinths that may run from wall to wall. `flood.tests` is a plain
model that floods them square by square.

- **The geometry that feeds the proofs:** finding the compartments, their floors, the tops of their
  walls and the lowest wall between each two. Each compartment's depth, and each tank's loss or liters
  to spare, have to equal the model's. So do a compartment's liters, but for the last micrometer and
  for what lies on top of a wall, which may be counted on either side (`leaks.tests`, `model.tests`). A
  tank's contents, and that things which only touch are accepted, are checked against examples.
- **That no liquid gets through a plinth or a pump,** by finding how high it would have to climb to each
  square (`solidity.tests`), and **that a leak on a plinth takes the worse side** (`model.tests`,
  `barriers.tests`). `flood.tests` takes from the page which of them hold liquid back, and these don't.
- **That a tie goes the worse way,** against a search of every choice of a way over one wall or two
  (`reserves.tests`, `leaks.tests`).
- **That a far-off wall or a buttress changes nothing,** by adding them to drawn yards, and that a
  yard's mirror image gets the same answers (`leaks.tests`). With odd sizes, rounding can still make
  those differ by a few liters.
- **Which walls count as outer, and that a height is right for the whole yard.** The walls of drawn yards
  are raised as advised, a centimeter less, and higher by various margins. Those of yards that hold are
  cut down to every centimeter from one below the height given, and every tank is tried again
  (`heights.tests`). A low wall that's under the spill is raised to every centimeter too.
- **The design check's bunds, rooms and rain.** Each tank's liters to spare have to equal those of a model
  that finds the bunds square by square, and tries every choice at every tie. It takes the lowest wall
  between each two compartments from the page (`insurer.tests`, `rating.tests`, `tie.tests`).
- **That no tank in a bund that passes loses a liter in the verdict,** ticked or not, that the figures
  change no leak, that a tick never makes a bund worse, and that a bund passes at heights above its own
  when the whole yard is checked again (`insurer.tests`).
- **That a tick is kept** by edits, duplicates and saves, changes nothing in the verdict's answer, and is
  shown on the plan and in a print (`retiring.tests`).
- **That the page says when inner walls have to stay,** by knocking them down in drawn yards where it
  doesn't (`heights.tests`, `insurer.tests`, `staying.tests`).
- **That the tanks in a bund share the work of finding their heights,** by counting the calls on drawn
  yards (`remedy.stet`). `slow/time-edits` measures the result.
- **That own work is never replaced unasked,** for each way of opening a yard and each answer
  (`replacing.tests`), that **every edit keeps the figures** (`figures.tests`), and **that a print lists
  every tank and every bund** (`printing.tests`).
- **That a drag from a thing's middle moves it, and one from its handle resizes it,** at any zoom, by mouse
  and by emulated touch (`picking.tests`, `grabbing.tests`).
- **That a typed entry comes out the same by touch as by mouse** (`touching.tests`). That's with
  Chromium's emulation of touch, and not on a real phone.
- **That walls stay joined,** by moving and thinning the walls of drawn bunds (`moving.tests`). Those have
  no joint that's out of line (see Limits).
- **All that the page shows and does.** Page tests read back the verdict, the table, the ledger, the
  design check, the working and both drawings. They also cover interrupted drags, half-typed fields, two
  tabs, damaged saves, a phone's width and a yard of 36 tanks and 60 walls.

`slow/plant-mistakes` puts each slip in `slow/mistakes.txt` into a copy of the project, and fails unless
it's caught.

## The code

`site/src/rules` has the calculation and the edits, with no vars or views. A yard becomes a `Layout`
of compartments and `Patch`es of wall, then a `Terrain` with the walls' heights, and then a `Survey`
of every tank. `barriers.stet` picks the plinths and pumps that hold liquid back, and the top of each is
a basin of its own, with a `Tier` that says where it drains. `remedy.stet` and `rebuild.stet` find the heights from that. A `Design` sorts the tanks
into `Enclosure`s and gives each a `Rating`, and `sizing.stet` finds its heights by the same search.
`site/src/state` has the vars, and `site/src/views` draws them.

It uses Stet's look, data table, gestures, zoom buttons, undo, file button, icons, dialog, menus, toasts,
tooltips and shortcuts. It leaves these parts:

- `Zoomable`, since every drag in it pans, and here a drag also moves and draws things. The plan uses
  extra/gestures, as that guide suggests for a canvas.
- extra/panes, since the plan zooms, and on a phone the two columns are interleaved.
- extra/data_table for the ledger and its working, which are sums whose order mustn't change, and for
  the bunds, which are always worst first, and each have a sentence, a button and a working that opens.
