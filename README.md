# Spill Wall Planner

Tanks of spirit stand inside low walls, called bunds, that catch a leak. This page lets a distillery
engineer draw a yard at its real sizes, and find out whether those walls would hold. It fails each
tank in turn, shows where every liter would go, and says how high the walls have to be. It runs in a
browser, with no server, and keeps the yard there. It's written in Stet, whose pages are
experimental, and it has been tried only in Chromium.

The page and this guide use these words:

- A **compartment** is any ground that walls close off. Each has a letter.
- A **divider** is a wall between two compartments, and an **outer wall** is one that keeps a bund's
  compartments from the outside. One wall can be both, in different places. **Inner walls** are any
  that stand inside the outer ones.
- A **plinth** is a solid block that a tank or a pump can stand on.
- The **verdict** is the answer for the tanks as they're filled today. It names the worst tank, says
  what that would lose or has to spare, and gives a height for the outer walls. It adds no safety
  margin.
- The **ledger** says where every liter of one failed tank ends up.
- The **design check** tries each bund against an insurer's rule, with a test leak such as 110% of a
  full tank. It allows for rain, and for **freeboard**, which is the height of wall that has to stay
  dry. Tick a tank as out of service to leave it out.

## Check a yard

This example puts one tank in a bund, finds that the walls are too low, and raises them.

1. Run `stet run` in this folder, and open http://127.0.0.1:8080. The page starts with an example
   yard.
2. Open the **Yard** menu, and choose **Start an empty yard**.
3. Press **Bund**, and then **Place it for me**. That makes a floor of 8 × 6 m, with walls of
   0.60 m.
4. Press **Tank**, and then **Place it for me**. Type 3 as its **Diameter** and 5 as its **Height**,
   and press Enter after each. The verdict says "Tank 1 would lose 6,544 L", and the ledger shows
   why:

       Left in the tank               4,241 L
       Compartment A  0.60 m deep    24,558 L
       Escaped                        6,544 L
       The tank held                 35,343 L

5. Press **Raise 4 walls to 0.74 m**, in the verdict. It now says "The walls hold every tank". That
   height has no margin, so the line below it still says "Design check failed: 1 bund falls short."
6. Under **Design check**, type 75 as the **Rain** and press Enter. Open Bund A's **Working**:

       Room, below 0.10 m of freeboard              30,719 L
       Rain, 75 mm on 48.00 m²                      −3,600 L
       Test leak, 110% of 35,343 L in this tank    −38,878 L
       Short                                        11,759 L

7. Press **Raise 4 walls to 0.99 m**. The bund has 241 L to spare, and the page says "Design check
   passed: every bund meets the rule."

For a yard of your own, choose a tool and click or drag on the plan. Drag a thing to move it, or
click it to type its real size. Clicking a tank fails it, and plays its spill on the plan and from
the side. Each compartment in the ledger opens to show its working. Any edit can be undone, and the
Yard menu prints the yard or saves it as a file.

## What's proved

These statements hold for every calculation that finishes. They rest on three things that are only
tested:

- No calculation panics.
- The yard's shape is read rightly. That covers each floor, the tops of the walls, which plinths and
  pumps hold liquid back, the lowest way to each neighbor, and which of two equally low ways is the
  worse.
- The right part of the yard is taken. The heights and the design check are worked out on a copy of
  one bund and its surroundings. No proof says that the copy has everything that it should, or that
  the right walls are counted as outer.

**A leak** (`layout.stet`, `basin.stet`, `spill.stet`, `survey.stet`)

- Every liter is counted. At every moment of any tank's leak, the liters in the compartments, in the
  tank and escaped add up to what the tank held, and none is negative. Liquid lies only in
  compartments on its route, which enters each of them once.
- Tanks, plinths and pumps never count as storage. Each is counted once, at its full size, where its
  center is, and on top of any plinth that carries it. A plinth that holds liquid back and carries a
  pump is counted in parts, which make up the whole of it. That last rule is checked on every call.
- No compartment is given more than the space below its level, less what stands there. The lines of
  its working add up to that room.
- Liquid never stands above a wall unless it's just as high on the other side, and only crosses one
  that it has risen to. None escapes from a bund until the spill has filled each compartment on its
  route, and crossed a wall to the outside.
- A finished leak's depths are right to a micrometer. The liquid stands no higher than it has to,
  and each compartment holds what its depth says, or up to a liter less for each 1,000 m² that the
  failed tank covers.
- Each tank is tried exactly once, with its own contents, size and compartment. None loses more than
  the worst, and one that loses as much and isn't empty has no less to spare.
- The liters to spare are exact. A leak that's larger by that many would still be held, and one
  liter more wouldn't, for any leak of up to a trillion liters.

**The design check** (`enclosure.stet`, `rating.stet`, `design.stet`)

- Each tank is tried, named as in no bund or named as out of service, and just one of these. Only
  tanks that are ticked as out of service are named so. A test leak follows rule 12, and is never
  less than what's in the tank today. A bund's worst tank in service has the least to spare, and the
  worst bund is first.
- The check never passes while any tank would lose a liter in the verdict. Each ticked tank that
  would is named with its loss, and no tank that's held is.
- Otherwise it passes just if every tank in service is in a bund, each test leak fits in its room
  with the rain, and each listed bund holds what's in its ticked tanks. No room is counted within
  the freeboard of a way out, and each compartment that gives room is charged its rain.

**The heights** (`remedy.stet`, `sizing.stet`, `staying.stet`)

- The height for a tank that escapes contains it, with the lower walls raised and the higher ones
  left, and a centimeter less doesn't. A tank that gets out of a bund has no height only if 30 m
  wouldn't do. The button raises those walls, and changes nothing else.
- When all are held, the verdict's height holds every tank around that bund, with the higher walls
  cut down. Unless it's 0.01 m, the verdict names the tank that would lose the most at a centimeter
  less.
- That height also holds them with every outer wall built to it, but for those that the verdict
  names. It names only lower ones, and only if a tank would get out with all of them at that height.
- A bund passes the design check at its height, and not at a centimeter less. A height to cut down
  to passes both with the lower walls left and with them raised, and a centimeter less fails one way
  or the other. A bund has no height only if 30 m fails.
- A margin on top is proved only at the heights where a spill can change its way. Those are the top
  of each wall, plinth or pump that holds liquid back, and a centimeter over it. For the design
  check, they're also those heights plus or minus the freeboard.

**The layout** (`yard.stet`, `item.stet`, `overlaps.stet`)

- At each edit and each load, a yard is accepted just if it passes the checks on sizes and clashes.
  If two of its things then share a point of a half-centimeter grid, both are walls, or one is a
  tank or a pump that's wholly on a plinth.

**Four things are checked on every call,** and the calculation panics if one is false. What stands
in a compartment fits on its floor, which the proofs about depths and liters to spare rest on. A
plinth's parts make up the whole of it. A yard that holds every tank still does when just the part
around the worst one's bund is rerun. A bund's design check comes out the same when it's rerun with
its walls as they stand.

## What's only tested

Most of these tests use yards that are drawn at random, with joined, nested and crossed bunds, walls
of equal height, and plinths and pumps from wall to wall.

- **The yard's shape** is compared with a plain model that floods it square by square. Depths,
  losses and liters to spare have to be equal. A far-off wall, a buttress or a mirror image has to
  change nothing (`leaks.tests`, `model.tests`). A tank's contents, and that things may touch, are
  checked against examples.
- **No liquid gets through a plinth or a pump,** and a leak on one takes the worse side
  (`solidity.tests`, `model.tests`, `barriers.tests`).
- **A spill takes the worse of two equally low ways,** against a search of every choice
  (`reserves.tests`, `leaks.tests`).
- **A height is right for the whole yard, with any margin.** The walls are rebuilt to it, under it
  and over it, and every tank is tried again. That covers which walls count as outer, and whether
  inner ones have to stay (`heights.tests`, `insurer.tests`).
- **The design check** is compared with a model that tries every way out, though it takes the lowest
  walls from the page. That covers which one bund each tank is in, which compartments a test leak
  reaches, how deep it gets and whose rain it's charged. No tank in a bund that passes may lose a
  liter, the figures may change no leak, and a tick may never make a bund worse (`insurer.tests`,
  `rating.tests`, `tie.tests`).
- **The tanks in a bund share the work of finding their heights** (`remedy.stet`).
- **Walls stay joined** when they're moved or thinned, if no joint is out of line (`moving.tests`).
- **All that the page shows and does** is read back by the tests in `site/src`, a file to a subject.
  That includes the example above, and what it says about walls that have to stay. Touch is tried in
  Chromium's emulation, and not on a real phone.

## The rules

### A leak

1. Every liter ends up in a compartment, left in the failed tank or listed as escaped.
2. The room that's taken by tanks, plinths and pumps never counts as storage. Room is rounded down
   to a whole liter, and depths are rounded up to a centimeter. A gap behind a wall is room only
   once the liquid stands above that wall.
3. The worst case is chosen after every tank has been tried. It's the one that loses the most or, if
   all are held, the one with the fewest liters to spare. Empty tanks come last.
4. If several walls are equally low, they tie, and all of the overflow takes the way that lets the
   most escape, however narrow. So a divider that's as high as the outer wall saves nothing. A route
   can go over a wall, or along its top and off an open end. It isn't followed along a wall past a
   compartment that it could fall into, and where equal dividers cross, it doesn't skip to the
   diagonal one.
5. A wall that stands apart from a bund, on open ground, changes nothing about a leak in that bund.

### Plinths and pumps

6. No liquid gets through a plinth or a pump. Where they close off part of a floor, or hide a wall,
   they hold liquid back up to their tops, as a divider would. So does a pump on a plinth. Each part
   that's closed off is a compartment. Liquid gets past a tank, and through any gap, but not between
   two corners that touch.
7. What lies on top of such a plinth has its own line in the ledger. A leak that starts there runs
   down to the worse side, and doesn't jump a wall. But if the plinth hides a wall that's lower than
   its top, and than any other way from its sides to what's beyond, then that's a side too, even if
   it's the outside.
8. A plinth or a pump is never an outer wall, and no button changes its height. One that plugs a gap
   in a bund, or stands outside it, holds nothing back.

### The design check

9. A yard has four figures, and anything outside this table is refused, whether it's typed or in a
   file. A change to one is an edit like any other, and makes even an empty yard someone's own work.
   They never change the verdict's answer, the table of tanks or the ledger.

   | Figure | Range | In steps of | At first |
   |-|-|-|-|
   | Share of one tank | 100 to 200% | 1% | 110% |
   | Share of all tanks | 0 to 100% | 1% | 25% |
   | Rain | 0 to 500 mm | 1 mm | 0 mm |
   | Freeboard | 0 to 1.00 m | 0.01 m | 0.10 m |

10. A tank can be ticked as **out of service**, which crosses it out on the plan. The tick is off
    for a new tank and in older saved yards, is an edit like any other, and is kept by a duplicate.
    The tank still takes up room, and the tick changes nothing in the verdict's answer, the table of
    tanks or the ledger.
11. Compartments that share dividers are one bund. One whose walls touch none of those around it,
    even at a corner, is checked as if it stood alone. A tank belongs to the innermost bund around
    it, and a bund with no tanks of its own in service isn't checked. A tank in service that's in no
    bund fails the check.
12. Each tank in service has a **test leak**. It's the greater of the first share of its capacity,
    and the second share of the capacity of all its bund's tanks in service that are no larger. How
    full they are doesn't matter. If the two are equal, the first is said to set it.
13. Its **room** is the most that could leak before any left the bund, with every way out lower by
    the freeboard, down to nothing. Dividers keep their heights. So do the walls of a bund inside
    this one, which is room if the leak gets over them.
14. Its **rain** falls on the whole floor of each compartment on that leak's way out, even one whose
    way out is down to nothing. The rain on a plinth that holds liquid back goes to the compartment
    below, if there's just one, and otherwise counts once the leak gets onto it.
15. The test leak and the rain are rounded up to a liter, and the room less both is what's to spare.
    At a tie, the leak takes the ways that leave the least to spare, so it may fill compartments
    that catch more rain than they have room for. A bund passes if none of its own tanks is short,
    and none of them then loses a liter in the verdict.
16. A tank that's out of service has no test leak, but if it isn't empty, it's named with its
    liters. Its bund, if it's listed, is short by at least what would get out in today's leak, with
    no rain or freeboard, and its height holds that leak too. If it would lose a liter in the
    verdict, wherever it stands, the check fails and names it with that loss. A check that passes
    says how many such tanks it left out.
17. Every tank is tried, named as in no bund or named as out of service, and just one of these, on
    the screen and in a print. The verdict always has a line with the check's result. If all the
    tanks are out of service and held, that line says that there's no tank to check, and not that it
    passed or failed.

### The heights

18. A height is for a bund's outer walls. It's the least that works with any margin on top, up to
    30 m, so a centimeter less doesn't. A lower one may happen to work too. Raising an outer wall
    that's also a divider can cut off a compartment, so that 0.40 m holds, 0.50 m doesn't and 0.78 m
    holds again, and the page then gives 0.78 m. The same goes for an outer wall that lies under the
    spill, and takes up room as it's raised.
    - If a tank escapes, it's how high the lower walls have to be raised to contain that tank. The
      page says if higher walls have to stay as they are.
    - If all are held, it's how low the higher walls of the worst tank's bund could be cut, and
      still hold every tank in the yard. The verdict names the tank that would be the worst case at
      a centimeter less, unless the height is 0.01 m. It also names any lower wall that mustn't be
      raised to it.
    - If a bund fails the design check, it's how high its own lower walls have to be raised for it
      to pass, and again the page says if higher ones have to stay.
    - If a bund passes, it's how low its own higher walls could be cut, whether or not the lower
      ones are raised. But if raising its walls could fail it, it gets a height above them, and the
      page says why.
19. With one bund inside another, the verdict's height is for the outermost walls. The inner ones
    stay as they are, and get no height there. If they hold every tank by themselves, the height is
    0.01 m. The verdict and the design check both say so if inner walls would keep some leak from
    the way out over the outer ones, whether or not they touch those. The verdict also does if they
    go all around the worst tank.

### Editing, saving and printing

20. Nothing overlaps, except that walls may meet and cross, and a tank or a pump may stand wholly on
    a plinth. An edit or a file that would break this is refused.
21. A plinth carries its tank when it's moved. Walls stay joined where they meet, unless you shorten
    one, slide it along its length by typing its position, or drag it from a length that it meets
    out of line.
22. A drag from the middle of a thing moves it, or whatever is drawn on top of it there. A handle
    resizes it, unless the middle of the thing under the pointer is as near, though a knob on a long
    wall always counts. If a thing is tiny on the screen, its handles stand off from it. The
    selected thing starts to move after 4 pixels, even under a finger.
23. Pressing the plan, by mouse or by touch, takes or refuses whatever has been typed in a field, as
    Enter would.
24. The browser keeps one yard. Opening a file, an example or an empty yard asks first, unless the
    present yard is empty, is an unchanged example or is the one being opened. You can save it as a
    file and replace it, replace it, or cancel, and nothing changes until you choose. Undo brings
    back a replaced yard, but not after a reload or an edit in another tab.
25. A print lists every tank that was tried, once, in the order of the table on the screen. It has
    the four figures, and every bund with its working. It leaves out the table's page buttons, and
    any dialog that's open.

## Limits

**What the calculation assumes**

- A tank fails at its base, one tank at a time, and drains until it's level with the spill. The
  ground is level and sealed, and nothing floats or falls over.
- A leak on a plinth that's higher than the walls beside it is taken to run down inside the bund,
  where a real one could pour over them.
- Only the design check allows for rain, foam or surge, and only by the figures that it's given.
- Walls are square to the site, tanks are upright cylinders, and everything else is a block. The
  site is 400 m square, and a thing can be up to 30 m high.
- A margin on top of the verdict's height is safe if walls are only raised, or only cut down.
  Building them all to one greater height isn't checked there, as it is in the design check.
- Mirror images of a yard may differ by a few liters of rounding.

**Speed**

- **A large tie can freeze the page for minutes.** The design check searches for the worst way
  through a tie. That's quick for 36 compartments, but not if there are many more, their dividers
  all tie with the way out, and the rain is more than the room in about half of them. Laid out like
  a chessboard, 64 took 3 s and 81 took 32 s, and 100 hadn't answered after 7 minutes. Such a yard
  is saved, so a reload freezes too.
- The top of a plinth that holds liquid back takes as long to work out as a compartment. With one in
  each of 36 compartments, an edit takes about twice as long as without them.

**The page**

- **A drag can open a joint that's out of line.** Two lengths of wall that meet end to end only move
  together if they're in line. If one is dragged away from the other, the verdict says that the bund
  is open.
- A print shows the moment of the leak that's on the screen. If that's partway, the ledger and the
  drawings have less escaped than the verdict, and the only hint is "Still in the tank".
- The plan can't be panned by keyboard.

## The code

    stet run --watch                # serves the page, and reloads it at each change
    stet prove --thorough
    stet test --thorough --scripts  # the page tests need Chromium
    slow/plant-mistakes             # fails unless each slip in slow/mistakes.txt is caught, in an hour or two
    slow/time-edits                 # times an edit in the built page, with 36 tanks in one bund

`site/src/rules` has the calculation and the edits, `site/src/state` has the vars, and
`site/src/views` draws them. A `Yard` becomes a `Layout` of basins, each of whose `Surface` is the
outside, a compartment, or the top of a plinth or a pump that holds liquid back. A `Terrain` adds
the walls' heights, and a `Survey` fails every tank. A `Design` sorts the tanks into `Enclosure`s,
and gives each tank a `Rating`. `remedy.stet` and its parts find the heights for both, by rebuilding
a `Bund`, and each height comes with the walls that are `Staying`. The page tests share
`driving.tests`, and all the tests share `helpers.tests` and `samples.tests`.

The page uses Stet's look, data table, gestures, zoom buttons, undo, file button, icons, dialog,
menus, toasts, tooltips and shortcuts. It leaves these parts:

- It leaves `Zoomable`, since every drag in that pans, and here a drag also moves and draws things.
  The plan uses extra/gestures, as that guide suggests for a canvas.
- It leaves extra/panes, since the plan zooms, and on a phone the two columns are interleaved.
- It leaves extra/data_table for the ledger and its working, which are sums whose order mustn't
  change. It does so for the bunds too, which are always worst first, and each have a sentence, a
  button and a working that opens.
