# Spill Wall Planner

A distillery yard plan that works out whether the low walls around the tanks, called bunds, would
hold a leak, and where any overflow would go next. It runs in the browser, with no server. It's
written in Stet, whose pages are experimental, and it has been tried only in Chromium.

- **Lay out the yard.** Choose Bund, Wall, Tank, Plinth or Pump, and click or drag on the plan. Any
  ground that walls close off becomes a compartment. Drag a thing to move it, or click it to type its
  real size. Walls stay joined at their corners, and a plinth carries its tank.
- **Click a tank to fail it.** The spill plays on the plan and from the side. The ledger says where
  every liter is, and each compartment opens to show its working.
- **Read the verdict.** It names the worst tank and the wall height that would contain it, and one
  button raises the walls to that.

The yard is kept in the browser, with Undo. It can also be printed, or saved as a file.

    stet run --watch                # serves it at http://127.0.0.1:8080
    stet prove --thorough
    stet test --thorough --scripts  # the page tests need Chromium

## Open questions

The brief is silent on these, so they're decisions that an engineer should check.

- **There's no safety margin.** A height is the least that works, to the centimeter. Nothing is
  allowed for rain, foam or surge, and no code of practice, such as the 110% rule, is checked.
- **Ties go the worse way.** If several walls are equally low, all of the overflow takes the route
  that lets the most escape. So a divider that's as high as the outer wall saves nothing.
- **A tank splits at its base,** one tank at a time, and drains until it's level with the spill. The
  ground is level and sealed, and nothing floats or falls over.

## The rules

1. Every liter ends up in a compartment, left in the failed tank or listed as escaped.
2. The room that's taken by tanks, plinths and pumps never counts as storage. Room is rounded down to
   a whole liter, and depths are rounded up to a centimeter.
3. The worst case is chosen after every tank has been tried. It's the one that loses the most or, if
   all are held, the one with the fewest liters to spare. Empty tanks come last.
4. The wall height is for the outer walls of that tank's bund. If it escapes, it's how high the lower
   ones have to be raised. If it's held, it's how far the higher ones could be cut down.
5. Nothing overlaps, except that walls may meet and cross, and a tank or a pump may stand wholly on a
   plinth. An edit or a file that would break this is refused.

Walls run east to west or north to south, tanks are upright cylinders, and everything else is a block.
The site is 400 m square, and a thing can be up to 30 m high.

## What's proved

These hold for every calculation that finishes. That none of them panics is only tested.

- For every tank, and at every moment of the playback, the liters in the compartments, in the tank and
  escaped add up to what the tank held, and none is negative (`spill.stet`, `survey.stet`).
- No compartment is given more than the space between its walls and below its level, less the
  submerged part of everything that's listed as standing in it. The lines of its working add up to that
  room (`basin.stet`, `spill.stet`).
- Given the lowest wall between each two compartments, liquid never stands above one unless it's just
  as high on the other side, and only crosses one that it has risen to. Nothing escapes from a bund
  unless every compartment is full to its level and the spill has crossed a wall to the outside
  (`spill.stet`).
- Every tank is tried exactly once, and none loses more than the one that's reported as the worst. If
  another loses as much and isn't empty, it has no less to spare (`survey.stet`).
- The search for a wall height gives one at which a rerun of the leak loses nothing, while a centimeter
  less would lose some. It gives up only if 30 m wouldn't do (`remedy.stet`).
- Every yard passes the checks on sizes and overlaps, which are run at each edit and each load
  (`yard.stet`).

## What's only tested

- **The geometry that feeds those proofs:** a tank's area and contents, whether two shapes overlap,
  finding the compartments, listing what stands in each, and finding the lowest wall between each two.
  Besides examples worked by hand, generated yards are compared with a plain model that floods them
  square by square (`model.tests`). That also checks the liters to spare.
- **That a tie goes the worse way,** against a search of every choice (`reserves.tests`).
- **Which walls count as outer,** and the rebuilding of a bund for each rerun. On generated yards, the
  walls are raised as advised, and the whole yard is tried again.
- **All that the page shows and does.** Page tests read back the verdict, the table, the ledger, the
  working and both drawings. They also cover interrupted drags, half-typed fields, two tabs, damaged
  saves, a phone's width and a yard of 36 tanks and 60 walls.

## The code

`site/src/rules` has the calculation and the edits, with no vars or views. A yard becomes a `Layout`
of compartments, then a `Terrain` with the walls' heights, and then a `Survey` of every tank.
`site/src/state` has the vars, and `site/src/views` draws them.

It uses Stet's look, data table, gestures, zoom buttons, undo, file button, icons, dialog, menus, toasts,
tooltips and shortcuts. It leaves these parts:

- `Zoomable`, since every drag in it pans, and here a drag also moves and draws things. The plan uses
  extra/gestures, as that guide suggests for a canvas.
- extra/panes, since the plan zooms, and on a phone the two columns are interleaved.
- extra/data_table for the ledger and its working, which are sums whose order mustn't change.
