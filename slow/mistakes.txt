Mistakes for plant-mistakes. Each has a title, a file in site/src, some of its code, and the slip.

a covered divider isn't drawn under the liquid
rules/terrain.stet
- if levels[shore.basins[0]] > shore.height * microns_per_cm {
+ if levels[shore.basins[0]] > shore.height * microns_per_cm * 2 {

the working leaves out the liters above covered walls
views/ledger.stet
- if working.over_walls > 0 {
+ if working.over_walls < 0 {

the section draws a tank's contents from the ground
views/section.stet
- top={F64(base) + F64(in_tank) * 1_000.0
+ top={F64(in_tank) * 1_000.0

the section draws the needed wall too high
views/section.stet
- base={F64(last.exit.height)} top={F64(cm)}
+ base={F64(last.exit.height)} top={F64(cm + last.exit.height)}

a click on the ground keeps the selection
state/pointer.stet
- :looking => if is_tap { editor.select(none) }
+ :looking => if not is_tap { editor.select(none) }

the lower of two walls that are back to back is taken for the outer one
rules/layout.stet
- walls.sorted_by(it => it.height)
+ walls.sorted_by(it => -it.height)

pumps take up no room
rules/layout.stet
- item.kind != :wall and not is_divided
+ item.kind is :tank | :plinth and not is_divided

a plinth doesn't lift a pump
rules/item.stet
-   @kind is :tank | :pump and other.kind
+   @kind is :tank and other.kind

a tank's fill is ignored above 90%
rules/item.stet
- @height * @percent_full / 100_000
+ @height * (if @percent_full > 90 { 100 } else { @percent_full }) / 100_000

a tank may overlap by a little
rules/item.stet
- dx * dx + dy * dy < reach * reach
+ dx * dx + dy * dy < reach * reach - 9

things that only touch are refused
rules/item.stet
- dx * dx + dy * dy < reach * reach
+ dx * dx + dy * dy <= reach * reach

the lower of two walls that cross sets the height there
rules/terrain.stet
- heights.max() else
+ heights.min() else

a hidden wall counts as floor before the liquid can get to it
rules/terrain.stet
- top: tops[at], rim: shore.height
+ top: tops[at], rim: tops[at]

a sill takes the height of just one side
rules/terrain.stet
- height = max(here.height, there.height)
+ height = here.height

a spill never turns to run off the end of a lower wall
rules/terrain.stet
- .filter(it => it.height <= height)
+ .filter(it => it.height > height + 3_000)

a divider's top goes to the compartment that's lettered first
rules/terrain.stet
- else { arrived }
+ else { [arrived[0]] }

a compartment at a divider's end takes the whole of its top
rules/terrain.stet
- if direction.0 == 0 { patch.rect.depth } else { patch.rect.width }
+ if direction.0 == 0 { patch.rect.width } else { patch.rect.depth }

a spill skips to the bay that's diagonal
rules/terrain.stet
- if there.basins.has(from) or here.have_met(from, to) { continue }
+ if there.basins.has(from) or (to == from and here.have_met(from, to)) { continue }

a wall that's moved past another's end leaves it behind
rules/moving.stet
- if shortfall(nearest, joint) > 0 {
+ if shortfall(nearest, joint) > 100 {

a tie goes the better way
rules/network.stet
- (way.height, reserves[way.to]) <= (height, reserves[to])
+ (way.height, -reserves[way.to]) <= (height, -reserves[to])

a tie ignores the compartments that fill along with the next
rules/reserves.stet
- liters = pool.sum(
+ liters = pool[..1].sum(

the search for a level stops early
rules/spill.stet
- high - low > 1 {
+ high - low > 2 {

a tank that's held has one liter too many to spare
rules/survey.stet
- spare: max(0, endless - flood.escaped - leak.liters)
+ spare: max(0, endless - flood.escaped - leak.liters + 1)

a held tank's walls are raised and not cut down
rules/remedy.stet
- Search(self, :cut_down, :held)
+ Search(self, :raise, :held)

the height is worked out without the walls that are joined to a bund
rules/rebuild.stet
- covered = found.items.map(item => item.rect)
+ break

only the tank's own compartment is taken for its bund
rules/rebuild.stet
- Bund(nearby, layout, basins)
+ Bund(nearby, layout, basins[..1])

the working gives the room up to the highest wall
rules/network.stet
- heights.min() else
+ heights.max() else

the working puts a solid's liters on the wrong line
rules/basin.stet
- taken.push(before - max(volume, 0) / liter)
+ taken.insert(0, before - max(volume, 0) / liter)

the playback leaks too fast
rules/survey.stet
-   liters = trial.leak.liters * thousandths / 1_000
+   liters = min(trial.leak.liters, trial.leak.liters * thousandths / 990)

the verdict says that all are held when one loses a single liter
views/verdict.stet
- count(trial => trial.spill.escaped > 0)
+ count(trial => trial.spill.escaped > 1)

the verdict names the wrong compartment as the way out
views/verdict.stet
- label_of(exit.from)
+ label_of(scenario.worst?.spill.crossings.size else 0)

the verdict counts every outer wall as too low
views/verdict.stet
- the {walls.size} lowest
+ the {remedy.walls.size} lowest

the verdict gives the wrong liters to spare
views/verdict.stet
- {liters(worst.spare)}
+ {liters(worst.spill.escaped)}

the ledger leaves out compartments that are lettered before the tank's
views/ledger.stet
- :compartment(_) => true
+ :compartment(_) => basin >= trial.leak.basin

the ledger's total is a full tank's
views/ledger.stet
- amount={trial.tank.contents()}
+ amount={trial.tank.area() * trial.tank.height / 1_000}

the table gives every tank the worst one's wall height
views/ranking.stet
- scenario.remedy_for(trial)?.height
+ scenario.remedy_for(scenario.worst else trial)?.height

only the worst tank has its walls worked out
state/scenario.stet
- find_where(it => it.tank.id == trial.tank.id)
+ find_where(it => it.tank.id == trial.tank.id and it.tank.id == @worst?.tank.id)

the section gives the worst tank's wall height for another
views/section.stet
- scenario.remedy_for(it)?.height
+ scenario.remedy_for(scenario.worst else it)?.height

a depth is rounded down
words.stet
- meters(microns.ceil_div(microns_per_cm))
+ meters(microns / microns_per_cm)

the all-held height is for the first tank alone
rules/remedy.stet
- search.least_height(leaks, 1, top)
+ search.least_height(leaks[..1], 1, top)

the all-held height overlooks an outer wall that's under the spill
rules/rebuild.stet
- covered.any(it => wall.rect.contains(it))
+ covered.any(it => it.contains(wall.rect))

tanks in different bunds share a search
rules/remedy.stet
- find_where(it => basins.has(it.leak.basin))
+ find_where(it => basins.has(it.leak.basin) or it.spill.escaped > 0)

a bund is built afresh for each tank
rules/rebuild.stet
- if not @built.has(height) {
+ if not @built.has(height) or height > 0 {

the verdict names the worst tank as the one that sets the height
views/verdict.stet
- set by {tank.name}.
+ set by {if tank.id == worst.tank.id { tank.name } else { worst.tank.name }}.

an example that's been changed is replaced without a question
state/files.stet
- example.yard() == yard
+ example.yard().items.size == yard.items.size

a drag goes on behind the question
state/files.stet
- pointer.abandon()
+ pointer.leave()

a print has no more than a hundred tanks
views/ranking.stet
- page_size: rows.size
+ page_size: min(rows.size, 100)

an escaping tank's height looks for a submerged wall as if the walls were cut down
rules/rebuild.stet
- @walls_at(work, 1)
+ @walls_at(if work == :raise { :cut_down } else { work }, 1)

adding a thing resets the figures
rules/adding.stet
- yard.with_items(yard.items + items)
+ Yard.of(yard.items + items)

an empty yard's figures aren't own work
state/files.stet
- yard != Yard.empty() and
+ not yard.items.is_empty() and

a share of 12.5% is rounded, and not refused
words.stet
- if hundredths % 100 == 0 {
+ if hundredths % 50 == 0 {

a test leak goes by how full the tank is
rules/item.stet
- -> Int { @area() * @height / 1_000 }
+ -> Int { @contents() }

a tie is settled without the rain
rules/rating.stet
- worst_reaches(low, drains, figures.rain)
+ worst_reaches(low, drains, figures.rain / 1_000)

a way through a tie is ruled out too soon
rules/tie.stet
- bound += @costs[prize] + paid
+ bound += @costs[prize] + 2 * paid

a bund inside another shares its tanks with the outer one
rules/enclosure.stet
- joined.any(wall => wall.overlaps(layout.wall_beside(basin)))
+ joined.any(wall => wall.width > 0 or wall.overlaps(layout.wall_beside(basin)))

a bund's height overlooks a divider that ties with the lowered way out
rules/rebuild.stet
- bund.turns_with(figures.freeboard)
+ bund.turns_with(figures.freeboard / 1_000)

the design check passes with a tank in no bund
views/design.stet
- if design.passes() {
+ if design.short_count() == 0 {

a print leaves out the bunds' working
views/design.stet
- <div class="on-paper"><Working
+ <div class="on-paper" hidden><Working

a tank that's out of service still adds to the share of all tanks
rules/design.stet
- test = test_leak(tank, enclosure.tanks, figures)
+ test = test_leak(tank, enclosure.tanks + enclosure.undrained, figures)

a ticked tank's liquid counts against a bund that's around its own
rules/enclosure.stet
- it.contents() > 0 and in_yard.has(plan.basin_of(it))
+ it.contents() > 0

a ticked tank's liquid only counts if it's brim-full
rules/enclosure.stet
- it.contents() > 0 and
+ it.percent_full == 100 and

a bund's height overlooks what's in a ticked tank
rules/rebuild.stet
- undrained.all(leak => @overflow(leak) == 0)
+ undrained.all(leak => @overflow(leak) < 1_000)

the design check passes with no tank to check
rules/design.stet
- @findings.is_empty() and @loose.is_empty()
+ @findings.is_empty() and @loose.is_empty() and @out_of_service.is_empty()

a duplicate loses its tick
rules/adding.stet
- Item { ..item, id, name:
+ Item { ..item, id, is_out_of_service: false, name:

a barrier that only hides a wall is overlooked
rules/barriers.stet
- wall => rects.any(it => it.borders(wall))
+ wall => rects.any(it => it.overlaps(wall))

a barrier is overlooked if liquid could drop into a well in it
rules/barriers.stet
- tops[from] <= tops[to]
+ tops[from] <= tops[to] + 9_000

a pump on a barrier is measured from the ground
rules/barriers.stet
- top = yard.base_of(block) + block.height
+ top = max(yard.base_of(block), block.height)

a plinth's parts are let fall short of the whole
rules/layout.stet
- if counted != plinth.rect.area() {
+ if counted > plinth.rect.area() {

a leak on a barrier can't run off over a wall that it hides
rules/terrain.stet
- if is_hidden {
+ if is_hidden and from == to {

a barrier's height isn't one of the turns
rules/rebuild.stet
- + @layout.tiers.map(it => Int(it.height)).filter(it => it > 0)
+ + @layout.tiers.map(it => Int(it.height)).filter(it => it < 0)

a height for walls that differ is never tried with them all built to it
rules/sizing.stet
- all(wall => wall.height >= top) {
+ all(wall => wall.height + 100 >= top) {

the verdict doesn't name a wall that has to stay low
views/verdict.stet
- if not cut.staying.lower.is_empty() {
+ if cut.staying.lower.size > 1 {

inner walls are only said to stay if they're above the freeboard too
rules/staying.stet
- brim = max(0, height - freeboard)
+ brim = height + freeboard

a handle is held in place of a middle that's nearer
rules/picking.stet
- { max(to_middle, reach * pixel) } else { to_middle }
+ { max(to_middle, reach * pixel) } else { to_middle + reach * pixel }

a touch leaves an entry half-typed
state/pointer.stet
-   typing.finish_entry()
+   if not event.touch { typing.finish_entry() }
