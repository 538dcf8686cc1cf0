import ./helpers { block, bund, floors, tank, yard_of }
import ./survey { Survey }

fn drawn(yard: Yard, tool: Tool, from: (Int, Int), to: (Int, Int)) -> Yard {
  with_added(yard, sketch(yard, tool, from, to))
}

test "a click puts down a thing of the usual size" {
  tool = each(Tool.tank, Tool.plinth, Tool.pump, Tool.wall)
  rect = drawn(Yard.empty(), tool, (502, 298), (510, 300)).items[0].rect
  expect (rect.x + rect.width / 2, rect.y + rect.depth / 2) == (500, 300)
  expect (rect.width, rect.depth) == (tool.width, tool.depth)
}

test "a bund can be dragged out from any corner" {
  (from, to) = each(((0, 0), (620, 420)), ((620, 0), (0, 420)), ((620, 420), (0, 0)))
  expect floors(drawn(Yard.empty(), :bund, from, to)) == [600 * 400]
}

test "a bund that's drawn against another shares its wall" {
  yard = drawn(drawn(Yard.empty(), :bund, (0, 0), (620, 420)), :bund, (620, 0), (940, 420))
  expect floors(yard) == [600 * 400, 300 * 400] and yard.items.size == 7
}

test "a divider that's drawn a little short or askew still closes" {
  yard = yard_of(bund(0, 0, 600, 400, 50))
  expect floors(drawn(yard, :wall, (210, 30), (260, 440))) == [200 * 400, 380 * 400]
  expect floors(drawn(yard, :wall, (570, 110), (-40, 90))) == [600 * 100, 600 * 280]
  expect floors(drawn(yard, :wall, (210, 100), (210, 400))).size == 1
}

test "a copy of a plinth brings its tank, and finds room" {
  yard =
    yard_of([block(:plinth, 0, 0, 200, 200, 30), Item { ..tank(0, 0, 200, 300), name: "Tank 2" }])
  after = with_added(yard, in_free_spot(yard, copy_of(yard, yard.items[0])) else [])
  expect after.items.map(it => it.name) == ["Plinth", "Tank 2", "Plinth 2", "Tank 3"]
  expect after.base_of(after.items[3]) == 30
}

test "a thing can be added to a file that has the largest id" {
  yard = Yard.of([Item { ..tank(0, 0, 200, 300), id: Int.max_value() }])
  expect drawn(yard, :pump, (900, 0), (900, 0)).items.size == 2
}

test "new things get ids of their own, however a file is numbered" (ids: Set<Int>, tool: Tool) {
  yard =
    Yard.of(List.filled_by(ids.size, i => Item { ..tank(i * 20, 0, 10, 10), id: ids.keys()[i] }))
  expect drawn(yard, tool, (0, 900), (0, 900)).items.size > yard.items.size
}

type Near = Int where -300 <= it <= 900

test "whatever is drawn is either added or refused" (
  strokes: List<(Tool, Near, Near, Near, Near)>,
) {
  var yard = Yard.empty()
  for (tool, x, y, to_x, to_y) in strokes {
    yard = drawn(yard, tool, (x, y), (to_x, to_y)) catch _ { continue }
  }

  for trial in Survey(yard).trials {
    expect trial.spill.held.sum() + trial.spill.in_tank + trial.spill.escaped
      == trial.tank.contents()
  }
}
