import ./helpers { block, tank, yard_of }

test "a tank holds what a cylinder of its size does" {
  // π × 1² × 3 is 9.4248 m³.
  expect tank(0, 0, 200, 300).contents() == 9_424
  expect Item { ..tank(0, 0, 200, 300), percent_full: 50 }.contents() == 4_712
}

test "tanks may touch, and may share the corners of their squares, but may not overlap" {
  expect yard_of([tank(0, 0, 200, 300), tank(200, 0, 200, 300)]).items.size == 2
  expect yard_of([tank(0, 0, 200, 300), tank(142, 142, 200, 300)]).items.size == 2
  expect yard_of([tank(0, 0, 200, 300), tank(141, 141, 200, 300)]) fails Refusal.clash(_, _)
}

test "a pump fits in the corner beside a tank" {
  expect yard_of([tank(0, 0, 200, 300), block(:pump, 171, 171, 50, 50, 40)]).items.size == 2
  expect yard_of([tank(0, 0, 200, 300), block(:pump, 170, 170, 50, 50, 40)]) fails Refusal.clash(
    _, _,
  )
}

test "a tank is lifted by a plinth that it's wholly on, and can't hang over the edge" {
  plinth = block(:plinth, 0, 0, 240, 240, 30)
  yard = yard_of([tank(40, 40, 200, 300), plinth, tank(300, 0, 100, 100)])
  expect yard.items.map(item => yard.base_of(item)) == [30, 0, 0]
  expect yard_of([plinth, tank(41, 40, 200, 300)]) fails Refusal.clash(_, _)
}

test "walls may cross each other, but nothing else" (kind: Kind) {
  items = [
    block(:wall, 0, 100, 400, 20, 50),
    block(kind, 100, 0, 200, if kind == :tank { 200 } else { 300 }, 50),
  ]
  if kind == :wall {
    expect yard_of(items).items.size == 2
  } else {
    expect yard_of(items) fails Refusal.clash(_, _)
  }
}

test "sizes that couldn't be built are refused" {
  expect yard_of([tank(0, 0, 4, 100)]) fails Refusal.flawed(_, :too_narrow)
  expect yard_of([tank(0, 0, 100, 0)]) fails Refusal.flawed(_, :too_low)
  expect yard_of([tank(0, 0, 100, 3_001)]) fails Refusal.flawed(_, :too_high)
  expect yard_of([tank(19_950, 0, 100, 100)]) fails Refusal.flawed(_, :off_site)
  expect yard_of([tank(0, 0, Int.max_value(), 100)]) fails Refusal.flawed(_, :off_site)
  expect yard_of([block(:tank, 0, 0, 100, 90, 100)]) fails Refusal.flawed(_, :not_round)
}

test "a saved yard keeps its figures, and is refused if one isn't a whole number in its range" {
  figures = Figures { one_tank: 120, all_tanks: 30, rain: 75, freeboard: 25 }
  text = json.encode(Yard.empty().with_figures(figures))
  expect json.try_decode<Yard>(text)?.figures == figures
  (right, wrong) = each(
    ("120", "99"),
    ("120", "201"),
    ("30", "-1"),
    ("30", "101"),
    ("30", "12.5"),
    ("75", "-1"),
    ("75", "501"),
    ("25", "-1"),
    ("25", "101"),
    ("25", "0.1"),
  )

  expect json.try_decode<Yard>(text.replace(right, wrong)) is none
}

test "a saved yard reads back, unless two of its items have one id" {
  yard = yard_of([tank(0, 0, 200, 300), tank(200, 0, 200, 300)])
  text = json.encode(yard)
  expect json.try_decode<Yard>(text) == yard
  expect json.try_decode<Yard>(text.replace(`"id":2`, `"id":1`)) is none
}
