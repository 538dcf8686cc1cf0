import ./helpers { block, tank, yard_of }

test "setting one measure changes that one and no other" {
  item = each(
    tank(10, 20, 201, 300),
    block(:plinth, 10, 20, 200, 100, 30),
    block(:wall, 10, 20, 400, 20, 30),
    block(:wall, 10, 20, 20, 400, 30),
  )
  yard = yard_of([item])
  for changed in measures_of(item.kind) {
    after = with_measure(yard, yard.items[0], changed, 77).items[0]
    for measure in measures_of(item.kind) {
      expect measured(after, measure)
        == if measure == changed { 77 } else { measured(item, measure) }
    }
  }
}

test "a wall's length is along it, whichever way it runs" {
  wall = each(block(:wall, 0, 0, 400, 20, 30), block(:wall, 0, 0, 20, 400, 30))
  expect (measured(wall, :length), measured(wall, :thickness)) == (400, 20)
  yard = yard_of([wall])
  expect with_measure(yard, yard.items[0], :length, 10) fails Refusal.flawed(_, :too_short)
}

test "a size that's out of range is refused for what's wrong with it" (cm: Int) {
  yard = yard_of([block(:pump, 0, 0, 100, 50, 40)])
  pump = yard.items[0]
  if cm < 1 {
    expect with_measure(yard, pump, :height, cm) fails Refusal.flawed(_, :too_low)
  }

  if cm > 3_000 {
    expect with_measure(yard, pump, :height, cm) fails Refusal.flawed(_, :too_high)
  }

  if cm < 5 {
    expect with_measure(yard, pump, :width, cm) fails Refusal.flawed(_, :too_narrow)
  }

  if cm > 20_000 {
    expect with_measure(yard, pump, :width, cm) fails Refusal.flawed(_, :off_site)
  }
}

test "any number that's typed is either taken or refused" (measure: Measure, cm: Int) {
  yard = yard_of([tank(0, 0, 200, 300)])
  if not measures_of(:tank).has(measure) { return }
  after = with_measure(yard, yard.items[0], measure, cm) catch _ { return }
  expect measured(after.items[0], measure) == cm
}
