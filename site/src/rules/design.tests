import ./cases { big_and_little, day_and_six_vats, divided_vat, eight_tanks, loose, mine_in_a_site }
import ./helpers { bund, tank, yard_of }

fn design_of(items: [Item], figures: Figures = Figures {}) -> Design {
  yard = yard_of(items).with_figures(figures)
  Design(yard, Layout(yard))
}

// Each bund's worst tank, with its room, rain, test leak and liters to spare.
fn sums(design: Design) -> List<Text> {
  design.findings.map(finding => {
    Outcome { tank, test, rating } = finding.worst()
    "{tank.name}: {rating.room} - {rating.rain} - {test.liters} = {finding.spare()}"
  })
}

test "a bund holds 110% of its largest tank, however full that is" {
  design = design_of(big_and_little(percent_full: each(100, 50, 0)))
  expect sums(design) == ["Big: 51171 - 0 - 38878 = 12293"] and design.passes()
}

test "rain and freeboard can leave it short" {
  design = design_of(big_and_little(), figures: Figures { rain: 75, freeboard: 25 })
  expect sums(design) == ["Big: 42643 - 4500 - 38878 = -735"] and not design.passes()
}

test "a bund with many tanks holds a share of them all" {
  expect sums(design_of(eight_tanks())) == ["T1: 14003 - 0 - 18848 = -4845"]
  expect sums(design_of(eight_tanks(), figures: Figures { all_tanks: 0 }))
    == ["T1: 14003 - 0 - 10367 = 3636"]
}

test "a divider keeps its height, and saves nothing once it ties with the way out" {
  expect sums(design_of(divided_vat(), figures: Figures { rain: 50, freeboard: 19 }))
    == ["Vat: 36609 - 3000 - 31102 = 2507"]
  expect sums(design_of(divided_vat(), figures: Figures { rain: 50, freeboard: 20 }))
    == ["Vat: 14999 - 1250 - 31102 = -17353"]
}

test "a small tank behind a high divider can be the worst" {
  design = design_of(day_and_six_vats())
  expect sums(design) == ["Day: 13499 - 0 - 10367 = 3132"]
  expect design.findings[0].outcomes[1..].map(it => it.test.liters) == List.filled(6, 55_371)
}

test "a bund inside a site wall is checked alone, and the site only for its own tanks" {
  mine = "Mine: 6399 - 0 - 10367 = -3968"
  expect sums(design_of(mine_in_a_site())) == [mine]
  expect sums(design_of([loose(1_000)] + mine_in_a_site()))
    == [mine, "Loose: 36127 - 0 - 10367 = 25760"]
}

test "the site has the room and the rain of an inner bund whose walls its leak covers" {
  // 180.64 m² and 16 m² are 0.20 m deep, and the 3.36 m² of the inner walls 0.15 m.
  items = bund(200, 200, 400, 400, 5) + bund(0, 0, 2_000, 1_000, 30) + [loose(1_000)]
  expect sums(design_of(items, figures: Figures { rain: 10 }))
    == ["Loose: 39831 - 1967 - 10367 = 27497"]
}

test "a tank in no bund fails the check, even if it's empty" {
  design = design_of(big_and_little() + [Item { ..loose(2_100), percent_full: each(100, 0) }])
  expect design.loose.map(it => it.name) == ["Loose"] and design.findings.size == 1
  expect design.short_count() == 0 and not design.passes()
}

test "a bund passes with nothing to spare, and not a liter short" {
  // The tank holds 9,424 L, and 16 m² × 0.90 m have room for 14,399 L.
  items = bund(0, 0, 400, 400, 100) + [tank(0, 0, 200, 300)]
  (one_tank, rain, spare) = each((101, 305, 0), (100, 311, -1))
  design = design_of(items, figures: Figures { one_tank, rain })
  expect design.findings[0].spare() == spare and design.passes() == (spare == 0)
}
