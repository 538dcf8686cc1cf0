import ./helpers { bund, design_of, tank, yard_of }
import ./samples {
  big_and_little, day_and_six_vats, divided_vat, eight_tanks, loose, low_wall_under_spill,
  mine_in_a_site, out_of_service, plinth_next_door,
}

fn checked(items: [Item], figures: Figures = Figures {}) -> Design {
  design_of(yard_of(items).with_figures(figures))
}

// Each bund's worst tank, with its room, rain, test leak and liters to spare.
fn sums(design: Design) -> List<Text> {
  design.findings.map(finding => {
    Outcome { tank, test, rating } = finding.worst()
    "{tank.name}: {rating.room} - {rating.rain} - {test.liters} = {finding.spare()}"
  })
}

test "a bund holds 110% of its largest tank, however full that is" {
  design = checked(big_and_little(percent_full: each(100, 50, 0)))
  expect sums(design) == ["Big: 51171 - 0 - 38878 = 12293"] and design.passes()
}

test "rain and freeboard can leave a bund short" {
  design = checked(big_and_little(), figures: Figures { rain: 75, freeboard: 25 })
  expect sums(design) == ["Big: 42643 - 4500 - 38878 = -735"] and not design.passes()
}

test "a bund with many tanks holds a share of them all" {
  expect sums(checked(eight_tanks())) == ["T1: 14003 - 0 - 18848 = -4845"]
  expect sums(checked(eight_tanks(), figures: Figures { all_tanks: 0 }))
    == ["T1: 14003 - 0 - 10367 = 3636"]
}

test "a divider keeps its height, and saves nothing once it ties with the way out" {
  expect sums(checked(divided_vat(), figures: Figures { rain: 50, freeboard: 19 }))
    == ["Vat: 36609 - 3000 - 31102 = 2507"]
  expect sums(checked(divided_vat(), figures: Figures { rain: 50, freeboard: 20 }))
    == ["Vat: 14999 - 1250 - 31102 = -17353"]
}

test "a small tank behind a high divider can be the worst" {
  design = checked(day_and_six_vats())
  expect sums(design) == ["Day: 13499 - 0 - 10367 = 3132"]
  expect design.findings[0].outcomes[1..].map(it => it.test.liters) == List.filled(6, 55_371)
}

test "a bund inside a site wall is checked alone, and the site only for its own tanks" {
  mine = "Mine: 6399 - 0 - 10367 = -3968"
  expect sums(checked(mine_in_a_site())) == [mine]
  expect sums(checked([loose(1_000)] + mine_in_a_site()))
    == [mine, "Loose: 36127 - 0 - 10367 = 25760"]
}

test "the site has the room and the rain of an inner bund whose walls its leak covers" {
  // 180.64 m² and 16 m² are 0.20 m deep, and the 3.36 m² of the inner walls 0.15 m.
  items = bund(200, 200, 400, 400, 5) + bund(0, 0, 2_000, 1_000, 30) + [loose(1_000)]
  expect sums(checked(items, figures: Figures { rain: 10 }))
    == ["Loose: 39831 - 1967 - 10367 = 27497"]
}

test "a tank in no bund fails the check, even if it's empty" {
  design = checked(big_and_little() + [Item { ..loose(2_100), percent_full: each(100, 0) }])
  expect design.loose.map(it => it.name) == ["Loose"] and design.findings.size == 1
  expect design.short_count() == 0 and not design.passes()
}

test "a bund passes with nothing to spare, and not a liter short" {
  // The tank holds 9,424 L, and 16 m² × 0.90 m have room for 14,399 L.
  items = bund(0, 0, 400, 400, 100) + [tank(0, 0, 200, 300)]
  (one_tank, rain, spare) = each((101, 305, 0), (100, 311, -1))
  design = checked(items, figures: Figures { one_tank, rain })
  expect design.findings[0].spare() == spare and design.passes() == (spare == 0)
}

fn needs(items: [Item], figures: Figures = Figures {}) -> List<Text> {
  checked(items, figures: figures).findings.map(finding => match finding.need {
    :cut_to(fix) => "cut to {fix.height}"
    :raise_to(fix) => "raise {fix.walls.size} to {fix.height}"
    :out_of_reach => "out of reach"
  })
}

test "each bund gets the least height for its own outer walls" {
  expect needs(big_and_little(percent_full: each(100, 50, 0))) == ["cut to 79"]
  expect needs(big_and_little(), figures: Figures { rain: 75, freeboard: 25 }) == ["raise 4 to 102"]
  expect needs(eight_tanks()) == ["raise 4 to 78"]
  expect needs(eight_tanks(), figures: Figures { all_tanks: 0 }) == ["cut to 48"]
  expect needs(divided_vat(), figures: Figures { rain: 50, freeboard: 19 }) == ["cut to 80"]
  expect needs(divided_vat(), figures: Figures { rain: 50, freeboard: 20 }) == ["raise 4 to 81"]
  expect needs(day_and_six_vats()) == ["cut to 80"]
  expect needs(mine_in_a_site() + [loose(1_000)]) == ["raise 4 to 75", "cut to 16"]
}

test "no height will do for a tank of 30 m that nearly fills its bund" {
  // Its 94,248 L and a tenth more fit under 29.9 m on 3.47 m², but twice that doesn't on 4 m².
  items = bund(0, 0, 200, 200, 100) + [tank(0, 0, 200, 3_000)]
  expect needs(items) == ["raise 4 to 2602"]
  expect needs(items, figures: Figures { one_tank: 200 }) == ["out of reach"]
}

test "a bund that passes gets a height above its walls, if it would fall short on the way up" {
  // From 0.90 m the way out ties with the plinth, and the rain is 15,000 L. With the test leak
  // that's 0.84 m deep, over 151 m² less the plinth's 100 m³ and the divider's 0.6.
  figures = Figures { rain: 100 }
  passes = [61, 62, 69, 70, 89, 90, 93, 94].map(
    it => checked(plinth_next_door(it), figures: figures).passes()
  )
  expect passes == [false, true, true, true, true, false, false, true]
  expect needs(plinth_next_door(each(20, 65, 70, 90)), figures: figures) == ["raise 4 to 94"]
  expect needs(plinth_next_door(200), figures: figures) == ["cut to 94"]
}

test "a height allows for an outer wall that would be raised under the leak" {
  figures = Figures { one_tank: 100, freeboard: 0 }
  expect needs(low_wall_under_spill(30, 457).items, figures: figures) == ["raise 7 to 31"]
}

// Big is out of service. It has 35,343 L when it's full, and 56.858 m² to spread over.
fn big_out_of_service(percent_full: Int, wall_height: Int) -> List<Item> {
  tanks = big_and_little(percent_full: percent_full)[4..].list()
  bund(0, 0, 1_000, 600, wall_height) + [out_of_service(tanks[0]), tanks[1]]
}

test "what's left in a tank that's out of service changes nothing, if it's held anyway" {
  items = big_out_of_service(each(0, 1, 48), 100)
  expect sums(checked(items)) == ["Little: 47637 - 0 - 10367 = 37270"]
  expect needs(items) == ["cut to 30"]
}

test "a bund is short by what a ticked tank would lose, and its height holds that with no margin" {
  (low, enough) = (checked(big_out_of_service(100, 62)), checked(big_out_of_service(100, 63)))
  expect low.findings[0].spare() == -92 and not low.passes() and enough.passes()
  expect needs(big_out_of_service(100, each(10, 40, 62))) == ["raise 4 to 63"]
  expect needs(big_out_of_service(100, each(63, 100))) == ["cut to 63"]
}

test "a ticked tank's loss puts its own bund in order, and counts against no other" {
  items = bund(-900, 0, 400, 400, 50) + [tank(-900, 0, 200, 300)] + big_out_of_service(100, 40)
  expect checked(items).findings.map(it => it.spare()) == [-12_601, -3_968]
}
