// Checks every bund in a yard against the design rule.
import ./enclosure { Enclosure, enclosures }
import ./figures { Figures }
import ./item { Item }
import ./layout { Layout, is_solid_of }
import ./network { outside }
import ./rating { Rating, TestLeak, is_rated, is_test_leak, ratings, test_leak }
import ./remedy { Need, is_need_of, need_of }
import ./reserves { reserves }
import ./spill { Leak, capacity, overflow }
import ./survey { Survey, is_leak_of, leak_of }
import ./yard { Yard }

// How one tank fares in its bund.
pub data Outcome { tank: Item, test: TestLeak, rating: Rating }

// What's still in a tank that's out of service, and how much of that would get out of its bund.
// It's no test leak, but a bund that passes mustn't lose a liter in the verdict.
pub data Leftover { tank: Item, leak: Leak, escaped: Int }

// `outcomes` has one for each of the bund's own tanks in service, with the worst first.
pub type Finding {
  pub readonly bund: Enclosure,
  pub readonly outcomes: List<Outcome>,
  pub readonly leftovers: List<Leftover>,
  pub readonly need: Need,
}
  claim @outcomes.size > 0
  claim every outcome in @outcomes { @outcomes[0].rating.spare() <= outcome.rating.spare() }

pub fn Finding.worst(self) -> read Outcome { @outcomes[0] }

// It's negative if the bund is short.
pub fn Finding.spare(self) -> Int {
  claim (result >= 0) == all_fit(self)

  // It's the worst tank's, unless one that's out of service would lose more than that is short by.
  claim result <= @outcomes[0].rating.spare()
  claim every it in @leftovers { it.escaped <= 0 or result <= -it.escaped }
  claim result == @outcomes[0].rating.spare()
    or any it in @leftovers { it.escaped > 0 and result == -it.escaped }

  var least = @worst().rating.spare()
  for leftover in @leftovers {
    if leftover.escaped > 0 { least = min(least, -leftover.escaped) }
  }

  least
}

spec fn all_fit(finding: Finding) -> Bool {
  (every it in finding.outcomes { it.rating.leak.liters + it.rating.rain <= it.rating.room })
    and every it in finding.leftovers { it.escaped <= 0 }
}

// What a tank would lose in the verdict.
pub data Loss { tank: Item, liters: Int }

// `findings` has the worst bund first, and `loose` has the tanks in service that are in none.
// `losses` has those that are out of service and not held.
pub data Design {
  findings: List<Finding>,
  loose: List<Item>,
  out_of_service: List<Item>,
  losses: List<Loss>,
}

pub fn Design.has_tank_to_check(self) -> Bool {
  not (@findings.is_empty() and @loose.is_empty() and @losses.is_empty())
}

pub fn Design.short_count(self) -> Int { @findings.count(it => it.spare() < 0) }

pub fn Design.passes(self) -> Bool {
  claim result
    == (@loose.is_empty()
      and @losses.is_empty()
      and every finding in @findings { all_fit(finding) })

  @loose.is_empty() and @losses.is_empty() and @findings.all(it => it.spare() >= 0)
}

// `survey` is the yard's own.
pub fn Design.new(yard: Yard, survey: Survey) -> Design {
  claim result.out_of_service == yard.all(:tank).filter(it => it.is_out_of_service)
  claim result.loose
    == yard.all(:tank).filter(it => not it.is_out_of_service and survey.layout.is_home(outside, it))

  // Every tank is tried, loose or out of service, and just one of these.
  claim every tank in yard.all(:tank) {
    is_listed(result.findings, tank)
      != (tank.is_out_of_service or survey.layout.is_home(outside, tank))
  }

  claim every finding in result.findings { is_found(yard.figures, finding) }
  claim is_worst_first(result.findings)

  // It never passes while any tank would lose a liter.
  claim if result.passes() {
    every trial in survey.trials { trial.spill.escaped <= 0 }
  }

  claim every trial in survey.trials {
    if trial.tank.is_out_of_service and trial.spill.escaped > 0 {
      result.losses.has(Loss { tank: trial.tank, liters: trial.spill.escaped })
    }
  }

  claim every loss in result.losses {
    loss.liters > 0 and any trial in survey.trials {
      trial.tank == loss.tank and trial.spill.escaped == loss.liters
    }
  }

  findings = check_all(enclosures(yard, survey.layout), yard.figures)
  loose = loose_tanks(yard, survey.layout)

  // A tank in service that isn't held should have failed its bund. It's named here if nothing has.
  is_failing = not loose.is_empty() or findings.any(it => it.spare() < 0)
  Design {
    findings,
    loose,
    out_of_service: yard.all(:tank).filter(it => it.is_out_of_service),
    losses: losses_of(survey).filter(it => it.tank.is_out_of_service or not is_failing),
  }
}

fn losses_of(survey: Survey) -> List<Loss> {
  survey.trials
    .filter(it => it.spill.escaped > 0)
    .map(it => Loss { tank: it.tank, liters: it.spill.escaped })
}

fn loose_tanks(yard: Yard, layout: Layout) -> List<Item> {
  claim result
    == yard.all(:tank).filter(it => not it.is_out_of_service and layout.is_home(outside, it))

  yard.all(:tank).filter(it => not it.is_out_of_service and layout.basin_of(it) == outside)
}

fn check_all(bunds: [Enclosure], figures: Figures) -> List<Finding> {
  claim every tank in bunds.flat_map(it => it.tanks) { is_listed(result, tank) }
  claim every finding in result {
    every tank in finding.bund.tanks { bunds.flat_map(it => it.tanks).has(tank) }
  }

  claim every finding in result { is_found(figures, finding) }
  claim is_worst_first(result)

  var findings = List<Finding>()
  for at, bund in bunds {
    invariant findings.size == at
    invariant every i, finding in findings {
      finding.bund == bunds[i] and is_found(figures, finding)
    }

    findings.push(check(bund, figures))
  }

  prove every finding in findings {
    every tank in finding.bund.tanks { bunds.flat_map(it => it.tanks).has(tank) }
  }

  worst_first(findings)
}

fn worst_first(take findings: List<Finding>) -> List<Finding> {
  claim is_permutation(result, old findings) and is_worst_first(result)

  findings.sort_by(it => it.bund.basins_in_yard[0])
  findings.sort_by(it => it.spare())
  findings
}

spec fn is_worst_first(findings: [Finding]) -> Bool {
  every i in 1..findings.size { findings[i - 1].spare() <= findings[i].spare() }
}

spec fn is_listed(findings: [Finding], tank: Item) -> Bool {
  any finding in findings { finding.bund.tanks.has(tank) }
}

// Each of the bund's tanks is tried once, with its own test leak, and the height is for them all.
spec fn is_found(figures: Figures, finding: Finding) -> Bool {
  opaque

  is_permutation(finding.outcomes.map(it => it.tank), finding.bund.tanks)
    and (every outcome in finding.outcomes { is_tried(figures, finding.bund, outcome) })
    and are_leftovers_of(finding.bund, finding.leftovers)
    and is_need_of(
      finding.bund,
      figures,
      finding.outcomes.map(it => it.rating.leak),
      finding.leftovers.map(it => it.leak),
      finding.need,
    )
}

// Each is all that's in an undrained tank, and whatever the bund has no room for escapes.
spec fn are_leftovers_of(bund: Enclosure, leftovers: [Leftover]) -> Bool {
  leftovers.map(it => it.tank) == bund.undrained and every it in leftovers {
    is_leak_of(bund.yard, bund.layout, it.tank, it.leak)
      and it.leak.basin < bund.network.basins.size
      and if reserves(bund.network) returns ties {
        it.escaped == max(0, it.leak.liters - capacity(bund.network, it.leak, ties))
      }
  }
}

spec fn is_tried(figures: Figures, bund: Enclosure, outcome: Outcome) -> Bool {
  is_test_leak(outcome.tank, bund.tanks, figures, outcome.test)
    and is_from(bund, outcome.tank, outcome.test, outcome.rating.leak)
    and is_rated(bund.network, figures, outcome.rating)
}

// The leak is the test leak, and comes from that tank, in the compartment where it stands.
spec fn is_from(bund: Enclosure, tank: Item, test: TestLeak, leak: Leak) -> Bool {
  leak.liters == test.liters
    and if bund.yard.items.has(tank) {
      bund.layout.is_home(leak.basin, tank) and is_solid_of(bund.yard, tank, leak.tank)
    }
}

fn check(take bund: Enclosure, figures: Figures) -> Finding {
  claim result.bund == old bund and is_found(figures, result)

  outcomes = try_tanks(bund, figures).sorted_by(it => it.rating.spare())
  leftovers = leftovers_in(bund)
  passes = outcomes[0].rating.spare() >= 0 and leftovers.all(it => it.escaped == 0)
  tests = outcomes.map(it => it.rating.leak)
  rest = leftovers.map(it => it.leak)
  need = need_of(bund, figures, tests, rest, passes)
  Finding { bund, outcomes, leftovers, need }
}

fn leftovers_in(bund: Enclosure) -> List<Leftover> {
  claim are_leftovers_of(bund, result)

  if bund.undrained.is_empty() { return [] }
  ties = reserves(bund.network)
  bund.undrained.map(tank => {
    leak = leak_of(bund.yard, bund.layout, tank)
    Leftover { tank, leak, escaped: overflow(bund.network, leak, ties) }
  })
}

fn try_tanks(bund: Enclosure, figures: Figures) -> List<Outcome> {
  claim result.map(it => it.tank) == bund.tanks
  claim every outcome in result { is_tried(figures, bund, outcome) }

  var tests = List<TestLeak>(), leaks = List<Leak>()
  for tank in bund.tanks {
    invariant leaks.size == tests.size
    invariant every i, test in tests {
      is_test_leak(bund.tanks[i], bund.tanks, figures, test)
        and is_from(bund, bund.tanks[i], test, leaks[i])
    }

    test = test_leak(tank, bund.tanks, figures)
    leaks.push(Leak { ..leak_of(bund.yard, bund.layout, tank), liters: test.liters })
    tests.push(test)
  }

  rated = ratings(bund.network, figures, leaks)
  List.filled_by(tests.size, i => Outcome { tank: bund.tanks[i], test: tests[i], rating: rated[i] })
}
