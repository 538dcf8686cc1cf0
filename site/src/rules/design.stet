// Checks every bund in a yard against the design rule.
import ./enclosure { Enclosure, enclosures }
import ./figures { Figures }
import ./item { Item }
import ./layout { Layout, is_solid_of }
import ./network { outside }
import ./rating { Rating, TestLeak, is_rated, is_test_leak, ratings, test_leak }
import ./remedy { Need, is_need_of, need_of }
import ./reserves { find_reserves }
import ./spill { Leak, capacity, overflow }
import ./survey { Survey, is_leak_of, leak_of }
import ./yard { Yard }

// How one tank fares in its bund.
pub data Outcome { tank: Item, test: TestLeak, rating: Rating }

// A tank that's out of service but not empty, what's still in it, and how much of that would get
// out of its bund. It's no test leak, but a bund that passes mustn't lose a liter in the verdict.
pub data Undrained { tank: Item, leak: Leak, escaped: Int }

// `outcomes` has one for each of the bund's own tanks in service, with the worst first.
pub type Finding {
  pub readonly enclosure: Enclosure,
  pub readonly outcomes: List<Outcome>,
  pub readonly undrained: List<Undrained>,
  pub readonly need: Need,
}
  claim @outcomes.size > 0
  claim every outcome in @outcomes { @outcomes[0].rating.spare() <= outcome.rating.spare() }

pub fn Finding.worst(self) -> read Outcome { @outcomes[0] }

// It's negative if the bund is short.
pub fn Finding.spare(self) -> Int {
  claim (result >= 0) == all_fit(self)

  // It's the worst tank's, unless one that's out of service would lose more than that is short by.
  claim result <= @outcomes[0].rating.spare()
  claim every it in @undrained { it.escaped <= 0 or result <= -it.escaped }
  claim result == @outcomes[0].rating.spare()
    or any it in @undrained { it.escaped > 0 and result == -it.escaped }

  var least = @worst().rating.spare()
  for it in @undrained {
    if it.escaped > 0 { least = min(least, -it.escaped) }
  }

  least
}

spec fn all_fit(finding: Finding) -> Bool {
  (every it in finding.outcomes { it.rating.leak.liters + it.rating.rain <= it.rating.room })
    and every it in finding.undrained { it.escaped <= 0 }
}

// What a tank would lose in the verdict.
pub data Loss { tank: Item, liters: Int }

// `findings` has the worst bund first, and `loose` has the tanks in service that are in none.
// `losses` has each tank that's out of service and not held. It has those in service that aren't
// held too, but only if no bund is short and no tank is loose, which shouldn't happen.
pub data Design {
  findings: List<Finding>,
  loose: List<Item>,
  out_of_service: List<Item>,
  losses: List<Loss>,
}

pub fn Design.has_tank_to_check(self) -> Bool {
  not (@findings.is_empty() and @loose.is_empty() and @losses.is_empty())
}

pub fn Design.short_count(self) -> Int { @findings.count(it => it.spare() < 0) }

pub fn Design.passes(self) -> Bool {
  claim result
    == (@loose.is_empty()
      and @losses.is_empty()
      and every finding in @findings { all_fit(finding) })

  @loose.is_empty() and @losses.is_empty() and @findings.all(it => it.spare() >= 0)
}

// `survey` is the yard's own.
pub fn Design.new(yard: Yard, survey: Survey) -> Design {
  claim result.out_of_service == yard.all(:tank).filter(it => it.is_out_of_service)
  claim result.loose
    == yard.all(:tank).filter(it => not it.is_out_of_service and survey.layout.is_home(outside, it))

  // Every tank is tried, loose or out of service, and just one of these.
  claim every tank in yard.all(:tank) {
    is_listed(result.findings, tank)
      != (tank.is_out_of_service or survey.layout.is_home(outside, tank))
  }

  claim every finding in result.findings { is_found(yard.figures, finding) }
  claim is_worst_first(result.findings)

  // It never passes while any tank would lose a liter.
  claim if result.passes() {
    every trial in survey.trials { trial.spill.escaped <= 0 }
  }

  claim every trial in survey.trials {
    if trial.tank.is_out_of_service and trial.spill.escaped > 0 {
      result.losses.has(Loss { tank: trial.tank, liters: trial.spill.escaped })
    }
  }

  claim every loss in result.losses {
    loss.liters > 0 and any trial in survey.trials {
      trial.tank == loss.tank and trial.spill.escaped == loss.liters
    }
  }

  findings = check_all(enclosures(yard, survey.layout), yard.figures)
  loose = loose_tanks(yard, survey.layout)

  // A tank in service that isn't held should have failed its bund. It's named here if nothing has.
  is_failing = not loose.is_empty() or findings.any(it => it.spare() < 0)
  Design {
    findings,
    loose,
    out_of_service: yard.all(:tank).filter(it => it.is_out_of_service),
    losses: losses_of(survey).filter(it => it.tank.is_out_of_service or not is_failing),
  }
}

fn losses_of(survey: Survey) -> List<Loss> {
  survey.trials
    .filter(it => it.spill.escaped > 0)
    .map(it => Loss { tank: it.tank, liters: it.spill.escaped })
}

fn loose_tanks(yard: Yard, layout: Layout) -> List<Item> {
  claim result
    == yard.all(:tank).filter(it => not it.is_out_of_service and layout.is_home(outside, it))

  yard.all(:tank).filter(it => not it.is_out_of_service and layout.basin_of(it) == outside)
}

fn check_all(to_check: [Enclosure], figures: Figures) -> List<Finding> {
  claim every tank in to_check.flat_map(it => it.tanks) { is_listed(result, tank) }
  claim every finding in result {
    every tank in finding.enclosure.tanks { to_check.flat_map(it => it.tanks).has(tank) }
  }

  claim every finding in result { is_found(figures, finding) }
  claim is_worst_first(result)

  var findings = List<Finding>()
  for at, enclosure in to_check {
    invariant findings.size == at
    invariant every i, finding in findings {
      finding.enclosure == to_check[i] and is_found(figures, finding)
    }

    findings.push(check(enclosure, figures))
  }

  prove every finding in findings {
    every tank in finding.enclosure.tanks { to_check.flat_map(it => it.tanks).has(tank) }
  }

  worst_first(findings)
}

fn worst_first(take findings: List<Finding>) -> List<Finding> {
  claim is_permutation(result, old findings) and is_worst_first(result)

  findings.sort_by(it => it.enclosure.basins_in_yard[0])
  findings.sort_by(it => it.spare())
  findings
}

spec fn is_worst_first(findings: [Finding]) -> Bool {
  every i in 1..findings.size { findings[i - 1].spare() <= findings[i].spare() }
}

spec fn is_listed(findings: [Finding], tank: Item) -> Bool {
  any finding in findings { finding.enclosure.tanks.has(tank) }
}

// Each of the bund's tanks is tried once, with its own test leak, and the height is for them all.
spec fn is_found(figures: Figures, finding: Finding) -> Bool {
  opaque

  is_permutation(finding.outcomes.map(it => it.tank), finding.enclosure.tanks)
    and (every outcome in finding.outcomes { is_tried(figures, finding.enclosure, outcome) })
    and are_undrained_of(finding.enclosure, finding.undrained)
    and is_need_of(
      finding.enclosure,
      figures,
      finding.outcomes.map(it => it.rating.leak),
      finding.undrained.map(it => it.leak),
      finding.need,
    )
}

// Each is all that's in an undrained tank, and whatever the bund has no room for escapes.
spec fn are_undrained_of(enclosure: Enclosure, undrained: [Undrained]) -> Bool {
  undrained.map(it => it.tank) == enclosure.undrained and every it in undrained {
    is_leak_of(enclosure.yard, enclosure.layout, it.tank, it.leak)
      and it.leak.basin < enclosure.network.basins.size
      and if find_reserves(enclosure.network) returns reserves {
        it.escaped == max(0, it.leak.liters - capacity(enclosure.network, it.leak, reserves))
      }
  }
}

spec fn is_tried(figures: Figures, enclosure: Enclosure, outcome: Outcome) -> Bool {
  is_test_leak(outcome.tank, enclosure.tanks, figures, outcome.test)
    and is_from(enclosure, outcome.tank, outcome.test, outcome.rating.leak)
    and is_rated(enclosure.network, figures, outcome.rating)
}

// The leak is the test leak, and comes from that tank, in the compartment where it stands.
spec fn is_from(enclosure: Enclosure, tank: Item, test: TestLeak, leak: Leak) -> Bool {
  leak.liters == test.liters
    and if enclosure.yard.items.has(tank) {
      enclosure.layout.is_home(leak.basin, tank) and is_solid_of(enclosure.yard, tank, leak.tank)
    }
}

fn check(take enclosure: Enclosure, figures: Figures) -> Finding {
  claim result.enclosure == old enclosure and is_found(figures, result)

  outcomes = try_tanks(enclosure, figures).sorted_by(it => it.rating.spare())
  undrained = try_undrained(enclosure)
  passes = outcomes[0].rating.spare() >= 0 and undrained.all(it => it.escaped == 0)
  tests = outcomes.map(it => it.rating.leak)
  need = need_of(enclosure, figures, tests, undrained.map(it => it.leak), passes)
  Finding { enclosure, outcomes, undrained, need }
}

fn try_undrained(enclosure: Enclosure) -> List<Undrained> {
  claim are_undrained_of(enclosure, result)

  if enclosure.undrained.is_empty() { return [] }
  reserves = find_reserves(enclosure.network)
  enclosure.undrained.map(tank => {
    leak = leak_of(enclosure.yard, enclosure.layout, tank)
    Undrained { tank, leak, escaped: overflow(enclosure.network, leak, reserves) }
  })
}

fn try_tanks(enclosure: Enclosure, figures: Figures) -> List<Outcome> {
  claim result.map(it => it.tank) == enclosure.tanks
  claim every outcome in result { is_tried(figures, enclosure, outcome) }

  var tests = List<TestLeak>(), leaks = List<Leak>()
  for tank in enclosure.tanks {
    invariant leaks.size == tests.size
    invariant every i, test in tests {
      is_test_leak(enclosure.tanks[i], enclosure.tanks, figures, test)
        and is_from(enclosure, enclosure.tanks[i], test, leaks[i])
    }

    test = test_leak(tank, enclosure.tanks, figures)
    leaks.push(Leak { ..leak_of(enclosure.yard, enclosure.layout, tank), liters: test.liters })
    tests.push(test)
  }

  rated = ratings(enclosure.network, figures, leaks)
  List.filled_by(tests.size, i => Outcome {
    tank: enclosure.tanks[i],
    test: tests[i],
    rating: rated[i],
  })
}
