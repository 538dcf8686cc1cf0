// Checks every bund in a yard against the design rule.
import ./enclosure { Enclosure, enclosures }
import ./figures { Figures }
import ./item { Item }
import ./layout { Layout, is_solid_of }
import ./network { outside }
import ./rating { Rating, TestLeak, is_rated, is_test_leak, ratings, test_leak }
import ./remedy { Need, need_of }
import ./spill { Leak }
import ./survey { leak_of }
import ./yard { Yard }

// How one tank fares in its bund.
pub data Outcome { tank: Item, test: TestLeak, rating: Rating }

// `outcomes` has one for each of the bund's own tanks, with the worst first.
pub data Finding { bund: Enclosure, outcomes: List<Outcome>, need: Need }

pub fn Finding.worst(self) -> read Outcome { @outcomes[0] }

// It's negative if the bund is short.
pub fn Finding.spare(self) -> Int { @worst().rating.spare() }

// `findings` has the worst bund first, and `loose` has the tanks that are in none.
pub data Design { findings: List<Finding>, loose: List<Item> }

pub fn Design.short_count(self) -> Int { @findings.count(it => it.spare() < 0) }

pub fn Design.passes(self) -> Bool { @loose.is_empty() and @short_count() == 0 }

// `layout` is the yard's own.
pub fn Design.new(yard: Yard, layout: Layout) -> Design {
  claim result.loose == yard.all(:tank).filter(it => layout.is_home(outside, it))
  claim every tank in yard.all(:tank) {
    result.loose.has(tank) or any finding in result.findings { finding.bund.tanks.has(tank) }
  }

  claim every finding in result.findings { is_found(yard.figures, finding) }
  claim every i in 1..result.findings.size {
    result.findings[i - 1].spare() <= result.findings[i].spare()
  }

  var findings = List<Finding>()
  for bund in take enclosures(yard, layout) { findings.push(check(bund, yard.figures)) }
  findings.sort_by(it => (it.spare(), it.bund.letters[0]))
  Design { findings, loose: yard.all(:tank).filter(it => layout.basin_of(it) == outside) }
}

// Each of the bund's tanks is tried once, with its own test leak, and none is worse than the first.
spec fn is_found(figures: Figures, finding: Finding) -> Bool {
  is_permutation(finding.outcomes.map(it => it.tank), finding.bund.tanks)
    and every outcome in finding.outcomes {
      is_tried(figures, finding.bund, outcome)
        and finding.outcomes[0].rating.spare() <= outcome.rating.spare()
    }
}

spec fn is_tried(figures: Figures, bund: Enclosure, outcome: Outcome) -> Bool {
  Outcome { tank, test, rating } = outcome
  is_test_leak(tank, bund.tanks, figures, test)
    and rating.leak.liters == test.liters
    and is_rated(bund.network, figures, rating)
    and if bund.yard.items.has(tank) {
      bund.layout.is_home(rating.leak.basin, tank)
        and is_solid_of(bund.yard, tank, rating.leak.tank)
    }
}

fn check(take bund: Enclosure, figures: Figures) -> Finding {
  claim result.bund == old bund and is_found(figures, result)

  tanks = bund.tanks
  tests = tanks.map(tank => test_leak(tank, tanks, figures))
  leaks = List.filled_by(tanks.size, i => Leak {
    ..leak_of(bund.yard, bund.layout, tanks[i]),
    liters: tests[i].liters,
  })

  rated = ratings(bund.network, figures, leaks)
  var outcomes =
    List.filled_by(tanks.size, i => Outcome { tank: tanks[i], test: tests[i], rating: rated[i] })
  outcomes.sort_by(it => it.rating.spare())
  need = need_of(bund, figures, leaks, outcomes[0].rating.spare() >= 0)
  Finding { bund, outcomes, need }
}
