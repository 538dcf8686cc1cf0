// Reads back where every liter of a leak is. The first example's were worked out by hand.
import test_tabs { css }
import ./driving { ledger, ledger_liters, open_at_rest, open_yard }
import ./rules/helpers { tank }
import ./rules/samples { two_leaky_bunds }
import ./rules/survey { Survey }
import ./rules/yards { drawn_yard }

with test_tabs

test "the ledger accounts for every liter" {
  tab = open_at_rest()

  // A is 48 m² × 0.70 m, less plinths of 14.44 and 10.24 m² × 0.30 m, and vats of 9.079 and
  // 6.158 m² × 0.40 m. B is 38.4 m² less 5.309 and 4.155, × 0.55 m. C is 30.4 less 2.72, × 0.40 m.
  expect ledger(tab) == [
    "Left in the tank 3,631 L",
    "Compartment A 0.70 m deep 20,101 L",
    "Compartment B 0.55 m deep 15,914 L",
    "Compartment C 0.40 m deep 11,072 L",
    "Escaped 6,481 L",
    "The tank held 57,199 L",
  ]
}

test "a compartment shows the working for its room" {
  tab = open_at_rest()
  tab.click(css(".ledger details:first-of-type summary"))
  expect tab.texts(css("details[open] li")) == [
    "48.00 m² of floor × 0.70 m 33,600 L",
    "Vat 1 plinth −4,332 L",
    "Spirit vat 1 −3,632 L",
    "Vat 2 plinth −3,072 L",
    "Spirit vat 2 −2,463 L",
    "Room up to 0.70 m 20,101 L",
  ]
}

test "the ledger adds up at any moment of the leak" {
  tab = open_at_rest()
  for progress in [0, 135, 500, 905] {
    tab.type("How far the leak has got", "{progress}")
    amounts = ledger_liters(tab)
    expect amounts[..5].sum() == 57_199
  }
}

test "choosing another tank changes the ledger, but not the worst case" {
  tab = open_at_rest()
  tab.click("Fail Low wines")
  expect ledger(tab) == [
    "Left in the tank 2,920 L",
    "Compartment B 0.55 m deep 15,914 L",
    "Compartment C 0.34 m deep 9,411 L",
    "Escaped 0 L",
    "The tank held 28,245 L",
  ]
  expect tab.texts(css(".failed .name")) == ["Low wines"]
  expect tab.texts(css(".verdict h2")) == ["Spirit vat 1 would lose 6,481 L"]
  tab.click("Show this leak")
  expect tab.is_visible("If Spirit vat 1 fails")
}

test "a spill that runs against the lettering is listed in the order that it goes" {
  tab = open_yard(two_leaky_bunds())
  expect ledger(tab) == [
    "Left in the tank 628 L",
    "Compartment B 0.20 m deep 971 L",
    "Compartment A 0.20 m deep 3,120 L",
    "Escaped 4,705 L",
    "The tank held 9,424 L",
  ]
  expect tab.has_text(
    css(".verdict"),
    "over the 0.20 m wall of compartment A. Raising the 2 lowest outer walls to 0.40 m would",
  )
}

test "the ledger of a drawn yard has all of its worst tank's liters" {
  set_time_limit(2m)

  // Their worst tanks cross no wall, one, two and seven.
  yard = drawn_yard(each(7, 1, 9, 0))
  worst = Survey(yard).trials[0]
  tab = open_yard(yard)
  for progress in [350, 1_000] {
    tab.type("How far the leak has got", "{progress}")
    amounts = ledger_liters(tab)
    expect amounts[..amounts.size - 1].sum() == worst.tank.contents()
  }
}
