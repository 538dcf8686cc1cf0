// Ticks tanks as out of service.
import json
import test_tabs { BrowserTab, css }
import ./driving {
  bunds, choose_from_menu, drag, drawn, enter, leak_answers, one_short, open_at_rest, open_file,
  open_yard, passed, piece, result, select, verdict, working,
}
import ./rules/helpers { bund, named, tank, yard_of }
import ./rules/item { Item }
import ./rules/samples {
  big_and_little, drained, eight_tanks, loose, mine_in_a_site, old_vat_and_little, out_of_service,
}

with test_tabs

const tick = "Out of service"

fn toggle(tab: BrowserTab, name: Str) {
  select(tab, name)
  tab.click(tick)
}

fn is_ticked(tab: BrowserTab, name: Str) -> Bool {
  select(tab, name)
  tab.is_checked(tick)
}

test "only a tank has the tick, and a new one's is off" {
  tab = open_at_rest()
  toggle(tab, "Feints")
  for name in ["East wall", "Vat 1 plinth", "Tanker pump"] {
    select(tab, name)
    expect tab.value("Name") == name and tab.count(css(".inspector [type=checkbox]")) == 0
  }

  tab.press("t")
  tab.click("Place it for me")
  expect not is_ticked(tab, "Tank 5") and is_ticked(tab, "Feints")
}

test "a tick is undone and redone in one step, and is someone's own work" {
  tab = open_at_rest()
  toggle(tab, "Feints")
  tab.press("ctrl+z")
  expect not tab.is_checked(tick) and tab.is_disabled("Undo")
  tab.click("Redo")
  choose_from_menu(tab, "Start an empty yard")
  tab.click("Cancel")
  expect tab.is_checked(tick)
  tab.click(tick)
  tab.reload()
  expect not is_ticked(tab, "Feints")
}

test "a tick is kept by a reload, a move, a new name, a duplicate and a saved file" {
  tab = open_yard(yard_of(old_vat_and_little()))
  toggle(tab, "Old vat")
  tab.reload()
  drag(tab, (150, 150), (200, 250))
  enter(tab, "Name", "Relic")
  tab.click("Duplicate")
  choose_from_menu(tab, "Start an empty yard")
  tab.click("Save and replace")
  open_file(tab, tab.downloads()[0].text())
  expect drawn(tab, "Relic") == [50, 100, 300, 300]
  expect ["Relic", "Tank 3", "Little"].map(it => is_ticked(tab, it)) == [true, true, false]
}

test "a yard from before the tick has none, from a file or from the browser" {
  old_file = json.encode(yard_of(old_vat_and_little())).replace(`,"is_out_of_service":false`, "")
  expect not old_file.contains("service")
  tab = open_at_rest()
  if each(true, false) { open_file(tab, old_file) } else { tab.store(:local, "yard", old_file) }
  tab.reload()
  expect not is_ticked(tab, "Old vat") and not is_ticked(tab, "Little")
}

test "a tick changes nothing in the verdict's answer, the table or the ledger" {
  tab = open_at_rest()
  if each(false, true) { tab.click("Raise 1 wall to 0.59 m") }
  select(tab, "Spirit vat 1")
  before = leak_answers(tab)
  tab.click(tick)
  expect before.size >= 5 and tab.is_checked(tick) and leak_answers(tab) == before
}

test "the tick can be reached on a phone or in a narrow window, and doesn't move the plan" {
  tab = open_at_rest()
  tab.resize(each(320, 961, 1_366), 740)
  plan = tab.bounding_box(css("#plan"))
  toggle(tab, "Feints")
  expect tab.is_checked(tick) and tab.bounding_box(css("#plan")) == plan
  expect not tab.overflows_horizontally(css(".workbar"))
  expect not tab.overflows_horizontally(css("html"))
}

fn left_out(tab: BrowserTab) -> Text {
  tab.texts(css(".design .left-out")).join("").replace("Out of service, and so left out: ", "")
}

test "a tank that's out of service has no test leak, but still takes up room" {
  tab = open_yard(yard_of(old_vat_and_little()))
  enter(tab, "Rain (mm)", "75")
  enter(tab, "Freeboard (m)", "0.25")
  toggle(tab, "Old vat")
  expect bunds(tab)
    == ["Bund A 24,831 L spare. Its worst tank is Little. Its outer walls need 0.54 m."]
  expect result(tab) == passed and left_out(tab) == "Old vat."
  expect tab.has_text(css(".verdict"), "2 tanks tried, all held")
  expect tab.has_text(
    css(".verdict"),
    "43,506 L to spare. Its outer walls need be no higher than 0.18 m",
  )

  tab.click("Undo")
  expect bunds(tab)
    == ["Bund A 735 L short. Its worst tank is Old vat. Its outer walls need 1.02 m."]
  expect result(tab) == one_short and left_out(tab) == "" and not tab.is_checked(tick)
}

test "a ticked tank adds nothing to the share of all tanks" {
  var items = eight_tanks()
  for edit item in items[9..] { item.percent_full = 0 }
  tab = open_yard(yard_of(items))
  tab.click(css(".bund summary"))
  expect bunds(tab) == ["Bund A 4,845 L short. Its worst tank is T1. Its outer walls need 0.78 m."]
  for name in ["T6", "T7"] { toggle(tab, name) }
  expect working(tab)[2..]
    == ["Test leak, 25% of 56,544 L in all tanks no larger −14,136 L", "Short 133 L"]
  expect tab.is_visible("Raise 4 walls to 0.61 m")
  toggle(tab, "T8")
  expect working(tab)[2] == "Test leak, 25% of 47,120 L in all tanks no larger −11,780 L"
  expect bunds(tab) == ["Bund A 2,223 L spare. Its worst tank is T1. Its outer walls need 0.53 m."]
  expect left_out(tab) == "T6, T7, T8."
}

test "neither a ticked tank nor its duplicate is named as in no bund" {
  tab = open_yard(yard_of(big_and_little() + [Item { ..drained(loose(2_100)), name: "Spare" }]))
  expect result(tab) == "Design check failed: 1 tank is in no bund."
  expect tab.has_text(css(".design"), "In no bund")
  toggle(tab, "Spare")
  expect bunds(tab)
    == ["Bund A 12,293 L spare. Its worst tank is Big. Its outer walls need 0.79 m."]
  expect result(tab) == passed and left_out(tab) == "Spare."
  expect not tab.has_text(css(".design"), "In no bund") and tab.count(css(".ranking tbody tr")) == 3
  tab.click("Duplicate")
  expect result(tab) == passed and left_out(tab) == "Spare, Tank 4."
}

test "a bund with no tank in service isn't listed, and with none left the check has no result" {
  var items = mine_in_a_site() + [loose(1_000)]
  items[8].percent_full = 0
  tab = open_yard(yard_of(items))
  expect bunds(tab)[0].starts_with("Bund B 3,968 L short.")
  toggle(tab, "Mine")
  expect bunds(tab)
    == ["Bund A 25,760 L spare. Its worst tank is Loose. Its outer walls need 0.16 m."]
  expect result(tab) == passed
  select(tab, "Loose")
  tab.click("Delete")
  expect bunds(tab).is_empty() and left_out(tab) == "Mine."
  expect result(tab) == "Design check: there's no tank to check, as all are out of service."
  expect tab.is_visible("Each bund is checked once it has a tank in service.")
}

test "30 names of 40 letters fit a phone, and are all in a print" {
  names = List.filled_by(30, i => "{i}".pad_start(40, fill: 'W'))
  tanks =
    List.filled_by(30, i => Item { ..out_of_service(drained(loose(i * 300))), name: names[i] })
  tab = open_yard(yard_of(tanks))
  tab.resize(320, 740)
  expect is_ticked(tab, names[0]) and left_out(tab) == "{names.join(", ")}."
  expect not tab.overflows_horizontally(css(".design"))
    and not tab.overflows_horizontally(css("html"))
  tab.set_printing(true)
  expect left_out(tab) == "{names.join(", ")}."
}

test "a bund doesn't pass while a ticked tank would spill out of it" {
  tab = open_at_rest()
  toggle(tab, "Spirit vat 1")
  enter(tab, "Share of one tank (%)", "100")
  enter(tab, "Freeboard (m)", "0")
  expect verdict(tab) == "Spirit vat 1 would lose 6,481 L"
  expect result(tab) == "Design check failed: 1 bund falls short, and 1 tank isn't held."
  expect not_held(tab) == "Spirit vat 1 would lose 6,481 L."
  expect left_out(tab) == "Spirit vat 1 (still holds 57,199 L)."

  // Low wines has 1,661 L to spare today, and would hold 1,487 L more if it were full.
  expect bunds(tab) == [
    "Bund A, B, C 6,481 L short. "
      + "Spirit vat 1 is out of service, but 6,481 L of what's in it would get out. "
      + "The worst tank in service is Low wines, at 174 L spare. "
      + "Its outer walls need 0.59 m, with the higher ones left as they are. "
      + "That allows for what's still in Spirit vat 1, which gets no rain or freeboard.",
  ]

  tab.click(css(".bund button"))
  expect result(tab) == "Design check passed, but it leaves out 1 tank that isn't empty."
  tab.click("Undo")
  enter(tab, "Full (%)", "0")
  expect result(tab) == passed and left_out(tab) == "Spirit vat 1."
}

test "a pass owns up to full tanks that it leaves out, in bunds that aren't listed" {
  spare = bund(2_100, 300, 400, 400, 60) + [Item { ..loose(2_100), name: "Spare" }]
  tab = open_yard(yard_of(mine_in_a_site() + [loose(1_000)] + spare))
  for name in ["Mine", "Spare"] { toggle(tab, name) }
  expect result(tab) == "Design check passed, but it leaves out 2 tanks that aren't empty."
  expect left_out(tab) == "Mine (still holds 9,424 L), Spare (still holds 9,424 L)."
  expect bunds(tab)
    == ["Bund A 25,760 L spare. Its worst tank is Loose. Its outer walls need 0.16 m."]
}

test "the plan crosses out just the ticked tanks, failed or not, and in a print" {
  tab = open_at_rest()
  toggle(tab, "Feints")
  select(tab, each("Feints", "Low wines"))
  for is_printing in [false, true] {
    tab.set_printing(is_printing)
    expect tab.count(css(".cross")) == 1 and tab.is_visible(css("[aria-label='Feints'] .cross"))
  }

  expect tab.attribute(piece("Feints"), "aria-description") == "Out of service"
  expect tab.attribute(piece("Low wines"), "aria-description") is none
}

const one_not_held = "Design check failed: 1 tank isn't held."

fn not_held(tab: BrowserTab) -> Text {
  tab.texts(css(".design .not-held")).join("").replace("Not held, and so failing the check: ", "")
}

test "a ticked tank that would lose a liter fails the check, until it's drained" {
  tab = open_yard(
    yard_of(big_and_little() + [Item { ..out_of_service(loose(2_100)), name: "Spare" }])
  )
  for is_printing in [true, false] {
    tab.set_printing(is_printing)
    expect result(tab) == one_not_held and not_held(tab) == "Spare would lose 9,424 L."
    expect bunds(tab)
      == ["Bund A 12,293 L spare. Its worst tank is Big. Its outer walls need 0.79 m."]
  }

  select(tab, "Spare")
  enter(tab, "Full (%)", "0")
  expect result(tab) == passed and not_held(tab) == ""
}

test "a ticked tank that isn't held fails the check, even if it's the only tank" {
  tab = open_yard(yard_of([out_of_service(loose(0))]))
  expect result(tab) == one_not_held and not_held(tab) == "Loose would lose 9,424 L."
  expect tab.count(css(".design-result.fails:not(.idle)")) == 1
}

fn old_in_a_site(site_height: Int) -> List<Item> {
  bund(-200, -200, 2_000, 1_000, site_height)
    + bund(0, 0, 400, 400, 30)
    + [loose(1_000), Item { ..out_of_service(tank(50, 50, 300, 900)), name: "Old" }]
}

test "a ticked tank whose bund isn't listed fails the check, until the site wall holds it" {
  tab = open_yard(yard_of(old_in_a_site(20)))
  expect result(tab) == one_not_held and not_held(tab) == "Old would lose 23,319 L."
  expect tab.texts(css(".bund h3")) == ["Bund A 7,696 L spare"]
  tab.store(:local, "yard", json.encode(yard_of(old_in_a_site(33))))
  expect result(tab) == "Design check passed, but it leaves out 1 tank that isn't empty."
}

test "a check that fails in all three ways counts each, and names every tank outside the bund" {
  var outside = List<Item>()
  for at, name in ["U", "V", "W", "X"] {
    outside.push(Item { ..tank(600 + 300 * at, 100, 200, 300), name, is_out_of_service: at >= 2 })
  }

  tab = open_yard(
    yard_of(bund(0, 0, 400, 400, 50) + [named("T", tank(100, 100, 200, 300))] + outside)
  )
  expect result(tab)
    == "Design check failed: 1 bund falls short, and 2 tanks are in no bund, and 2 tanks aren't held."
  expect tab.texts(css(".design .danger")) == [
    "In no bund, and so failing the check: U, V.",
    "Not held, and so failing the check: W would lose 9,424 L; X would lose 9,424 L.",
  ]
}
