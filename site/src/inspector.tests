// Selects things and types their sizes, with a mouse and on a touch screen.
import json
import test_tabs { BrowserTab, css }
import ./driving {
  drag, drawn, enter, one_short, open_at_rest, open_yard, phone_width, piece, result, select, swipe,
  verdict,
}
import ./rules/helpers { block, bund, named, tank, yard_of }
import ./rules/item { Item }
import ./rules/yard { Yard }

with test_tabs

test "clicking a tank fails it, and shows its sizes" {
  tab = open_at_rest()
  tab.click(piece("Low wines"))
  expect tab.is_visible("If Low wines fails")
  fields = ["Name", "Diameter (m)", "Height (m)", "East (m)", "South (m)", "Full (%)"]
  expect fields.map(it => tab.value(it)) == ["Low wines", "2.60", "5.60", "8.00", "1.80", "95"]
}

test "a typed height changes the verdict" {
  tab = open_at_rest()
  select(tab, "East wall")
  enter(tab, "Height (m)", "0.5")

  // C gains 0.10 m on 27.68 m².
  expect verdict(tab) == "Spirit vat 1 would lose 3,713 L"
}

test "taking a pump away gives its room back" {
  tab = open_at_rest()
  select(tab, "Tanker pump")
  tab.click("Delete")
  expect verdict(tab) == "Spirit vat 1 would lose 5,937 L" and not tab.is_visible("Name")
}

test "the worst case moves to another tank when the first is emptied" {
  tab = open_at_rest()
  select(tab, "Spirit vat 1")
  enter(tab, "Full (%)", "0")
  expect tab.has_text(css(".verdict"), "The worst case is Low wines, with 1,661 L to spare.")
  expect tab.texts(css(".ledger .line b")) == ["0 L", "0 L", "0 L", "0 L"]
}

test "deleting an outer wall lets the whole tank out" {
  tab = open_at_rest()
  select(tab, "West wall")
  tab.click("Delete")
  expect verdict(tab) == "Spirit vat 1 would lose 57,199 L"
  expect tab.has_text(css(".verdict"), "no walls close it in") and tab.count(css(".puddle")) == 1
}

test "a size that doesn't fit is explained, and the field goes back" {
  tab = open_at_rest()
  select(tab, "Low wines")
  enter(tab, "Diameter (m)", "3.7")
  expect tab.has_text(css(".toast"), "would overlap") and tab.value("Diameter (m)") == "2.60"
  enter(tab, "Full (%)", "101")
  enter(tab, "Height (m)", "")
  enter(tab, "Name", "  ")
  expect drawn(tab, "Low wines") == [670, 50, 260, 260] and tab.is_disabled("Undo")
}

test "a height that's typed in millimeters is refused for being too high" {
  tab = open_at_rest()
  select(tab, "East wall")
  enter(tab, "Height (m)", "600")
  expect tab.has_text(css(".toast"), "East wall can't be more than 30.00 m high.")
}

test "a half-typed entry goes to the item that it was typed for" {
  tab = open_at_rest()
  select(tab, "Feints")
  tab.type("Diameter (m)", "2")
  tab.click(piece("Low wines"))
  expect drawn(tab, "Feints") == [825, 535, 200, 200] and tab.value("Diameter (m)") == "2.60"
}

const on_t = (300, 300)
const on_u = (750, 300)
const on_floor = (550, 100)

fn t_and_u() -> Yard {
  tanks = [
    Item { ..tank(150, 150, 300, 500), name: "T" },
    Item { ..tank(650, 200, 200, 300), name: "U" },
  ]
  yard_of(bund(0, 0, 1_000, 600, 100) + tanks)
}

test "a tank's typed height is taken when the plan is tapped, and is one step to undo" {
  set_time_limit(2m)
  tab = open_yard(t_and_u(), by_touch: true, width: phone_width)
  swipe(tab, on_t, on_t)
  tab.type("Height (m)", "9")
  next = each(on_u, on_floor)
  swipe(tab, next, next)
  expect verdict(tab) == "T would lose 6,760 L" and result(tab) == one_short
  select(tab, "U")
  expect tab.value("Height (m)") == "3.00"
  tab.tap("Undo")
  select(tab, "T")
  expect tab.value("Height (m)") == "5.00" and tab.is_disabled("Undo")
}

test "a tool's typed height is the one that it builds to" {
  set_time_limit(2m)
  tab = open_yard(Yard.empty(), by_touch: true, width: phone_width)
  tab.tap("Bund tool")
  tab.type("Height (m)", "0.3")
  swipe(tab, (800, 450), (800, 450))
  expect tab.texts(css(".wall-height")) == List.filled(4, "0.30 m")
}

// `opener` brings the field up, unless it's T's.
data Entry { field: Text, text: Text, opener: Text? = none }

type Step = on_plan(from: (Int, Int), to: (Int, Int)) | on_control(Text)

// What's saved afterward, and what the page has complained of.
fn outcome(tab: BrowserTab, entry: Entry, step: Step, by_touch: Bool) -> (Text?, List<Text>) {
  tab.store(:local, "yard", json.encode(t_and_u()))
  tab.reload()
  select(tab, "T")
  if entry.opener is some(control) { tab.click(control) }
  tab.type(entry.field, entry.text)
  tab.focus(entry.field)
  match step {
    :on_plan(from, to) => if by_touch { swipe(tab, from, to) } else { drag(tab, from, to) }
    :on_control(control) => if by_touch { tab.tap(control) } else { tab.click(control) }
  }

  (tab.stored(:local, "yard"), tab.texts(css(".toast")))
}

test "whatever is touched next, an entry is taken or refused just as it is with a mouse" {
  set_time_limit(5m)
  tab = open_yard(t_and_u(), by_touch: true)
  height = Entry { field: "Height (m)", text: "9" }
  entries = [
    height,
    Entry { field: "Diameter (m)", text: "7" },
    Entry { field: "Name", text: "Vat" },
    Entry { field: "Rain (mm)", text: "75" },
    Entry { ..height, opener: "Pump tool" },
  ]

  steps: List<Step> = [
    :on_plan(on_u, on_u),
    :on_plan(on_u, (850, 400)),
    :on_control("Wall tool"),
    :on_control("Duplicate"),
    :on_control("Yard"),
  ]
  tries = entries.map(it => (it, Step.on_plan(on_floor, on_floor))) + steps.map(it => (height, it))
  for (entry, step) in tries {
    by_mouse = outcome(tab, entry, step, false)
    expect by_mouse != (json.encode(t_and_u()), []) and outcome(tab, entry, step, true) == by_mouse
  }
}

test "a tank can't be typed partly off its plinth, or off the site" {
  things = [block(:plinth, 100, 100, 300, 300, 30), named("T", tank(150, 150, 200, 300))]
  tab = open_yard(yard_of(bund(0, 0, 1_000, 600, 100) + things))
  (east, message) = each(
    ("3.5", "Plinth and T would partly overlap. Keep things wholly on a plinth or wholly off it."),
    ("199.5", "T has to stay on the site, which is 400 m square."),
  )

  select(tab, "T")
  enter(tab, "East (m)", east)
  expect tab.has_text(css(".toast"), message) and tab.value("East (m)") == "2.50"
  expect drawn(tab, "T") == [150, 150, 200, 200] and tab.is_disabled("Undo")
}
