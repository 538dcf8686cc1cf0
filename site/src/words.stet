// How the page writes its numbers and names.
import ./rules/basin { microns_per_cm }
import ./rules/figures { Figure }
import ./rules/item { Flaw, Item, max_height, min_width, site }
import ./rules/remedy { Staying }
import ./rules/surface { Surface }
import ./rules/yard { Refusal }

pub type Meters = Decimal(2)

pub fn meters(cm: Int) -> Text { "{Meters.units(cm)} m" }

pub fn square_meters(square_cm: Int) -> Text { "{(F64(square_cm) / 10_000.0).to_fixed(2)} m²" }

pub fn liters(count: Int) -> Text { "{count.with_commas()} L" }

// A level is rounded up, so that it never looks safer than it is.
pub fn depth(microns: Int) -> Text { meters(microns.ceil_div(microns_per_cm)) }

// Compartments are lettered as a spreadsheet's columns are, by their numbers.
pub fn letter(number: Int) -> Text {
  if number == 0 {
    ""
  } else {
    "{letter((number - 1) / 26)}{Char(u8(65 + (number - 1) % 26))}"
  }
}

// A short name, for a drawing or the middle of a sentence.
pub fn label(surface: Surface) -> Text {
  match surface {
    :open_ground => "the outside"
    :compartment(number) => letter(number)
    :top(block, _) => block.kind.label
  }
}

// A full name, for a line of the ledger.
pub fn place(surface: Surface) -> Text {
  match surface {
    :open_ground => "Outside"
    :compartment(number) => "Compartment {letter(number)}"
    :top(block, _) => "On {block.name}"
  }
}

// How a sentence about a height begins.
pub fn outer_walls(staying: Staying) -> Str {
  if staying.inner {
    "If the inner walls stay as they are, the outermost"
  } else {
    "Its outer walls"
  }
}

pub table figure_unit(figure: Figure) -> Str {
  :one_tank or :all_tanks => "%"
  :rain                   => "mm"
  :freeboard              => "m"
}

table figure_steps(figure: Figure) -> Str {
  :one_tank or :all_tanks => "percent"
  :rain                   => "millimeters"
  :freeboard              => "centimeters"
}

// A figure as it's typed, without its unit.
pub fn figure_number(figure: Figure, amount: Int) -> Text {
  if figure == :freeboard { "{Meters.units(amount)}" } else { "{amount}" }
}

// It's none unless the entry is a whole number of the figure's steps.
pub fn read_figure(figure: Figure, entry: Str) -> Int? {
  hundredths = (try Meters.read(entry)).units
  if figure == :freeboard { return hundredths }
  if hundredths % 100 == 0 { hundredths / 100 } else { none }
}

pub fn figure_text(figure: Figure, amount: Int) -> Text {
  space = if figure is :one_tank | :all_tanks { "" } else { " " }
  "{figure_number(figure, amount)}{space}{figure_unit(figure)}"
}

pub fn explain_range(figure: Figure) -> Text {
  (least, most) = (figure_text(figure, figure.least), figure_text(figure, figure.most))
  "{figure.label} has to be from {least} to {most}, in whole {figure_steps(figure)}."
}

pub fn explain(refusal: Refusal) -> Text {
  match refusal {
    :clash(a, b) if is_overhang(a, b) or is_overhang(b, a) =>
      "{a.name} and {b.name} would partly overlap. Keep things wholly on a plinth or wholly off it."
    :clash(a, b) => "{a.name} and {b.name} would overlap."
    :flawed(item, flaw) => "{item.name} {requirement(flaw)}."
  }
}

fn is_overhang(plinth: Item, load: Item) -> Bool {
  plinth.kind == :plinth and load.kind is :tank | :pump
}

fn requirement(flaw: Flaw) -> Text {
  match flaw {
    :too_narrow => "has to be at least {meters(min_width)} across"
    :too_low => "has to be at least {meters(1)} high"
    :too_high => "can't be more than {meters(max_height)} high"
    :off_site => "has to stay on the site, which is {site.width / 100} m square"
    :not_round => "has to be round"
    :too_short => "has to be longer than it is thick"
    :overfilled => "has to be from 0% to 100% full"
  }
}

expect [1, 26, 27].map(letter) == ["A", "Z", "AA"]
expect depth(400_000) == "0.40 m" and depth(400_001) == "0.41 m"
expect meters(5) == "0.05 m" and meters(1_250) == "12.50 m"
