// How the page writes its numbers and names.
import ./rules/basin { microns_per_cm }

pub type Meters = Decimal(2)

pub fn meters(cm: Int) -> Text { "{Meters.units(cm)} m" }

pub fn square_meters(square_cm: Int) -> Text { "{(F64(square_cm) / 10_000.0).to_fixed(2)} m²" }

pub fn liters(count: Int) -> Text { "{count.with_commas()} L" }

// A level is rounded up, so that it never looks safer than it is.
pub fn depth(microns: Int) -> Text { meters(microns.ceil_div(microns_per_cm)) }

// Compartments are lettered as a spreadsheet's columns are.
pub fn letter(basin: Int) -> Text {
  if basin == 0 {
    ""
  } else {
    "{letter((basin - 1) / 26)}{Char(u8(65 + (basin - 1) % 26))}"
  }
}

expect [1, 26, 27].map(letter) == ["A", "Z", "AA"]
expect depth(400_000) == "0.40 m" and depth(400_001) == "0.41 m"
expect meters(5) == "0.05 m" and meters(1_250) == "12.50 m"
