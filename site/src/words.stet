// How the page writes its numbers and names.

pub type Meters = Decimal(2)

pub fn meters(cm: Int) -> Text { "{Meters.units(cm)} m" }

pub fn liters(count: Int) -> Text { "{count.with_commas()} L" }

expect meters(5) == "0.05 m" and meters(1_250) == "12.50 m"
