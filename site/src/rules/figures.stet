// The four figures of the design rule that a yard's bunds are checked against.
import json { Json }

pub table Figure | label: Str           | least: Int | most: Int {
  one_tank       | "Share of one tank"  | 100        | 200
  all_tanks      | "Share of all tanks" | 0          | 100
  rain           | "Rain"               | 0          | 500
  freeboard      | "Freeboard"          | 0          | 100
}

fn Figure.allows(self, amount: Int) -> Bool { @least <= amount <= @most }

// The shares are in percent, the rain in millimeters and the freeboard in centimeters.
pub data Figures { one_tank: Int = 110, all_tanks: Int = 25, rain: Int = 0, freeboard: Int = 10 }
  where Figure.one_tank.allows(one_tank)
    and Figure.all_tanks.allows(all_tanks)
    and Figure.rain.allows(rain)
    and Figure.freeboard.allows(freeboard)

Figures is Json

pub fn Figures.get(self, figure: Figure) -> Int {
  match figure {
    :one_tank => @one_tank
    :all_tanks => @all_tanks
    :rain => @rain
    :freeboard => @freeboard
  }
}

// It's none if the amount is out of range.
pub fn Figures.changed(self, figure: Figure, amount: Int) -> Figures? {
  claim (result is not none) == match figure {
    :one_tank => 100 <= amount <= 200
    :all_tanks | :freeboard => 0 <= amount <= 100
    :rain => 0 <= amount <= 500
  }

  claim if result is some(figures) {
    every it: Figure {
      figures.get(it) == if it == figure { amount } else { @get(it) }
    }
  }

  if not figure.allows(amount) { return none }
  match figure {
    :one_tank => Figures { ..self, one_tank: amount }
    :all_tanks => Figures { ..self, all_tanks: amount }
    :rain => Figures { ..self, rain: amount }
    :freeboard => Figures { ..self, freeboard: amount }
  }
}
