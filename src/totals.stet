// Control totals: a count of lines, and the sums of their hours and of their cents.
import bytes { Bytes }

pub type Hours = Decimal(2)

// The difference between two of these is also a Totals, whose numbers may be negative.
pub data Totals { lines: Int = 0, hours: Hours = 0, cents: Int = 0 }

pub Totals is Bytes

pub fn Totals.plus(self, other: Totals) -> Totals {
  Totals { lines: @lines + other.lines, hours: @hours + other.hours, cents: @cents + other.cents }
}

pub fn Totals.minus(self, other: Totals) -> Totals {
  Totals { lines: @lines - other.lines, hours: @hours - other.hours, cents: @cents - other.cents }
}

pub fn sum(parts: [Totals]) -> Totals {
  Totals {
    lines: parts.sum(part => part.lines),
    hours: parts.sum(part => part.hours),
    cents: parts.sum(part => part.cents),
  }
}

// The form that the protocol uses, in both directions.
pub Totals is Shown {
  fn text(self) -> Text { "{@lines} {@hours} {@cents}" }
}

expect "{Totals { lines: 2, hours: 7.5, cents: 100 }.minus(Totals { lines: 3, hours: 7.75 })}"
  == "-1 -0.25 100"
