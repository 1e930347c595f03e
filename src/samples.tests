// Short ways for tests to write values that are known to be valid.
import time { Date, YearMonth }
import ./curve { Curve, Ppm }

// Earns 10%, 30%, 40% and 20% in a contract's first four months.
pub const washers_curve = [100_000, 400_000, 800_000, 1_000_000]

pub fn date(text: Str) -> Date { Date.parse(text) else panic("that isn't a date") }

pub fn curve_of(points: [Int]) -> Curve {
  Curve.of(points.map(point => Ppm.of(point) else panic("that isn't a share")))
    else panic("that isn't a curve")
}

pub fn month_of(text: Str) -> YearMonth { YearMonth.parse(text) else panic("that isn't a month") }
