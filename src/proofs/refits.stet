// Which curves a contract is refitted to, said of a plain list of the stored curves.
import time { Date, YearMonth }
import ../curve { Curve }
import ../earning { Refit, Sale }

// A product line, the date from which the curve is in force, and the curve.
pub type CurveRow = ((Text, Date), Curve)

pub spec fn is_refit(row: CurveRow, line: Text, effective: Date, month: YearMonth) -> Bool {
  row.0.0 == line and row.0.1 > effective and row.0.1.year_month() <= month
}

spec fn refit_rows(rows: [CurveRow], line: Text, effective: Date, month: YearMonth) -> [CurveRow] {
  rows.filter(row => is_refit(row, line, effective, month))
}

// The line's curves after the one that took effect on `effective`, up to the end of `month`.
pub spec fn refits_among(
  rows: [CurveRow],
  line: Text,
  effective: Date,
  month: YearMonth,
) -> [Refit] {
  refit_rows(rows, line, effective, month)
    .map(row => Refit { month: row.0.1.year_month(), curve: row.1 })
}

pub spec fn is_sorted_by_key(rows: [CurveRow]) -> Bool { rows.strictly_sorted((a, b) => a.0 < b.0) }

// Rows that are in order, and are just the refits, can only be one list.
pub proof fn are_the_refit_rows(
  found: [CurveRow],
  rows: [CurveRow],
  line: Text,
  effective: Date,
  month: YearMonth,
) {
  require is_sorted_by_key(found), is_sorted_by_key(rows)
  require every row in found { rows.has(row) and is_refit(row, line, effective, month) }
  require every row in rows {
    if is_refit(row, line, effective, month) { found.has(row) }
  }

  claim identical(found, refit_rows(rows, line, effective, month))

  same_members_sorted(found, refit_rows(rows, line, effective, month), (a, b) => a.0 < b.0)
}

// A curve that takes effect after `month` makes no difference to what was earned by its end.
pub proof fn later_curves_dont_count(
  sale: Sale,
  age: Size,
  rows: [CurveRow],
  line: Text,
  effective: Date,
  month: YearMonth,
  later: YearMonth,
) {
  require month <= later, age <= sale.age_leaving(month)

  claim sale.earned_at(age, refits_among(rows, line, effective, later))
    == sale.earned_at(age, refits_among(rows, line, effective, month))

  decreases rows.size

  if rows.last() is some(last) {
    earlier = rows[..rows.size - 1]
    refit = Refit { month: last.0.1.year_month(), curve: last.1 }
    prove every through: YearMonth {
      identical(
        refits_among(rows, line, effective, through),
        refits_among(earlier, line, effective, through)
          + if is_refit(last, line, effective, through) { [refit] } else { [] },
      )
    }

    start = sale.age_entering(refit.month)
    later_curves_dont_count(sale, age, earlier, line, effective, month, later)
    if start < age {
      later_curves_dont_count(sale, start, earlier, line, effective, month, later)
    }
  }
}
