// Which of the stored curves a contract is refitted to, and all of the lemmas about that.
import time { Date, YearMonth }
import ../curve { Curve }
import ../earning { Refit, Sale, refits_through }
import ../state { State }

// A product line, the date from which the curve is in force, and the curve.
pub type CurveRow = ((Text, Date), Curve)

pub spec fn is_refit(row: CurveRow, line: Text, effective: Date, month: YearMonth) -> Bool {
  row.0.0 == line and row.0.1 > effective and row.0.1.year_month() <= month
}

spec fn refit_rows(rows: [CurveRow], line: Text, effective: Date, month: YearMonth) -> [CurveRow] {
  rows.filter(row => is_refit(row, line, effective, month))
}

// The line's curves after the one that took effect on `effective`, up to the end of `month`.
pub spec fn refits_among(
  rows: [CurveRow],
  line: Text,
  effective: Date,
  month: YearMonth,
) -> [Refit] {
  refit_rows(rows, line, effective, month)
    .map(row => Refit { month: row.0.1.year_month(), curve: row.1 })
}

pub spec fn is_sorted_by_key(rows: [CurveRow]) -> Bool { rows.strictly_sorted((a, b) => a.0 < b.0) }

// Rows that are in order, and are just the refits, can only be one list.
pub proof fn are_the_refit_rows(
  found: [CurveRow],
  rows: [CurveRow],
  line: Text,
  effective: Date,
  month: YearMonth,
) {
  require is_sorted_by_key(found), is_sorted_by_key(rows)
  require every row in found { rows.has(row) and is_refit(row, line, effective, month) }
  require every row in rows {
    if is_refit(row, line, effective, month) { found.has(row) }
  }

  claim identical(found, refit_rows(rows, line, effective, month))

  same_members_sorted(found, refit_rows(rows, line, effective, month), (a, b) => a.0 < b.0)
}

// The step of an induction over the rows.
proof fn last_row_adds_its_refit(rows: [CurveRow], line: Text, effective: Date) {
  require not rows.is_empty()

  spec last = rows[rows.size - 1]
  spec refit = Refit { month: last.0.1.year_month(), curve: last.1 }
  claim every month: YearMonth {
    identical(
      refits_among(rows, line, effective, month),
      refits_among(rows[..rows.size - 1], line, effective, month)
        + if is_refit(last, line, effective, month) { [refit] } else { [] },
    )
  }
}

// A curve that takes effect after `month` makes no difference to what was earned by its end.
pub proof fn later_curves_dont_count(
  sale: Sale,
  age: Size,
  rows: [CurveRow],
  line: Text,
  effective: Date,
  month: YearMonth,
  later: YearMonth,
) {
  require month <= later, age <= sale.age_leaving(month)

  claim sale.earned_at(age, refits_among(rows, line, effective, later))
    == sale.earned_at(age, refits_among(rows, line, effective, month))

  decreases rows.size

  if rows.last() is some(last) {
    earlier = rows[..rows.size - 1]
    last_row_adds_its_refit(rows, line, effective)
    start = sale.age_entering(last.0.1.year_month())
    later_curves_dont_count(sale, age, earlier, line, effective, month, later)
    if start < age {
      later_curves_dont_count(sale, start, earlier, line, effective, month, later)
    }
  }
}

// One lookup, for a report's last month, has the refits of each of its months.
pub proof fn earlier_refits(
  rows: [CurveRow],
  line: Text,
  effective: Date,
  month: YearMonth,
  last: YearMonth,
) {
  require month <= last

  claim identical(
    refits_through(refits_among(rows, line, effective, last), month),
    refits_among(rows, line, effective, month),
  )

  decreases rows.size

  if not rows.is_empty() {
    last_row_adds_its_refit(rows, line, effective)
    earlier_refits(rows[..rows.size - 1], line, effective, month, last)
  }
}

// Whether only the curves have changed, and each contract has the refits that it had in every month
// whose close has begun. That's all that the other files need to know of an upload.
pub spec fn changes_only_later_refits(before: State, after: State) -> Bool {
  identical(after, State { ..before, curves: after.curves }) and every month: YearMonth {
    every id: Text {
      if not before.is_open(month) and before.contracts.row(id) is some(contract) {
        identical(
          refits_among(after.curves.entries(), contract.line, contract.curve_effective, month),
          refits_among(before.curves.entries(), contract.line, contract.curve_effective, month),
        )
      }
    }
  }
}

pub proof fn curve_keeps_refits(before: State, after: State, line: Text, effective: Date) {
  require identical(after, State { ..before, curves: after.curves })
  require after.curves.differs_only_at(before.curves, (line, effective))
  require before.is_open(effective.year_month())
    or every id: Text { before.contracts.row(id)?.line != line }

  claim changes_only_later_refits(before, after)
}
