// Lookups of a product line's curves.
part of state

// Whether `curve` took effect on `effective`, and no other of the line's did between then and
// `date`.
pub spec fn State.is_in_force(self, line: Text, effective: Date, curve: Curve, date: Date) -> Bool {
  @curves.row((line, effective)) == some(curve) and effective <= date and every later: Date {
    if effective < later <= date { @curves.row((line, later)) is none }
  }
}

// Returns the line's curve on `date`, and the date on which it took effect.
pub fn State.curve_in_force(self, line: Text, date: Date) -> (Date, Curve)? {
  claim if result is some((effective, curve)) { @is_in_force(line, effective, curve, date) }
  claim if result is none {
    every earlier: Date {
      if earlier <= date { @curves.row((line, earlier)) is none }
    }
  }

  // A proof can't follow a walk that's narrowed by a date, so this steps over any later curves.
  for row in @curves.all().under(line).reversed() {
    if row.key().1 <= date { return (row.key().1, row.value()) }
  }

  none
}

// Each product line that has a curve, in byte order.
pub fn State.lines(self) -> List<Text> {
  var lines = @curves.all().keys().map(((line, _)) => line)
  lines.dedup()
  lines
}

// The line's curves after the one that took effect on `effective`, up to the end of `month`.
pub fn State.refits(self, line: Text, effective: Date, month: YearMonth) -> List<Refit> {
  claim identical(result, refits_among(@curves.entries(), line, effective, month))

  var rows = List<CurveRow>()
  for row in @curves.all().under(line).reversed() {
    invariant every (key, curve) in rows {
      identical(@curves.row(key), some(curve))
        and is_refit((key, curve), line, effective, month)
        and not _rest.rows_left().has(key)
    }

    invariant every j in 0..rows.size {
      every i in 0..j { rows[j].0 < rows[i].0 }
    }

    invariant every key: (Text, Date) {
      if _rest.rows_left().has(key) {
        every (done, _) in rows { key < done }
      }
    }

    invariant every key: (Text, Date) {
      if @curves.row(key) is some(curve) and is_refit((key, curve), line, effective, month) {
        _rest.rows_left().has(key) or rows.has((key, curve))
      }
    }

    key = row.key()
    if key.1 <= effective { break }
    if key.1.year_month() <= month { rows.push((key, row.value())) }
  }

  prove every row in @curves.entries() {
    if is_refit(row, line, effective, month) { rows.has(row) }
  }

  prove every row in rows { @curves.entries().has(row) }
  rows.reverse()
  prove is_sorted_by_key(rows)
  prove is_sorted_by_key(@curves.entries())
  proof are_the_refit_rows(rows, @curves.entries(), line, effective, month)
  rows.map((((_, date), curve)) => Refit { month: date.year_month(), curve })
}
