// The stored data, and the rules that every change to it has to pass.
import time { Date, YearMonth }
import server/saved_state { Tx }
import server/store
import ./access { Team }
import ./contract { Contract }
import ./curve { Curve }
import ./earning { Refit }
import ./proofs/balances { keeps_begun_months }
import ./proofs/books { has_curves_in_force, totals_add_up }
import ./proofs/progress { has_right_figures }
import ./proofs/refits { CurveRow, are_the_refit_rows, is_sorted_by_key, is_refit, refits_among }
import ./proofs/reruns { keeps_entries_due }

// A contract's id, or a product line's name. It goes in paths and in the ledger's CSV, so it can't
// hold anything that a spreadsheet would run as a formula.
pub type Code = Text
  where is_code(it),
    "must be 1 to 100 letters, digits, dots, dashes or underscores, and begin with a letter or digit"

fn is_code(text: Str) -> Bool {
  1 <= text.size <= 100
    and (text[0].is_letter() or text[0].is_digit())
    and text.bytes.all(byte => byte.is_letter() or byte.is_digit() or byte is '.' | '-' | '_')
}

// The number of the month that a contract is booked in, and its id. A close takes contracts in this
// order, so any that are recorded once it has begun come after all of its own.
pub type Turn = (Int, Text)

// A proof can follow a walk over turns only if their month is an Int.
pub fn month_number(month: YearMonth) -> Int { month.year * 12 + month.month }

pub fn turn_of(id: Text, contract: Contract) -> Turn { (month_number(contract.booked_in), id) }

pub data ContractIndexes {
  sold_on: store.Index<Date>,
  sold_in_line: store.Index<(Text, Date)>,
  turn: store.Index<Turn>,
}

pub ContractIndexes is store.Indexes<Text, Contract> {
  fn add_keys(edit self, id: Text, contract: Contract) {
    @sold_on.add(contract.sale.sold_on)
    @sold_in_line.add((contract.line, contract.sale.sold_on))
    @turn.add(turn_of(id, contract))
  }
}

// How far a close has got. `last_turn` is none until its first batch.
pub data Progress { last_turn: Turn? = none }

// A close that was saved with a `last_id` starts over, and passes by what it has already posted.
pub Progress is store.Row { removed = ["last_id", "resume_at"] }

// A month whose close has begun, with its totals so far. It's closed once `progress` is none.
pub data Close { progress: Progress?, contracts: Int = 0, earned: Int = 0, refunded: Int = 0 }

pub type State {
  // By product line, and the date from which the curve is in force.
  pub curves: store.Table<(Text, Date), Curve> = store.Table(),
  pub contracts: store.Table<Text, Contract, store.InMemory, ContractIndexes> = store.Table(),
  pub closes: store.Table<YearMonth, Close> = store.Table(),
}

pub State is store.Tables

pub const database = saved_state.Database<State>.new()

// Whether `curve` took effect on `effective`, and no other of the line's did between then and
// `date`.
pub spec fn State.is_in_force(self, line: Text, effective: Date, curve: Curve, date: Date) -> Bool {
  @curves.row((line, effective)) == some(curve) and effective <= date and every later: Date {
    if effective < later <= date { @curves.row((line, later)) is none }
  }
}

// Returns the line's curve on `date`, and the date on which it took effect.
pub fn State.curve_in_force(self, line: Text, date: Date) -> (Date, Curve)? {
  claim if result is some((effective, curve)) { @is_in_force(line, effective, curve, date) }
  claim if result is none {
    every earlier: Date {
      if earlier <= date { @curves.row((line, earlier)) is none }
    }
  }

  // A proof can't follow a walk that's narrowed by a date, so this steps over any later curves.
  for row in @curves.all().under(line).reversed() {
    if row.key().1 <= date { return (row.key().1, row.value()) }
  }

  none
}

// Each product line that has a curve, in byte order.
pub fn State.lines(self) -> List<Text> {
  var lines = @curves.all().keys().map(((line, _)) => line)
  lines.dedup()
  lines
}

pub spec fn State.sale_date(self, id: Text, line: Text) -> Date? {
  contract = try @contracts.row(id)
  if contract.line == line { contract.sale.sold_on } else { none }
}

// Each day on which the line had a sale, in order.
pub fn State.sale_days(self, line: Text) -> List<Date> {
  claim every id: Text {
    if @sale_date(id, line) is some(day) { result.has(day) }
  }

  claim result.all_distinct(day => day)

  var days = Set<Date>()
  for row in @contracts.all_by(it => it.sold_in_line).under(line) {
    invariant every id: Text {
      if @sale_date(id, line) is some(day) { days.has(day) or _rest.rows_left().has(id) }
    }

    days.add(row.value().sale.sold_on)
  }

  days.keys()
}

fn State.last_sale(self, line: Text) -> Date? {
  claim result is none or any id: Text { @sale_date(id, line) == result }
  claim every id: Text {
    if @contracts.row(id) is some(contract) and contract.line == line {
      result is some(last) and contract.sale.sold_on <= last
    }
  }

  latest = @contracts.all_by(it => it.sold_in_line).under(line).reversed().limit(1).values()
  prove every contract in latest { contract.line == line }
  latest.first().map(contract => contract.sale.sold_on)
}

pub fn State.has_sale_since(self, line: Text, date: Date) -> Bool {
  claim result == any id: Text { @sale_date(id, line) is some(sold_on) and sold_on >= date }

  @last_sale(line) is some(last) and last >= date
}

// The line's curves after the one that took effect on `effective`, up to the end of `month`.
pub fn State.refits(self, line: Text, effective: Date, month: YearMonth) -> List<Refit> {
  claim identical(result, refits_among(@curves.entries(), line, effective, month))

  var rows = List<CurveRow>()
  for row in @curves.all().under(line).reversed() {
    invariant every (key, curve) in rows {
      identical(@curves.row(key), some(curve))
        and is_refit((key, curve), line, effective, month)
        and not _rest.rows_left().has(key)
    }

    invariant every j in 0..rows.size {
      every i in 0..j { rows[j].0 < rows[i].0 }
    }

    invariant every key: (Text, Date) {
      if _rest.rows_left().has(key) {
        every (done, _) in rows { key < done }
      }
    }

    invariant every key: (Text, Date) {
      if @curves.row(key) is some(curve) and is_refit((key, curve), line, effective, month) {
        _rest.rows_left().has(key) or rows.has((key, curve))
      }
    }

    key = row.key()
    if key.1 <= effective { break }
    if key.1.year_month() <= month { rows.push((key, row.value())) }
  }

  prove every row in @curves.entries() {
    if is_refit(row, line, effective, month) { rows.has(row) }
  }

  prove every row in rows { @curves.entries().has(row) }
  rows.reverse()
  prove is_sorted_by_key(rows)
  prove is_sorted_by_key(@curves.entries())
  proof are_the_refit_rows(rows, @curves.entries(), line, effective, month)
  rows.map((((_, date), curve)) => Refit { month: date.year_month(), curve })
}

// A month is open until its close, or a later month's, has begun.
pub spec fn State.is_open(self, month: YearMonth) -> Bool {
  every (begun, _) in @closes.entries() { begun < month }
}

fn State.latest_close(self) -> YearMonth? {
  claim if result is some(latest) { @closes.row(latest) is not none }
  claim every month: YearMonth {
    if @closes.row(month) is not none { result is some(latest) and month <= latest }
  }

  @closes.all().reversed().first().map(row => row.key())
}

fn month_after(month: YearMonth) -> YearMonth {
  claim month.months_until(result) == 1

  month.plus_months(1) else panic("a month has ended before it's closed")
}

// The month after the latest close, or else that of the earliest sale. It's none until something
// has been sold.
pub fn State.next_to_close(self) -> YearMonth? {
  claim if result is some(next) { @is_open(next) }
  claim if any begun: YearMonth { @closes.row(begun) is not none } {
    result is some(next) and any latest: YearMonth {
      @closes.row(latest) is not none and latest.months_until(next) == 1
    }
  } else {
    every id: Text {
      if @contracts.row(id) is some(contract) {
        result is some(next) and next <= contract.sale.sold_on.year_month()
      }
    }
  }

  if @latest_close() is some(latest) { return month_after(latest) }

  earliest = @contracts.all_by(it => it.sold_on).limit(1).values()
  earliest.first().map(contract => contract.sale.sold_on.year_month())
}

pub fn State.month_in_progress(self) -> YearMonth? {
  latest = try @latest_close()
  if @closes.get(latest)?.progress is not none { latest } else { none }
}

// Whether the close of `month`, or of a later month, has finished.
pub fn State.has_finished_close_since(self, month: YearMonth) -> Bool {
  claim result == any later: YearMonth {
    later >= month and @closes.row(later) is some(close) and close.progress is none
  }

  @closes.all().from(month).values().any(close => close.progress is none)
}

// Whether `month` is the first that's open, counting from that of `date`.
pub spec fn State.is_first_open(self, month: YearMonth, date: Date) -> Bool {
  month >= date.year_month() and @is_open(month) and every earlier: YearMonth {
    if date.year_month() <= earlier < month { not @is_open(earlier) }
  }
}

// The month whose close takes in something that happened on `date`, and is being recorded now.
// That's its own month, unless that close has already begun.
pub fn State.booking_month(self, date: Date) -> YearMonth {
  claim @is_first_open(result, date)

  month = date.year_month()
  if @latest_close() is some(latest) and month <= latest { month_after(latest) } else { month }
}

// Whether a curve that took effect on `date` would reach into a close that has begun. A line that
// has no sales is in no close, so its history can be loaded at any time.
pub fn State.has_close_since(self, line: Text, date: Date) -> Bool {
  claim result
    == (not @is_open(date.year_month()) and any id: Text { @sale_date(id, line) is not none })

  @booking_month(date) != date.year_month() and @last_sale(line) is not none
}

// Whether the close of `month`, or of a later month, has begun.
pub fn State.has_begun_close_since(self, month: YearMonth) -> Bool {
  claim result == not @is_open(month)

  @latest_close() is some(latest) and month <= latest
}

// The rules check a sale's curve, a booking and a removal by these three, and not by the lookups
// that the routes use, so that one slip can't pass both.
fn State.gives_curve_of(self, contract: Contract) -> Bool {
  claim result == @is_in_force(
    contract.line, contract.curve_effective, contract.sale.curve, contract.sale.sold_on,
  )

  (effective, sold_on) = (contract.curve_effective, contract.sale.sold_on)
  keys = @curves.all().under(contract.line).keys()
  @curves.get((contract.line, effective)) == some(contract.sale.curve)
    and effective <= sold_on
    and keys.all(((_, other)) => other <= effective or other > sold_on)
}

fn State.allows_booking(self, date: Date, month: YearMonth) -> Bool {
  claim result == @is_first_open(month, date)

  follows_a_close = month.plus_months(-1) is some(previous) and @closes.has(previous)
  later = @closes.all().from(month).keys()
  is_open = later.is_empty()
  prove if later.first() is some(begun) {
    begun >= month and @closes.row(begun) is some(close) and @closes.entries().has((begun, close))
  }

  prove is_open == @is_open(month)
  prove if is_open and month.plus_months(-1) is some(previous) {
    follows_a_close == not @is_open(previous)
  }

  is_open and (month == date.year_month() or (month > date.year_month() and follows_a_close))
}

fn State.allows_removal(self, contract: Contract) -> Bool {
  claim result == (contract.earned.is_empty() and @is_open(contract.booked_in))

  later = @closes.all().from(contract.booked_in).keys()
  prove if later.first() is some(begun) {
    begun >= contract.booked_in
      and @closes.row(begun) is some(close)
      and @closes.entries().has((begun, close))
  }

  contract.earned.is_empty() and later.is_empty()
}

fn State.is_closing(self, month: YearMonth) -> Bool { @closes.get(month)?.progress is not none }

pub State is saved_state.Stored {
  // This runs after every change, whichever route or job made it. If a rule is broken, nothing is
  // saved. state.tests breaks each on purpose.
  fn rules(before: State, after: State, edit tx: Tx) {
    // A new table won't compile until it's listed here.
    State { curves, contracts, closes } = after

    history_kept = contracts.all_changes(before.contracts, (_, was, now) => {
      earlier = was else return true
      later = now else return before.allows_removal(earlier)
      later.continues(earlier)
    })

    kept_history =
      tx.keeps_rule("a contract keeps its terms, its earnings and its refund", history_kept)
    proved require kept_history

    refunds_stay = contracts.all_changes(before.contracts, (_, was, now) => {
      was?.cancellation is none or now?.cancellation == was?.cancellation
    })

    kept_refunds = tx.keeps_rule("a refund never changes, and never leaves the books", refunds_stay)
    proved require kept_refunds

    posted_by_close = contracts.all_changes(before.contracts, (_, was, now) => {
      later = now else return true
      every month, _ in later.earned {
        (was is some(earlier) and earlier.earned.has(month)) or before.is_closing(month)
      }
    })

    kept_posting = tx.keeps_rule("a month is posted only during its close", posted_by_close)
    proved require kept_posting

    stays_closed = closes.all_old_rows(before.closes, close => close.progress is not none)
    kept_closed = tx.keeps_rule("a closed month stays as it is", stays_closed)
    proved require kept_closed

    by_actuary = curves.all_changes(before.curves, (_, _, _) => tx.role == Team.actuaries.role)
    tx.guard_rule("only an actuary changes a curve", by_actuary)

    going_forward = curves.all_changes(before.curves, ((line, effective), _, _) => {
      not before.has_sale_since(line, effective) and not before.has_close_since(line, effective)
    })

    tx.guard_rule("a curve changes only after its line's sales and closes", going_forward)

    by_sales = contracts.all_changes(before.contracts, (_, was, now) => {
      tx.role == Team.sales.role
        or (was is some(earlier)
          and now is some(later)
          and earlier.cancellation == later.cancellation)
    })

    tx.guard_rule("only sales add, cancel or remove a contract", by_sales)

    has_curve = contracts.all_changes(before.contracts, (_, was, now) => {
      was is not none or (now is some(new) and after.gives_curve_of(new))
    })

    kept_curve = tx.keeps_rule("a sale has the curve in force on its date", has_curve)
    proved require kept_curve

    sale_booked = contracts.all_changes(before.contracts, (_, was, now) => {
      was is not none
        or (now is some(new) and before.allows_booking(new.sale.sold_on, new.booked_in))
    })

    kept_sale_booked = tx.keeps_rule("a sale is booked in the first open month", sale_booked)
    proved require kept_sale_booked

    cancellation_booked = contracts.all_changes(before.contracts, (_, was, now) => {
      if was?.cancellation is not none { return true }
      canceled = now?.cancellation else return true
      before.allows_booking(canceled.date, canceled.booked_in)
    })

    kept_cancellation_booked =
      tx.keeps_rule("a cancellation is booked in the first open month", cancellation_booked)
    proved require kept_cancellation_booked

    begun_properly = closes.all_changes(before.closes, (month, was, _) => {
      was is not none
        or (tx.role == Team.finance.role
          and before.next_to_close() == month
          and before.month_in_progress() is none)
    })

    tx.guard_rule("finance closes one month at a time, in order", begun_properly)

    totals_match = contracts.total_change(before.contracts, contract => contract.total_earned())
      == closes.total_change(before.closes, close => close.earned)
    tx.guard_rule("the months' totals add up to what the contracts earned", totals_match)

    refunds_match = contracts.total_change(before.contracts, contract => contract.settled_refund())
      == closes.total_change(before.closes, close => close.refunded)
    tx.guard_rule("the months' refunds add up to what the contracts were refunded", refunds_match)

    counts_match = contracts.total_change(before.contracts, contract => contract.earned.size)
      == closes.total_change(before.closes, close => close.contracts)
    tx.guard_rule("the months count each contract that they post, once", counts_match)

    // These are about all of the rows, so they're proved for every route and job, and never run.
    if not tx.skips_proof {
      proved require if has_curves_in_force(before) { has_curves_in_force(after) }
      proved require if totals_add_up(before) { totals_add_up(after) }
      proved require if has_right_figures(before) { has_right_figures(after) }
      proved require keeps_entries_due(before, after)
      proved require keeps_begun_months(before, after)
    }
  }
}
