// The rules that every change to the stored data has to pass.
part of state

pub State is saved_state.Stored {
  // This runs after every change, whichever route or job made it. If a rule is broken, nothing is
  // saved. state.tests breaks each on purpose.
  fn rules(before: State, after: State, edit tx: Tx) {
    // A new table won't compile until it's listed here.
    State { curves: _, contracts: _, closes: _ } = after

    // Three rules are only about contracts that are added or removed. This one walk lets a close
    // skip their three, each of which would add about 5% to its time.
    only_edits = after.contracts.all_changes(before.contracts, (_, was, now) => {
      was is not none and now is not none
    })

    check_history(before, after, only_edits, edit tx)
    check_curves(before, after, edit tx)
    check_sales(before, after, only_edits, edit tx)
    check_closes(before, after, edit tx)

    // These are about all of the rows, so they're proved for every route and job, and never run.
    if not tx.skips_proof {
      proved require if has_curves_in_force(before) { has_curves_in_force(after) }
      proved require if totals_add_up(before) { totals_add_up(after) }
      proved require if has_right_figures(before) { has_right_figures(after) }
      proved require keeps_entries_due(before, after)
      proved require keeps_begun_months(before, after)
    }
  }
}

// What's in the books stays there, apart from a mistaken sale that nothing has come of.
fn check_history(before: State, after: State, only_edits: Bool, edit tx: Tx) {
  // The next two rules imply this one. It stands alone so that loosening either of them can't let a
  // contract be refunded twice.
  refunds_stay = after.contracts.all_changes(before.contracts, (_, was, now) => {
    was?.cancellation is none or now?.cancellation == was?.cancellation
  })

  kept_refunds = tx.keeps_rule("a refund never changes, and never leaves the books", refunds_stay)
  proved require kept_refunds

  edits_only_add = after.contracts.all_changes(before.contracts, (_, was, now) => {
    if was is some(earlier) and now is some(later) { later.continues(earlier) } else { true }
  })

  kept_history =
    tx.keeps_rule("a contract keeps its terms, its earnings and its refund", edits_only_add)
  proved require kept_history

  removals_allowed = only_edits or after.contracts.all_changes(before.contracts, (_, was, now) => {
    if was is some(removed) and now is none { before.allows_removal(removed) } else { true }
  })

  kept_removals =
    tx.keeps_rule("a sale is removed only before its close or cancellation", removals_allowed)
  proved require kept_removals

  posted_by_close = after.contracts.all_changes(before.contracts, (_, was, now) => {
    later = now else return true
    every month, _ in later.earned {
      (was is some(earlier) and earlier.earned.has(month))
        or before.closes.get(month)?.progress is not none
    }
  })

  kept_posting = tx.keeps_rule("a month is posted only during its close", posted_by_close)
  proved require kept_posting

  stays_closed = after.closes.all_old_rows(before.closes, close => close.progress is not none)
  kept_closed = tx.keeps_rule("a closed month stays as it is", stays_closed)
  proved require kept_closed
}

// Who may change a curve, and for which dates.
fn check_curves(before: State, after: State, edit tx: Tx) {
  by_actuary = after.curves.all_changes(before.curves, (_, _, _) => tx.role == Team.actuaries.role)
  tx.guard_rule("only an actuary changes a curve", by_actuary)

  going_forward = after.curves.all_changes(before.curves, ((line, effective), _, _) => {
    not before.has_sale_since(line, effective)
      and (before.stage_of(effective.year_month()) is :open or not before.has_sales(line))
  })

  tx.guard_rule("a curve changes only after its line's sales and closes", going_forward)
}

// Who may record a sale or a cancellation, and how it's stored.
fn check_sales(before: State, after: State, only_edits: Bool, edit tx: Tx) {
  by_sales = after.contracts.all_changes(before.contracts, (_, was, now) => {
    tx.role == Team.sales.role
      or (was is some(earlier)
        and now is some(later)
        and earlier.cancellation == later.cancellation)
  })

  tx.guard_rule("only sales add, cancel or remove a contract", by_sales)

  has_curve = only_edits or after.contracts.all_changes(before.contracts, (_, was, now) => {
    was is not none or (now is some(new) and after.gives_curve_of(new))
  })

  kept_curve = tx.keeps_rule("a sale has the curve in force on its date", has_curve)
  proved require kept_curve

  sale_booked = only_edits or after.contracts.all_changes(before.contracts, (_, was, now) => {
    was is not none or (now is some(new) and before.allows_booking(new.sale.sold_on, new.booked_in))
  })

  kept_sale_booked = tx.keeps_rule("a sale is booked in the first open month", sale_booked)
  proved require kept_sale_booked

  cancellation_booked = after.contracts.all_changes(before.contracts, (_, was, now) => {
    if was?.cancellation is not none { return true }
    canceled = now?.cancellation else return true
    before.allows_booking(canceled.date, canceled.booked_in)
  })

  kept_cancellation_booked =
    tx.keeps_rule("a cancellation is booked in the first open month", cancellation_booked)
  proved require kept_cancellation_booked
}

// Who may begin a close and when, and that its totals follow the contracts.
fn check_closes(before: State, after: State, edit tx: Tx) {
  begun_properly = after.closes.all_changes(before.closes, (month, was, _) => {
    was is not none
      or (tx.role == Team.finance.role
        and before.next_to_close() == month
        and before.month_being_closed() is none)
  })

  tx.guard_rule("finance closes one month at a time, in order", begun_properly)

  totals_match = after.contracts.total_change(before.contracts, contract => contract.total_earned())
    == after.closes.total_change(before.closes, close => close.earned)
  tx.guard_rule("the months' totals add up to what the contracts earned", totals_match)

  refunds_match = after.contracts.total_change(
    before.contracts,
    contract => contract.settled_refund(),
  ) == after.closes.total_change(before.closes, close => close.refunded)
  tx.guard_rule("the months' refunds add up to what the contracts were refunded", refunds_match)

  counts_match = after.contracts.total_change(before.contracts, contract => contract.earned.size)
    == after.closes.total_change(before.closes, close => close.contracts)
  tx.guard_rule("the months count each contract that they post, once", counts_match)
}

// The rules check a sale's curve, a booking and a removal by these three, and not by the lookups
// that the routes use, so that one slip can't pass both.
fn State.gives_curve_of(self, contract: Contract) -> Bool {
  claim result == @is_in_force(
    contract.line, contract.curve_effective, contract.sale.curve, contract.sale.sold_on,
  )

  (effective, sold_on) = (contract.curve_effective, contract.sale.sold_on)
  keys = @curves.all().under(contract.line).keys()
  @curves.get((contract.line, effective)) == some(contract.sale.curve)
    and effective <= sold_on
    and keys.all(((_, other)) => other <= effective or other > sold_on)
}

fn State.allows_booking(self, date: Date, month: YearMonth) -> Bool {
  claim result == @is_first_open(month, date)

  follows_a_close = month.plus_months(-1) is some(previous) and @closes.has(previous)
  later = @closes.all().from(month).keys()
  is_open = later.is_empty()
  prove if later.first() is some(begun) {
    begun >= month and @closes.row(begun) is some(close) and @closes.entries().has((begun, close))
  }

  prove is_open == @is_open(month)
  prove if is_open and month.plus_months(-1) is some(previous) {
    follows_a_close == not @is_open(previous)
  }

  is_open and (month == date.year_month() or (month > date.year_month() and follows_a_close))
}

fn State.allows_removal(self, contract: Contract) -> Bool {
  claim result
    == (contract.earned.is_empty()
      and contract.cancellation is none
      and @is_open(contract.booked_in))

  later = @closes.all().from(contract.booked_in).keys()
  prove if later.first() is some(begun) {
    begun >= contract.booked_in
      and @closes.row(begun) is some(close)
      and @closes.entries().has((begun, close))
  }

  contract.earned.is_empty() and contract.cancellation is none and later.is_empty()
}
