// The figures that a contract has to have in each month. They follow from its terms and its line's
// curves alone, so they can't depend on how a close went.
import time { Date, YearMonth }
import ../contract { Amount, Cancellation, Contract }
import ../earning { Refit, Sale, earnings_never_fall }
import ./refits { CurveRow, later_curves_dont_count, refits_among }

// All of a contract but for what has been posted to it.
pub spec data Terms {
  line: Text,
  sale: Sale,
  curve_effective: Date,
  booked_in: YearMonth,
  cancellation: Cancellation?,
}

pub spec fn terms_of(contract: Contract) -> Terms {
  Terms {
    line: contract.line,
    sale: contract.sale,
    curve_effective: contract.curve_effective,
    booked_in: contract.booked_in,
    cancellation: contract.cancellation,
  }
}

// No close settles a cancellation before one has taken in the sale.
pub spec fn Terms.books_sale_first(self) -> Bool {
  if @cancellation is some(canceled) { canceled.booked_in >= @booked_in } else { true }
}

pub spec fn Terms.refits(self, curves: [CurveRow], month: YearMonth) -> [Refit] {
  refits_among(curves, @line, @curve_effective, month)
}

// What the seller has earned in all as `month` begins.
pub spec fn Terms.total_before(self, curves: [CurveRow], month: YearMonth) -> Int {
  if month <= @booked_in { return 0 }
  if @cancellation is some(canceled) and canceled.booked_in < month {
    return @sale.price - canceled.refund
  }

  @sale.earned_at(@sale.age_entering(month), @refits(curves, month))
}

// The same, once it's over.
pub spec fn Terms.total_after(self, curves: [CurveRow], month: YearMonth) -> Int {
  if month < @booked_in { return 0 }
  if @cancellation is some(canceled) and canceled.booked_in <= month {
    return @sale.price - canceled.refund
  }

  @sale.earned_at(@sale.age_leaving(month), @refits(curves, month))
}

// A contract is in the schedule of the month that it's booked in, of each later one while it has
// something left to earn, and for the last time, of the month that settles its cancellation.
pub spec fn Terms.is_listed(self, curves: [CurveRow], month: YearMonth) -> Bool {
  if @cancellation is some(canceled) and canceled.booked_in <= month {
    return canceled.booked_in == month
  }

  month == @booked_in or (month > @booked_in and @total_before(curves, month) < @sale.price)
}

// Whether `posted` is what the close of `month` has to post, which is none if it isn't listed.
pub spec fn Terms.calls_for(self, curves: [CurveRow], month: YearMonth, posted: Amount?) -> Bool {
  opaque
  match posted {
    some(amount) => @is_listed(curves, month)
      and amount == @total_after(curves, month) - @total_before(curves, month)
    none => not @is_listed(curves, month)
  }
}

// Whether the contract has the right figures for each month before `latest`, and for that one too
// if its close has reached the contract, and has no others.
pub spec fn is_up_to_date(
  contract: Contract,
  curves: [CurveRow],
  latest: YearMonth,
  is_reached: Bool,
) -> Bool {
  opaque
  terms = terms_of(contract)
  total = if is_reached {
    terms.total_after(curves, latest)
  } else {
    terms.total_before(curves, latest)
  }

  contract.total_earned() == total and terms.books_sale_first() and every month: YearMonth {
    if month < latest or (month == latest and is_reached) {
      terms.calls_for(curves, month, contract.earned.get(month))
    } else {
      not contract.earned.has(month)
    }
  }
}

// Nothing is lost or gained between one month and the next.
pub proof fn months_join(terms: Terms, curves: [CurveRow], month: YearMonth, next: YearMonth) {
  require month.months_until(next) == 1

  claim terms.total_before(curves, next) == terms.total_after(curves, month)

  later_curves_dont_count(
    terms.sale,
    terms.sale.age_leaving(month),
    curves,
    terms.line,
    terms.curve_effective,
    month,
    next,
  )
}

// Only the settling of a cancellation takes back what was earned.
pub proof fn only_cancellations_reverse(terms: Terms, curves: [CurveRow], month: YearMonth) {
  require terms.books_sale_first(), terms.cancellation?.booked_in != month

  claim terms.total_before(curves, month) <= terms.total_after(curves, month)

  earnings_never_fall(
    terms.sale,
    terms.sale.age_entering(month),
    terms.sale.age_leaving(month),
    terms.refits(curves, month),
  )
}

// Whether `now` is what the close of `month` makes of `was`.
pub spec fn is_taken_in(
  was: Contract,
  now: Contract,
  curves: [CurveRow],
  month: YearMonth,
) -> Bool {
  if not was.is_due(month) { return identical(now, was) }

  identical(terms_of(now), terms_of(was))
    and now.total_earned() == terms_of(was).total_after(curves, month)
    and now.earned.get(month) is some(amount)
    and amount == now.total_earned() - was.total_earned()
    and every other: YearMonth {
      other == month or now.earned.get(other) == was.earned.get(other)
    }
}

// A close posts the right amount to a contract, and passes it over only if it has nothing to post.
pub proof fn taking_in_is_right(
  was: Contract,
  now: Contract,
  curves: [CurveRow],
  month: YearMonth,
) {
  require is_up_to_date(was, curves, month, false), is_taken_in(was, now, curves, month)

  claim is_up_to_date(now, curves, month, true)

  if was.cancellation?.booked_in != month {
    only_cancellations_reverse(terms_of(was), curves, month)
  }
}

pub proof fn next_month_is_ready(
  contract: Contract,
  curves: [CurveRow],
  month: YearMonth,
  next: YearMonth,
) {
  require is_up_to_date(contract, curves, month, true), month.months_until(next) == 1

  claim is_up_to_date(contract, curves, next, false)

  months_join(terms_of(contract), curves, month, next)
}

// A contract has nothing to show until the month that it's booked in.
pub proof fn unposted_is_up_to_date(
  contract: Contract,
  curves: [CurveRow],
  latest: YearMonth,
  is_reached: Bool,
) {
  require contract.earned.is_empty()
  require latest < contract.booked_in or (latest == contract.booked_in and not is_reached)
  require terms_of(contract).books_sale_first()

  claim is_up_to_date(contract, curves, latest, is_reached)
}

pub proof fn later_cancellation_waits(
  was: Contract,
  now: Contract,
  curves: [CurveRow],
  latest: YearMonth,
  is_reached: Bool,
) {
  require is_up_to_date(was, curves, latest, is_reached), was.cancellation is none
  require now.cancellation is some(canceled)
    and canceled.booked_in > latest
    and canceled.booked_in >= now.booked_in
  require identical(terms_of(now), Terms { ..terms_of(was), cancellation: now.cancellation }),
    identical(now.earned, was.earned)

  claim is_up_to_date(now, curves, latest, is_reached)

  prove every month: YearMonth {
    if month <= latest {
      terms_of(now).calls_for(curves, month, now.earned.get(month))
        == terms_of(was).calls_for(curves, month, now.earned.get(month))
    }
  }
}

pub proof fn later_curve_waits(
  contract: Contract,
  was: [CurveRow],
  now: [CurveRow],
  latest: YearMonth,
  is_reached: Bool,
) {
  require is_up_to_date(contract, was, latest, is_reached)
  require every month: YearMonth {
    if month <= latest {
      identical(terms_of(contract).refits(now, month), terms_of(contract).refits(was, month))
    }
  }

  claim is_up_to_date(contract, now, latest, is_reached)

  prove every month: YearMonth {
    if month <= latest {
      terms_of(contract).calls_for(now, month, contract.earned.get(month))
        == terms_of(contract).calls_for(was, month, contract.earned.get(month))
    }
  }
}
