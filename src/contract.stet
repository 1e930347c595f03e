// A service contract, and what it earned in each month. Only this module can change one.
import maps
import time { Date, YearMonth }
import server/store
import ./earning { Cents, Refit, Sale }

// What a contract earned in one month. It's negative only if a cancellation reverses earnings.
pub type Amount = Int where -10_000_000_000 <= it <= 10_000_000_000

// `booked_in` is the month whose close settles it.
pub data Cancellation { date: Date, refund: Cents, booked_in: YearMonth }

pub type Contract {
  pub readonly line: Text,
  pub readonly sale: Sale,
  pub readonly curve_effective: Date,  // Which of the line's curves `sale` has.
  pub readonly booked_in: YearMonth,   // The first month whose close takes it in.
  pub readonly earned: Map<YearMonth, Amount> = Map(),
  pub readonly cancellation: Cancellation? = none,
}
  // A contract's earned total never exceeds its price.
  claim 0 <= maps.sum(@earned, amount => amount) <= @sale.price
  // A refund is the price minus what the curve at sale had earned by the cancellation date.
  claim if @cancellation is some(canceled) {
    canceled.date >= @sale.sold_on and canceled.refund == @sale.refund_on(canceled.date)
  }

pub Contract is Equal
pub Contract is store.Row

pub fn Contract.new(
  take line: Text,
  take sale: Sale,
  curve_effective: Date,
  booked_in: YearMonth,
) -> Contract {
  Contract { line, sale, curve_effective, booked_in }
}

// Whether this has all that `earlier` had, and only adds to it.
pub fn Contract.continues(self, earlier: Contract) -> Bool {
  @line == earlier.line
    and @sale == earlier.sale
    and @curve_effective == earlier.curve_effective
    and @booked_in == earlier.booked_in
    and every month, amount in earlier.earned { @earned.get(month) == some(amount) }
    and (earlier.cancellation is none or @cancellation == earlier.cancellation)
}

pub fn Contract.total_earned(self) -> Cents {
  claim result == maps.sum(@earned, amount => amount)

  Int(maps.sum(@earned, amount => amount))
}

pub type CancelError = already_canceled | before_sale

// What canceling on `date` would refund.
pub fn Contract.quote_refund(self, date: Date) -> Cents {
  if @cancellation is not none { fail CancelError.already_canceled }
  if date < @sale.sold_on { fail CancelError.before_sale }

  @sale.refund_on(date)
}

// This leaves `earned` alone. The close of `booked_in` settles it.
pub fn Contract.cancel(edit self, date: Date, booked_in: YearMonth) {
  // Nobody is refunded twice, and everyone else may cancel.
  claim succeeds == (old @cancellation is none and date >= @sale.sold_on)
  claim if succeeds {
    @cancellation?.date == date and @cancellation?.booked_in == booked_in
  }

  claim identical(self, Contract { ..old self, cancellation: @cancellation })
  claim if fails { identical(self, old self) }

  @cancellation = Cancellation { date, refund: @quote_refund(date), booked_in }
}

// The refund that the close of `month` settles, if there is one.
pub fn Contract.refund_in(self, month: YearMonth) -> Cents? {
  canceled = try @cancellation
  if canceled.booked_in == month { canceled.refund } else { none }
}

// The refund, once a close has settled it, and until then 0.
pub fn Contract.settled_refund(self) -> Cents {
  if @cancellation is some(canceled) and @earned.has(canceled.booked_in) {
    canceled.refund
  } else {
    0
  }
}

// Whether the close of `month` has yet to post this contract. It's in every month's schedule from
// the one that it's booked in until it's fully earned, and for the last time when it's canceled.
pub fn Contract.is_due(self, month: YearMonth) -> Bool {
  if month < @booked_in or @earned.has(month) { return false }
  if @cancellation is some(canceled) and canceled.booked_in <= month {
    return canceled.booked_in == month
  }

  month == @booked_in or @total_earned() < @sale.price
}

// Records what the contract earned in `month`, and returns that. It's whatever brings the total up
// to date, so a sale that was reported late catches up in its first month, and a cancellation
// leaves the seller with exactly what wasn't refunded.
pub fn Contract.post(edit self, month: YearMonth, refits: [Refit]) -> Amount {
  require not @earned.has(month)

  claim @earned.get(month) == some(result)
  claim result == @total_earned() - (old self).total_earned()
  claim every other: YearMonth {
    other == month or @earned.get(other) == (old @earned).get(other)
  }

  claim if @cancellation is some(canceled) and canceled.booked_in == month {
    @total_earned() + canceled.refund == @sale.price
  } else {
    @total_earned() == @sale.earned_through(month, refits)
  }

  claim identical(self, Contract { ..old self, earned: @earned })

  total = match @refund_in(month) {
    some(refund) => @sale.price - refund
    none => @sale.earned_through(month, refits)
  }

  amount = total - @total_earned()
  @earned[month] = amount
  amount
}
