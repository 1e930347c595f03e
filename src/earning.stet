// How much of a contract's price has been earned by a given time, and what a cancellation refunds.
// Everything here is arithmetic on plain values.
import time { Date }
import ./curve { Curve, million }

// Up to 100 million in whole units, which leaves room to multiply by a share and to add up a book.
pub type Cents = Int where 0 <= it <= 10_000_000_000

// The terms of a contract. `curve` is the one that was in force on `sold_on`.
pub data Sale { price: Cents, sold_on: Date, curve: Curve }

// The customer gets back whatever the curve at sale hadn't earned, so rounding is in their favor.
pub fn Sale.refund_on(self, date: Date) -> Cents {
  require date >= @sold_on

  claim result == @price - @price * @curve.share_at(@sold_on.months_until(date)) / million
  claim 0 <= result <= @price
  claim if date == @sold_on { result == @price }

  @price - @price * @curve.share_at(@sold_on.months_until(date)) / million
}

// Nobody gets more back by waiting.
pub proof fn refund_never_grows(sale: Sale, earlier: Date, later: Date) {
  require sale.sold_on <= earlier <= later

  claim sale.refund_on(later) <= sale.refund_on(earlier)

  curve.share_never_falls(
    sale.curve,
    sale.sold_on.months_until(earlier),
    sale.sold_on.months_until(later),
  )
}
