# Notes

## Open questions
None.

## Rules that must always hold
1. A stored curve never decreases, and ends at exactly one million.
2. A contract never earns more than its price.
3. What a closed month earned never changes, whatever is refitted, sold, canceled or removed
   afterward. Nor do its rows in the rollforward, which agree with its schedule to the cent.
4. A refund is the price minus what the curve in force at sale had earned by the cancellation date.
   It's never negative. A contract is refunded at most once: a recorded refund never changes, and
   never leaves the books.
5. No cent is lost or counted twice: in the end, what a contract earned and what was refunded add up
   to its price.
6. A close that has begun ends, whatever the clock does, and its schedule can then be exported. One
   that's interrupted and rerun gives exactly the figures of an uninterrupted one.
7. In every row of the rollforward, opening + sold − earned − refunded = closing, which is that
   line's next opening. Current is between zero and closing.
8. A forecast is to the cent what the closes then give, if nothing more is recorded. A preview's
   `after` is exactly what the upload then gives. Asking for either changes nothing.
9. Only sales staff remove a sale, and that changes no other contract and no curve. It stays removed
   after a restart, and a new sale with its id inherits nothing from it.
10. A sale that's answered 201 is in the books.

## Other rules
### Curves
- A curve can't be withdrawn. It can be added or replaced only for a date that's after its line's
  last recorded sale and in an open month, or for any date if the line has no sales.
- A backdated curve sets the refund of a sale that was made before the upload but is reported after
  it.
- A refit under a misspelled name starts a new line, and leaves the real one as it was.

### Earning
- Part of a month earns nothing. A contract reaches its curve's point n on the nth monthly
  anniversary of its sale, or on the 1st of the following month if that month has no such day.
- A contract's earned total is rounded down to a cent, so a refund is rounded up.
- A month is earned along the curve that's in force on its last day. After a refit, what's still
  unearned is spread over what's left of the new curve, with no catch-up for earlier months. If
  nothing is left of the new curve, it's all earned at the next anniversary.
- A contract has no term. Only its curves say how long it earns, so a longer or shorter refit
  lengthens or shortens that.

### Sales and cancellations
- Dates are in UTC, and neither a sale nor a cancellation can be dated in the future. A refund can
  be quoted for a future date.
- Sales can go on during a close, which doesn't wait for them to stop.
- A sale that's reported late catches up, in the month that it's booked in, on all that it would
  have earned.
- A cancellation takes effect as its own day begins, however late it's reported. One that's dated on
  the day of the sale refunds the whole price, even years later, and one that's dated after the
  curve at sale has ended refunds nothing.
- If a contract has earned more than its cancellation lets the seller keep, the difference is
  reversed in the month that the cancellation is booked in.
- Removing a sale leaves the books as if it had never been recorded. README.md's two refusals have
  no exceptions, even for a sale that has earned nothing or a cancellation that refunded nothing.

### The rollforward
- A month's current amount ignores any sale or cancellation that's booked later, and any refit that
  takes effect later, even if that's already recorded.
- A month is `closed` if its close, or a later month's, has finished. Any other is a `forecast`,
  which takes in all that's recorded, including refits dated in the future. A month that's being
  closed is a forecast that already has its final amounts.
- An empty `line=` is malformed, and doesn't mean every line.
- A preview is of the line in its path. A `line` in its query has to be well formed, and is
  otherwise ignored.
- A malformed query or curve is 400 even if the line has no curve.
