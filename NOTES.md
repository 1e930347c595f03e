# Notes

## Open questions
None.

## Rules that must always hold
1. A stored curve never decreases, and ends at exactly one million.
2. A contract never earns more than its price.
3. What a closed month earned never changes, whatever is refitted, sold, canceled or removed
   afterward.
4. A refund is the price minus what the curve in force at sale had earned by the cancellation date.
   It's never negative. A contract is refunded at most once: a recorded refund never changes, and
   never leaves the books.
5. No cent is lost or counted twice: in the end, what a contract earned and what was refunded add up
   to its price.
6. A close that's interrupted and rerun gives exactly the figures of an uninterrupted one.
7. In every row of the rollforward, opening + sold − earned − refunded = closing, which is that
   line's next opening. Current is between zero and closing.
8. A closed month's rows agree with its schedule to the cent, and never change, whatever is sold,
   canceled, removed or refitted afterward.
9. A forecast is to the cent what the closes then give, if nothing more is recorded. A preview's
   `after` is exactly what the upload then gives. Asking for either changes nothing.
10. Only sales staff remove a sale, and that changes no other contract and no curve.
11. A removed sale stays removed after a restart, and a new sale with its id inherits nothing from
    it.
12. A sale that's answered 201 is in the books.
13. A close that has begun ends, whatever the clock does, and its schedule can then be exported.

## Other rules
- One server keeps one seller's books. Actuaries upload and preview curves, sales staff record,
  cancel and remove sales, and finance closes months. All of them may read everything.
- Dates are in UTC, and neither a sale nor a cancellation can be dated in the future.
- A curve can be added or replaced only for a date after its line's last recorded sale, so the curve
  that was in force at a sale never changes.
- A refit can't be dated in a month whose close has begun, unless its line has no sales yet.
- A month is earned along the curve that's in force on its last day.
- Months close in order, from that of the earliest sale, and only once they've ended.
- Sales can go on during a close, which doesn't wait for them to stop.
- A sale that's reported after its month's close has begun is booked in the first open month, where
  it catches up on all that it would have earned.
- A cancellation that's reported that late is settled in the first open month too, and its refund is
  still as of its own date.
- A cancellation takes effect as its day begins, and can't be undone. One on the day of the sale
  refunds the whole price, and one after the curve at sale has ended refunds nothing.
- A contract's earned total is rounded down to a cent, so a refund is rounded up.
- If a refit has earned more than a cancellation lets the seller keep, the difference is reversed as
  a *negative* amount in the month that the cancellation is booked in.
- Part of a month earns nothing. A contract reaches its curve's point n on the nth monthly
  anniversary of its sale, or on the 1st of the following month if that month has no such day.
- A refit applies to contracts that were already sold, from the month in which it takes effect.
  What's still unearned is spread over what's left of the new curve, with no catch-up for earlier
  months. If nothing is left of the new curve, it's all earned at the next anniversary.
- A contract has no term. Only its curves say how long it earns, so a longer or shorter refit
  lengthens or shortens that.
- A sale can be removed until the close of the month that it's booked in begins, even if it was
  reported late. The books are then as if it had never been recorded, and its id is free.
- Once that close has begun, the sale stays, even if it's mistaken or has earned nothing, and can
  only be canceled. Removing it is 409 `month_closed`, whether or not it's canceled.
- A canceled sale stays too, whatever the cancellation's date or refund. Until that close begins,
  removing it is 409 `already_canceled`.
- A mistaken curve can't be withdrawn. It can be replaced, but only while no sale or close has
  reached its date. A refit under a misspelled name starts a new line, and leaves the real one as it
  was.
- A cancellation may be dated back to the day of the sale, and so refund the whole price years
  later. A curve may go back as far as the rules above allow, and then sets the refund of a sale
  that was made before the upload but is reported after it.

### The rollforward
- A sale counts as sold in the month in which it's booked, even if it was reported late.
- A month's current amount is what its contracts would earn in the next twelve months, as things
  stood at its end. It ignores any sale or cancellation that's booked later, and any refit that
  takes effect later, even if that's already recorded.
- A month is `closed` if its close, or a later month's, has finished. Any other is a `forecast`,
  which takes in all that's recorded, including refits dated in the future. A month that's being
  closed is a forecast that already has its final amounts.
- An empty `line=` is malformed, and doesn't mean every line.
- A preview is of the line in its path. A `line` in its query has to be well formed, and is
  otherwise ignored.
- A malformed query or curve is 400 even if the line has no curve.
