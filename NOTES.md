# Notes

## Open questions
SPEC.md is silent on each of these. The program does what the answer says.
1. **What if a refit has earned more than a cancellation lets the seller keep?** The refund follows
   the curve at sale, and closed months can't change, so the difference is reversed as a *negative*
   amount in the first month that's still open.
2. **Does part of a month earn anything?** No. A curve has a point for each month, and nothing is
   assumed between them. A contract reaches point n on the nth monthly anniversary of its sale, or on
   the 1st of the following month if that month has no such day.
3. **Does a refit apply to contracts that were already sold?** Yes, from the month in which it takes
   effect. What's still unearned is spread over what's left of the new curve, with no catch-up for
   earlier months. If nothing is left of the new curve, it's all earned at the next anniversary.
4. **Does a contract have a term?** Only its curves say how long it earns, so a longer or shorter
   refit lengthens or shortens that.
5. **Who may do what?** One server keeps one seller's books. Actuaries upload curves, sales staff
   record sales and cancellations, and finance closes months. All of them may read everything.
6. **Can a mistyped sale be corrected?** No. Canceling it as of its own date earns nothing, but the
   ledger then shows a refund of its whole price, and its id stays taken. If nothing has been closed
   yet, a year that's too early also makes finance close every month from then.
7. **Can a mistaken curve be withdrawn?** No. It can be replaced, but only until a sale or a close
   reaches its date. A refit under a misspelled name starts a new line, and leaves the real one as
   it was.
8. **How far back may things be dated?** A cancellation may go back to the day of the sale, and so
   refund the whole price years later. A curve may go back as far as the rules below allow, and then
   sets the refund of a sale that was made before the upload but is reported after it.

## Rules that must always hold
1. A stored curve never decreases, and ends at exactly one million.
2. A contract never earns more than its price.
3. What a closed month earned never changes, whatever is refitted, sold or canceled afterward.
4. A refund is the price minus what the curve in force at sale had earned by the cancellation date.
   It's never negative, and nobody is refunded twice.
5. No cent is lost or counted twice: in the end, what a contract earned and what was refunded add up
   to its price.
6. A close that's interrupted and rerun gives exactly the figures of an uninterrupted one.

## Other rules
- Dates are in UTC, and neither a sale nor a cancellation can be dated in the future.
- A curve can be added or replaced only for a date after its line's last recorded sale, so the curve
  that was in force at a sale never changes.
- A refit can't be dated in a month whose close has begun, unless its line has no sales yet.
- A month is earned along the curve that's in force on its last day.
- Months close in order, from that of the earliest sale, and only once they've ended.
- Sales can go on during a close, which doesn't wait for them to stop.
- A sale that's reported after its month's close has begun is booked in the first open month, where
  it catches up on all that it would have earned.
- A cancellation that's reported that late is settled in the first open month too, and its refund is
  still as of its own date.
- A cancellation takes effect as its day begins, and can't be undone. One on the day of the sale
  refunds the whole price, and one after the curve at sale has ended refunds nothing.
- A contract's earned total is rounded down to a cent, so a refund is rounded up.
