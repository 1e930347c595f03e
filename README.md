# Warranty Revenue Curves

This HTTP service keeps the books for one seller of extended service contracts on appliances. A
customer pays up front, but the seller may count that money as earned only as the risk of claims
passes. The service works out what each contract earns in each month, exports that for the ledger,
and gives the refund when a customer cancels.

## How it works
Three teams use it. Each makes its own kind of change, and all of them may read everything. Every
amount is in whole cents.

**Actuaries upload a curve** for each product line, such as washers. Its nth number is the share of
a contract's lifetime claims that's expected in its first n months, in parts per million. The
numbers never decrease, and end at one million. So on `[100000, 400000, 800000, 1000000]`, a
contract has earned 10% of its price after one month, 40% after two, 80% after three and all of it
after four.

A **refit** is a later curve for the same line. It changes how the line's contracts earn the rest of
their price, from the month in which it takes effect. It never changes an earlier month.

**Sales staff record and cancel contracts.** A contract is stored with the curve that was in force
on the day of its sale. Canceling it refunds the price, less what that curve had earned by the
cancellation's date, whatever has been refitted since.

**Finance closes each month** once it has ended, in order, beginning with that of the earliest sale.
A close records what each contract earned, and those figures never change. They make up the month's
**schedule**. A month is **open** until its close, or a later month's, begins.

A sale or a cancellation is **booked** in the month whose close takes it in. That's the month of its
own date, if it's still open. One that's reported later than that is booked in the first open month.

## Running it
Build the server with `stet build`, and start it. Each team has a list of `name:token` pairs,
separated by commas. For real use, put long random tokens in place of these.

    export ACTUARY_TOKENS=ann:example-actuary-token
    export SALES_TOKENS=sam:example-sales-token
    export FINANCE_TOKENS=fay:example-finance-token
    tmp/main

It listens on `HOST` and `PORT` (127.0.0.1:8080), and keeps its data in `DATA` (data/). A close saves
its place after every `CLOSE_BATCH` contracts (500). If that isn't from 1 to 1,000, the server
doesn't start.

In another terminal, upload a curve, sell a contract for 12000 cents, and close January. The close
runs in the background, so give it a second.

    as() { token=example-$1-token; route=$2; shift 2; curl -s -H "Authorization: Bearer $token" -H 'Content-Type: application/json' "127.0.0.1:8080$route" "$@"; echo; }
    as actuary /lines/washers/curves/2026-01-01 -X PUT -d '{"cumulative_ppm": [100000, 400000, 800000, 1000000]}'
    as sales /contracts -d '{"id": "W-1", "line": "washers", "price_cents": 12000, "sold_on": "2026-01-01"}'
    as finance /months/2026-01/close -X POST; sleep 1
    as finance /months/2026-01/schedule.csv

The last command prints January's schedule:

    month,contract,line,price_cents,earned_cents,refund_cents,earned_to_date_cents,unearned_cents
    2026-01,W-1,washers,12000,1200,0,1200,10800

## Reading a schedule
A schedule has a row for each contract that's booked in the month, still has something to earn, or
has its cancellation booked in the month. The rows are in order of id.

| Column | What it is |
|-|-|
| `month` | The month that was closed |
| `contract`, `line` | The contract's id and its product line |
| `price_cents` | What the customer paid |
| `earned_cents` | What the contract earned in this month. It's negative if a cancellation takes back earlier earnings |
| `refund_cents` | The refund, if a cancellation is booked in this month, and otherwise 0 |
| `earned_to_date_cents` | What it has earned in this month and all earlier ones |
| `unearned_cents` | The price, less what's earned to date and the refund |

## Reading a rollforward
A **rollforward** shows how each line's unearned revenue moves from month to month, in the past and
the future. To go on with the example, cancel the contract and ask for the year:

    as sales /contracts/W-1/cancel -d '{"date": "2026-03-10"}'
    as finance '/rollforward.csv?first=2026-01&last=2026-12'

The contract had run for two whole months and earned 40%, so the refund is 7200:

    month,status,line,opening_cents,sold_cents,earned_cents,refunded_cents,closing_cents,current_cents
    2026-01,closed,washers,0,12000,1200,0,10800,10800
    2026-02,forecast,washers,10800,0,3600,0,7200,7200
    2026-03,forecast,washers,7200,0,0,7200,0,0

| Amount | What it is |
|-|-|
| `opening_cents` | What was unearned at the end of the month before |
| `sold_cents` | The prices of the contracts booked in the month |
| `earned_cents`, `refunded_cents` | The sums of the month's schedule. Earned may be negative |
| `closing_cents` | What's unearned at the month's end |
| `current_cents` | The part of closing that would be earned in the next twelve months, as things stood then |

A line whose amounts are all zero is left out of that month. As JSON, a rollforward is
`{"months": [{"month", "status", "lines", "total"}]}`, where `status` is `closed` or `forecast`. Each
of `lines` has its `line` and these amounts, and `total` has their sums. A report or a preview for a
line that has no curve is 404.

## Routes
| Route | Team | What it does |
|-|-|-|
| `PUT /lines/:line/curves/:effective` | actuaries | Uploads a line's first curve, or a refit, in force from that date |
| `GET /lines/:line/curves` | any | Lists a line's curves |
| `POST /contracts` | sales | Records a sale, with the curve in force on `sold_on` |
| `GET /contracts`, `GET /contracts/:id` | any | Shows contracts, with what each has earned by month |
| `GET /contracts/:id/refund?date=…` | any | Says what canceling on that date would refund |
| `POST /contracts/:id/cancel` | sales | Cancels as of `date`, and gives the refund. That can't be undone |
| `DELETE /contracts/:id` | sales | Removes a sale that was entered by mistake, frees its id, and gives the contract as it was. It's 409 `month_closed` once the close of its `booked_in` month has begun, and otherwise 409 `already_canceled` if it's canceled |
| `POST /months/:month/close` | finance | Closes a month: 202 while that's under way, and 200 once it's done. It goes on by itself after a restart, wherever the clock is moved, and is safe to send again |
| `GET /months`, `GET /months/:month` | any | Shows each close's status and totals. The list also has `next_to_close` |
| `GET /months/:month/schedule.csv` | any | Exports a closed month's whole schedule |
| `GET /rollforward?first=…&last=…` | any | Rolls unearned revenue forward by line, over 1 to 120 months. `&line=…` limits it to one line |
| `GET /rollforward.csv?first=…&last=…` | any | Exports the same rows, without totals |
| `POST /lines/:line/curves/:effective/preview?first=…&last=…` | actuaries | Takes an upload's body, and gives the line's rollforward `before` and `after` it. It saves nothing, and refuses what the upload would |
| `GET /healthz` | no token | Says that the server is ready |

A list takes `limit`, from 1 to 200, and `from`, which is the `next` of the page before. An error is
`{"error": code, "message": text}`.

A write may have an `Idempotency-Key` header. A repeat then gets the first reply and changes
nothing, and a different request under a used key is 409 `key_reused`.
- An upload that's repeated with its key gets its first reply, even if that curve has been replaced.
- A close that's repeated with its key gets its first reply, even a 202. To see it end, ask
  `GET /months/:month`.
- A removal that's repeated with no key removes whichever sale then has that id.
- A sale gets its first reply only while the books have a contract with that id, line, price and
  date. Otherwise it's 409 `sale_removed`, and has to be entered with a new key.

## Limits
**Sizes**
- A curve has up to 1,200 months, and a price is 0 to 10,000,000,000 cents.
- An id or a line's name is up to 100 letters, digits, dots, dashes and underscores, and begins with
  a letter or a digit.
- An idempotency key lasts a day, and a caller may use 100,000 in a day. One more is 429 `too_many`.
- A schedule has no limit on its size. One of over 64 KB is sent in chunks, so if the server stops
  partway, the download breaks off and has to be asked for again.
- The number of contracts is never why a report or a preview is refused, and they have no time
  limit. The reply itself has to fit in a request's 256 MiB, or it's refused with 507. With the
  longest names and 120 months, 3,000 lines fit, and 6,000 fit only as CSV.
- The data is held in memory, and every close adds to it. If memory fills up, a close stays at
  `closing` and the log says why. It goes on once the server is restarted with more. A restart can
  need more memory than the running server did.

**Measurements**
- With five years of closes, 100,000 contracts took 500 MB, and 3 s to close.
- On 100,000 contracts with quarterly refits, a report of 120 months took about 1 s.
- On 2,000,000 contracts, such a report took 5 s, a preview took 9 s, and a schedule took under 2 s.

**Things to watch for**
- `/healthz` is 200 even when nothing can be saved, so watch for failed writes too.
- A first close in the wrong year can't be skipped. If a sale is typed as 0026-01-10 and that month
  is closed, every month from then on has to be closed in turn. So look at `next_to_close` before
  the first close, while the sale can still be removed.
- After a slower refit, a cancellation earns at once all that it doesn't refund. The refund follows
  the curve at sale, so even one of 0 can bring years of revenue into a single month.

## What's proved, and what's only tested
`stet prove` checks the proofs, which hold for every input, and `stet test --scripts` runs the tests,
which try some. src/proofs/README.md says how the proofs fit together, and NOTES.md has the finer
rules that SPEC.md left open.

**Proved of the stored books:**
- A stored curve never decreases, and ends at exactly one million.
- A contract's earned total is never over its price, or below zero.
- Nothing changes or removes an amount that a contract has earned, adds one to a month that isn't
  closing, or changes a closed month's totals.
- A sale is stored with the curve in force on its date, and no later upload changes which curve that
  was.
- A sale or a cancellation is booked in its own month if that's open, and otherwise in the first
  that is.
- A stored refund is the price minus what the curve at sale had earned by the cancellation date, and
  is never negative.
- A cancellation can't be undone, and a contract is refunded at most once: a recorded refund never
  changes, and never leaves the books.
- A sale can be removed only until the close of the month that it's booked in begins, so no schedule
  ever has a sale that's later removed.
- Removing a sale takes out that contract, and changes no other, no curve and no close. A removal
  that's refused changes nothing. A new sale starts with no earnings and no cancellation, whatever
  had its id before.
- A close leaves no contract out. It takes each one that's booked in that month, is still earning,
  or has its cancellation booked in that month, and no other.
- A contract earns what its curve and its line's refits give. In the month that its cancellation is
  booked in, it earns whatever brings its total to its price less its refund. No other month's
  amount can be negative.
- A refit has no effect on earlier months.
- A month's earned total, refunded total and count are those of its contracts.
- No cent is lost or counted twice. Once a cancellation's month is closed, the contract's earnings
  and refund add up to its price, and it never earns again. Any other contract has earned its whole
  price once a close takes it past the end of its curve and of each refit.
- An interrupted close ends with the figures of an uninterrupted one, whatever the size of its
  batches and whatever is recorded meanwhile.

**Proved of the rollforward's figures:**
- Each month has the right status. A line's amounts are the sums over all of its contracts, its row
  is left out only if they're all zero, and the total is the sum of the rows.
- In every row, opening + sold − earned − refunded = closing, which is that line's next opening.
  Current is between zero and closing.
- A closed month's rows have what its close posted as earned and refunded. None of their six amounts
  changes once its close has begun.
- Closing a month changes no month's amounts. So a forecast is what the closes then give, if nothing
  is sold, canceled, removed or refitted in between.

**Where the proofs stop:**
- They trust the library's store: that its tables and indexes do what they say, and that after a
  crash each change is there whole or not at all.
- They hold for books that this build has kept from the start. They don't cover data from an earlier
  build, or data that was edited by hand.
- They say that the figures are right. That you can get them, however many contracts there are, is
  only tested.
- They say what a close has given once it ends, and that later sales can't prolong it. That it does
  run to its end, even after a restart or when the clock is moved, is only tested.
- Each valid curve, sale, cancellation and removal is proved to be accepted. So is the next month's
  close once that month is over, and never sooner. That a route passes on just what was sent and does
  nothing else, that a sale can't be dated in the future, and that the first month to close is no
  earlier than the first sale's, is only tested.

**Checked on every change, and tested:** only the right team makes each kind of change, months close
in order, and a curve changes only after its line's sales and closes. The months' earned totals,
refunded totals and counts, taken together, are also checked against the contracts.

**Only tested:**
- A close comes through shutdowns, crashes, power losses, disk faults and requests that race it.
- A removal outlasts a restart, and isn't made again when it's repeated with its key.
- A write that's repeated with its key gets its first reply, and a sale does so only while it's in
  the books.
- The replies, their pages and the CSV show the right things, and a closed month's schedule stays
  the same.
- A rollforward has the months and lines that were asked for, in order, and has every line if none
  is named. A bad query is refused.
- A preview gives what the upload then does. It runs the upload's own code on a copy of the books.
  The compiler checks that it saves nothing, and that a report doesn't either.
- The proofs' formulas for earnings, refunds and the current amount are those that are given here
  and in NOTES.md. A plain model checks every schedule and total, and rollforwards and previews
  along the way, over three product lines, year ends, leap days, removals, and restarts in the
  middle of a close.
- A report of 120 months on 100,000 contracts takes under 10 s.
- Closes of 200,000 contracts give the right totals, even if the server is killed during one. Their
  time is measured by hand, and a test only limits how often the rules walk over each batch.
- No request needs memory for every contract. slow/large_month.stet, which is run by hand, closes a
  month of 2,000,000, and gets its schedule, its reports and its previews.
- The largest batch of the largest contracts can be saved. slow/long_book.stet, which is run by
  hand, closes all 1,200 months of the longest curve.
