# Warranty Revenue Curves

An HTTP service that stores service contracts and earns them along failure-emergence curves. A refit
changes recognition only going forward, a cancellation refunds against the curve in force at sale,
and each closed month has a CSV schedule for the ledger. NOTES.md has the rules that SPEC.md left
open.

## Running it
Build it with `stet build`. Each team has a list of `name:token` pairs, separated by commas. Use
long random tokens in place of these.

    export ACTUARY_TOKENS=ann:example-actuary-token
    export SALES_TOKENS=sam:example-sales-token
    export FINANCE_TOKENS=fay:example-finance-token
    tmp/main

It listens on `HOST` and `PORT` (127.0.0.1:8080), and keeps its data in `DATA` (data/). A close saves
its place after every `CLOSE_BATCH` contracts (500). In another terminal:

    as() { token=example-$1-token; route=$2; shift 2; curl -s -H "Authorization: Bearer $token" "127.0.0.1:8080$route" "$@"; echo; }
    as actuary /lines/washers/curves/2026-01-01 -X PUT --json '{"cumulative_ppm": [100000, 400000, 800000, 1000000]}'
    as sales /contracts --json '{"id": "W-1", "line": "washers", "price_cents": 12000, "sold_on": "2026-01-01"}'
    as finance /months/2026-01/close -X POST; sleep 1
    as finance /months/2026-01/schedule.csv
    as sales /contracts/W-1/cancel --json '{"date": "2026-03-10"}'

January earns 1200 cents, and the cancellation refunds 7200.

## Routes
| Route | Team | What it does |
|-|-|-|
| `PUT /lines/:line/curves/:effective` | actuaries | Uploads a line's first curve, or a refit, in force from that date |
| `GET /lines/:line/curves` | any | Lists a line's curves |
| `POST /contracts` | sales | Records a sale, with the curve in force on `sold_on` |
| `GET /contracts`, `GET /contracts/:id` | any | Shows contracts, with what each has earned by month |
| `GET /contracts/:id/refund?date=…` | any | Says what canceling on that date would refund |
| `POST /contracts/:id/cancel` | sales | Cancels as of `date`, and gives the refund |
| `POST /months/:month/close` | finance | Closes a month: 202 while that's under way, and 200 once it's done. It goes on by itself after a restart, and is safe to send again |
| `GET /months`, `GET /months/:month` | any | Shows each close's status and totals. The list also has `next_to_close` |
| `GET /months/:month/schedule.csv` | any | Exports a closed month's schedule |
| `GET /healthz` | no token | Says that the server is ready |

A list takes `limit` (up to 200) and `from`, which is the `next` of the page before. A write may have
an `Idempotency-Key` header. An error is `{"error": code, "message": text}`.

A curve has up to 1,200 months, and a price is 0 to 10,000,000,000 cents. An id or a line's name is
up to 100 letters, digits, dots, dashes and underscores, and begins with a letter or a digit. The
data is held in memory: 100,000 contracts with five years of closes took 500 MB, and 3 s to close.

## How sure it is
**Proved,** trusting the library's store:
- A stored curve never decreases, and ends at exactly one million.
- A contract's earned total is never over its price, or below zero.
- No route or job changes or removes an amount that a contract has earned, adds one to a month that
  isn't closing, or changes a closed month's totals.
- A stored refund is the price minus what the contract's own curve had earned by the cancellation
  date, and is never negative. No route or job changes that curve, or replaces a refund.
- When a close settles a cancellation, the contract's earnings and its refund add up to its price.
- In the formula for earnings, a refit has no effect on earlier months, and never takes back what
  was earned.

**Checked on every change, and tested:** only the right team makes each kind of change, months close
in order, nothing is booked or refitted in a closed month, and the months' totals add up to what the
contracts earned.

**Only tested:**
- An interrupted close gives the figures of an uninterrupted one. The tests use shutdowns, crashes,
  power losses, disk faults, and sales and cancellations that arrive meanwhile.
- Finding the curve in force at a sale and a contract's refits, the exact amounts after a refit, that
  a close leaves out no contract, and that every cent is earned or refunded in the end. These are
  compared with a plain model.
- What the replies and the CSV show, including that a closed month's schedule stays the same.
