# Reviews

## 2027-01-07, of e04b7e7
A second look at the same code, where the review below didn't look. One small bug, and no wrong
figure or lost data. That review's two bugs are still open.

### Bugs
1. **A close stops for as long as the clock is set back.** This was seen in a test that ran the
   committed `main` on a simulated clock and disk, since the machine's own clock wasn't to be moved.
   - Input: with `CLOSE_BATCH=2`, upload `[250000, 500000, 1000000]` from 2026-01-01, and sell 100
     contracts of 1000 on that day. On 2027-03-01, send `POST /months/2026-01/close`. Cut the power
     while it's closing, and restart with the clock 8 hours earlier, as when one that was wrong is
     corrected.
   - Right answer: `closed` within seconds, as it is when the clock stays put. January ended over a
     year ago by either clock, and README.md says that a close goes on by itself after a restart.
   - What it did: it was still `closing` 7 hours later, with `/healthz` at 200. Sending the close
     again (202) and restarting again didn't move it. Its schedule and February's close were 409
     `still_closing`. It ended, with the right totals, once the 8 hours had passed.
   - It needs no restart: setting the clock back an hour during a close stopped it for that hour.

### For the owner to decide
All were tried on the built server, with the curve `[100000, 400000, 800000, 1000000]` at sale.
- **A cancellation that refunds nothing can bring years of revenue forward.** A sale of 12000 on
  2026-04-01 was refitted the next day to an even 120 months, so September's forecast was 101.
  Canceling it as of 2026-09-10 refunded 0, and made that 11501. Any seller can do this.
- **A removal that's sent again with no key takes out the corrected sale.** W-2 was removed at
  999900, and another seller entered it again at 9999. The first seller's repeat was 200, and
  removed that.
- **A first close in the wrong year can't be skipped.** With a curve that went back far enough, a
  sale typed as 0026-01-10 made that month the next to close. Once it was closed, closing 2026-01
  was 409 `out_of_order`, with 23,999 months to close first.
- **NOTES.md names the wrong month for a reversal.** It says "the first month that's still open".
  With February open, a cancellation as of 2026-03-10 had its −7200 in March, where it's booked.
  That's what README.md says, so the note looks to be at fault.
- **An `Idempotency-Key` has two effects that README.md doesn't give.** A close that's sent again
  with its key stays 202 `closing` after it has ended, so a client that polls that way doesn't see
  it end. And after 100,000 keyed sales in a day, that seller's keyed sales and cancellations were
  429 `too_many`, with a `Retry-After` of 24 hours. Loading an existing book could meet that.
- **`/healthz` is 200 when nothing can be saved,** as when the data folder had been replaced and
  each sale was 503.

### What else was tried, and held
- Disk writes that failed partway through a close. It went on by itself once they worked, and gave
  the same schedule. So did five copies of the data folder that were taken during a close.
- The data folder, and then its files, replaced while in use. No write was accepted and then lost.
- Memory filled by sales. A removal and a cancellation still worked, a close was refused with 507
  and a report with 503, and the server restarted within the same limit.
- 7,273 refits of one line: 10,000 contracts closed in 14 s, even in batches of 1,000. 100,000 lines:
  a close took under 2 s. 1,500,000 contracts in 20 lines: a report of 120 months took 8 s.
- README.md's example, its sizes for 3,000 and 6,000 lines, and its memory for five years of closes,
  which was no more after a kill and a restart.
- Paging through contracts while others were sold and removed, and through 601 months. Ids and lines
  that differ only by case or a last character, or that look like numbers or routes.
- Repeated and unknown fields, a body cut short, odd paths, one name in two teams, one key from two
  sellers, 3,000 wrong tokens, bad settings, and a time zone in which it was already tomorrow.

## 2027-01-07, of 4c32ed2
Two bugs, both on books of over a million contracts. No wrong figure was found.

### Bugs
Both were seen on the built server with its default settings, using under 2.4 GB of the machine's
24 GB, and again after a restart with `STET_MEMORY=20G`. The books had one line, `washers`, with an
even 60-month curve from 2020-01-01. Each contract had a 36-character UUID for its id, a price of
12000 and a `sold_on` of 2026-01-01. Sales were added in four lots, each followed by a close:

| Contracts | Month closed | Its schedule | Its rollforward |
|-|-|-|-|
| 1,000,000 | 2026-01 | 200 | 200 |
| 1,200,000 | 2026-02 | 200 | 200 |
| 1,600,000 | 2026-03 | 200, 122 MB | **507** |
| 2,000,000 | 2026-04 | **507** | **507** |

1. **A large month closes, but its schedule can't be exported.**
   - Input: `GET /months/2026-04/schedule.csv`, on the 2,000,000 contracts.
   - Right answer: the CSV, of 152 MB. SPEC.md has each closed month exported for the ledger. Every
     sale and the close were accepted, README.md gives no limit on contracts but the server's
     memory, and the file is well under the 256 MiB that it allows a report's reply.
   - What it did: 507 `over_memory`, "ask for less at a time". The route has no way to ask for
     less, and a close can't be undone, so that month's schedule can't be had.
   - With ids and a line's name of 100 characters, at the highest price, 500,000 contracts were
     exported (128 MB), and 700,000 weren't.
2. **A large line has no rollforward or preview, however little is asked for.**
   - Input: `GET /rollforward.csv?first=2026-03&last=2026-03&line=washers`, on the 1,600,000.
   - Right answer: a header and one row, under 200 bytes. README.md ties the 507 to the size of the
     reply, and no report is smaller than this one.
   - What it did: the same 507. So did the JSON report, with no `line`, and a one-month preview.
     January's report, which was given at 1,000,000 contracts, was also 507 by 2,000,000.
   - With the longest ids, a report was given at 700,000 contracts, and not at 1,100,000.

### For the owner to decide
Each of these is deliberate or documented, and each could hurt. All were tried, on the curve
`[100000, 400000, 800000, 1000000]` unless another is named.
- **A customer can be refunded twice, with no trace in the books.** A sale of 12000 on 2026-01-01,
  booked in an open month, was canceled as of 2026-03-10 for 7200. It was then removed, entered again
  and canceled again, for another 7200. The rollforward shows one refund. Rule 4 of NOTES.md says
  that nobody is refunded twice, and its second open question allows this. Should a canceled sale be
  removable?
- **A mistyped sale is permanent once its month's close begins.** Removing one of 999900 was 409,
  though it had earned nothing. Canceling it showed 999900 sold in January and 999900 refunded in
  February, which is what the last ticket set out to avoid.
- **A sale that's entered again with its old `Idempotency-Key` is 201, but isn't recorded.** After a
  removal, the same request got its first reply, and showing the contract was 404. A client that
  makes its key from the contract's id would lose the sale unawares. With a corrected price it's 409
  `key_reused`. Neither README.md nor NOTES.md says so.
- **Any seller can refund a finished contract in full.** One that had earned all of its 12000 in
  closed months was canceled as of the day of its sale. The next schedule had −12000 earned and
  12000 refunded.
- **One sale makes a mistaken curve permanent, unless that sale can still be removed.** A refit of
  `[1000000]` earned all that was left of the line's older contract in one month. After a sale,
  replacing it was 409. A refit sent to `W` in place of `w` was 201, and started a new line.
- **A backdated curve sets the refund of a sale that's reported after it.** With `[1000000]` dated
  2026-01-02, a sale of 12000 on 2026-01-10 refunds nothing after a month. On the curve that it
  superseded, that would be 10800.
- **Full memory stops a close, and can stop a restart.** A stalled close did finish once it had more
  memory, as README.md says. But with a 1,200-month curve, the same books need more after a restart:
  under `STET_MEMORY=400M`, 24,000 contracts took two closes with nothing refused, and after a clean
  stop the server wouldn't start without 524 MiB. The log had warned that memory was over half used.

### What else was tried, and held
- A separate model, written for this review, agreed on each refund, schedule, total, rollforward and
  preview over 120 random books and 3,474 closes. They had month ends, leap days, flat curves, late
  reports, removals, reused ids, and stops and kills during a close.
- Odd numbers, ids, curves, cursors and queries, years 0000 and 9999, each team and a stranger on
  each kind of write, and keys repeated across a kill.
- Sixteen callers selling, canceling or removing one contract at once, and racing a close.
- 100,000 contracts through 60 closes and three kills: each month earned what was forecast. Reports
  took under 2 s during sales, during a close, and twelve at a time.
- Books that 5a05ac9 left in the middle of a close gave the same figures under this build.
- A linked data folder worked, and a second server on the same folder was refused. A journal that
  was missing, corrupted or short of a write was refused too. The exception is one cut short after a
  kill, which starts without the lost writes, and logs only that it dropped an incomplete line.
