// A closed month's recognition schedule, as CSV for the ledger.
import csv
import error
import tasks
import time { YearMonth }
import server/http { SignedIn }
import server/sheets
import server/verbs { Verbs }
import ./contract { Contract }
import ./proofs/books { earned_in, refunded_in }
import ./state { State, database }

pub fn add_routes(edit router: http.Router<Text>) {
  // An export may pass any number of contracts that aren't in its month, with nothing to send. It
  // lets other requests in between its chunks.
  router.any_cpu(group => group.stream("GET /months/:month/schedule.csv", download))
}

data ScheduleRow {
  month: YearMonth,
  contract: Text,
  line: Text,
  price_cents: Int,
  earned_cents: Int,
  refund_cents: Int,
  earned_to_date_cents: Int,
  unearned_cents: Int,
}

ScheduleRow is csv.Csv

// Returns none if the month's close left the contract out. A row is as of the end of its month, so
// it mustn't show anything that was booked later.
fn row_for(id: Str, contract: Contract, month: YearMonth) -> ScheduleRow? {
  claim (result is not none) == contract.earned.has(month)
  claim if result is some(row) {
    row.earned_cents == earned_in(contract, month)
      and row.refund_cents == refunded_in(contract, month)
  }

  earned = try contract.earned.get(month)
  refund = contract.refund_in(month) else 0
  var to_date = 0
  for posted, amount in contract.earned {
    if posted <= month { to_date += amount }
  }

  ScheduleRow {
    month,
    contract: id,
    line: contract.line,
    price_cents: contract.sale.price,
    earned_cents: earned,
    refund_cents: refund,
    earned_to_date_cents: to_date,
    unearned_cents: contract.sale.price - to_date - refund,
  }
}

// How many contracts an export looks at before it sends their rows.
const contracts_per_chunk = 200

// Writes the rows of the next contracts, and returns the last one's id, or none if none was left.
fn write_chunk(state: State, month: YearMonth, after: Text?, edit sheet: csv.Writer) -> Text? {
  var last: Text? = none
  for stored in state.contracts.all().after(after).limit(contracts_per_chunk) {
    last = stored.key()
    row = row_for(stored.key(), stored.value(), month) else continue
    sheet.write_record(row) catch _ { panic("a row has only plain cells") }
  }

  last
}

// Each chunk reads the books afresh, so a slow client holds nothing up. They still make one
// schedule, since a closed month's rows never change, come or go.
fn download(_: SignedIn<Text>, edit out: http.Stream, month: YearMonth) {
  if error.found(database.state().closes.get(month)).progress is not none {
    fail error.conflict("the month is still closing", code: "still_closing")
  }

  var sheet = csv.Writer.for_programs(',')
  out.send_with(sheets.download("schedule-{month}.csv", copy sheet), to => {
    sheet.write_header<ScheduleRow>()
    var last: Text? = none
    loop {
      last = write_chunk(database.state(), month, last, edit sheet)
      to.add(sheet.take_text())
      if last is none { break }
      if not tasks.yield_now() { fail error.new(503, "the export was canceled") }
    }
  })
}
