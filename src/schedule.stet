// A closed month's recognition schedule, as CSV for the ledger.
import csv
import error
import time { YearMonth }
import server/http { Request, Response, SignedIn }
import server/sheets
import server/verbs { Verbs }
import ./contract { Contract }
import ./proofs/books { earned_in, refunded_in }
import ./state { database }

pub fn add_routes(edit router: http.Router<Text>) {
  router.read("GET /months/:month/schedule.csv", download)
}

data Line {
  month: YearMonth,
  contract: Text,
  line: Text,
  price_cents: Int,
  earned_cents: Int,
  refund_cents: Int,
  earned_to_date_cents: Int,
  unearned_cents: Int,
}

Line is csv.Csv

// Returns none if the month's close left the contract out. A line is as of the end of its month, so
// it mustn't show anything that was booked later.
fn line_for(id: Str, contract: Contract, month: YearMonth) -> Line? {
  claim (result is not none) == contract.earned.has(month)
  claim if result is some(line) {
    line.earned_cents == earned_in(contract, month)
      and line.refund_cents == refunded_in(contract, month)
  }

  earned = try contract.earned.get(month)
  refund = contract.refund_in(month) else 0
  var to_date = 0
  for posted, amount in contract.earned {
    if posted <= month { to_date += amount }
  }

  Line {
    month,
    contract: id,
    line: contract.line,
    price_cents: contract.sale.price,
    earned_cents: earned,
    refund_cents: refund,
    earned_to_date_cents: to_date,
    unearned_cents: contract.sale.price - to_date - refund,
  }
}

fn download(_: SignedIn<Text>, request: Request, month: YearMonth) -> Response {
  database.read(request, state => {
    if error.found(state.closes.get(month)).progress is not none {
      fail error.conflict("the month is still closing", code: "still_closing")
    }

    var sheet = csv.Writer.for_programs(',')
    sheet.write_header<Line>()
    for row in state.contracts.all() {
      line = line_for(row.key(), row.value(), month) else continue
      sheet.write_record(line) catch _ { panic("a line has only plain cells") }
    }

    sheets.download("schedule-{month}.csv", sheet)
  })
}
