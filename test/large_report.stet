// Asks the built server for the longest report and preview, on 100,000 contracts at the highest
// price with quarterly refits. The client gives up on a request after 10 s, so a slow one fails.
// It also removes a mistaken sale from those books.
import json
import tasks
import ./support/harness {
  Api, Report, Sale, even_curve, highest_price, longest_curve, start, stop,
}

const api = Api { timeout: 10s }
const contract_count = 100_000
const seller_count = 100
const first_month = "2020-01"
const last_month = "2029-12"

// Months are counted from January 2020.
fn date(month: Int, day: Int) -> Text {
  "{2020 + month / 12}-{(month % 12 + 1).zero_pad(2)}-{day.zero_pad(2)}"
}

// The sales take five years, and none of these curves is that long, so all is earned within ten.
fn load_books() {
  for month in 0..120 by 3 {
    api.upload("washers", date(month, 1), even_curve(50 + month % 10))
  }

  _ = tasks.map_index(seller_count, first => {
    for number in first..contract_count by seller_count {
      sold_on = date(number % 60, number % 28 + 1)
      _ = api.sell(Sale { id: "W-{number}", line: "washers", price_cents: highest_price, sold_on })
    }
  })
}

fn check_balances(report: Report) {
  var balance = 0
  for month in report.months {
    balance += month.total.sold_cents - month.total.earned_cents
    if month.total.closing_cents != balance { panic("a month doesn't balance") }
  }

  sold = report.months.sum(month => month.total.sold_cents)
  if report.months.size != 120 or sold != contract_count * highest_price {
    panic("the report leaves something out")
  }

  if balance != 0 { panic("the prices weren't earned in full") }
}

// Enters a sale with the longest id and curve, and takes it out again.
fn remove_a_mistake(sold_on: Str) {
  id = "m".repeat(100)
  entered = api.sell(Sale { id, line: "washers", price_cents: highest_price, sold_on })
  removed = json.decode<Sale>(api.send(:seller, "DELETE", "/contracts/{id}"))
  if removed != entered { panic("the removal showed another sale") }
}

fn main() {
  server = start()
  load_books()
  report = api.report(first_month, last_month)
  check_balances(report)

  active = report.months.count(month => month.total.earned_cents + month.total.closing_cents > 0)
  if api.get("/rollforward.csv?first={first_month}&last={last_month}").lines().size != active + 1 {
    panic("the CSV doesn't have a header and the report's rows")
  }

  (effective, longest) = (date(60, 1), even_curve(longest_curve))
  preview = api.preview("washers", effective, longest, first_month, last_month)
  if preview.before != report or preview.after == report { panic("the preview is wrong") }

  check_balances(preview.after)
  api.upload("washers", effective, longest)
  remove_a_mistake(effective)
  if api.report(first_month, last_month) != preview.after {
    panic("the upload didn't give what its preview showed, or the removal left something")
  }

  stop(server, 10s)
}
