// Asks the built server for the longest report and preview, on 100,000 contracts at the highest
// price with quarterly refits. The client gives up on a request after 10 s, so a slow one fails.
// It also removes a mistaken sale from those books.
import exec
import json { Json }
import settings
import tasks
import web

data Upload is Json { cumulative_ppm: List<Int> }
data Sale is Json { id: Text, line: Text, price_cents: Int, sold_on: Text }
data Total { sold_cents: Int, earned_cents: Int, closing_cents: Int }
data Month { total: Total }
data Report is Json { months: List<Month> }
data Preview is Json { before: Report, after: Report }

const contract_count = 100_000
const seller_count = 100
const highest_price = 10_000_000_000
const first_month = "2020-01"
const last_month = "2029-12"

fn start() -> exec.Child {
  program = settings.program("PROGRAM") else panic("PROGRAM isn't set")
  options = exec.Start {
    output: :pipe,
    error: :discard,
    overrides: exec.any_environment(),
    settings: [
      exec.EnvVar { name: "ACTUARY_TOKENS", value: "ann:token-of-the-actuary" },
      exec.EnvVar { name: "SALES_TOKENS", value: "sam:token-of-the-seller" },
      exec.EnvVar { name: "FINANCE_TOKENS", value: "fay:token-of-the-accountant" },
    ],
  }

  :started(server) = exec.start(program, options) else panic("the server didn't start")
  if Exec.stream(server, :output)?.next() is none { panic("the server didn't start") }
  server
}

fn client(who: Str) -> web.Client {
  url = settings.url("URL") else panic("URL isn't set")
  web.Client { site: web.site(url), auth: web.bearer_from_secret("token-of-the-{who}", url) }
}

// Months are counted from January 2020.
fn date(month: Int, day: Int) -> Text {
  "{2020 + month / 12}-{(month % 12 + 1).zero_pad(2)}-{day.zero_pad(2)}"
}

fn even_curve(months: Size) -> Text {
  json.encode(Upload {
    cumulative_ppm: List.filled_by(months, age => (age + 1) * 1_000_000 / months),
  })
}

fn upload(effective: Str, curve: Str) {
  request = web.Request { method: "PUT", body: :json(curve) }
  _ = client("actuary").request("/lines/washers/curves/{effective}", request)
}

// The sales take five years, and none of these curves is that long, so all is earned within ten.
fn load_books() {
  for month in 0..120 by 3 { upload(date(month, 1), even_curve(50 + month % 10)) }
  _ = tasks.map_index(seller_count, first => {
    seller = client("seller")
    for number in first..contract_count by seller_count {
      sold_on = date(number % 60, number % 28 + 1)
      sale = Sale { id: "W-{number}", line: "washers", price_cents: highest_price, sold_on }
      _ = seller.post("/contracts", :json(json.encode(sale)))
    }
  })
}

fn check_balances(report: Report) {
  var balance = 0
  for month in report.months {
    balance += month.total.sold_cents - month.total.earned_cents
    if month.total.closing_cents != balance { panic("a month doesn't balance") }
  }

  sold = report.months.sum(month => month.total.sold_cents)
  if report.months.size != 120 or sold != contract_count * highest_price {
    panic("the report leaves something out")
  }

  if balance != 0 { panic("the prices weren't earned in full") }
}

// Enters a sale with the longest id and curve, and takes it out again.
fn remove_a_mistake(sold_on: Str) {
  (seller, id) = (client("seller"), "m".repeat(100))
  sale = Sale { id, line: "washers", price_cents: highest_price, sold_on }
  entered = seller.post_json<Sale>("/contracts", json.encode(sale))
  removed = seller.request("/contracts/{id}", web.Request { method: "DELETE" })
  if json.decode<Sale>(removed.text()) != entered { panic("the removal showed another sale") }
}

fn main() {
  server = start()
  load_books()
  accountant = client("accountant")
  report = accountant.get_json<Report>("/rollforward?first={first_month}&last={last_month}")
  check_balances(report)

  active = report.months.count(month => month.total.earned_cents + month.total.closing_cents > 0)
  if accountant.get("/rollforward.csv?first={first_month}&last={last_month}").text().lines().size
      != active + 1 {
    panic("the CSV doesn't have a header and the report's rows")
  }

  (effective, longest) = (date(60, 1), even_curve(1200))
  path: Url = "/lines/washers/curves/{effective}/preview?first={first_month}&last={last_month}"
  preview = client("actuary").post_json<Preview>(path, longest)
  if preview.before != report or preview.after == report { panic("the preview is wrong") }

  check_balances(preview.after)
  upload(effective, longest)
  remove_a_mistake(effective)
  if accountant.get_json<Report>("/rollforward?first={first_month}&last={last_month}")
      != preview.after {
    panic("the upload didn't give what its preview showed, or the removal left something")
  }

  if exec.stop(server, :term, 10s) is not :exited(0) { panic("the server didn't stop cleanly") }
}
