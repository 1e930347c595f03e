// Closes a month of 2,000,000 contracts on the built server, with its default settings, and asks
// for its schedule and its reports. It needs minutes and 4 GB, so the gate doesn't run it:
//
//     stet build
//     export PROGRAM=tmp/main DATA=$(mktemp -d) PORT=8099 URL=http://127.0.0.1:8099
//     stet run slow/large_month.stet
import exec
import json { Json }
import settings
import system
import tasks
import web

data Upload is Json { cumulative_ppm: List<Int> }
data Sale is Json { id: Text, line: Text, price_cents: Int, sold_on: Text }
data Close is Json { status: Text }

data Amounts {
  opening_cents: Int,
  sold_cents: Int,
  earned_cents: Int,
  refunded_cents: Int,
  closing_cents: Int,
  current_cents: Int,
}

data Month { lines: List<Amounts>, total: Amounts }
data Report is Json { months: List<Month> }
data Preview is Json { before: Report, after: Report }

const contract_count = 2_000_000
const seller_count = 100

const schedule_header =
  "month,contract,line,price_cents,earned_cents,refund_cents,earned_to_date_cents,unearned_cents"

fn start() -> exec.Child {
  program = settings.program("PROGRAM") else panic("PROGRAM isn't set")
  options = exec.Start {
    output: :pipe,
    error: :discard,
    overrides: exec.any_environment(),
    settings: [
      exec.EnvVar { name: "ACTUARY_TOKENS", value: "ann:token-of-the-actuary" },
      exec.EnvVar { name: "SALES_TOKENS", value: "sam:token-of-the-seller" },
      exec.EnvVar { name: "FINANCE_TOKENS", value: "fay:token-of-the-accountant" },
    ],
  }

  :started(server) = exec.start(program, options) else panic("the server didn't start")
  if Exec.stream(server, :output)?.next() is none { panic("the server didn't start") }
  server
}

// Returns the body of a reply that has to succeed.
fn send(who: Str, method: Str, path: Url, body: Str? = none) -> Text {
  url = settings.url("URL") else panic("URL isn't set")
  client = web.Client {
    site: web.site(url),
    auth: web.bearer_from_secret("token-of-the-{who}", url),
  }

  var request = web.Request { method, timeout: 10m, max_body: system.no_limit }
  if body is some(text) { request.body = :json(text) }
  client.request(path, request).text()
}

fn get(path: Url) -> Text { send("accountant", "GET", path) }

fn even_curve(months: Size) -> Text {
  json.encode(Upload {
    cumulative_ppm: List.filled_by(months, age => (age + 1) * 1_000_000 / months),
  })
}

fn id_of(number: Int) -> Text { number.zero_pad(36) }

fn load_books() {
  _ = send("actuary", "PUT", "/lines/washers/curves/2020-01-01", even_curve(60))
  _ = tasks.map_index(seller_count, first => {
    for number in first..contract_count by seller_count {
      sale = Sale { id: id_of(number), line: "washers", price_cents: 12_000, sold_on: "2026-01-01" }
      _ = send("seller", "POST", "/contracts", json.encode(sale))
    }
  })
}

fn close(month: Str) {
  for _ in 0..1200 {
    reply = json.decode<Close>(send("accountant", "POST", "/months/{month}/close"))
    if reply.status == "closed" { return }
    _ = tasks.sleep(1s)
  }

  panic("a close is stuck")
}

fn check_schedule() {
  schedule = get("/months/2026-01/schedule.csv")
  rows = schedule.lines()
  if rows.size != contract_count + 1 or rows[0] != schedule_header {
    panic("the schedule doesn't have a header and a row for each contract")
  }

  for number, row in rows[1..] {
    if row != "2026-01,{id_of(number)},washers,12000,199,0,199,11801" { panic("a row is wrong") }
  }
}

fn preview(last: Str) -> Preview {
  path: Url = "/lines/washers/curves/2026-12-01/preview?first=2026-01&last={last}"
  json.decode<Preview>(send("actuary", "POST", path, even_curve(60)))
}

fn check_reports() {
  for sheet in [
    get("/rollforward.csv?first=2026-01&last=2026-01"),
    get("/rollforward.csv?first=2026-01&last=2026-01&line=washers"),
  ] {
    if sheet.lines()[1..]
        != ["2026-01,closed,washers,0,24000000000,398000000,0,23602000000,4800000000"] {
      panic("the CSV is wrong")
    }
  }

  amounts = Amounts {
    opening_cents: 0,
    sold_cents: 24_000_000_000,
    earned_cents: 398_000_000,
    refunded_cents: 0,
    closing_cents: 23_602_000_000,
    current_cents: 4_800_000_000,
  }

  january = Report { months: [Month { lines: [amounts], total: amounts }] }
  if json.decode<Report>(get("/rollforward?first=2026-01&last=2026-01")) != january {
    panic("the report is wrong")
  }

  if preview("2026-01") != (Preview { before: january, after: january }) {
    panic("the preview is wrong")
  }

  longest = preview("2035-12")
  for report in [longest.before, longest.after] {
    if report.months.sum(month => month.total.earned_cents) != amounts.sold_cents {
      panic("the prices weren't earned in full")
    }
  }
}

// February earns all that's left, so March's export passes every contract, and has nothing to send.
fn check_empty_schedule() {
  _ = send("actuary", "PUT", "/lines/washers/curves/2026-02-01", even_curve(1))
  for month in ["2026-02", "2026-03"] { close(month) }
  if get("/months/2026-03/schedule.csv") != "{schedule_header}\r\n" { panic("March isn't empty") }
}

fn main() {
  server = start()
  load_books()
  close("2026-01")
  check_schedule()
  check_reports()
  check_empty_schedule()
  if exec.stop(server, :term, 2m) is not :exited(0) { panic("the server didn't stop cleanly") }
}
