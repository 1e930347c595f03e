// Closes a month of 2,000,000 contracts on the built server, with its default settings, and asks
// for its schedule and its reports. It needs minutes and 4 GB, so the gate doesn't run it:
//
//     stet build
//     export PROGRAM=tmp/main DATA=$(mktemp -d) PORT=8099 URL=http://127.0.0.1:8099
//     stet run slow/large_month.stet
import tasks
import ../test/support/harness {
  Amounts, Api, MonthRows, Preview, Report, Sale, even_curve, start, stop,
}

const api = Api { timeout: 10m }
const contract_count = 2_000_000
const seller_count = 100

const schedule_header =
  "month,contract,line,price_cents,earned_cents,refund_cents,earned_to_date_cents,unearned_cents"

fn id_of(number: Int) -> Text { number.zero_pad(36) }

fn load_books() {
  api.upload("washers", "2020-01-01", even_curve(60))
  _ = tasks.map_index(seller_count, first => {
    for number in first..contract_count by seller_count {
      sale = Sale { id: id_of(number), line: "washers", price_cents: 12_000, sold_on: "2026-01-01" }
      _ = api.sell(sale)
    }
  })
}

fn close(month: Str) { _ = api.close(month, tries: 1200, pause: 1s) }

fn check_schedule() {
  schedule = api.get("/months/2026-01/schedule.csv")
  rows = schedule.lines()
  if rows.size != contract_count + 1 or rows[0] != schedule_header {
    panic("the schedule doesn't have a header and a row for each contract")
  }

  for number, row in rows[1..] {
    if row != "2026-01,{id_of(number)},washers,12000,199,0,199,11801" { panic("a row is wrong") }
  }
}

fn preview(last: Str) -> Preview {
  api.preview("washers", "2026-12-01", even_curve(60), "2026-01", last)
}

fn check_reports() {
  for sheet in [
    api.get("/rollforward.csv?first=2026-01&last=2026-01"),
    api.get("/rollforward.csv?first=2026-01&last=2026-01&line=washers"),
  ] {
    if sheet.lines()[1..]
        != ["2026-01,closed,washers,0,24000000000,398000000,0,23602000000,4800000000"] {
      panic("the CSV is wrong")
    }
  }

  amounts = Amounts {
    opening_cents: 0,
    sold_cents: 24_000_000_000,
    earned_cents: 398_000_000,
    refunded_cents: 0,
    closing_cents: 23_602_000_000,
    current_cents: 4_800_000_000,
  }

  january = Report { months: [MonthRows { lines: [amounts], total: amounts }] }
  if api.report("2026-01", "2026-01") != january { panic("the report is wrong") }

  if preview("2026-01") != (Preview { before: january, after: january }) {
    panic("the preview is wrong")
  }

  longest = preview("2035-12")
  for report in [longest.before, longest.after] {
    if report.months.sum(month => month.total.earned_cents) != amounts.sold_cents {
      panic("the prices weren't earned in full")
    }
  }
}

// February earns all that's left, so March's export passes every contract, and has nothing to send.
fn check_empty_schedule() {
  api.upload("washers", "2026-02-01", even_curve(1))
  for month in ["2026-02", "2026-03"] { close(month) }
  if api.get("/months/2026-03/schedule.csv") != "{schedule_header}\r\n" {
    panic("March isn't empty")
  }
}

fn main() {
  server = start()
  load_books()
  close("2026-01")
  check_schedule()
  check_reports()
  check_empty_schedule()
  stop(server, 2m)
}
