// What the scripts in test/ and slow/ share: running the built server, and calling it.
import exec
import json { Json }
import settings
import system
import tasks
import web

pub const highest_price = 10_000_000_000
pub const longest_curve = 1200

// Returns none if the server exits before it's ready, as it does if it refuses a setting.
pub fn try_start(batch_size: Setting?) -> exec.Child? {
  program = settings.program("PROGRAM") else panic("PROGRAM isn't set")
  var variables: List<exec.EnvVar> = [
    exec.EnvVar { name: "ACTUARY_TOKENS", value: "ann:token-of-the-actuary" },
    exec.EnvVar { name: "SALES_TOKENS", value: "sam:token-of-the-seller" },
    exec.EnvVar { name: "FINANCE_TOKENS", value: "fay:token-of-the-accountant" },
  ]

  if batch_size is some(value) { variables.push(exec.EnvVar { name: "CLOSE_BATCH", value }) }
  options = exec.Start {
    output: :pipe,
    error: :discard,
    overrides: exec.any_environment(),
    settings: variables,
  }

  :started(server) = exec.start(program, options) else panic("the program didn't run")
  if Exec.stream(server, :output)?.next() is none { none } else { server }
}

pub fn start(batch_size: Setting? = none) -> exec.Child {
  try_start(batch_size) else panic("the server didn't start")
}

pub fn stop(server: exec.Child, time_limit: Duration) {
  if exec.stop(server, :term, time_limit) is not :exited(0) {
    panic("the server didn't stop cleanly")
  }
}

pub type Caller = actuary | seller | accountant

// A request fails if it's refused, or takes longer than `timeout`.
pub data Api { timeout: Duration }

// Returns the body of the reply.
pub fn Api.send(self, who: Caller, method: Str, path: Url, body: Str? = none) -> Text {
  url = settings.url("URL") else panic("URL isn't set")
  client = web.Client {
    site: web.site(url),
    auth: web.bearer_from_secret("token-of-the-{who.name}", url),
  }

  var request = web.Request { method, timeout: @timeout, max_body: system.no_limit }
  if body is some(text) { request.body = :json(text) }
  client.request(path, request).text()
}

pub fn Api.get(self, path: Url) -> Text { @send(:accountant, "GET", path) }

pub fn even_curve(months: Size) -> List<Int> {
  List.filled_by(months, age => (age + 1) * 1_000_000 / months)
}

fn curve_body(points: [Int]) -> Text { json.object().put("cumulative_ppm", points).finish() }

pub fn Api.upload(self, line: Str, effective: Str, points: [Int]) {
  _ = @send(:actuary, "PUT", "/lines/{line}/curves/{effective}", curve_body(points))
}

pub data Sale is Json { id: Text, line: Text, price_cents: Int, sold_on: Text }

// Returns the sale as it was recorded.
pub fn Api.sell(self, sale: Sale) -> Sale {
  json.decode<Sale>(@send(:seller, "POST", "/contracts", json.encode(sale)))
}

// Uploads a curve, and on its first day sells contracts with the longest id and line's name, at the
// highest price.
pub fn Api.load_largest_contracts(self, count: Int, sold_on: Str, points: [Int]) {
  line = "l".repeat(100)
  @upload(line, sold_on, points)
  for number in 0..count {
    _ = @sell(Sale { id: number.zero_pad(100), line, price_cents: highest_price, sold_on })
  }
}

pub data Totals { contracts: Int, earned_cents: Int, refunded_cents: Int }
data CloseReply is Json { status: Text, totals: Totals? }

// Begins the month's close, unless it has begun, and returns its totals if it has ended.
fn Api.request_close(self, month: Str) -> Totals? {
  reply = json.decode<CloseReply>(@send(:accountant, "POST", "/months/{month}/close", "\{}"))
  if reply.status == "closed" { reply.totals } else { none }
}

// Asks until the month's close has ended, and returns its totals.
pub fn Api.close(
  self,
  month: Str,
  tries: Int,
  pause: Duration,
  retries_failures: Bool = false,
) -> Totals {
  for _ in 0..tries {
    totals = @request_close(month) catch reason {
      if not retries_failures { fail reason }
      none
    }

    if totals is some(final) { return final }
    _ = tasks.sleep(pause)
  }

  Log.line("{month} is still closing")
  panic("a close is stuck")
}

pub data Amounts {
  opening_cents: Int,
  sold_cents: Int,
  earned_cents: Int,
  refunded_cents: Int,
  closing_cents: Int,
  current_cents: Int,
}

pub data MonthRows { lines: List<Amounts>, total: Amounts }
pub data Report is Json { months: List<MonthRows> }
pub data Preview is Json { before: Report, after: Report }

pub fn Api.report(self, first: Str, last: Str) -> Report {
  json.decode<Report>(@get("/rollforward?first={first}&last={last}"))
}

pub fn Api.preview(
  self,
  line: Str,
  effective: Str,
  points: [Int],
  first: Str,
  last: Str,
) -> Preview {
  path: Url = "/lines/{line}/curves/{effective}/preview?first={first}&last={last}"
  json.decode<Preview>(@send(:actuary, "POST", path, curve_body(points)))
}
