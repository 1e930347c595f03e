// Runs the built server on real sockets and files, with the largest values that it takes, and kills
// it in the middle of a close. Tests of behavior, races and failures are in src/.
import exec
import json { Json }
import settings
import tasks
import web

data Upload is Json { cumulative_ppm: List<Int> }
data Sale is Json { id: Text, line: Text, price_cents: Int, sold_on: Text }
data Totals { contracts: Int, earned_cents: Int }
data Month is Json { status: Text, totals: Totals? }

const contract_count = 2000
const highest_price = 10_000_000_000
const longest_curve = 1200

fn start() -> exec.Child {
  program = settings.program("PROGRAM") else panic("PROGRAM isn't set")
  options = exec.Start {
    output: :pipe,
    error: :discard,
    overrides: exec.any_environment(),
    settings: [
      exec.EnvVar { name: "ACTUARY_TOKENS", value: "ann:token-of-the-actuary" },
      exec.EnvVar { name: "SALES_TOKENS", value: "sam:token-of-the-seller" },
      exec.EnvVar { name: "FINANCE_TOKENS", value: "fay:token-of-the-accountant" },
      exec.EnvVar { name: "CLOSE_BATCH", value: "1" },  // so that the close lasts a few seconds
    ],
  }

  :started(server) = exec.start(program, options) else panic("the server didn't start")
  if Exec.stream(server, :output)?.next() is none { panic("the server didn't start") }
  server
}

fn client(who: Str) -> web.Client {
  url = settings.url("URL") else panic("URL isn't set")
  web.Client { site: web.site(url), auth: web.bearer_from_secret("token-of-the-{who}", url) }
}

// Each contract earns 800 parts per million in its first month.
fn load_books() {
  line = "l".repeat(100)
  points = List.filled_by(longest_curve - 1, month => (month + 1) * 800) + [1_000_000]
  upload = web.Request {
    method: "PUT",
    body: :json(json.encode(Upload { cumulative_ppm: points })),
  }

  _ = client("actuary").request("/lines/{line}/curves/2020-01-01", upload)

  seller = client("seller")
  for number in 0..contract_count {
    sale = Sale {
      id: number.zero_pad(100),
      line,
      price_cents: highest_price,
      sold_on: "2020-01-01",
    }

    _ = seller.post("/contracts", :json(json.encode(sale)))
  }
}

fn main() {
  var server = start()
  load_books()
  accountant = client("accountant")
  _ = accountant.post_json<Month>("/months/2020-01/close", "\{}")
  _ = tasks.sleep(300ms)
  _ = exec.stop(server, :kill, 0s)

  server = start()
  for _ in 0..600 {
    if accountant.post_json<Month>("/months/2020-01/close", "\{}").status == "closed" { break }
    _ = tasks.sleep(100ms)
  }

  each_earned = highest_price * 800 / 1_000_000
  expected = Totals { contracts: contract_count, earned_cents: contract_count * each_earned }
  if accountant.get_json<Month>("/months/2020-01").totals != expected {
    panic("the totals are wrong")
  }

  rows = accountant.get("/months/2020-01/schedule.csv").text().lines()
  figures = ",{each_earned},0,{each_earned},{highest_price - each_earned}"
  if rows.count(row => row.ends_with(figures)) != contract_count
      or rows.size != contract_count + 1 {
    panic("the schedule is wrong")
  }

  if exec.stop(server, :term, 10s) is not :exited(0) { panic("the server didn't stop cleanly") }
}
