// Closes every month of the longest curve, with a full batch of the largest size that the built
// server takes. It needs minutes, so the gate doesn't run it:
//
//     stet build
//     export PROGRAM=tmp/main DATA=$(mktemp -d) PORT=8099 URL=http://127.0.0.1:8099
//     stet run slow/long_book.stet
import exec
import json { Json }
import settings
import tasks
import web

data Upload is Json { cumulative_ppm: List<Int> }
data Sale is Json { id: Text, line: Text, price_cents: Int, sold_on: Text }
data Totals { earned_cents: Int }
data Month is Json { totals: Totals? }

const highest_price = 10_000_000_000
const longest_curve = 1200
const batch_sizes: List<Setting> = ["100000", "10000", "5000", "2000", "1000", "500"]

// Returns none if the server refuses the setting.
fn start(batch_size: Setting) -> exec.Child? {
  program = settings.program("PROGRAM") else panic("PROGRAM isn't set")
  options = exec.Start {
    output: :pipe,
    error: :discard,
    overrides: exec.any_environment(),
    settings: [
      exec.EnvVar { name: "ACTUARY_TOKENS", value: "ann:token-of-the-actuary" },
      exec.EnvVar { name: "SALES_TOKENS", value: "sam:token-of-the-seller" },
      exec.EnvVar { name: "FINANCE_TOKENS", value: "fay:token-of-the-accountant" },
      exec.EnvVar { name: "CLOSE_BATCH", value: batch_size },
    ],
  }

  :started(server) = exec.start(program, options) else panic("the program didn't run")
  if Exec.stream(server, :output)?.next() is none { none } else { server }
}

fn client(who: Str) -> web.Client {
  url = settings.url("URL") else panic("URL isn't set")
  web.Client { site: web.site(url), auth: web.bearer_from_secret("token-of-the-{who}", url) }
}

fn load_books(contract_count: Int) {
  line = "l".repeat(100)
  points = List.filled_by(longest_curve, month => (month + 1) * 1_000_000 / longest_curve)
  upload = web.Request {
    method: "PUT",
    body: :json(json.encode(Upload { cumulative_ppm: points })),
  }

  _ = client("actuary").request("/lines/{line}/curves/1920-01-01", upload)

  seller = client("seller")
  for number in 0..contract_count {
    sale = Sale {
      id: number.zero_pad(100),
      line,
      price_cents: highest_price,
      sold_on: "1920-01-01",
    }

    _ = seller.post("/contracts", :json(json.encode(sale)))
  }
}

// Returns what the month earned.
fn close(accountant: web.Client, month: Str) -> Int {
  for _ in 0..3000 {
    // A request may be cut off while the store rewrites its journal, and is safe to send again.
    reply = accountant.post_json<Month>("/months/{month}/close", "\{}") catch _ {
      Month { totals: none }
    }

    if reply.totals is some(totals) { return totals.earned_cents }
    _ = tasks.sleep(10ms)
  }

  Log.line("{month} is still closing")
  panic("a close is stuck")
}

fn main() {
  for setting in batch_sizes {
    server = start(setting) else continue
    batch_size = setting.to_int() else panic("it's a number")
    load_books(batch_size)
    accountant = client("accountant")
    var earned = 0
    for age in 0..longest_curve {
      earned += close(accountant, "{1920 + age / 12}-{(age % 12 + 1).zero_pad(2)}")
    }

    if earned != batch_size * highest_price { panic("the prices weren't earned in full") }
    if exec.stop(server, :term, 30s) is not :exited(0) { panic("the server didn't stop cleanly") }
    return
  }

  panic("the server didn't start")
}
