// Closes eight months of 200,000 contracts on the built server, through two refits, and kills it in
// the middle of June's close.
import exec
import json { Json }
import tasks
import ./support/harness { Api, Sale, Totals, even_curve, start, stop }

const api = Api { timeout: 30s }
const contract_count = 200_000
const seller_count = 100

data Month is Json { status: Text }

// The ids are scattered, so they aren't in the order of their sales.
fn load_books() {
  for (effective, months) in [("2025-01-01", 49), ("2025-04-01", 52), ("2025-07-01", 55)] {
    api.upload("washers", effective, even_curve(months))
  }

  _ = tasks.map_index(seller_count, first => {
    for number in first..contract_count by seller_count {
      id = (number * 7919 % contract_count).zero_pad(36)
      sold_on = "2025-0{number % 3 + 1}-{(number % 28 + 1).zero_pad(2)}"
      _ = api.sell(Sale { id, line: "washers", price_cents: 5000 + number % 9000, sold_on })
    }
  })
}

fn close(month: Str) -> Totals { api.close(month, tries: 1200, pause: 100ms) }

fn check_close(month: Str, earned_cents: Int) {
  if close(month) != Totals { contracts: contract_count, earned_cents, refunded_cents: 0 } {
    Log.line("{month} has other totals")
    panic("the totals are wrong")
  }
}

fn main() {
  var server = start()
  load_books()
  for month in ["2025-01", "2025-02", "2025-03"] { _ = close(month) }
  check_close("2025-04", 36_258_228)
  check_close("2025-05", 36_357_272)

  _ = api.send(:accountant, "POST", "/months/2025-06/close")
  _ = tasks.sleep(100ms)
  if json.decode<Month>(api.get("/months/2025-06")).status != "closing" {
    panic("the close ended before it could be interrupted")
  }

  _ = exec.stop(server, :kill, 0s)
  server = start()
  check_close("2025-06", 36_357_373)
  check_close("2025-07", 34_119_249)
  check_close("2025-08", 34_217_307)
  stop(server, 1m)
}
