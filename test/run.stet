// Runs the built server on real sockets and files, with the largest values that it takes, and kills
// it in the middle of a close. Tests of behavior, races and failures are in src/.
import exec
import json { Json }
import tasks
import ./support/harness { Api, Totals, highest_price, longest_curve, start, stop }

const api = Api { timeout: 10s }
const contract_count = 2000
const batch_size: Setting = "1"  // so that the close lasts a few seconds

data Month is Json { totals: Totals? }

fn main() {
  var server = start(batch_size)

  // Each contract earns 800 parts per million in its first month.
  points = List.filled_by(longest_curve - 1, month => (month + 1) * 800) + [1_000_000]
  api.load_largest_contracts(contract_count, "2020-01-01", points)
  _ = api.send(:accountant, "POST", "/months/2020-01/close")
  _ = tasks.sleep(300ms)
  _ = exec.stop(server, :kill, 0s)

  server = start(batch_size)
  _ = api.close("2020-01", tries: 600, pause: 100ms)

  each_earned = highest_price * 800 / 1_000_000
  expected = Totals {
    contracts: contract_count,
    earned_cents: contract_count * each_earned,
    refunded_cents: 0,
  }

  if json.decode<Month>(api.get("/months/2020-01")).totals != expected {
    panic("the totals are wrong")
  }

  rows = api.get("/months/2020-01/schedule.csv").lines()
  figures = ",{each_earned},0,{each_earned},{highest_price - each_earned}"
  if rows.count(row => row.ends_with(figures)) != contract_count
      or rows.size != contract_count + 1 {
    panic("the schedule is wrong")
  }

  stop(server, 10s)
}
