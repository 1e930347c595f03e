// Shuts the real server down partway through a close, and starts it again on the same disk.
import fake_net { FakeNet, Network, new_fake_network, no_faults }
import json
import system { FakeDisk, FakeEnv }
import tasks
import server/fakes { FakeSignal }
import server/saved_state
import ./main
import ./samples { month_of }
import ./scenes { accountant_token, actuary_token, seller_token, server_variables }
import ./state { database }

with Env = FakeEnv { vars: server_variables(batch_size: 1) },
  Network = new_fake_network(no_faults),
  Net = FakeNet {},
  Fs, Disk, FileInfo, FileControl = FakeDisk.new()

// Sends a request that has to succeed, and returns the body of its reply.
fn send(token: Str, request_line: Str, body: Str = "") -> Text {
  request = "{request_line} HTTP/1.1\r\nhost: localhost\r\nconnection: close\r\n"
    + "authorization: Bearer {token}\r\n"
    + "content-type: application/json\r\ncontent-length: {body.size}\r\n\r\n{body}"
  (reply, _) = fakes.send_request(8080, request, false, 0)
  expect reply.starts_with("HTTP/1.1 20")
  reply.cut_text("\r\n\r\n").1 else panic("a reply has a body")
}

// Starts the server, gives `clients` their turn a second later, and sends SIGTERM after `uptime`.
// `began` is when the test did, since a FakeSignal counts from then.
fn serve_for<T: Owned>(began: MonotonicTime, uptime: Duration, clients: concurrent fn() -> T) -> T {
  (_, answer) = with Signal = FakeSignal { at_ms: (Clock.monotonic() + uptime - began).ms() } {
    tasks.all(
      () => { expect main.main() == 0 },
      () => {
        _ = tasks.sleep(1s)
        clients()
      },
    )
  }

  fakes.reset_process()
  answer
}

const request_delay = 10ms  // `fakes.send_request` waits this long before it connects.
const contract_count = 12

fn load_books() {
  _ = send(
    actuary_token,
    "PUT /lines/fans/curves/2026-01-01",
    `{"cumulative_ppm":[333333,1000000]}`,
  )
  for number in 1..=contract_count {
    sale = json.object().put("id", "F-{number}").put("line", "fans").put("sold_on", "2026-01-01")
    _ = send(seller_token, "POST /contracts", sale.put("price_cents", number * 1001).finish())
  }

  _ = send(seller_token, "POST /contracts/F-7/cancel", `{"date":"2026-01-20"}`)
}

// How many contracts January's close had posted when the server stopped.
fn posted_so_far() -> Int {
  with saved_state.Store = database.open() {
    close = database.state().closes.get(month_of("2026-01")) else panic("the close has begun")
    close.contracts
  }
}

data Outcome { posted_before_shutdown: Int, totals: Text, schedule: Text }

// Closes January on a new disk, stops the server `time_to_close` later, and then reruns the close.
fn close_with_shutdown(began: MonotonicTime, time_to_close: Duration) -> Outcome {
  Env.vars["DATA"] = "data-{time_to_close.ms()}"
  serve_for(began, 5s, () => load_books())
  serve_for(began, 1s + request_delay + time_to_close, () => {
    _ = send(accountant_token, "POST /months/2026-01/close")
  })

  posted_before_shutdown = posted_so_far()

  serve_for(began, 1m, () => {
    _ = send(accountant_token, "POST /months/2026-01/close")
    _ = tasks.sleep(30s)
    Outcome {
      posted_before_shutdown,
      totals: send(accountant_token, "GET /months/2026-01"),
      schedule: send(accountant_token, "GET /months/2026-01/schedule.csv"),
    }
  })
}

test "a close that's shut down and rerun gives the figures of an uninterrupted one" {
  began = Clock.monotonic()
  whole = close_with_shutdown(began, 1m)
  expect whole.posted_before_shutdown == contract_count
  expect whole.totals.contains(`"status":"closed"`)

  var stopping_points = Set<Int>()
  for ms in 2..40 by 2 {
    resumed = close_with_shutdown(began, Duration.from_ms(ms))
    expect resumed.totals == whole.totals
    expect resumed.schedule == whole.schedule
    stopping_points.add(resumed.posted_before_shutdown)
  }

  // Some of those shutdowns really came in the middle.
  expect stopping_points.count(posted => 0 < posted < contract_count) >= 3
}
