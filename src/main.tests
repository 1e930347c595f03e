// Tests of the server as a whole. The first two find each route by themselves.
import io
import server/access_test { Customer }
import server/request_search
import server/scenarios { run_command, served_routes, start }
import ./scenes {
  accountant, actuary, cancel, close, get_schedule, preview, remove, schedule_rows, sell, seller,
  server_settings, upload, with_server,
}

with scenarios

// There's one set of books, which every team reads, so a "customer" is just some more rows in them.
fn set_up(name: Str) -> Customer {
  _ = upload(name, "2026-01-01", [400_000, 1_000_000])
  for number in 1..=3 { _ = sell("{name}-{number}", name, 1000, "2026-01-01") }
  _ = seller().get("/contracts/{name}-1/refund?date=2026-02-01")
  _ = cancel("{name}-2", "2026-02-01")
  month = accountant().get("/months").text_at("next_to_close")
  _ = close(month)
  _ = get_schedule(month)
  _ = upload(name, "2026-06-01", [0, 0, 1_000_000])

  Customer {
    people: [seller(), actuary(), accountant()],
    refused: [
      (actuary(), "POST PUT PATCH DELETE /* except /lines/*"),
      (seller(), "POST PUT PATCH DELETE /* except /contracts/*"),
      (accountant(), "POST PUT PATCH DELETE /* except /months/*"),
    ],
  }
}

test "each team can only make its own changes, and strangers see nothing" {
  set_time_limit(5m)
  access_test.run(with_server, set_up, [:shared("/*")])
}

test "no sequence of requests breaks a rule" (seed: request_search.Seed) {
  request_search.run(with_server, seed, set_up)
}

test "the server won't start if two teams share a token" {
  scenarios.run(main, autostart: false, settings: server_settings(), () => {
    ended = run_command(
      each(
        "SALES_TOKENS=ann:token-of-the-actuary",
        "FINANCE_TOKENS=ann:token-of-the-actuary",
        "FINANCE_TOKENS=sam:token-of-the-seller",
      )
    )

    expect ended.exit_code == 2
  })
}

fn exists(path: Path) -> Bool { scenarios.main_host().run_function(() => io.exists(path)) }

test "the server won't start, or make its data folder, with a batch size that's out of range" {
  scenarios.run(main, autostart: false, settings: server_settings(), () => {
    ended = run_command("DATA=books CLOSE_BATCH={each(0, 1001)}")
    expect ended.exit_code == 2 and ended.stderr.contains("CLOSE_BATCH")
    expect not exists("books")

    start(["DATA=books"])
    expect exists("books")
  })
}

// The same server, with so little memory for a request that a few thousand contracts don't fit.
fn main_with_small_requests() -> u8 {
  serve(http.Config { memory: 512 << 10 }) catch _ { return 1 }
  0
}

test "no route needs memory for every contract" {
  set_time_limit(120s)
  scenarios.run(main_with_small_requests, settings: server_settings(max_batch_size), () => {
    (line, ids) = ("l".repeat(100), List.filled_by(5000, number => number.zero_pad(100)))
    _ = upload(line, "2026-01-01", [400_000, 1_000_000])
    for id in ids { _ = sell(id, line, 1000, "2026-01-01") }
    _ = close("2026-01")

    query = "first=2026-01&last=2026-12&date=2026-02-01"
    for (method, pattern) in served_routes() {
      if method != "GET" { continue }
      path = pattern.replace(":line", line).replace(":id", ids[0]).replace(":month", "2026-01")
      expect accountant().get("{path}?{query}").status() == 200
    }

    expect preview(line, "2026-02-01", [1_000_000], query).status() == 200
    expect upload(line, "2026-02-01", [1_000_000]).status() == 201
    expect cancel(ids[0], "2026-02-01").status() == 200
    expect sell("late", line, 1000, "2026-01-01").status() == 201 and remove("late").status() == 200
    expect schedule_rows("2026-01") == ids.map(id => "2026-01,{id},{line},1000,400,0,400,600")
  })
}
