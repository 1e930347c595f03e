// Tests of the server as a whole. The first two find each route by themselves.
import server/access_test { Customer }
import server/request_search
import server/scenarios { run_command }
import ./scenes {
  accountant, actuary, cancel, close, get_schedule, sell, seller, upload, with_server,
}

with scenarios

// There's one set of books, which every team reads, so a "customer" is just some more rows in them.
fn set_up(name: Str) -> Customer {
  _ = upload(name, "2026-01-01", [400_000, 1_000_000])
  for number in 1..=3 { _ = sell("{name}-{number}", name, 1000, "2026-01-01") }
  _ = seller().get("/contracts/{name}-1/refund?date=2026-02-01")
  _ = cancel("{name}-2", "2026-02-01")
  month = accountant().get("/months").text_at("next_to_close")
  _ = close(month)
  _ = get_schedule(month)
  _ = upload(name, "2026-06-01", [0, 0, 1_000_000])

  Customer {
    people: [seller(), actuary(), accountant()],
    refused: [
      (actuary(), "POST PUT PATCH DELETE /* except /lines/*"),
      (seller(), "POST PUT PATCH DELETE /* except /contracts/*"),
      (accountant(), "POST PUT PATCH DELETE /* except /months/*"),
    ],
  }
}

test "each team can only make its own changes, and strangers see nothing" {
  set_time_limit(5m)
  access_test.run(with_server, set_up, [:shared("/*")])
}

test "no sequence of requests breaks a rule" (seed: request_search.Seed) {
  request_search.run(with_server, seed, set_up)
}

test "the server won't start if two teams share a token" {
  scenarios.run(main, autostart: false, settings: scenes.server_settings, () => {
    ended = run_command(
      each(
        "SALES_TOKENS=ann:token-of-the-actuary",
        "FINANCE_TOKENS=ann:token-of-the-actuary",
        "FINANCE_TOKENS=sam:token-of-the-seller",
      )
    )

    expect ended.exit_code == 2
  })
}
