import tasks
import server/scenarios { anonymous, kill, power_loss, start }
import ./scenes {
  accountant, actuary, cancel, close, earned_by_month, expect_refusal, get_report, preview, remove,
  report_rows, schedule_rows, sell, sell_first_washer, sell_with_key, seller, start_close, upload,
  with_server,
}

with scenarios

test "a contract is stored with the curve in force on the day of its sale" {
  with_server(() => {
    _ = upload("washers", "2026-01-01", [500_000, 1_000_000])
    _ = upload("washers", "2026-03-10", [1_000_000])
    expect sell("W-1", "washers", 1000, "2026-03-10").text_at("curve_effective") == "2026-03-10"
    expect sell("W-2", "washers", 2500, "2026-03-09").status() == 201

    stored = accountant().get("/contracts/W-2")
    expect stored.text_at("curve_effective") == "2026-01-01"
    expect stored.int_at("price_cents") == 2500
    expect accountant().get("/contracts/W-3").status() == 404

    next = accountant().get("/contracts?limit=1").text_at("next")
    expect accountant().get("/contracts?from={next}").text_at("contracts.0.id") == "W-2"
  })
}

test "a bad sale is refused" {
  with_server(() => {
    _ = upload("dryers", "2026-01-01", [1_000_000])
    expect_refusal(sell("D-1", "dryers", 1000, "2025-12-31"), 422, "no_curve")
    expect_refusal(sell("D-1", "washers", 1000, "2026-01-01"), 422, "no_curve")
    expect_refusal(sell("D-1", "dryers", 1000, "2027-03-02"), 422, "future_date")
    for price in [-1, 10_000_000_001] {
      expect sell("D-1", "dryers", price, "2026-01-01").status() == 400
    }

    for id in ["", "=1+1", "-1", "a,b"] {
      expect sell(id, "dryers", 1000, "2026-01-01").status() == 400
    }

    expect sell("D-1", "dryers", 1000, "2027-03-01").status() == 201
  })
}

test "when two requests sell the same contract, only one succeeds" {
  with_server(() => {
    _ = upload("dryers", "2026-01-01", [1_000_000])
    statuses = simulate(only: [], () => {
      tasks.map_index(2, _ => sell("D-1", "dryers", 1000, "2026-01-01").status())
    })

    expect statuses.has(201) and statuses.has(409)
  })
}

test "a refund follows the curve at sale, and not a refit" {
  with_server(() => {
    sell_first_washer(price: 1000)
    expect upload("washers", "2026-02-01", [1_000_000]).status() == 201
    expect accountant().get("/contracts/W-1/refund?date=2026-03-01").int_at("refund_cents") == 600
    expect cancel("W-1", "2026-03-01").int_at("cancellation.refund_cents") == 600
  })
}

test "a cancellation that's dated in a closed month is settled in the first open one" {
  with_server(() => {
    sell_first_washer(price: 1000)
    for month in ["2026-01", "2026-02"] { _ = close(month) }
    expect cancel("W-1", "2026-02-10").json_at("cancellation")
      == `{"date":"2026-02-10","refund_cents":900,"booked_in":"2026-03"}`

    expect close("2026-03").json_at("totals")
      == `{"contracts":1,"earned_cents":-300,"refunded_cents":900}`
    expect close("2026-04").int_at("totals.contracts") == 0
    expect earned_by_month("W-1") == `{"2026-01":100,"2026-02":300,"2026-03":-300}`
  })
}

test "a bad cancellation is refused" {
  with_server(() => {
    sell_first_washer(price: 1000)
    expect cancel("W-2", "2026-01-01").status() == 404
    expect_refusal(cancel("W-1", "2025-12-31"), 422, "before_sale")
    expect_refusal(cancel("W-1", "2027-03-02"), 422, "future_date")
    expect cancel("W-1", "2027-03-01").int_at("cancellation.refund_cents") == 0
    expect_refusal(cancel("W-1", "2026-01-01"), 409, "already_canceled")
  })
}

test "when two requests cancel the same contract, only one is refunded" {
  with_server(() => {
    sell_first_washer(price: 1000)
    statuses =
      simulate(only: [], () => tasks.map_index(2, _ => cancel("W-1", "2026-02-01").status()))
    expect statuses.has(200) and statuses.has(409)
  })
}

// Each contract's id and price.
fn listed() -> List<Text> {
  reply = accountant().get("/contracts")
  List.filled_by(reply.int_at("contracts.size"), at => {
    "{reply.text_at("contracts.{at}.id")},{reply.int_at("contracts.{at}.price_cents")}"
  })
}

fn next_to_close() -> Text { accountant().get("/months").text_at("next_to_close") }

const january_to_february = "first=2026-01&last=2026-02"
const whole_year = "first=2026-01&last=2026-12"

// W-2 should have cost 9999.
fn mistype_a_price() {
  sell_first_washer()
  _ = sell("W-2", "washers", 999_900, "2026-01-20")
}

fn correct_the_price() {
  mistype_a_price()
  _ = remove("W-2")
  expect sell("W-2", "washers", 9999, "2026-01-20").status() == 201
}

test "a sale that's removed is gone" {
  with_server(() => {
    mistype_a_price()
    shown = accountant().get("/contracts/W-2")
    removed = remove("W-2")
    expect removed.status() == 200 and removed.body == shown.body
    expect removed.int_at("price_cents") == 999_900

    expect listed() == ["W-1,12000"]
    expect accountant().get("/contracts/W-2").status() == 404
    expect accountant().get("/contracts/W-2/refund?date=2026-02-01").status() == 404
    expect cancel("W-2", "2026-02-01").status() == 404
    expect remove("W-2").status() == 404
    expect report_rows(january_to_february) == [
      "2026-01,forecast,washers,0,12000,1200,0,10800,10800",
      "2026-02,forecast,washers,10800,0,3600,0,7200,7200",
    ]
  })
}

test "a removed sale can be entered again" {
  with_server(() => {
    correct_the_price()
    expect report_rows(january_to_february) == [
      "2026-01,forecast,washers,0,21999,1200,0,20799,20799",
      "2026-02,forecast,washers,20799,0,4599,0,16200,16200",
    ]
  })
}

test "a new sale inherits nothing from the removed one whose id it has" {
  with_server(() => {
    mistype_a_price()
    _ = remove("W-2")
    _ = upload("dryers", "2026-02-01", [500_000, 1_000_000])
    _ = sell("W-2", "dryers", 800, "2026-02-01")
    fresh = sell("D-1", "dryers", 800, "2026-02-01")
    expect accountant().get("/contracts/W-2").body == fresh.body.replace("D-1", "W-2")

    _ = close("2026-01")
    expect schedule_rows("2026-01") == ["2026-01,W-1,washers,12000,1200,0,1200,10800"]
    expect cancel("W-2", "2026-03-01").int_at("cancellation.refund_cents") == 400
  })
}

test "a removed sale no longer counts toward the next month to close" {
  with_server(() => {
    correct_the_price()
    _ = sell("W-3", "washers", 5000, "2025-01-10")
    expect next_to_close() == "2025-01"
    _ = remove("W-3")
    expect next_to_close() == "2026-01"

    for id in ["W-1", "W-2"] { _ = remove(id) }
    expect accountant().get("/months").body == `{"months":[]}`
    expect_refusal(start_close("2026-01"), 409, "no_sales")
  })
}

test "a removed sale is no longer its line's last" {
  with_server(() => {
    correct_the_price()
    (even, unsold) = ([250_000, 500_000, 750_000, 1_000_000], get_report(whole_year).body)
    _ = sell("W-4", "washers", 5000, "2026-03-05")
    expect_refusal(upload("washers", "2026-03-01", even), 409, "already_sold")

    _ = remove("W-4")
    expect preview("washers", "2026-03-01", even, whole_year).json_at("before") == unsold
    expect upload("washers", "2026-03-01", even).status() == 201
    expect_refusal(upload("washers", "2026-01-20", even), 409, "already_sold")
  })
}

test "only sales staff remove a sale, and only one that's there" {
  with_server(() => {
    correct_the_price()
    for path in ["/contracts/W-1", "/contracts/W-9"] {
      expect_refusal(accountant().delete(path), 403, "other_team")
      expect_refusal(actuary().delete(path), 403, "other_team")
      expect anonymous().delete(path).status() == 401
    }

    for id in ["W-9", "w-1", "-1"] { expect remove(id).status() == 404 }
    expect listed() == ["W-1,12000", "W-2,9999"]
  })
}

test "a removed sale stays removed after a restart, and no close takes it in" {
  with_server(() => {
    correct_the_price()
    for (id, sold_on) in [("W-3", "2025-01-10"), ("W-4", "2026-03-05")] {
      _ = sell(id, "washers", 5000, sold_on)
      _ = remove(id)
    }

    _ = upload("washers", "2026-03-01", [250_000, 500_000, 750_000, 1_000_000])
    if each(false, true) { power_loss() } else { kill() }
    start([])
    expect listed() == ["W-1,12000", "W-2,9999"]
    _ = close("2026-01")
    expect schedule_rows("2026-01") == [
      "2026-01,W-1,washers,12000,1200,0,1200,10800",
      "2026-01,W-2,washers,9999,0,0,0,9999",
    ]

    _ = sell("W-5", "washers", 7000, "2026-02-03")
    expect remove("W-5").status() == 200
    expect close("2026-02").json_at("totals")
      == `{"contracts":2,"earned_cents":4599,"refunded_cents":0}`
    expect schedule_rows("2026-02") == [
      "2026-02,W-1,washers,12000,3600,0,4800,7200",
      "2026-02,W-2,washers,9999,999,0,999,9000",
    ]
  })
}

test "a sale in a closed month can't be removed, even if it has earned nothing" {
  with_server(() => {
    correct_the_price()
    _ = sell("W-3", "washers", 0, "2026-01-01")
    _ = sell("W-4", "washers", 5000, "2026-01-01")
    _ = cancel("W-4", "2026-01-01")
    _ = close("2026-01")
    if each(false, true) { _ = close("2026-02") }

    (contracts, rows) = (accountant().get("/contracts").body, schedule_rows("2026-01"))
    for number in 1..=4 { expect_refusal(remove("W-{number}"), 409, "month_closed") }
    expect accountant().get("/contracts").body == contracts and schedule_rows("2026-01") == rows
  })
}

test "a sale that was reported late can be removed while the month that it's booked in is open" {
  with_server(() => {
    correct_the_price()
    _ = close("2026-01")
    unsold = report_rows(january_to_february)
    for id in ["W-3", "W-4"] { _ = sell(id, "washers", 5000, "2025-01-10") }
    for id in ["W-3", "W-4"] { expect remove(id).text_at("booked_in") == "2026-02" }
    expect report_rows(january_to_february) == unsold

    _ = sell("W-3", "washers", 5000, "2025-01-10")
    _ = close("2026-02")
    expect_refusal(remove("W-3"), 409, "month_closed")
  })
}

test "a removal that's sent again with its key leaves the new sale alone" {
  with_server(() => {
    mistype_a_price()
    keyed = seller().with_header("idempotency-key", "take-out-W-2")
    first = keyed.delete("/contracts/W-2")
    _ = sell("W-2", "washers", 9999, "2026-01-20")
    kill()
    start([])

    again = keyed.delete("/contracts/W-2")
    expect again.status() == 200 and again.body == first.body
    expect listed() == ["W-1,12000", "W-2,9999"]
  })
}

test "whatever fails during a removal, the sale is there whole or not at all" {
  with_server(() => {
    mistype_a_price()
    rows = report_rows(january_to_february)
    removed = simulate(() => remove("W-2"))
    power_loss()
    start([])
    if listed() == ["W-1,12000"] {
      expect report_rows("first=2026-01&last=2026-01")
        == ["2026-01,forecast,washers,0,12000,1200,0,10800,10800"]
    } else {
      expect removed.end is not :status(200)
      expect listed() == ["W-1,12000", "W-2,999900"] and report_rows(january_to_february) == rows
    }
  })
}

test "when two removals race a cancellation, only one of the three succeeds" {
  with_server(() => {
    mistype_a_price()
    (removals, canceled) = simulate(only: [], () => {
      tasks.all(() => tasks.map_index(2, _ => remove("W-2")), () => cancel("W-2", "2026-01-20"))
    })

    if canceled.status() == 200 {
      for removal in removals { expect_refusal(removal, 409, "already_canceled") }
      expect accountant().get("/contracts/W-2").body == canceled.body
    } else {
      expect canceled.status() == 404
      expect removals.map(reply => reply.status()).sorted() == [200, 404]
      expect listed() == ["W-1,12000"]
    }
  })
}

fn refund_a_washer() {
  sell_first_washer()
  expect cancel("W-1", "2026-03-10").int_at("cancellation.refund_cents") == 7200
}

test "a canceled sale can't be removed, so it can't be sold and refunded again" {
  with_server(() => {
    refund_a_washer()
    expect_refusal(remove("W-1"), 409, "already_canceled")
    expect_refusal(sell("W-1", "washers", 12_000, "2026-01-01"), 409, "id_taken")
    expect_refusal(cancel("W-1", "2026-03-10"), 409, "already_canceled")
    expect report_rows("first=2026-01&last=2026-03") == [
      "2026-01,forecast,washers,0,12000,1200,0,10800,10800",
      "2026-02,forecast,washers,10800,0,3600,0,7200,7200",
      "2026-03,forecast,washers,7200,0,0,7200,0,0",
    ]
  })
}

// One is refunded in full, and the other not at all.
fn cancel_february_sales() {
  for (id, date, refund) in [("W-2", "2026-02-03", 5000), ("W-3", "2026-06-20", 0)] {
    _ = sell(id, "washers", 5000, "2026-02-03")
    expect cancel(id, date).int_at("cancellation.refund_cents") == refund
  }
}

test "a canceled sale stays whatever its refund, and a close that has begun is the first reason" {
  with_server(() => {
    refund_a_washer()
    cancel_february_sales()
    contracts = accountant().get("/contracts").body
    for id in ["W-2", "W-3"] { expect_refusal(remove(id), 409, "already_canceled") }
    expect accountant().get("/contracts").body == contracts

    _ = close("2026-01")
    expect_refusal(remove("W-1"), 409, "month_closed")
    expect_refusal(remove("W-2"), 409, "already_canceled")
  })
}

fn sell_w4(key: Str, price: Int) -> scenarios.Reply {
  sell_with_key(key, "W-4", "washers", price, "2026-01-01")
}

test "a removed sale that's sent again with its key is refused, and stays removed" {
  with_server(() => {
    refund_a_washer()
    first = sell_w4("k1", 8000)
    again = sell_w4("k1", 8000)
    expect first.status() == 201 and again.status() == 201 and again.body == first.body
    expect remove("W-4").status() == 200

    if each(false, true) {
      kill()
      start([])
    }

    refused = sell_w4("k1", 8000)
    expect_refusal(refused, 409, "sale_removed")
    expect refused.text_at("message").contains("new key")
    expect accountant().get("/contracts/W-4").status() == 404
    expect listed() == ["W-1,12000"]
  })
}

test "a corrected sale takes a new key, and only that one gets its first reply" {
  with_server(() => {
    refund_a_washer()
    cancel_february_sales()
    _ = sell_w4("k1", 8000)
    _ = remove("W-4")

    expect_refusal(sell_w4("k1", 9000), 409, "key_reused")
    corrected = sell_w4("k2", 9000)
    expect corrected.status() == 201
    expect_refusal(sell_w4("k1", 8000), 409, "sale_removed")
    expect accountant().get("/contracts/W-4").int_at("price_cents") == 9000

    _ = close("2026-01")
    again = sell_w4("k2", 9000)
    expect again.status() == 201 and again.body == corrected.body
    expect schedule_rows("2026-01") == [
      "2026-01,W-1,washers,12000,1200,0,1200,10800",
      "2026-01,W-4,washers,9000,900,0,900,8100",
    ]
  })
}
