// Removing a sale that was entered by mistake. closing.tests has removals during a close.
import tasks
import server/scenarios { anonymous, kill, power_loss, start }
import ./scenes {
  accountant, actuary, cancel, close, expect_refusal, get_report, listed_contracts, preview, remove,
  report_rows, schedule_rows, sell, start_close, upload, with_server,
}
import ./washers { cancel_february_sales, mistype_a_price, refund_first_washer, sell_first_washer }

with scenarios

fn next_to_close() -> Text { accountant().get("/months").text_at("next_to_close") }

const january_to_february = "first=2026-01&last=2026-02"
const whole_year = "first=2026-01&last=2026-12"

fn correct_the_price() {
  mistype_a_price()
  _ = remove("W-2")
  expect sell("W-2", "washers", 9999, "2026-01-20").status() == 201
}

test "a sale that's removed is gone" {
  with_server(() => {
    mistype_a_price()
    shown = accountant().get("/contracts/W-2")
    removed = remove("W-2")
    expect removed.status() == 200 and removed.body == shown.body
    expect removed.int_at("price_cents") == 999_900

    expect listed_contracts() == ["W-1,12000"]
    expect accountant().get("/contracts/W-2").status() == 404
    expect accountant().get("/contracts/W-2/refund?date=2026-02-01").status() == 404
    expect cancel("W-2", "2026-02-01").status() == 404
    expect remove("W-2").status() == 404
    expect report_rows(january_to_february) == [
      "2026-01,forecast,washers,0,12000,1200,0,10800,10800",
      "2026-02,forecast,washers,10800,0,3600,0,7200,7200",
    ]
  })
}

test "a removed sale can be entered again" {
  with_server(() => {
    correct_the_price()
    expect report_rows(january_to_february) == [
      "2026-01,forecast,washers,0,21999,1200,0,20799,20799",
      "2026-02,forecast,washers,20799,0,4599,0,16200,16200",
    ]
  })
}

test "a new sale inherits nothing from the removed one whose id it has" {
  with_server(() => {
    mistype_a_price()
    _ = remove("W-2")
    _ = upload("dryers", "2026-02-01", [500_000, 1_000_000])
    _ = sell("W-2", "dryers", 800, "2026-02-01")
    fresh = sell("D-1", "dryers", 800, "2026-02-01")
    expect accountant().get("/contracts/W-2").body == fresh.body.replace("D-1", "W-2")

    _ = close("2026-01")
    expect schedule_rows("2026-01") == ["2026-01,W-1,washers,12000,1200,0,1200,10800"]
    expect cancel("W-2", "2026-03-01").int_at("cancellation.refund_cents") == 400
  })
}

test "a removed sale no longer counts toward the next month to close" {
  with_server(() => {
    correct_the_price()
    _ = sell("W-3", "washers", 5000, "2025-01-10")
    expect next_to_close() == "2025-01"
    _ = remove("W-3")
    expect next_to_close() == "2026-01"

    for id in ["W-1", "W-2"] { _ = remove(id) }
    expect accountant().get("/months").body == `{"months":[]}`
    expect_refusal(start_close("2026-01"), 409, "no_sales")
  })
}

test "a removed sale is no longer its line's last" {
  with_server(() => {
    correct_the_price()
    (even, unsold) = ([250_000, 500_000, 750_000, 1_000_000], get_report(whole_year).body)
    _ = sell("W-4", "washers", 5000, "2026-03-05")
    expect_refusal(upload("washers", "2026-03-01", even), 409, "already_sold")

    _ = remove("W-4")
    expect preview("washers", "2026-03-01", even, whole_year).json_at("before") == unsold
    expect upload("washers", "2026-03-01", even).status() == 201
    expect_refusal(upload("washers", "2026-01-20", even), 409, "already_sold")
  })
}

test "only sales staff remove a sale, and only one that's there" {
  with_server(() => {
    correct_the_price()
    for path in ["/contracts/W-1", "/contracts/W-9"] {
      expect_refusal(accountant().delete(path), 403, "other_team")
      expect_refusal(actuary().delete(path), 403, "other_team")
      expect anonymous().delete(path).status() == 401
    }

    for id in ["W-9", "w-1", "-1"] { expect remove(id).status() == 404 }
    expect listed_contracts() == ["W-1,12000", "W-2,9999"]
  })
}

test "a removed sale stays removed after a restart, and no close takes it in" {
  with_server(() => {
    correct_the_price()
    for (id, sold_on) in [("W-3", "2025-01-10"), ("W-4", "2026-03-05")] {
      _ = sell(id, "washers", 5000, sold_on)
      _ = remove(id)
    }

    _ = upload("washers", "2026-03-01", [250_000, 500_000, 750_000, 1_000_000])
    if each(false, true) { power_loss() } else { kill() }
    start([])
    expect listed_contracts() == ["W-1,12000", "W-2,9999"]
    _ = close("2026-01")
    expect schedule_rows("2026-01") == [
      "2026-01,W-1,washers,12000,1200,0,1200,10800",
      "2026-01,W-2,washers,9999,0,0,0,9999",
    ]

    _ = sell("W-5", "washers", 7000, "2026-02-03")
    expect remove("W-5").status() == 200
    expect close("2026-02").json_at("totals")
      == `{"contracts":2,"earned_cents":4599,"refunded_cents":0}`
    expect schedule_rows("2026-02") == [
      "2026-02,W-1,washers,12000,3600,0,4800,7200",
      "2026-02,W-2,washers,9999,999,0,999,9000",
    ]
  })
}

test "a sale in a closed month can't be removed, even if it has earned nothing" {
  with_server(() => {
    correct_the_price()
    _ = sell("W-3", "washers", 0, "2026-01-01")
    _ = sell("W-4", "washers", 5000, "2026-01-01")
    _ = cancel("W-4", "2026-01-01")
    _ = close("2026-01")
    if each(false, true) { _ = close("2026-02") }

    (contracts, rows) = (accountant().get("/contracts").body, schedule_rows("2026-01"))
    for number in 1..=4 { expect_refusal(remove("W-{number}"), 409, "month_closed") }
    expect accountant().get("/contracts").body == contracts and schedule_rows("2026-01") == rows
  })
}

test "a sale that was reported late can be removed while the month that it's booked in is open" {
  with_server(() => {
    correct_the_price()
    _ = close("2026-01")
    unsold = report_rows(january_to_february)
    for id in ["W-3", "W-4"] { _ = sell(id, "washers", 5000, "2025-01-10") }
    for id in ["W-3", "W-4"] { expect remove(id).text_at("booked_in") == "2026-02" }
    expect report_rows(january_to_february) == unsold

    _ = sell("W-3", "washers", 5000, "2025-01-10")
    _ = close("2026-02")
    expect_refusal(remove("W-3"), 409, "month_closed")
  })
}

test "whatever fails during a removal, the sale is there whole or not at all" {
  with_server(() => {
    mistype_a_price()
    rows = report_rows(january_to_february)
    removed = simulate(() => remove("W-2"))
    power_loss()
    start([])
    if listed_contracts() == ["W-1,12000"] {
      expect report_rows("first=2026-01&last=2026-01")
        == ["2026-01,forecast,washers,0,12000,1200,0,10800,10800"]
    } else {
      expect removed.end is not :status(200)
      expect listed_contracts() == ["W-1,12000", "W-2,999900"]
        and report_rows(january_to_february) == rows
    }
  })
}

test "when two removals race a cancellation, only one of the three succeeds" {
  with_server(() => {
    mistype_a_price()
    (removals, canceled) = simulate(only: [], () => {
      tasks.all(() => tasks.map_index(2, _ => remove("W-2")), () => cancel("W-2", "2026-01-20"))
    })

    if canceled.status() == 200 {
      for removal in removals { expect_refusal(removal, 409, "already_canceled") }
      expect accountant().get("/contracts/W-2").body == canceled.body
    } else {
      expect canceled.status() == 404
      expect removals.map(reply => reply.status()).sorted() == [200, 404]
      expect listed_contracts() == ["W-1,12000"]
    }
  })
}

test "a canceled sale can't be removed, so it can't be sold and refunded again" {
  with_server(() => {
    refund_first_washer()
    expect_refusal(remove("W-1"), 409, "already_canceled")
    expect_refusal(sell("W-1", "washers", 12_000, "2026-01-01"), 409, "id_taken")
    expect_refusal(cancel("W-1", "2026-03-10"), 409, "already_canceled")
    expect report_rows("first=2026-01&last=2026-03") == [
      "2026-01,forecast,washers,0,12000,1200,0,10800,10800",
      "2026-02,forecast,washers,10800,0,3600,0,7200,7200",
      "2026-03,forecast,washers,7200,0,0,7200,0,0",
    ]
  })
}

test "a canceled sale stays whatever its refund, and a close that has begun is the first reason" {
  with_server(() => {
    refund_first_washer()
    cancel_february_sales()
    contracts = accountant().get("/contracts").body
    for id in ["W-2", "W-3"] { expect_refusal(remove(id), 409, "already_canceled") }
    expect accountant().get("/contracts").body == contracts

    _ = close("2026-01")
    expect_refusal(remove("W-1"), 409, "month_closed")
    expect_refusal(remove("W-2"), 409, "already_canceled")
  })
}

test "of three like sales, one is removed, and a cancellation and a close each keep another" {
  with_server(() => {
    sell_first_washer()
    for id in ["W-2", "W-3"] { _ = sell(id, "washers", 12_000, "2026-01-01") }
    expect remove("W-1").status() == 200
    expect cancel("W-2", "2026-01-20").int_at("cancellation.refund_cents") == 12_000
    expect_refusal(remove("W-2"), 409, "already_canceled")

    expect close("2026-01").json_at("totals")
      == `{"contracts":2,"earned_cents":1200,"refunded_cents":12000}`
    for id in ["W-2", "W-3"] { expect_refusal(remove(id), 409, "month_closed") }
  })
}
