import tasks
import server/scenarios
import ./scenes {
  accountant, cancel, close, earned_by_month, expect_refusal, sell, upload, with_server,
}
import ./washers { sell_first_washer }

with scenarios

test "a contract is stored with the curve in force on the day of its sale" {
  with_server(() => {
    _ = upload("washers", "2026-01-01", [500_000, 1_000_000])
    _ = upload("washers", "2026-03-10", [1_000_000])
    expect sell("W-1", "washers", 1000, "2026-03-10").text_at("curve_effective") == "2026-03-10"
    expect sell("W-2", "washers", 2500, "2026-03-09").status() == 201

    stored = accountant().get("/contracts/W-2")
    expect stored.text_at("curve_effective") == "2026-01-01"
    expect stored.int_at("price_cents") == 2500
    expect accountant().get("/contracts/W-3").status() == 404

    next = accountant().get("/contracts?limit=1").text_at("next")
    expect accountant().get("/contracts?from={next}").text_at("contracts.0.id") == "W-2"
  })
}

test "a bad sale is refused" {
  with_server(() => {
    _ = upload("dryers", "2026-01-01", [1_000_000])
    expect_refusal(sell("D-1", "dryers", 1000, "2025-12-31"), 422, "no_curve")
    expect_refusal(sell("D-1", "washers", 1000, "2026-01-01"), 422, "no_curve")
    expect_refusal(sell("D-1", "dryers", 1000, "2027-03-02"), 422, "future_date")
    for price in [-1, 10_000_000_001] {
      expect sell("D-1", "dryers", price, "2026-01-01").status() == 400
    }

    for id in ["", "=1+1", "-1", "a,b"] {
      expect sell(id, "dryers", 1000, "2026-01-01").status() == 400
    }

    expect sell("D-1", "dryers", 1000, "2027-03-01").status() == 201
  })
}

test "an id has at most 100 characters" {
  with_server(() => {
    sell_first_washer()
    expect sell("a".repeat(100), "washers", 1000, "2026-01-01").status() == 201
    expect sell("a".repeat(101), "washers", 1000, "2026-01-01").status() == 400
  })
}

test "when two requests sell the same contract, only one succeeds" {
  with_server(() => {
    _ = upload("dryers", "2026-01-01", [1_000_000])
    statuses = simulate(only: [], () => {
      tasks.map_index(2, _ => sell("D-1", "dryers", 1000, "2026-01-01").status())
    })

    expect statuses.has(201) and statuses.has(409)
  })
}

fn quote(date: Str) -> scenarios.Reply { accountant().get("/contracts/W-1/refund?date={date}") }

test "a refund is quoted for any date from the sale on, until the contract is canceled" {
  with_server(() => {
    sell_first_washer()
    expect quote("2026-02-28").int_at("refund_cents") == 10_800
    expect quote("2999-01-01").int_at("refund_cents") == 0
    expect_refusal(quote("2025-12-31"), 422, "before_sale")
    expect accountant().get("/contracts/W-1/refund").status() == 400

    expect cancel("W-1", "2026-03-10").int_at("cancellation.refund_cents") == 7200
    expect_refusal(quote("2026-02-28"), 409, "already_canceled")
  })
}

test "a refund follows the curve at sale, and not a refit" {
  with_server(() => {
    sell_first_washer(price: 1000)
    expect upload("washers", "2026-02-01", [1_000_000]).status() == 201
    expect quote("2026-03-01").int_at("refund_cents") == 600
    expect cancel("W-1", "2026-03-01").int_at("cancellation.refund_cents") == 600
  })
}

test "a cancellation that's dated in a closed month is settled in the first open one" {
  with_server(() => {
    sell_first_washer(price: 1000)
    for month in ["2026-01", "2026-02"] { _ = close(month) }
    expect cancel("W-1", "2026-02-10").json_at("cancellation")
      == `{"date":"2026-02-10","refund_cents":900,"booked_in":"2026-03"}`

    expect close("2026-03").json_at("totals")
      == `{"contracts":1,"earned_cents":-300,"refunded_cents":900}`
    expect close("2026-04").int_at("totals.contracts") == 0
    expect earned_by_month("W-1") == `{"2026-01":100,"2026-02":300,"2026-03":-300}`
  })
}

test "a bad cancellation is refused" {
  with_server(() => {
    sell_first_washer(price: 1000)
    expect cancel("W-2", "2026-01-01").status() == 404
    expect_refusal(cancel("W-1", "2025-12-31"), 422, "before_sale")
    expect_refusal(cancel("W-1", "2027-03-02"), 422, "future_date")
    expect cancel("W-1", "2027-03-01").int_at("cancellation.refund_cents") == 0
    expect_refusal(cancel("W-1", "2026-01-01"), 409, "already_canceled")
  })
}

test "when two requests cancel the same contract, only one is refunded" {
  with_server(() => {
    sell_first_washer(price: 1000)
    statuses =
      simulate(only: [], () => tasks.map_index(2, _ => cancel("W-1", "2026-02-01").status()))
    expect statuses.has(200) and statuses.has(409)
  })
}
