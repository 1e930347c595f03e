import server/scenarios
import ./scenes {
  accountant, close, earned_by_month, expect_refusal, sell, start_close, upload, with_server,
}
import ./washers { sell_first_washer }

with scenarios

fn sell_three_washers() {
  sell_first_washer(price: 1000)
  _ = sell("W-2", "washers", 2000, "2026-01-15")
  _ = sell("W-3", "washers", 5000, "2026-02-01")
}

test "a close records what each contract earned" {
  with_server(() => {
    sell_three_washers()
    expect start_close("2026-01").status() == 202
    expect close("2026-01").json_at("totals")
      == `{"contracts":2,"earned_cents":100,"refunded_cents":0}`
    expect close("2026-02").json_at("totals")
      == `{"contracts":3,"earned_cents":1000,"refunded_cents":0}`

    expect start_close("2026-01").status() == 200
    expect earned_by_month("W-1") == `{"2026-01":100,"2026-02":300}`
    expect earned_by_month("W-2") == `{"2026-01":0,"2026-02":200}`
    expect accountant().get("/months").text_at("next_to_close") == "2026-03"
  })
}

test "months close in order, once they've ended" {
  with_server(() => {
    expect_refusal(start_close("2026-01"), 409, "no_sales")
    sell_three_washers()
    expect_refusal(start_close("2025-12"), 409, "out_of_order")
    expect_refusal(start_close("2026-02"), 409, "out_of_order")
    expect_refusal(start_close("2027-03"), 409, "month_not_over")
    _ = close("2026-01")
    expect_refusal(start_close("2026-03"), 409, "out_of_order")
    expect accountant().get("/months/2026-02").status() == 404
  })
}

test "a refit changes later months, and leaves closed ones alone" {
  with_server(() => {
    sell_three_washers()
    for month in ["2026-01", "2026-02"] { _ = close(month) }

    slower = [50_000, 200_000, 400_000, 600_000, 800_000, 1_000_000]
    expect_refusal(upload("washers", "2026-02-28", slower), 409, "month_closed")
    expect upload("washers", "2026-03-31", slower).status() == 201
    expect upload("washers", "2026-05-01", [1_000_000]).status() == 201
    for month in ["2026-03", "2026-04", "2026-05"] { _ = close(month) }
    expect earned_by_month("W-1")
      == `{"2026-01":100,"2026-02":300,"2026-03":150,"2026-04":150,"2026-05":300}`
  })
}

test "a late sale, even in a new line, catches up in the first open month" {
  with_server(() => {
    sell_three_washers()
    _ = close("2026-01")
    expect upload("dryers", "2025-01-01", [250_000, 500_000, 1_000_000]).status() == 201
    expect sell("D-1", "dryers", 1000, "2026-01-01").text_at("booked_in") == "2026-02"
    _ = close("2026-02")
    expect earned_by_month("D-1") == `{"2026-02":500}`
    expect close("2026-01").int_at("totals.earned_cents") == 100
  })
}
